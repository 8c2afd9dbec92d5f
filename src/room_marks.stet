// Outlines and names the rooms. Walls are dark and solid, so rooms are bright and dashed.
part of picture

const room_color = "#c2188f"

// The outlines go under the walls, and are wider, so that both show where they're in the same
// place.
fn room_outlines(plan: Plan, frame: Frame) -> Html {
  if plan.rooms.is_empty() { return "" }

  paths: List<Html> = plan.rooms.map(room => path_element(frame.polygon(room.outline)))
  left = margin + legend_step * F64(Shade.all.size)
  """
    <g fill="none" stroke="{room_color}" stroke-opacity="0.6" stroke-width="5" stroke-dasharray="7 5">
    {paths}<path d="M{left},66h19"/></g>
    <text x="{left + 25.0}" y="71" fill="#445">room</text>
    """
}

// A letter is about this wide, as a share of the font's size.
const letter_width = 0.6

// A name that would cover an earlier one is moved down, as far as its room goes.
fn room_names(plan: Plan, grid: Grid, frame: Frame) -> Html {
  if plan.rooms.is_empty() { return "" }

  size = name_size(plan.rooms, frame)
  var names = List<Html>(), taken = Set<(Int, Int)>()
  for room in plan.rooms {
    middle = middle_of(room.outline, grid)
    reach = F64(room.name.char_count()) * letter_width * size / 2.0
    x = max(min(frame.x(middle.x), page_width - reach), reach)
    bottom = frame.y(max(room.outline.bounds.low.y, frame.bounds.low.y))
    var y = frame.y(middle.y)
    while y + size < bottom and squares(x, y, reach, size).any(square => taken.has(square)) {
      y += size
    }

    taken.extend(squares(x, y, reach, size))
    names.push("<text x='{x.to_fixed(2)}' y='{y.to_fixed(2)}' dy='0.35em'>{room.name}</text>")
  }

  """
    <g fill="{room_color}" font-size="{size.to_fixed(2)}" font-style="italic" text-anchor="middle"
      stroke="white" stroke-width="{(size / 4.0).to_fixed(2)}" paint-order="stroke">{names}</g>
    """
}

// Names are smaller on a floor that's crowded with them, but at least a pixel.
fn name_size(rooms: [Room], frame: Frame) -> F64 {
  area = F64(frame.bounds.width()) * F64(frame.bounds.height()) * frame.scale * frame.scale
  letters = F64(rooms.sum(room => room.name.char_count()))
  ((area / letters).sqrt() / 2.0).clamp(1.0, 14.0)
}

// The squares that a name covers, if the panel is ruled into squares as large as its font.
fn squares(x: F64, y: F64, reach: F64, size: F64) -> List<(Int, Int)> {
  (first, last) = (square_at(x - reach, size), square_at(x + reach, size))
  List.filled_by(last - first + 1, column => (first + column, square_at(y, size)))
}

fn square_at(pixels: F64, size: F64) -> Int {
  (pixels / size).floor().to_int() else panic("a name is near the page")
}

// The middle of the room's widest span of grid points, in or near its middle row. Unlike the middle
// of its bounds, that's in the room whatever its shape.
fn middle_of(outline: Outline, grid: Grid) -> Point {
  Bounds { low, high } = outline.bounds
  row = (grid.rows.count_below(low.y) + grid.rows.count_below(high.y + 1)) / 2
  var spans = List<Span>(), reach = 0
  while spans.is_empty() and reach <= 2 * grid.rows.count {
    grid.each_span_covered(outline, row - reach, row + reach + 1, span => {
      if span.first < span.end { spans.push(span) }
    })

    reach = 2 * reach + 1
  }

  widest = spans.max_by(span => span.end - span.first) else panic("every room has a point")
  grid.point(grid.index((widest.first + widest.end) / 2, widest.row))
}
