// Draws an inspection as SVG, with a panel for each check, one below another.
part cropping, room_marks

import cores
import markup
import parallel
import ./checks { Check }
import ./geometry { Bounds, Point, Segment }
import ./grids { Grid, Span }
import ./inspections { Inspection }
import ./notations { Notation }
import ./outlines { Outline }
import ./plans { Plan, Room }
import ./shades { Shade }
import ./strokes { Painter, Painting }
import ./walks { Walk }

// These are in pixels.
const page_width = 1200.0
const max_plan_height = 900.0
const margin = 50.0
const header_height = 110.0
const legend_step = 175.0

// Where the plan is within a panel. `scale` is in pixels to the unit.
type Frame { bounds: Bounds, scale: F64 }

fn Frame.new(bounds: Bounds) -> Frame {
  to_fit_width = (page_width - 2.0 * margin) / F64(bounds.width())
  Frame { bounds, scale: min(to_fit_width, max_plan_height / F64(bounds.height())) }
}

fn Frame.panel_height(self) -> F64 {
  (header_height + F64(@bounds.height()) * @scale + margin).ceil()
}

fn Frame.x(self, x: Int) -> F64 { margin + F64(x - @bounds.low.x) * @scale }

fn Frame.y(self, y: Int) -> F64 { header_height + F64(@bounds.high.y - y) * @scale }

// A position in a panel, across and then down.
type Pixel = [F64; 2]

fn Frame.pixel(self, point: Point) -> Pixel { [@x(point.x), @y(point.y)] }

fn add_place(edit text: Text, at: Pixel) {
  add_pixels(edit text, at[0])
  text.push(',')
  add_pixels(edit text, at[1])
}

// This is `to_fixed(2)`, which is left to decide anything that's near a half.
fn add_pixels(edit text: Text, pixels: F64) {
  nearest = (pixels * 100.0).round_half_even()
  if (pixels * 100.0 - nearest).abs() < 0.499 and nearest.to_int(1, 1 << 30) is some(hundredths) {
    text.add_int(hundredths / 100)
    text.push('.')
    text.add_padded(hundredths % 100, 2)
  } else {
    text.add(pixels.to_fixed(2))
  }
}

fn Frame.place(self, point: Point) -> Text {
  var text = ""
  add_place(edit text, @pixel(point))
  text
}

fn add_path(edit text: Text, corners: [Pixel]) {
  for index, corner in corners {
    text.push(if index == 0 { 'M' } else { 'L' })
    add_place(edit text, corner)
  }
}

// A route never leaves the floor, so it needn't be cropped.
fn Frame.route(self, points: [Point]) -> Text {
  var text = ""
  add_path(edit text, points.map(point => @pixel(point)))
  text
}

fn Frame.lines(self, segments: [Segment]) -> Text {
  var text = ""
  for segment in segments {
    if @crop_line(segment) is some(ends) { add_path(edit text, ends) }
  }

  text
}

fn Frame.polygon(self, outline: Outline) -> Text {
  var text = ""
  add_path(edit text, @crop_outline(outline))
  if not text.is_empty() { text.push('Z') }
  text
}

// A large floor's picture is too big to hold whole, so it's added to `out` a piece at a time. The
// panels are drawn side by side, and added in order. Returns `out`.
pub fn write<Out: Owned, E: Copy>(
  inspection: Inspection,
  notation: Notation,
  take out: Out,
  add: concurrent fn(edit Out, [u8]) fails E,
) -> Out {
  picture = Picture(inspection, notation)
  add(edit out, picture.start)
  out = cores.fold(
    List.filled_by(inspection.checks.size, number => number),
    :in_order,
    out,
    number => picture.panel(number),
    (edit so_far, take panel) => picture.write_panel(panel, piece => add(edit so_far, piece)),
  )

  add(edit out, "</svg>\n")
  out
}

// The whole picture at once, for an output that can't take it in pieces.
pub fn draw(inspection: Inspection, notation: Notation) -> List<u8> {
  write(inspection, notation, List<u8>(), (edit svg, piece) => svg.extend(piece))
}

// What the panels share. `start` is all that comes before the first one.
type Picture {
  inspection: read Inspection,
  notation: Notation,
  frame: Frame,
  painter: Painter,
  start: Text,
}

fn Picture.new(inspection: Inspection, notation: Notation) -> Picture {
  Inspection { plan, grid, shadings, .. } = inspection
  frame = Frame(plan.floor.bounds)
  (painter, start) = parallel.both_complete(
    () => Painter(grid, shadings, plan.exits.size),
    () => opening(plan, grid, frame, inspection.checks.size),
  )

  Picture { inspection, notation, frame, painter, start }
}

fn opening(plan: Plan, grid: Grid, frame: Frame, panel_count: Size) -> Text {
  height = F64(panel_count) * frame.panel_height()
  svg: Html = """
    <svg xmlns="http://www.w3.org/2000/svg" width="{page_width}" height="{height}" viewBox="0 0 {page_width} {height}"
      font-family="sans-serif" font-size="14" stroke-linejoin="round">
    <rect width="100%" height="100%" fill="white"/>
    <defs>{shared_parts(plan, grid, frame)}</defs>

    """
  svg.xml()
}

// The shaded floor goes between what's `under` it and what's `over` it.
type Panel { under: Text, painting: Painting, over: Text }

fn Picture.panel(self, number: Size) -> Panel {
  Picture { inspection, notation, frame, .. } = self
  check = inspection.checks[number]
  (verdict, color) = if check.passes() { ("pass", "#157a3c") } else { ("FAIL", "#c4281c") }
  Grid { columns, rows } = inspection.grid
  step = F64(columns.spacing) * frame.scale
  (left, bottom) = (frame.x(columns.at(0)) - step / 2.0, frame.y(rows.at(0)))
  under: Html = """
    <g transform='translate(0 {F64(number) * frame.panel_height()})'><text x="{margin}" y="42" font-size="22" font-weight="bold">{inspection.title(check.closed)}:
    <tspan dx="8" fill="{color}">{verdict}</tspan>
    <tspan dx="12" font-size="15" font-weight="normal">limit {notation.limits(check.limit)} {notation.unit}</tspan></text>
    <g clip-path="url(#floor)"><g transform="matrix({step} 0 0 {-step} {left} {bottom})" shape-rendering="crispEdges">
    """
  over: Html = """
    </g></g>
    <use href="#plan"/>
    {longest_walks(inspection, check, frame, notation)}
    {exit_signs(inspection.plan, check, frame, notation)}</g>
    """
  Panel {
    under: under.xml(),
    painting: @painter.paint(inspection.shadings, check.closed),
    over: over.xml(),
  }
}

fn Picture.write_panel<E>(self, panel: Panel, add: fn([u8]) fails E) {
  add(panel.under)
  for shade in Shade.all {
    add("<path d='")
    @painter.write(panel.painting, shade, add)
    add("' stroke='{shade.color}'/>")
  }

  add(panel.over)
}

// What every panel shows.
fn shared_parts(plan: Plan, grid: Grid, frame: Frame) -> Html {
  furniture: List<Html> = plan.furniture.map(piece => path_element(frame.polygon(piece)))
  var legend = List<Html>()
  for shade in Shade.all {
    left = margin + legend_step * F64(Int(shade))
    legend.push("""
      <rect x="{left}" y="58" width="16" height="16" fill="{shade.color}" stroke="#889"/>
      <text x="{left + 22.0}" y="71" fill="#445">{shade.meaning}</text>
      """)
  }

  """
    <clipPath id="floor">{path_element(frame.polygon(plan.floor))}</clipPath>
    <g id="plan">{legend}
    <g fill="#cfd2d8" stroke="#6b7080" stroke-width="0.8">{furniture}</g>{room_outlines(plan, frame)}
    <path d="{frame.lines(plan.doors)}" stroke="#a06a2c" stroke-dasharray="2 3"/>
    <path d="{frame.lines(plan.walls)}" stroke="#222633" stroke-width="2" stroke-linecap="round"/>
    <path d="{frame.polygon(plan.floor)}" fill="none" stroke="#222633" stroke-width="3"/>{room_names(plan, grid, frame)}
    </g>
    """
}

fn path_element(path: Str) -> Html { "<path d='{path}'/>" }

// The longest walk to each exit. The very longest is drawn last and heaviest. These walks often
// start side by side, so only that one has a label at its start.
fn longest_walks(
  inspection: Inspection,
  check: Check,
  frame: Frame,
  notation: Notation,
) -> List<Html> {
  var drawn = List<Html>()
  for rank, escape in reverse check.longest {
    start = inspection.grid.point(escape.index)
    route = frame.route(inspection.routes.follow(start, escape.walk))
    color = if check.lists(escape.index) { "#b3140a" } else { "#1554c0" }
    (width, label) = if rank == 0 { (4, length_label(escape.walk, notation)) } else { (2, "") }

    drawn.push("""
      <path d="{route}" fill="none" stroke="{color}" stroke-width="{width}"/>
      {marker(start, 5, label, color, frame)}
      """)
  }

  drawn
}

fn exit_signs(plan: Plan, check: Check, frame: Frame, notation: Notation) -> List<Html> {
  var signs = List<Html>()
  for index, exit in plan.exits {
    if check.closed == u32(index) {
      signs.push(marker(exit.at, 8, "{exit.name} (closed)", "#222633", frame))
    } else {
      longest = check.longest.first_where(escape => escape.walk.exit == u32(index))
      usage = longest.map(escape => "up to {length_label(escape.walk, notation)}") else "unused"
      signs.push(marker(exit.at, 8, "{exit.name} ({usage})", "#157a3c", frame))
    }
  }

  signs
}

fn length_label(walk: Walk, notation: Notation) -> Text {
  "{notation.walk(walk.length)} {notation.unit}"
}

// A dot, with a label on the side that has more of the page.
fn marker(at: Point, radius: Int, label: Str, color: Str, frame: Frame) -> Html {
  (anchor, gap) = if frame.x(at.x) < page_width / 2.0 { ("start", 12) } else { ("end", -12) }
  """
    <g transform="translate({frame.place(at)})" fill="{color}" stroke="white">
    <circle r="{radius}" stroke-width="2"/>
    <text x="{gap}" y="-8" text-anchor="{anchor}" font-weight="bold" stroke-width="4" paint-order="stroke">{label}</text>
    </g>
    """
}
