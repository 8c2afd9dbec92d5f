import random
import ./sketches { Scale }

// This is drawn at 100 pixels to the unit, with its top left corner at 50,110.
const hall = """
  floor 0,0 11,4
  wall 4,0 4,3
  wall 10,0 10,2 11,2
  exit <West> & co 0,1
  exit East 11,3
  limit 6
  limit-closed 20
  grid 1
  """

fn drawn(inspection: Inspection) -> Text {
  draw(inspection, Notation("units")).into_text() else panic("it's UTF-8")
}

fn panels_of(text: Str) -> List<Text> {
  svg = drawn(Inspection(plans.read(text), 1000, is_drawn: true))
  copy svg.split_text("<g transform='translate(0 ").map(part => "{part}")[1..]
}

test "each check has a panel, with its longest walk" {
  panels = panels_of(hall)
  expect panels.size == 3
  expect panels[1].contains("&lt;West&gt; &amp; co (closed)")
  expect panels[1].contains("East (up to 11 units)")
  expect panels[1].contains(`"M150.00,410.00L450.00,210.00L1150.00,210.00" fill="none"`)
}

test "failing points are shaded where they are" {
  panels = panels_of(hall.replace("grid 1", "grid 2").replace("10,0 10,2", "8,0 8,2"))
  expect panels[0].contains("matrix(200 0 0 -200 50 410)")
  expect panels[0].contains("d='M4 0h1' stroke='{Shade.unreachable.color}'")
  expect panels[0].contains("d='M2 0h1' stroke='{Shade.over_limit.color}'")
  expect panels[1].contains("d='' stroke='{Shade.over_limit.color}'")
}

test "a walk's color and a panel's title go by the points' own limits" {
  corridor = "floor 0,0 10,2\nexit West 0,1\nlimit 8\ngrid 2\n"
  (room, limit, color) = each(
    ("room End: 8,0 10,2 limit 9", "8-9", "#1554c0"),
    ("room Start: 0,0 2,2 limit 9", "8-9", "#b3140a"),
    ("room All: 0,0 10,2 limit 20", "20", "#1554c0"),
  )

  panel = panels_of(corridor + room)[0]
  expect panel.contains(">limit {limit} units<")
  expect panel.contains("stroke=\"{color}\" stroke-width=\"4\"")
}

fn drawn_with(rooms: Str) -> Text {
  drawn(Inspection(plans.read("{hall}\n{rooms}"), 1000, is_drawn: true))
}

test "a room is outlined with dashes and named, and a plan with none has neither" {
  svg = drawn_with("room <Lab> & co: 1,1 3,3")
  outline = svg.cut_text("stroke-dasharray=\"7 5\">\n").1 else ""
  expect outline.starts_with(
    "<path d='M150.00,410.00L350.00,410.00L350.00,210.00L150.00,210.00Z'/>"
  )
  expect svg.contains("<text x='250.00' y='310.00' dy='0.35em'>&lt;Lab&gt; &amp; co</text>")
  expect not drawn_with("").contains(room_color)
}

test "a room that reaches beyond the floor stays in its panel" {
  svg = drawn_with("room All: -1000000000,-1000000000 1000000000,1000000000")
  for corner in ["38.00,98.00", "1162.00,98.00", "1162.00,522.00", "38.00,522.00"] {
    expect svg.contains(corner)
  }

  expect svg.contains("<text x='650.00' y='310.00' dy='0.35em'>All</text>")
}

test "the names of rooms with the same middle are one below another" {
  svg = drawn_with("room Wing: 0,0 4,4\nroom Lab: 1,1 3,3")
  expect svg.contains("x='250.00' y='310.00' dy='0.35em'>Wing<")
  expect svg.contains("x='250.00' y='324.00' dy='0.35em'>Lab<")
}

test "any room that has a point can be drawn, with its name inside it" (seed: u32, scale: Scale) {
  var rng = random.new(seed)
  var plan = sketches.any_plan_with_rooms(edit rng, scale, 2)
  plan.rooms.truncate(1)
  inspection = Inspection(plan, 1000, is_drawn: true) catch _ { return }
  expect drawn(inspection).count(">R0</text>") == 1
  expect plan.rooms[0].outline.covers(middle_of(plan.rooms[0].outline, inspection.grid))
}

test "any plan can be drawn" (seed: u32, scale: Scale) {
  var rng = random.new(seed)
  inspection = Inspection(sketches.any_plan(edit rng, scale, 8), 1000, is_drawn: true) catch _ {
    return
  }

  expect drawn(inspection).count("<use ") == inspection.checks.size
}

// The corners of each line or polygon in some SVG.
fn shapes_in(svg: Str) -> List<List<Pixel>> {
  var shapes = List<List<Pixel>>()
  for rest in svg.replace("'", "\"").split_text("<path d=\"").list()[1..] {
    for shape in rest.cut('"').0.split('M').list()[1..] {
      shapes.push(shape.trim_suffix("Z").split('L').map(corner => {
        numbers = corner.split(',').map(number => number.to_float() else panic("it's a number"))
        [numbers[0], numbers[1]]
      }))
    }
  }

  shapes
}

fn shapes_of(plan: Plan) -> List<List<Pixel>> {
  shapes_in(shared_parts(plan, Grid.for_survey(plan), Frame(plan.floor.bounds)).xml())
}

// How far a pixel is beyond the floor's bounding rectangle, across or down.
fn Frame.excess(self, at: Pixel) -> F64 {
  (first, last) = (@pixel(@bounds.corners()[3]), @pixel(@bounds.corners()[1]))
  max(max(first[0] - at[0], at[0] - last[0]), max(first[1] - at[1], at[1] - last[1]))
}

fn distance(at: Pixel, from: Pixel, to: Pixel) -> F64 {
  (across, down) = (to[0] - from[0], to[1] - from[1])
  (x, y) = (at[0] - from[0], at[1] - from[1])
  share = ((x * across + y * down) / max(across * across + down * down, 1e-30)).clamp(0.0, 1.0)
  (x - share * across).hypot(y - share * down)
}

// Positions are written to a hundredth of a pixel.
const rounding = 0.01

test "walls, doors and furniture stay between a panel's legend and its end" (
  seed: u32,
  scale: Scale,
  others: Scale,
) {
  var rng = random.new(seed)
  var plan = sketches.any_plan(edit rng, scale, 8)
  plan.walls.extend(sketches.any_walls(edit rng, others, 8))
  plan.doors = sketches.any_walls(edit rng, each(scale, others), 8)
  plan.furniture.push(sketches.any_outline(edit rng, others, 7))
  frame = Frame(plan.floor.bounds)
  for shape in shapes_of(plan) {
    for corner in shape {
      expect 80.0 < corner[1] < frame.panel_height() - 5.0
      expect frame.excess(corner) <= overhang + rounding
    }
  }
}

// What's drawn for a plan, other than its floor, which comes first and last.
fn shapes_on_floor(plan: Plan) -> List<List<Pixel>> {
  shapes = shapes_of(plan)
  copy shapes[1..shapes.size - 1]
}

fn bare_plan(edit rng: random.Rng, scale: Scale) -> Plan {
  Plan { ..sketches.any_plan(edit rng, scale, 0), walls: [], furniture: [] }
}

test "a wall or a door is drawn where it is, all across the floor" (
  seed: u32,
  scale: Scale,
  others: Scale,
) {
  var rng = random.new(seed)
  plan = bare_plan(edit rng, scale)
  frame = Frame(plan.floor.bounds)
  is_door = each(false, true)
  for line in sketches.any_walls(edit rng, others, 8) + sketches.any_walls(edit rng, scale, 8) {
    shapes = shapes_on_floor(
      if is_door { Plan { ..plan, doors: [line] } } else { Plan { ..plan, walls: [line] } }
    )
    if shapes.is_empty() {
      expect not frame.bounds.has(line.from)
      expect not geometry.edges(frame.bounds.corners()).any(edge => edge.touches(line))
      continue
    }

    expect shapes.size == 1 and shapes[0].size == 2
    ends = [frame.pixel(line.from), frame.pixel(line.to)]
    for index, at in shapes[0] {
      expect distance(at, ends[0], ends[1]) <= rounding
      expect distance(at, ends[index], ends[index]) <= rounding
        or frame.excess(at) >= overhang - rounding
    }
  }
}

fn encloses(shape: [Pixel], at: Pixel) -> Bool {
  var is_inside = false
  for index, from in shape {
    to = shape[(index + 1) % shape.size]
    if (from[1] <= at[1]) == (to[1] <= at[1]) { continue }
    if at[0] < from[0] + (at[1] - from[1]) / (to[1] - from[1]) * (to[0] - from[0]) {
      is_inside = not is_inside
    }
  }

  is_inside
}

test "furniture is drawn on just the floor that it covers" (
  seed: u32,
  scale: Scale,
  others: Scale,
) {
  var rng = random.new(seed)
  piece = sketches.any_outline(edit rng, each(scale, others), 7)
  plan = Plan { ..bare_plan(edit rng, scale), furniture: [piece] }
  (frame, shapes) = (Frame(plan.floor.bounds), shapes_on_floor(plan))
  Bounds { low, high } = frame.bounds
  for _ in 0..50 {
    point = Point(rng.between(low.x, high.x), rng.between(low.y, high.y))
    at = frame.pixel(point)
    is_on_edge = piece.edges.any(
      edge => distance(at, frame.pixel(edge.from), frame.pixel(edge.to)) <= rounding
    )
    expect is_on_edge or shapes.any(shape => encloses(shape, at)) == piece.covers(point)
  }
}

test "a position is written with two places" (float: F64, thousandths: i32) {
  pixels = each(float, F64(thousandths % 2_000_000) / 1000.0, 0.125, -0.001, 0.0)
  var text = ""
  add_pixels(edit text, pixels)
  expect text == pixels.to_fixed(2)
}
