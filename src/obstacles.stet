// Tests a sight line against all of a plan's walls, eight at a time. The edges of the floor and of
// the furniture count as walls here.
import ./cells { Cells }
import ./geometry { Bounds, Coordinate, Point, Segment, max_coordinate, side }
import ./sight { Corner, Sides }

const lanes = 8
type Lane = Int where 0 <= it < lanes
type Row = [Coordinate; lanes]

// One wall in each lane. A spare lane has a wall of no length, which blocks nothing.
type Block {
  from_x: Row = [0; lanes],
  from_y: Row = [0; lanes],
  to_x: Row = [0; lanes],
  to_y: Row = [0; lanes],
}

fn Block.of(walls: [Segment]) -> Block {
  require walls.size <= lanes

  var block = Block {}
  for lane, wall in walls {
    (block.from_x[lane], block.from_y[lane]) = (wall.from.x, wall.from.y)
    (block.to_x[lane], block.to_y[lane]) = (wall.to.x, wall.to.y)
  }

  block
}

inline fn Block.wall(self, lane: Lane) -> Segment {
  Segment {
    from: Point { x: @from_x[lane], y: @from_y[lane] },
    to: Point { x: @to_x[lane], y: @to_y[lane] },
  }
}

// A bit for each wall that blocks the line's left side, and likewise its right.
inline fn Block.blockers(self, line: Segment) -> (u8, u8) {
  claim every lane in 0..lanes {
    sight.blocked_sides(@wall(lane), line)
      == Sides { left: ((result.0 >> lane) & 1) == 1, right: ((result.1 >> lane) & 1) == 1 }
  }

  var left: u8 = 0, right: u8 = 0
  for lane in 0..lanes {
    wall = @wall(lane)
    start = side(line.from, line.to, wall.from)
    end = side(line.from, line.to, wall.to)
    near = side(line.from, wall.from, wall.to)
    far = side(line.to, wall.from, wall.to)
    separates = ((near > 0) & (far < 0)) | ((near < 0) & (far > 0))
    left |= if separates & ((start > 0) != (end > 0)) { u8(1) << lane } else { 0 }
    right |= if separates & ((start < 0) != (end < 0)) { u8(1) << lane } else { 0 }
  }

  (left, right)
}

// The blocks from first_block[n] up to first_block[n + 1] hold every wall that enters cell n.
pub type Obstacles {
  cells: Cells,
  first_block: List<Size>,
  blocks: List<Block>,
  pub readonly corners: List<Corner>,
}

const walls_per_cell = 2

// Lines can then be tested anywhere within the bounds of these walls.
pub fn Obstacles.new(walls: [Segment]) -> Obstacles {
  require not walls.is_empty()

  ends = walls.map(wall => wall.from) + walls.map(wall => wall.to)
  cells = Cells(Bounds.around(ends), walls.size.ceil_div(walls_per_cell))
  var walls_in = List.filled(cells.count(), List<Segment>())
  for wall in walls {
    cells.walk(wall, cell => {
      walls_in[cell].push(wall)
      false
    })
  }

  var first_block: List<Size> = [0], blocks = List<Block>()
  for cell_walls in walls_in {
    for chunk in cell_walls.chunks(lanes) { blocks.push(Block.of(chunk)) }
    first_block.push(blocks.size)
  }

  // Corners that are close on the plan stay close in the list.
  var places = Set.of(ends).keys()
  places.sort_by_int(at => z_order(at))
  corners = places.filter_map(at => Corner.among(walls_in[cells.holding(at)], at))
  Obstacles { cells, first_block, blocks, corners }
}

// A point's position on a curve that fills each square of the plan before it goes on to the next.
fn z_order(point: Point) -> Int {
  (x, y) = (point.x + max_coordinate, point.y + max_coordinate)
  var position = 0
  for bit in 0..31 {
    position |= (Int((x >> bit) & 1) | (Int((y >> bit) & 1) << 1)) << (2 * bit)
  }

  position
}

// `behind` names a wall that crosses the line outright, and is among the first that it meets. If no
// one wall does, the line may still be `pinched` by several.
pub type Sight = clear | behind(Segment) | pinched

pub simd fn Obstacles.look(self, from: Corner, to: Corner) -> Sight {
  line = Segment { from: from.at, to: to.at }
  var left: u8 = 0, right: u8 = 0, crossing: Segment? = none
  @cells.walk(line, cell => {
    for block in @blocks[@first_block[cell]..@first_block[cell + 1]] {
      (on_left, on_right) = block.blockers(line)
      if (on_left & on_right) != 0 {
        crossing = block.wall((on_left & on_right).trailing_zeros())
        return true
      }

      left |= on_left
      right |= on_right
    }

    false
  })

  if crossing is some(wall) { return :behind(wall) }
  blocked = Sides { left: left != 0, right: right != 0 }
  if blocked.with_those_of(sight.blocked_at_ends(from, to)).are_both() { :pinched } else { :clear }
}

// The first wall found that crosses the line outright, and that `accepts` returns true for.
pub inline fn Obstacles.find_crossing(
  self,
  line: Segment,
  accepts: fn(Segment) -> Bool,
) -> Segment? {
  var found: Segment? = none
  @cells.walk(line, cell => {
    for block in @blocks[@first_block[cell]..@first_block[cell + 1]] {
      (on_left, on_right) = block.blockers(line)
      var crossing = on_left & on_right
      while crossing != 0 {
        wall = block.wall(crossing.trailing_zeros())
        if accepts(wall) {
          found = wall
          return true
        }

        crossing &= crossing - 1
      }
    }

    false
  })

  found
}
