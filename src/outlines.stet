// Closed outlines, of the floor, a piece of furniture or a room.
import ./geometry { Bounds, Point, Segment, is_same_way, side }

// An outline that has an inside, and never meets itself.
pub type Outline {
  pub readonly edges: List<Segment>,
  pub readonly bounds: Bounds,
  pub readonly is_clockwise: Bool,
}

// Two points are the opposite corners of a rectangle. More are joined in order, and the last one
// may repeat the first. Returns none if they enclose nothing, or if the outline meets itself.
pub fn Outline.of(points: [Point]) -> Outline? {
  if points.size < 2 { return none }

  bounds = Bounds.around(points)
  var edges = if points.size == 2 {
    geometry.edges(bounds.corners())
  } else {
    geometry.edges(points)
  }

  edges.retain(edge => edge.from != edge.to)
  if edges.all(edge => edge.is_in_line_with(edges[0])) or meets_itself(edges) { return none }

  // An outline always turns toward its inside at its least point.
  least = edges.find_min_by(edge => edge.to) else panic("it encloses something")
  Outline { is_clockwise: turn_after(edges, least) < 0, edges, bounds }
}

// Positive if the outline turns left at the end of this edge, and negative if it turns right.
fn turn_after(edges: [Segment], index: Int) -> Int {
  next = if index + 1 == edges.size { 0 } else { index + 1 }
  side(edges[index].from, edges[index].to, edges[next].to)
}

// Whether the outline has a corner at this point whose inside is less than a half turn.
pub fn Outline.juts_out_at(self, point: Point) -> Bool {
  index = @edges.find_where(edge => edge.to == point) else return false
  if @is_clockwise { turn_after(@edges, index) < 0 } else { turn_after(@edges, index) > 0 }
}

fn meets_itself(edges: [Segment]) -> Bool {
  for index, edge in edges {
    // Neighbors share an end, and the last edge is the first one's neighbor.
    end = if index == 0 { edges.size - 1 } else { edges.size }
    for other in index + 2..end {
      if edge.touches(edges[other]) { return true }
    }
  }

  false
}

// Whether the point is inside the outline or on it.
pub fn Outline.covers(self, point: Point) -> Bool {
  @edges.any(edge => edge.has(point)) or @edges.count(edge => passes_right_of(edge, point)) % 2 == 1
}

// Whether someone who sets off from `at` toward another point has the inside just to their left.
pub fn Outline.covers_left_of(self, at: Point, toward: Point) -> Bool {
  coming = @edges.first_where(edge => edge.has(at) and edge.from != at) else return @covers(at)
  going = @edges.first_where(edge => edge.has(at) and edge.to != at) else panic("it's closed")

  // The inside is counterclockwise from `first` to `last`.
  (first, last) = if @is_clockwise { (coming.from, going.to) } else { (going.to, coming.from) }
  is_past_first = side(at, first, toward) > 0 or is_same_way(at, first, toward)
  is_past_last = side(at, last, toward) > 0 or is_same_way(at, last, toward)
  if side(at, first, last) >= 0 {
    is_past_first and not is_past_last
  } else {
    is_past_first or not is_past_last
  }
}

// An edge includes its lower end and not its upper one, so a joint counts once.
fn passes_right_of(edge: Segment, point: Point) -> Bool {
  (low, high) = edge.ends_from_bottom()
  low.y <= point.y < high.y and side(low, high, point) > 0
}
