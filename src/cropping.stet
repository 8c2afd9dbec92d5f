// Cuts off what's drawn beyond the floor, which would cover the legend and the other panels.
part of picture

// The cut is this many pixels beyond the floor's bounds.
const overhang = 12.0

// What's past `end` along one axis, in the direction of `sign`, is cut off.
type Border { axis: Int, end: F64, sign: F64 }

fn Frame.borders(self) -> [Border; 4] {
  Bounds { low, high } = @bounds
  [
    Border { axis: 0, end: @x(low.x) - overhang, sign: -1.0 },
    Border { axis: 0, end: @x(high.x) + overhang, sign: 1.0 },
    Border { axis: 1, end: @y(high.y) - overhang, sign: -1.0 },
    Border { axis: 1, end: @y(low.y) + overhang, sign: 1.0 },
  ]
}

fn Border.keeps(self, at: Pixel) -> Bool { @sign * (at[@axis] - @end) <= 0.0 }

// Where a line meets the border. Just one of its ends is kept.
fn Border.crossing(self, from: Pixel, to: Pixel) -> Pixel {
  share = (@end - from[@axis]) / (to[@axis] - from[@axis])
  [from[0] + share * (to[0] - from[0]), from[1] + share * (to[1] - from[1])]
}

// The ends of what's left of a line, if anything is.
fn Frame.crop_line(self, line: Segment) -> [Pixel; 2]? {
  var from = @pixel(line.from), to = @pixel(line.to)
  for border in @borders() {
    match (border.keeps(from), border.keeps(to)) {
      (true, true) => {}
      (true, false) => to = border.crossing(from, to)
      (false, true) => from = border.crossing(from, to)
      (false, false) => return none
    }
  }

  [from, to]
}

// The corners of what's left of an outline. There may be none.
fn Frame.crop_outline(self, outline: Outline) -> List<Pixel> {
  var corners = outline.edges.map(edge => @pixel(edge.from))
  for border in @borders() {
    if not corners.all(corner => border.keeps(corner)) { corners = border.cut_off(corners) }
  }

  corners
}

fn Border.cut_off(self, corners: [Pixel]) -> List<Pixel> {
  var kept = List<Pixel>()
  for index, from in corners {
    to = corners[(index + 1) % corners.size]
    if @keeps(from) { kept.push(from) }
    if @keeps(from) != @keeps(to) { kept.push(@crossing(from, to)) }
  }

  kept
}
