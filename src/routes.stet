// The shortest routes from every corner to its two nearest exits.
import masks
import parallel
import ./geometry { Coordinate, Difference, Point }
import ./lengths { Ticks, ticks_per_unit }
import ./scenes { Scene }
import ./sight_lines { SightLines, each_bit, group_size }
import ./walks { Choices, ExitId, Walk }

// The places are the exits, in the plan's order, and then the corners. Each has its own choices,
// and a count of the other places that it can see. `forks` has the places and lengths of walks that
// might make for another corner in `Routes.by_single_search`.
pub type Routes {
  pub readonly places: List<Point>,
  pub readonly choices: List<Choices>,
  pub readonly sight_counts: List<u32>,
  forks: Set<(Size, Ticks)>,
}

// A walk that's waiting to be extended, and the position of the place where it starts.
type Lead { length: Ticks, exit: ExitId, place: u32 }

fn is_shorter(first: Lead, second: Lead) -> Bool { first.length < second.length }

// A group's places and what their choices say, in rows for `could_gain`. Lengths are in units, and
// a little too long.
type Targets {
  x: [Coordinate; group_size] = [0; group_size],
  y: [Coordinate; group_size] = [0; group_size],
  best_exit: [u32; group_size] = [0; group_size],
  best: [F32; group_size] = [0.0; group_size],
  backup: [F32; group_size] = [0.0; group_size],
}

// The lanes for which going to `at` and on from there might be of use, if nothing is in the way.
inline fn Targets.could_gain(self, at: Point, exit: ExitId, onward: F32) -> u16 {
  masks.bitmask_x16(lane => {
    (best, backup) = (@best[lane], @backup[lane])
    to_beat = if @best_exit[lane] == exit { best } else { backup }
    is_within(at, Point { x: @x[lane], y: @y[lane] }, to_beat - onward)
  })
}

inline fn is_within(from: Point, to: Point, spare: F32) -> Bool {
  (across, up) = (F32(to.x - from.x), F32(to.y - from.y))
  (spare > 0.0) & (across * across + up * up < spare * spare)
}

// The floats never rule out a walk that's as short as a known one, of a tick or more.
pub proof fn no_gain_is_missed(from: Point, to: Point, onward: Ticks, known: Ticks) {
  require 0 <= onward, 0 < known <= Int.max_value(), onward + lengths.leg(from, to) <= known
  claim is_within(from, to, generous_units(known) - units(onward))

  (leg, spare) = (lengths.leg(from, to), generous_units(known) - units(onward))
  (across, up) = (Int(to.x) - from.x, Int(to.y) - from.y)
  square = across * across + up * up

  // The margin leaves a millionth to spare, which is more than the squares lose.
  prove F64(spare) * 1024.0 >= F64(leg) * 1.000001, 1e-9 <= spare <= 1e17
  is_roughly_squared(to.x - from.x)
  is_roughly_squared(to.y - from.y)
  is_roughly_added(
    F32(to.x - from.x) * F32(to.x - from.x),
    F32(to.y - from.y) * F32(to.y - from.y),
    across * across,
    up * up,
  )
  prove F64(square) * 1_048_576.0 <= F64(leg) * F64(leg) * 1.00000001
}

proof fn is_roughly_squared(side: Difference) {
  claim 0.0 <= F64(F32(side) * F32(side)) <= F64(Int(side) * side) * 1.0000003
}

proof fn is_roughly_added(first: F32, second: F32, exact_first: Int, exact_second: Int) {
  require 0 <= exact_first <= 1 << 62, 0 <= exact_second < 1 << 62
  require 0.0 <= F64(first) <= F64(exact_first) * 1.0000003
  require 0.0 <= F64(second) <= F64(exact_second) * 1.0000003
  claim 0.0 <= F64(first + second) <= F64(exact_first + exact_second) * 1.0000005
}

inline fn Targets.update(edit self, lane: Int, choices: Choices) {
  best = choices.ranked(0) else panic("a walk was just kept")
  (@best_exit[lane], @best[lane]) = (best.exit, generous_units(best.length))
  if choices.ranked(1) is some(backup) { @backup[lane] = generous_units(backup.length) }
}

inline fn units(length: Ticks) -> F32 { F32(length) / F32(ticks_per_unit) }

// The margin is more than the floats' rounding, so `could_gain` never misses a walk that's as
// short.
inline fn generous_units(length: Ticks) -> F32 { units(length) * 1.000002 }

const places_per_region = 1024

// This is Dijkstra's search, run outward from all the exits at once, in regions side by side.
//
// Of two equal walks, a corner keeps the one with the longer first leg. If those are equal too, as
// around a desk that's square on to an exit, the rule is to keep whichever a single search finds
// first. That search is slow, so it's put off unless the tie is between two exits. These routes
// have the same lengths and exits as its, and the same turns wherever they don't `pass_a_fork`.
pub fn Routes.new(scene: Scene) -> Routes { Routes.by_regions(scene, places_per_region) }

// Slower, and no shorter, but these routes have no forks.
pub fn Routes.by_single_search(scene: Scene) -> Routes {
  Routes.by_regions(scene, scene.places.size)
}

fn Routes.by_regions(scene: Scene, region_size: Int) -> Routes {
  lines = SightLines(scene)
  places = scene.places.map(place => place.at)
  var regions = search(scene, places, lines, max(region_size, places.size.ceil_div(max_regions)))
  var ties = if regions.size > 1 { regions.flat_map(region => region.lasting_ties()) } else { [] }
  if ties.any(tie => tie.is_between_exits) {
    regions = search(scene, places, lines, places.size)
    ties.clear()
  }

  sight_counts = lines.into_counts()
  var choices = List<Choices>()
  choices.reserve_exact(places.size)
  for region in take regions { choices.extend(region.choices) }
  Routes { places, choices, sight_counts, forks: Set.of(ties.map(tie => (tie.place, tie.length))) }
}

// A set of regions is a u64.
const max_regions = 64

// The regions take turns to search a little farther, side by side, and to pass on the walks that
// other regions can see. One of those may beat a walk that has already been extended, and is then
// extended in its turn.
fn search(scene: Scene, places: [Point], lines: SightLines, least_size: Int) -> List<Region> {
  size = max(least_size, 1).round_up(group_size)
  var regions = parallel.filled_by(places.size.ceil_div(size), number => {
    Region(places, lines, scene.exit_count, number * size, size)
  })

  stride = if regions.size > 1 { 4 * scene.strip_width() * ticks_per_unit } else { 1 << 62 }
  var news = List<(Lead, u64)>(), horizon = 0
  loop {
    waiting = regions.filter_map(region => region.frontier.peek()?.length)
    if waiting.is_empty() and news.is_empty() { return regions }

    horizon = max(horizon, (waiting.min() else 0) + stride)
    regions.parallel_each(
      (number, edit region) => region.advance(number, places, lines, news, horizon)
    )
    news.clear()
    for region in regions { news.extend(region.news) }
  }
}

// Two walks of this length from this place couldn't be told apart.
type Tie { place: Size, length: Ticks, is_between_exits: Bool }

// The search among the places from `first` on. Each of its groups has an audience, of the other
// regions that can see it. `news` has the walks that it last extended, with their audiences.
type Region {
  first: Size,
  choices: List<Choices>,
  groups: List<Targets>,
  audiences: List<u64>,
  frontier: Heap<Lead> = Heap(),
  news: List<(Lead, u64)> = [],
  ties: List<Tie> = [],
}

fn Region.new(
  places: [Point],
  lines: SightLines,
  exit_count: Size,
  first: Size,
  size: Size,
) -> Region {
  count = min(size, places.size - first)
  var region = Region {
    first,
    choices: List.filled(count, Choices()),
    groups: List.filled(count.ceil_div(group_size), Targets {}),
    audiences: List.filled_by(count.ceil_div(group_size), own => {
      var audience: u64 = 0
      for group in lines.groups_seen_by(first / group_size + own) {
        audience |= u64(1) << Int(group / u32(size / group_size))
      }

      audience & ~(u64(1) << (first / size))
    }),
  }

  for index, at in places[first..first + count] {
    // An exit can be seen from both sides of its wall, so no route may go on through one.
    if first + index < exit_count {
      exit = u32(first + index)
      _ = region.choices[index].offer(Walk { length: 0, exit, via: exit })
      region.frontier.push(Lead { length: 0, exit, place: exit }, is_shorter)
      continue
    }

    edit targets = region.groups[index / group_size]
    lane = index % group_size
    (targets.x[lane], targets.y[lane]) = (at.x, at.y)
    (targets.best[lane], targets.backup[lane]) = (F32.infinity(), F32.infinity())
  }

  region
}

simd fn Region.advance(
  edit self,
  number: Int,
  places: [Point],
  lines: SightLines,
  news: [(Lead, u64)],
  horizon: Ticks,
) {
  heard = news.filter(((_, audience)) => ((audience >> number) & 1) == 1)
  for index, (lead, _) in heard {
    if heard.get(index + 2) is some((later, _)) { lines.prefetch(later.place) }
    @extend(lead, places, lines)
  }

  @news.clear()
  while @frontier.peek() is some(next) and next.length < horizon {
    lead = @frontier.pop(is_shorter) else panic("it was just seen")

    // It may have been beaten since it was found.
    if @choices[lead.place - @first].to(lead.exit)?.length != lead.length { continue }

    if @frontier.peek() is some(later) { lines.prefetch(later.place) }
    @extend(lead, places, lines)
    audience = @audiences[(lead.place - @first) / group_size]
    if audience != 0 { @news.push((lead, audience)) }
  }
}

// Offers a walk to each of this region's places that can see its start.
inline fn Region.extend(edit self, lead: Lead, places: [Point], lines: SightLines) {
  Lead { length, exit, place } = lead
  (at, onward) = (places[place], units(length))
  first_group = @first / group_size
  lines.each_group(place, first_group, first_group + @groups.size, (group, seen) => {
    own = group - first_group
    each_bit(seen & @groups[own].could_gain(at, exit, onward), lane => {
      (index, neighbor) = (own * group_size + lane, group * group_size + lane)
      walk = Walk { length: length + lengths.between(places[neighbor], at), exit, via: place }
      if @offer(index, walk, places) {
        @groups[own].update(lane, @choices[index])
        @frontier.push(Lead { length: walk.length, exit, place: u32(neighbor) }, is_shorter)
      }
    })
  })
}

// Returns whether the walk was kept, and is new to the places that can see this one.
inline fn Region.offer(edit self, index: Size, walk: Walk, places: [Point]) -> Bool {
  edit choices = @choices[index]
  if choices.ranked(0)?.length != walk.length and choices.ranked(1)?.length != walk.length {
    return choices.offer(walk)
  }

  @break_tie(index, walk, places)
}

fn Region.break_tie(edit self, index: Size, walk: Walk, places: [Point]) -> Bool {
  before = copy @choices[index]
  start = places[@first + index]
  var walks = [0, 1].filter_map(rank => before.ranked(rank))
  leg = lengths.between(start, places[walk.via])
  for other in walks {
    if other != walk
        and other.length == walk.length
        and lengths.between(start, places[other.via]) == leg {
      @ties.push(Tie {
        place: @first + index,
        length: walk.length,
        is_between_exits: other.exit != walk.exit,
      })
    }
  }

  walks.push(walk)
  walks.sort_by(other => (other.length, -lengths.between(start, places[other.via])))
  var after = Choices()
  for other in walks { _ = after.offer(other) }
  @choices[index] = after
  @groups[index / group_size].update(index % group_size, after)
  after.to(walk.exit)?.length != before.to(walk.exit)?.length
}

// The ties that no shorter walks have since settled.
fn Region.lasting_ties(self) -> List<Tie> {
  @ties.filter(
    tie => [0, 1].any(rank => @choices[tie.place - @first].ranked(rank)?.length == tie.length)
  )
}

// Visits each place where a walk turns, and then its exit, with the walk from there on.
inline fn Routes.each_turn(self, walk: Walk, visit: fn(Size, Walk)) {
  var place = walk.via
  loop {
    onward = @choices[place].to(walk.exit) else panic("a walk is kept once others build on it")
    visit(place, onward)
    if place == walk.exit { return }
    place = onward.via
  }
}

// The points of a walk, from its start, by each corner where it turns, to its exit.
pub fn Routes.follow(self, start: Point, walk: Walk) -> List<Point> {
  var points: List<Point> = [start]
  @each_turn(walk, (place, _) => points.push(@places[place]))
  points
}

pub fn Routes.pass_a_fork(self, walk: Walk) -> Bool {
  if @forks.is_empty() { return false }

  var is_forked = false
  @each_turn(walk, (place, onward) => if @forks.has((place, onward.length)) { is_forked = true })
  is_forked
}
