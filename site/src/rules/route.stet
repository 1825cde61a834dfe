// The line that the nozzle follows. The planner may propose any points at all, but they only become
// a Route, which is all that can be piped, by passing the check here.
import ./segment { Bounds, Point, Segment, are_apart, is_in_square, place, ticks_per_mm }
import ./shape { Shape, columns, rows }

// The search for crossings looks at this many steps at once, and skips them if they're far away.
const run_size = 64

// A route is a single list of points, each joined to the next, so it has no way to lift the nozzle.
pub type Route { pub readonly points: List<Point>, pub readonly shape: Shape }
  claim is_lawful(@points, @shape)

// A line moves at every step, stays in the shape, and never touches itself.
spec fn is_lawful(points: [Point], shape: Shape) -> Bool {
  points.size >= 2
    and (every i in 0..points.size - 1 { points[i] != points[i + 1] })
    and (every i in 0..points.size - 1 { shape.covers(step(points, i)) })
    and (every i in 0..points.size - 2 { step(points, i).leads_on_to(points[i + 2]) })
    and (every i in 0..points.size - 1 { is_clear_of_earlier_steps(points, i) })
}

spec fn is_clear_of_earlier_steps(points: [Point], latest: Int) -> Bool {
  every earlier in 0..latest - 1 { are_apart(step(points, earlier), step(points, latest)) }
}

fn step(points: [Point], index: Int) -> Segment {
  Segment { from: points[index], to: points[index + 1] }
}

pub fn Route.checked(points: [Point], shape: Shape) -> Route? {
  claim (result is not none) == is_lawful(points, shape)
  claim if result is some(route) { route.points == points and route.shape == shape }

  if points.size < 2 { return none }
  for i in 0..points.size - 1 {
    if points[i] == points[i + 1] or not shape.covers(step(points, i)) { return none }
  }

  for i in 0..points.size - 2 {
    if not step(points, i).leads_on_to(points[i + 2]) { return none }
  }

  if never_meets_itself(points) { Route { points, shape } } else { none }
}

fn never_meets_itself(points: [Point]) -> Bool {
  claim result == every i in 0..points.size - 1 { is_clear_of_earlier_steps(points, i) }

  var runs = List<Bounds>()
  for i in 0..points.size - 1 {
    invariant runs.size == (i + run_size - 1) / run_size

    if not misses_earlier_steps(points, i, runs) { return false }
    bounds = step(points, i).bounds()
    if i % run_size == 0 {
      runs.push(bounds)
    } else {
      runs[i / run_size] = runs[i / run_size].joined(bounds)
    }
  }

  true
}

// Whether each of the first `count` steps lies within the bounds of its run.
spec fn are_bounded(points: [Point], count: Int, runs: [Bounds]) -> Bool {
  every i in 0..count {
    i / run_size < runs.size and runs[i / run_size].holds(step(points, i).bounds())
  }
}

fn misses_earlier_steps(points: [Point], index: Int, runs: [Bounds]) -> Bool {
  proved require 0 <= index < points.size - 1 and are_bounded(points, index, runs)
  claim result == is_clear_of_earlier_steps(points, index)

  latest = step(points, index)
  bounds = latest.bounds()
  for run in 0..runs.size {
    invariant every earlier in 0..min(run * run_size, index - 1) {
      are_apart(step(points, earlier), latest)
    }

    if runs[run].is_clear_of(bounds) { continue }
    for earlier in run * run_size..min((run + 1) * run_size, index - 1) {
      if not are_apart(step(points, earlier), latest) { return false }
    }
  }

  true
}

// ## The harms that the check has to rule out, said without any of its tests

// A place on the line is `share` out of `whole` of the way along one of its steps. The end of a
// step is the start of the next, so an earlier place is named by a share that's less than the
// whole.
pub proof fn never_comes_to_a_place_twice(
  route: Route,
  earlier: Int,
  earlier_share: Int,
  later: Int,
  later_share: Int,
  whole: Int,
) {
  require 0 <= earlier <= later < route.points.size - 1
  require 0 <= earlier_share < whole, 0 <= later_share <= whole
  require earlier < later or earlier_share < later_share
  claim place(step(route.points, earlier), earlier_share, whole)
    != place(step(route.points, later), later_share, whole)

  (a, b) = (step(route.points, earlier), step(route.points, later))
  if later == earlier + 1 {
    segment.a_turn_shares_only_its_corner(a, b, earlier_share, later_share, whole)
  } else if later > earlier {
    segment.segments_that_are_apart_share_no_place(a, b, earlier_share, later_share, whole)
  }
}

// Whichever square a place on the line is in, that square is on the board, and is one of the
// shape's.
pub proof fn never_leaves_the_shape(
  route: Route,
  index: Int,
  share: Int,
  whole: Int,
  column: Int,
  row: Int,
) {
  require 0 <= index < route.points.size - 1, 0 <= share <= whole
  require is_in_square(
    place(step(route.points, index), share, whole),
    column,
    row,
    ticks_per_mm * whole,
  )
  claim 0 <= column < columns and 0 <= row < rows and route.shape.squares[row * columns + column]

  segment.stays_in_bounds(step(route.points, index), share, whole)
  segment.never_passes_by_its_own_square(step(route.points, index), share, whole, column, row)
}
