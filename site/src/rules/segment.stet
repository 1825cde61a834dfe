// Exact geometry, in whole ticks. Everything that's proved about the bead's route rests on this.

pub const ticks_per_mm = 100

pub type Coordinate = Int where 0 <= it <= 100_000
pub data Point { x: Coordinate, y: Coordinate }
pub data Segment { from: Point, to: Point }
pub data Bounds { left: Coordinate, top: Coordinate, right: Coordinate, bottom: Coordinate }

pub fn Segment.bounds(self) -> Bounds {
  Bounds {
    left: min(@from.x, @to.x),
    top: min(@from.y, @to.y),
    right: max(@from.x, @to.x),
    bottom: max(@from.y, @to.y),
  }
}

pub fn Bounds.is_clear_of(self, other: Bounds) -> Bool {
  @right < other.left or other.right < @left or @bottom < other.top or other.bottom < @top
}

pub fn Bounds.holds(self, other: Bounds) -> Bool {
  @left <= other.left and other.right <= @right and @top <= other.top and other.bottom <= @bottom
}

pub fn Bounds.joined(self, other: Bounds) -> Bounds {
  Bounds {
    left: min(@left, other.left),
    top: min(@top, other.top),
    right: max(@right, other.right),
    bottom: max(@bottom, other.bottom),
  }
}

// This is positive on one side of the segment's line, negative on the other, and zero on it.
fn Segment.side_of(self, point: Point) -> Int {
  (@to.x - @from.x) * (point.y - @from.y) - (@to.y - @from.y) * (point.x - @from.x)
}

fn Segment.has_to_one_side(self, other: Segment) -> Bool {
  (first, second) = (@side_of(other.from), @side_of(other.to))
  (first > 0 and second > 0) or (first < 0 and second < 0)
}

pub fn are_apart(a: Segment, b: Segment) -> Bool {
  a.bounds().is_clear_of(b.bounds()) or a.has_to_one_side(b) or b.has_to_one_side(a)
}

// Whether a line that follows the segment can go on to `next` without stalling or retracing it.
pub fn Segment.leads_on_to(self, next: Point) -> Bool {
  onward = (@to.x - @from.x) * (next.x - @to.x) + (@to.y - @from.y) * (next.y - @to.y)
  @side_of(next) != 0 or onward > 0
}

// Whether the segment's line stays out of this square of the board. That's so if the square's
// center is farther to one side of it than any corner is from the center.
pub fn Segment.passes_by(self, column: Int, row: Int) -> Bool {
  (across, down, half) = (@to.x - @from.x, @to.y - @from.y, ticks_per_mm / 2)
  (x, y) = (column * ticks_per_mm + half - @from.x, row * ticks_per_mm + half - @from.y)
  (across * y - down * x).abs() > half * (across.abs() + down.abs())
}

// The place that's `share` out of `whole` of the way along a segment, multiplied by `whole`.
pub spec fn place(segment: Segment, share: Int, whole: Int) -> (Int, Int) {
  (
    segment.from.x * (whole - share) + segment.to.x * share,
    segment.from.y * (whole - share) + segment.to.y * share,
  )
}

// This is the harm that `are_apart` has to rule out, said without any of its arithmetic.
pub proof fn segments_that_are_apart_share_no_place(
  a: Segment,
  b: Segment,
  along_a: Int,
  along_b: Int,
  whole: Int,
) {
  require are_apart(a, b), whole > 0, 0 <= along_a <= whole, 0 <= along_b <= whole
  claim place(a, along_a, whole) != place(b, along_b, whole)

  stays_in_bounds(a, along_a, whole)
  stays_in_bounds(b, along_b, whole)
  if a.has_to_one_side(b) { never_reaches(a, b, along_a, along_b, whole) }
  if b.has_to_one_side(a) { never_reaches(b, a, along_b, along_a, whole) }
}

// This is the harm that `leads_on_to` has to rule out: the next step meets this one only at its
// end.
pub proof fn a_turn_shares_only_its_corner(
  a: Segment,
  b: Segment,
  along_a: Int,
  along_b: Int,
  whole: Int,
) {
  require a.to == b.from, a.leads_on_to(b.to), 0 <= along_a < whole, 0 <= along_b <= whole
  claim place(a, along_a, whole) != place(b, along_b, whole)

  (on_a, on_b) = (place(a, along_a, whole), place(b, along_b, whole))
  (across, down) = (a.to.x - a.from.x, a.to.y - a.from.y)
  onward = across * (b.to.x - b.from.x) + down * (b.to.y - b.from.y)
  squared = across * across + down * down

  // This is how far `on_b` is to the side of `on_a`.
  prove across * (on_b.1 - on_a.1) - down * (on_b.0 - on_a.0) == a.side_of(b.to) * along_b

  // This is how far it's ahead.
  prove across * (on_b.0 - on_a.0) + down * (on_b.1 - on_a.1)
    == squared * (whole - along_a) + onward * along_b

  // If the first is zero, the line hasn't turned back, so the second is positive.
  prove a.side_of(b.to) * along_b != 0 or onward * along_b >= 0

  // A step that stalls leads on to nothing.
  prove across != 0 or down != 0
  prove squared > 0
}

pub spec fn is_in_square(spot: (Int, Int), column: Int, row: Int, side: Int) -> Bool {
  column * side <= spot.0 < (column + 1) * side and row * side <= spot.1 < (row + 1) * side
}

// This is the harm that `passes_by` has to rule out.
pub proof fn never_passes_by_its_own_square(
  segment: Segment,
  share: Int,
  whole: Int,
  column: Int,
  row: Int,
) {
  require 0 <= share <= whole
  require is_in_square(place(segment, share, whole), column, row, ticks_per_mm * whole)
  claim not segment.passes_by(column, row)

  (across, down) = (segment.to.x - segment.from.x, segment.to.y - segment.from.y)
  half = ticks_per_mm / 2
  (x, y) = (column * ticks_per_mm + half, row * ticks_per_mm + half)
  spot = place(segment, share, whole)
  (right, below) = (x * whole - spot.0, y * whole - spot.1)
  side = across * (y - segment.from.y) - down * (x - segment.from.x)

  // The center is as far to the side of the place as it is of the whole line.
  prove side * whole == across * below - down * right

  // The center is within half a square of the place, each way.
  prove whole > 0 and right.abs() <= half * whole and below.abs() <= half * whole
  prove (across * below).abs() <= across.abs() * half * whole
  prove (down * right).abs() <= down.abs() * half * whole
  prove (side * whole).abs() <= half * (across.abs() + down.abs()) * whole
}

pub proof fn stays_in_bounds(segment: Segment, share: Int, whole: Int) {
  require 0 <= share <= whole
  claim segment.bounds().left * whole
    <= place(segment, share, whole).0
    <= segment.bounds().right * whole
  claim segment.bounds().top * whole
    <= place(segment, share, whole).1
    <= segment.bounds().bottom * whole
}

// A place on `b` is to the same side of `a` as both ends of `b` are, so it can't be on `a`.
proof fn never_reaches(a: Segment, b: Segment, along_a: Int, along_b: Int, whole: Int) {
  require a.has_to_one_side(b), whole > 0, 0 <= along_b <= whole
  claim place(a, along_a, whole) != place(b, along_b, whole)

  (on_a, on_b) = (place(a, along_a, whole), place(b, along_b, whole))
  side = a.side_of(b.from) * (whole - along_b) + a.side_of(b.to) * along_b

  // Both ends are to one side, so any mix of them is too.
  prove side != 0

  // If the two places were the same, this would make it zero.
  prove side == (a.to.x - a.from.x) * (on_b.1 - on_a.1) - (a.to.y - a.from.y) * (on_b.0 - on_a.0)
}
