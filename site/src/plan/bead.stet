// A bead that's ready to pipe: a checked route, with how thick it is and how far along each knot
// lies.
import shading { Vec2, vec2 }
import ../rules/bag { Batch }
import ../rules/route { Route }
import ../rules/segment { Point, ticks_per_mm }
import ./field { Field }
import ./nearby { Nearby }
import ./reach { steps_per_width }

// The bead swells to fill the space beside it, up to a radius of this many of its usual widths.
const fattest = 0.66

// `heading` is a unit vector along the bead, and `distance` is in millimeters from its start.
pub data Knot { place: Vec2, heading: Vec2, radius: F32, distance: F32 }

// `length` is in ticks.
pub type Bead {
  pub readonly route: Route,
  pub readonly knots: List<Knot>,
  pub readonly length: Size,
}
  // The knots are the route's points, all of them and in order.
  claim @knots.size == @route.points.size
  claim every i in 0..@knots.size { is_at(@knots[i].place, @route.points[i]) }

// An F32 can't hold every tick exactly, so this allows a thousandth of a millimeter.
spec fn is_at(place: Vec2, point: Point) -> Bool {
  (F64(place.x) - F64(point.x) / 100.0).abs() <= 0.001
    and (F64(place.y) - F64(point.y) / 100.0).abs() <= 0.001
}

pub fn Bead.new(take route: Route, room: Field, width: F32) -> Bead {
  claim result.route == route

  places = route.points.map(to_place)
  radii = evened(clearances(places, room, width))

  // An F32 would drift by many ticks over a long bead.
  var knots = List<Knot>(), ticks = 0.0
  for i, place in places {
    (before, after) = (places[max(i - 1, 0)], places[min(i + 1, places.size - 1)])
    ticks += ticks_between(route.points[max(i - 1, 0)], route.points[i])
    knots.push(Knot {
      place,
      heading: (after - before).normalize_or_zero(),
      radius: radii[i],
      distance: F32(ticks / ticks_per_mm),
    })
  }

  Bead { route, knots, length: ticks.round().to_int_clamped() }
}

fn ticks_between(from: Point, to: Point) -> F64 { F64(to.x - from.x).hypot(F64(to.y - from.y)) }

fn to_place(point: Point) -> Vec2 {
  claim is_at(result, point)

  vec2(to_mm(point.x), to_mm(point.y))
}

pub fn to_mm(ticks: Int) -> F32 { F32(ticks) / ticks_per_mm }
pub fn to_ticks(mm: F32) -> Int { (mm * ticks_per_mm).round().to_int_clamped() }
pub fn to_point(place: Vec2) -> Point { Point { x: to_ticks(place.x), y: to_ticks(place.y) } }

// The largest radius at each place that keeps off the edge, and takes only its half of each gap.
fn clearances(places: [Vec2], room: Field, width: F32) -> List<F32> {
  nearby = Nearby(places, 2 * fattest * width)
  List.filled_by(places.size, i => {
    var radius = min(fattest * width, room.at(places[i]))
    nearby.visit(places[i], other => {
      if (other - i).abs() > steps_per_width + 1 {
        radius = min(radius, (places[other] - places[i]).length() / 2)
      }
    })

    // The passes come a little closer between their knots than at them.
    radius * 0.96
  })
}

// Takes the lumps out of the radii, without making any of them larger.
fn evened(radii: [F32]) -> List<F32> {
  last = radii.size - 1
  least = List.filled_by(
    radii.size,
    i => min(radii[i], min(radii[max(i - 1, 0)], radii[min(i + 1, last)])),
  )
  List.filled_by(radii.size, i => (least[max(i - 1, 0)] + least[i] + least[min(i + 1, last)]) / 3)
}

// Where the nozzle is once it has piped this many ticks.
pub fn Bead.place_at(self, ticks: Int) -> Vec2 {
  next = @knot_after(ticks)
  (from, to) = (@knots[next - 1], @knots[next])
  from.place.mix(to.place, (to_mm(ticks) - from.distance) / (to.distance - from.distance))
}

fn Bead.knot_after(self, ticks: Int) -> Int {
  distance = to_mm(ticks)
  @knots.partition_point(knot => knot.distance <= distance).clamp(1, @knots.size - 1)
}

// Cuts the route into one path for each batch, by adding a point wherever two of them meet.
pub fn Bead.paths(self, batches: [Batch]) -> List<List<Point>> {
  claim result.size == batches.size
  claim if batches.size > 0 { are_cut_from(result, @route.points) }

  points = @route.points
  var paths = List<List<Point>>(), from = points[0], first = 1, piped = 0
  for i, batch in batches {
    invariant from == (if i == 0 { points[0] } else { paths[i - 1][paths[i - 1].size - 1] })
    invariant every k in 1..i { paths[k].first() == paths[k - 1].last() }
    invariant paths.flat_map(inner_points) == points[1..first]
    invariant if 0 < i == batches.size { first == points.size - 1 }

    piped += batch.length
    (to, next) = if i == batches.size - 1 {
      (points[points.size - 1], points.size - 1)
    } else {
      (to_point(@place_at(piped)), @knot_after(piped))
    }

    paths.push([from] + points[first..next] + [to])
    (from, first) = (to, next)
  }

  paths
}

// Each path begins where the last ended. But for where they meet, they are just the line's points.
pub spec fn are_cut_from(paths: [List<Point>], points: [Point]) -> Bool {
  (every path in paths { path.size >= 2 })
    and (every i in 1..paths.size { paths[i].first() == paths[i - 1].last() })
    and paths[0].first() == points.first()
    and paths[paths.size - 1].last() == points.last()
    and paths.flat_map(inner_points) == inner_points(points)
}

spec fn inner_points(path: [Point]) -> [Point] { path[1..path.size - 1] }
