// Eases a spliced line, so that its gates melt into the spiral and its passes share the space
// evenly.
import shading { Vec2 }
import ./curve { around }
import ./field { Field }
import ./nearby { Nearby }
import ./reach { steps_per_width }

// These distances are in bead widths. A pass doesn't notice space beyond `widest_space`.
const widest_space = 0.9
const nearest_to_edge = 0.44

// In one round, a place goes this much of the way to the middle of its space, and toward the middle
// of its neighbors.
const centering = 0.3
const tension = 0.5
const kept_bend = 0.75

// One round of easing. Places only move into the larger of the spaces beside them, and by much less
// than there is, so no pass jumps over another.
pub fn relaxed(line: [Vec2], room: Field, width: F32) -> List<Vec2> {
  nearby = Nearby(line, 2 * widest_space * width)
  moved = List.filled_by(line.size, i => {
    (before, after) = (around(line, i - 1), around(line, i + 1))
    var space = Space((after - before).perpendicular().normalize_or_zero(), widest_space * width)
    nearby.visit(line[i], other => {
      if steps_per_width < (other - i).abs() < line.size - steps_per_width {
        space.make_way_for(line[other] - line[i])
      }
    })

    space.make_way_for(beyond_edge(line[i], room, width))
    place = line[i] + straightening(line, i) + space.to_middle() * centering
    kept_inside(place, room, nearest_to_edge * width)
  })

  curve.respaced(moved, width / steps_per_width)
}

// The edge pushes back as if there were another pass beyond it. Any error in its distance counts
// double, so that the outermost pass follows the outline closely.
fn beyond_edge(place: Vec2, room: Field, width: F32) -> Vec2 {
  error = room.at(place) - width / 2
  room.uphill(place) * (-2 * (width / 2 + 2 * error))
}

// Plain tension would also pull the tips of the spirals back out of their lobes. So most of the
// bend that's still there over a longer stretch is left alone.
fn straightening(line: [Vec2], i: Int) -> Vec2 {
  (bend(line, i, 1) - bend(line, i, steps_per_width) * kept_bend) * tension
}

fn bend(line: [Vec2], i: Int, steps: Int) -> Vec2 {
  (around(line, i - steps).mix(around(line, i + steps), 0.5) - line[i]) / F32(steps * steps)
}

// The radii of the largest empty circles that touch the line at one place, on each side of it.
type Space { rightward: Vec2, left: F32, right: F32 }

fn Space.new(rightward: Vec2, widest: F32) -> Space {
  Space { rightward, left: widest, right: widest }
}

fn Space.make_way_for(edit self, offset: Vec2) {
  sideways = 2 * offset.dot(@rightward)
  squared = offset.length_squared()
  if squared < sideways * @right { @right = squared / sideways }
  if squared < -sideways * @left { @left = squared / -sideways }
}

fn Space.to_middle(self) -> Vec2 { @rightward * (@right - @left) }

fn kept_inside(place: Vec2, room: Field, margin: F32) -> Vec2 {
  shortfall = margin - room.at(place)
  if shortfall > 0 { place + room.uphill(place) * shortfall } else { place }
}
