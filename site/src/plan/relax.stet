// Eases a spliced line, so that its gates melt into the spiral and its passes share the space
// evenly.
import shading { Vec2, mix, smoothstep }
import ./curve { around }
import ./field { Field }
import ./nearby { Nearby }
import ./reach { steps_per_width }

// A pass doesn't notice space beyond a circle whose radius is this many bead widths.
const widest_space = 0.75

// In one round, a place goes this much of the way to the middle of its space, and toward the middle
// of its neighbors.
const centering = 0.32
const tension = 0.6

// One round of easing. Each move is small beside the space between passes, which keeps them from
// crossing. Nothing here guarantees that, so the route is checked afterward.
pub fn relaxed(line: [Vec2], room: Field, width: F32) -> List<Vec2> {
  spaces = spaces_along(line, room, width)
  pulls = spaces.map(space => space.to_middle())
  moved = List.filled_by(line.size, i => {
    place = line[i] + straightening(line, i, width) + shared_pull(pulls, i) * centering
    held_to_edge(place, spaces[i], room, width)
  })

  curve.respaced(moved, width / steps_per_width)
}

fn spaces_along(line: [Vec2], room: Field, width: F32) -> List<Space> {
  nearby = Nearby(line, 2 * widest_space * width)
  List.filled_by(line.size, i => {
    heading = (around(line, i + 1) - around(line, i - 1)).normalize_or_zero()
    var space = Space(heading.perpendicular(), widest_space * width)
    nearby.visit(line[i], other => {
      is_another_pass = steps_per_width < (other - i).abs() < line.size - steps_per_width
      if is_another_pass { space.make_way_for(line[other] - line[i]) }
    })

    // The edge acts as a mirror, as if there were another pass beyond it.
    space.make_way_for(room.uphill(line[i]) * (-2 * room.at(line[i])))
    space
  })
}

// Neighbors share their pulls, or else a corner would grow a spike into the space beyond it.
fn shared_pull(pulls: [Vec2], i: Int) -> Vec2 {
  var sum = Vec2.zero()
  for offset in -2..=2 { sum += around(pulls, i + offset) * F32(3 - offset.abs()) }
  sum / 9
}

// Plain tension would take out kinks, but would also pull every hairpin back and unwind the
// spirals. So some of the bend over a longer stretch is given back, and the most where the line
// doubles back.
fn straightening(line: [Vec2], i: Int, width: F32) -> Vec2 {
  chord = around(line, i + 2 * steps_per_width) - around(line, i - 2 * steps_per_width)
  given_back = mix(1.7, 0.4, smoothstep(1.3 * width, 2.6 * width, chord.length()))
  (bend(line, i, 1) - bend(line, i, steps_per_width) * given_back) * tension
}

fn bend(line: [Vec2], i: Int, steps: Int) -> Vec2 {
  (around(line, i - steps).mix(around(line, i + steps), 0.5) - line[i]) / F32(steps * steps)
}

// The radii of the largest empty circles that touch the line at one place, on each side of it.
type Space { rightward: Vec2, left: F32, right: F32 }

fn Space.new(rightward: Vec2, widest: F32) -> Space {
  Space { rightward, left: widest, right: widest }
}

fn Space.make_way_for(edit self, offset: Vec2) {
  sideways = 2 * offset.dot(@rightward)
  squared = offset.length_squared()
  if squared < sideways * @right { @right = squared / sideways }
  if squared < -sideways * @left { @left = squared / -sideways }
}

fn Space.to_middle(self) -> Vec2 { @rightward * (@right - @left) }

// The outermost pass is held half a width from the edge, so that it neither spills over it nor
// peels away from the corners. Where there's space to spare, it's held farther in, so that it can
// swell. It's let go if holding it would press it against another pass.
fn held_to_edge(place: Vec2, space: Space, room: Field, width: F32) -> Vec2 {
  depth = room.at(place)
  leeway = smoothstep(0.25 * width, 0.35 * width, min(space.left, space.right))
  inset =
    width * mix(0.5, 0.62, smoothstep(0.55, widest_space, (space.left + space.right) / (2 * width)))
  grip = if depth < inset { 1 } else { smoothstep(inset + 0.35 * width, inset, depth) * leeway }
  if grip > 0 { place + room.uphill(place) * ((inset - depth) * grip) } else { place }
}
