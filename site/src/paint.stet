// Paint on the slate, and where a bead passes through it. This is measured to the strokes as they
// were drawn, since a bead that grazes an edge would magnify a grid's error many times over.
import shading { Vec2 }
import ./plan/bead { Bead, to_mm }
import ./plan/dough { Link, Stroke, disk }
import ./rules/bag { Flavor }

const dab_radius = 9

// One drag or dab. It covers whatever its stroke would add as dough.
pub data Coat { stroke: Stroke, flavor: Flavor }

pub fn dab(center: Vec2) -> Stroke { disk(center, dab_radius) }

// The ticks at which the bead passes into the coat and out of it, by turns.
pub fn Coat.edges_along(self, line: Bead) -> List<Int> {
  var edges = List<Int>(), was_in_rope: Bool? = none
  visit_parts(line, 0, line.length, @stroke.links(), (from, is_in_rope) => {
    // An outline runs inside its rope, so the bead can't cross it without passing through that.
    if was_in_rope != is_in_rope {
      is_painted = is_in_rope or @stroke.encloses(line.place_at(from))
      if is_painted != (edges.size % 2 == 1) { edges.push(from) }
      was_in_rope = is_in_rope
    }
  })

  edges
}

// Halves a part of the bead until each part is wholly in a link or clear of them all, and visits
// those in order. No tick is farther from a part's middle than it is along the bead, so a link
// that's beyond that reach is dropped.
fn visit_parts(line: Bead, from: Int, to: Int, links: [Link], visit: fn(Int, Bool)) {
  middle = (from + to) / 2
  (place, reach) = (line.place_at(middle), to_mm(middle - from))
  var near = List<Link>()
  for link in links {
    depth = link.depth_at(place)
    if depth > reach { return visit(from, true) }
    if depth > -reach { near.push(link) }
  }

  if near.is_empty() { return visit(from, false) }
  visit_parts(line, from, middle, near, visit)
  visit_parts(line, middle, to, near, visit)
}
