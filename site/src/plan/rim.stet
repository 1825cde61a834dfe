// The edge of the dough, as it was drawn. A crack or the tip of a notch can be far thinner than the
// grid, but it always lies along the rim of some stroke. So this probes beside each of those rims.
import math { tau }
import shading { Vec2, direction }
import ../rules/shape { columns, rows }
import ./contours
import ./dough { Link, Stroke }
import ./field { Field, cell_at, cell_count, cells_where, flood, square_reach }

// Probes are this far apart along a rim, and this far to the bare side of it or the other.
const spacing = 0.1
const standoff: F32 = 0.002

// A sliver is dough that passes through a cell and misses its center. This is the depth of its
// cell, which is between those of bare slate and of solid dough.
const sliver_depth: F32 = 0

// While the outline is traced, a sliver's cell is raised to this, so that the outline goes round
// it.
const barely_inside: F32 = 0.002

// This includes a sliver, so it's what to ask when dough has to be joined up.
pub fn has_dough(depth: F32) -> Bool { depth >= sliver_depth }

// This leaves a sliver out, so it's what to ask when the cell's center has to be on the dough.
pub fn is_solid(depth: F32) -> Bool { depth > sliver_depth }

// How far each cell is inside the dough. It's negative on the slate.
pub fn depths(strokes: [Stroke]) -> Field {
  var rough = dough.rolled_out(strokes), probes = laid_probes(strokes, rough)
  for stroke in strokes { press(stroke, edit probes) }

  slivers = sliver_cells(rough, probes)
  for cell in slivers { rough.values[cell] = barely_inside }
  var result = contours.distances(rough, 0, F32(rows))
  to_bare = contours.distances_from(bare_places(probes), F32(rows))
  for cell, distance in to_bare.values { result.values[cell] = min(result.values[cell], distance) }
  for cell in slivers { result.values[cell] = sliver_depth }
  result
}

// A thin strip only meets a cell's center here and there, and would fall apart into specks. These
// are the cells that it passes through in between.
fn sliver_cells(rough: Field, probes: [Probes?]) -> List<Int> {
  joined = flood(
    cells_where(cell => rough.values[cell] > 0),
    cell => probes[cell] is some(square) and square.for_slivers.any(probe => not probe.is_bare),
  )

  joined.cells.filter(cell => rough.values[cell] <= 0)
}

// The places just off the dough's edge, all along it and down every crack.
fn bare_places(probes: [Probes?]) -> List<Vec2> {
  var places = List<Vec2>()
  for found in probes {
    square = found else continue
    for probe in square.for_cracks {
      if probe.is_bare { places.push(probe.place) }
    }
  }

  places
}

// ## Probes

type Probe { place: Vec2, is_bare: Bool = true }

// The probes that are kept with one square. Those for cracks are on the side of a rim that its
// stroke leaves bare, and those for slivers are on the side where it leaves dough.
type Probes { for_cracks: List<Probe> = [], for_slivers: List<Probe> = [] }

// Only the squares by the dough's edge get any.
fn laid_probes(strokes: [Stroke], rough: Field) -> List<Probes?> {
  var probes = List<Probes?>.filled(cell_count, none)
  for stroke in strokes {
    offset = if stroke.effect == :add { standoff } else { -standoff }
    visit_rim(stroke, offset, (place, outward) => {
      cell = cell_at(place)
      if rough.values[cell].abs() >= square_reach { return }
      var square = probes[cell].take() else Probes {}
      square.for_cracks.push(Probe { place })
      if may_hide_sliver(rough, cell) {
        square.for_slivers.push(Probe { place: place - outward * (2 * offset) })
      }

      probes[cell] = square
    })
  }

  probes
}

// Whether the cell's center is bare, and the field has a sharp ridge by it. Beside broad dough it
// has a plain slope, and a probe there could join that to another lobe across a narrow gap.
fn may_hide_sliver(rough: Field, cell: Int) -> Bool {
  here = rough.values[cell]
  if here > 0 { return false }

  // These are a little more than a drawn line's rounded corner gives, across and on the diagonal.
  for (step, least_bend) in [(1, 0.6), (columns, 0.6), (columns - 1, 1.2), (columns + 1, 1.2)] {
    bend = 2 * here - rough.values[cell - step] - rough.values[cell + step]
    if F64(bend) > least_bend { return true }
  }

  false
}

// Covers each probe that's under the stroke, or bares it if the stroke cuts.
fn press(stroke: Stroke, edit probes: [Probes?]) {
  is_cut = stroke.effect == :cut
  for link in stroke.links() {
    link.visit_cells(cell => if edit probes[cell] is some(square) {
      square.set_bare(is_cut, place => link.depth_at(place) > 0)
    })
  }

  // Where an outline passes through a square, its links have covered all of that square.
  stroke.visit_enclosed(cell => if edit probes[cell] is some(square) {
    square.set_bare(is_cut, _ => true)
  })
}

fn Probes.set_bare(edit self, is_bare: Bool, is_under: fn(Vec2) -> Bool) {
  for edit probe in @for_cracks {
    if probe.is_bare != is_bare and is_under(probe.place) { probe.is_bare = is_bare }
  }

  for edit probe in @for_slivers {
    if probe.is_bare != is_bare and is_under(probe.place) { probe.is_bare = is_bare }
  }
}

// ## Going round a rim

// Goes round both ends of the rope, along both sides of each link, and round each bend. It visits
// places that are `offset` outside the rim, each with the way that's outward there.
fn visit_rim(stroke: Stroke, offset: F32, visit: fn(Vec2, Vec2)) {
  links = stroke.links()
  (first, last) = (links[0], links[links.size - 1])
  visit_arc(first.from, first.from_radius + offset, 0, tau, visit)
  visit_arc(last.to, last.to_radius + offset, 0, tau, visit)
  for i, link in links {
    next = links[min(i + 1, links.size - 1)]
    turn = heading(next) - heading(link)
    bend = turn - tau * (turn / tau).round()
    (from_radius, to_radius) = (link.from_radius + offset, link.to_radius + offset)
    for side in [F32(-1), 1] {
      angle = heading(link) + side * flare(link)
      outward = direction(angle)
      visit_line(
        link.from + outward * from_radius,
        link.to + outward * to_radius,
        place => visit(place, outward),
      )
      visit_arc(link.to, to_radius, angle, bend + side * (flare(next) - flare(link)), visit)
    }
  }
}

fn heading(link: Link) -> F32 { (link.to.y - link.from.y).atan2(link.to.x - link.from.x) }

// How far each side of a link faces away from its heading. It's a right angle unless it tapers.
fn flare(link: Link) -> F32 {
  ((link.from_radius - link.to_radius) / max((link.to - link.from).length(), 1e-6)).clamp(-1, 1)
    .acos()
}

fn visit_line(from: Vec2, to: Vec2, visit: fn(Vec2)) {
  visit_shares((to - from).length(), share => visit(from.mix(to, share)))
}

fn visit_arc(center: Vec2, radius: F32, angle: F32, sweep: F32, visit: fn(Vec2, Vec2)) {
  visit_shares(radius * sweep.abs(), share => {
    outward = direction(angle + sweep * share)
    visit(center + outward * radius, outward)
  })
}

fn visit_shares(length: F32, visit: fn(F32)) {
  count = (length / spacing).ceil().to_int_clamped()
  for i in 0..count { visit(F32(i) / F32(count)) }
}
