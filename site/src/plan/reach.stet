// Which part of the dough the bead can get into and back out of, and which lobes that leaves. The
// bead goes wherever the coin sweeps as it slides about in the filled piece.
import shading { Vec2 }
import ./contours
import ./curve
import ./field { Field, cells_where, center_of, flood }
import ./piece { Pieces }
import ./rim

// `room` is how far each cell is inside the part that the coin sweeps. `stranded` has the cells of
// the lobes that it can't get to, and `marks` has a place in each of those lobes.
pub data Reach { room: Field, stranded: List<Bool>, marks: List<Vec2> }

// `filled` has the cells that the coin's center can slide to.
pub fn Reach.new(pieces: Pieces, filled: [Int]) -> Reach {
  (depths, width) = (pieces.depths, pieces.width)
  var room = contours.distances(pieces.peaks_with_only(filled), width, field.board_size.y)

  // A cell stands in for a peak that's beside it, so a coin there may stick out of the dough.
  for cell, depth in depths.values { room.values[cell] = min(room.values[cell] + width, depth) }

  // A coin doesn't get into the tip of a corner either. So a lobe has to lead well away from where
  // it can go, or else have room for it. A sliver's cells join a lobe up, but have no place for a
  // sign.
  missed = cells_where(cell => rim.is_solid(depths.values[cell]) and is_missed(depths, room, cell))
  lobe_cells = missed.filter(cell => room.values[cell] < -width or depths.values[cell] > width)
  stranded = flood(lobe_cells, cell => is_missed(depths, room, cell)).is_reached
  Reach { room, stranded, marks: deepest_places(stranded, depths) }
}

fn is_missed(depths: Field, room: Field, cell: Int) -> Bool {
  rim.has_dough(depths.values[cell]) and room.values[cell] < -0.5
}

fn deepest_places(stranded: [Bool], depths: Field) -> List<Vec2> {
  var unmarked = cells_where(cell => stranded[cell]), marks = List<Vec2>()
  while unmarked.max_by(cell => depths.values[cell]) is some(deepest) {
    marks.push(center_of(deepest))
    lobe = flood([deepest], cell => stranded[cell])
    unmarked.retain(cell => not lobe.is_reached[cell])
  }

  marks
}

// While it's being planned, a line takes this many steps to go as far as the bead is wide.
pub const steps_per_width = 3

// The nested contours, a bead's width apart, from the outermost inward.
pub fn Reach.rings(self, width: F32) -> List<List<Vec2>> {
  // Each is drawn round a deeper contour, so that even a thin ring has space between its sides.
  rounding = 0.3 * width
  var rings = List<List<Vec2>>(), level = width / 2
  loop {
    deeper = contours.distances(@room, level + rounding, rounding + 1.5)
    loops = contours.loops_at(deeper, -rounding)
    if loops.is_empty() { return rings }
    for places in loops {
      // The bead can't turn tightly enough for a ring that's any shorter than this. But a speck
      // that holds the coin has room for its one ring, however short the grid makes that.
      is_only_ring = rings.is_empty() and loops.size == 1
      if is_only_ring or curve.loop_length(places) > 2.7 * width {
        rings.push(curve.respaced(places, width / steps_per_width))
      }
    }

    level += width
  }
}
