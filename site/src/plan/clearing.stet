// Where several passes bend away from one spot, as they do between holes, easing straightens them
// and opens a clearing. This finds such spots, and draws the nearest passes back toward them.
import shading { Vec2 }
import ../rules/shape { columns }
import ./field { Field, cell_at, cell_count, center_of }
import ./nearby { Nearby }
import ./reach { steps_per_width }

// In bead widths, how far from the line a spot may be. The icing covers about half a width of that.
const widest_gap = 1.25

// In one round, a place moves by this many times the excess, but by no more widths than this.
const stiffness = 1.5
const longest_move = 0.2

// Each place moves toward a spot that has no line near it, so it has nothing to cross.
pub fn narrowed(line: [Vec2], room: Field, width: F32) -> List<Vec2> {
  var pulls = List.filled(line.size, Vec2.zero())

  // The middle of a larger clearing is out of this range, but the spots round it aren't.
  nearby = Nearby(line, 2 * width)
  for cell, is_near in cells_near(line, width) {
    if is_near or room.values[cell] < width { continue }
    spot = center_of(cell)
    var nearest = 0
    nearby.visit(spot, i => {
      if (spot - line[i]).length_squared() < (spot - line[nearest]).length_squared() { nearest = i }
    })

    offset = spot - line[nearest]
    move = min((offset.length() - widest_gap * width) * stiffness, longest_move * width)
    if move <= 0 or offset.length() > 2 * width { continue }

    // The places on each side follow, so that the line bends and doesn't grow a spike.
    for step in -2..=2 {
      (i, share) = ((nearest + step).floor_mod(line.size), move * F32(3 - step.abs()) / 3)
      if share > pulls[i].length() { pulls[i] = offset.normalize_or_zero() * share }
    }
  }

  List.filled_by(line.size, i => line[i] + pulls[i])
}

// A quick way to rule out nearly all of the cells. Those that it marks are within the widest gap.
fn cells_near(line: [Vec2], width: F32) -> List<Bool> {
  var is_near = List.filled(cell_count, false)
  half_side = widest_gap * width * 0.7 - 0.5
  for i in 0..line.size by steps_per_width {
    (first, last) = (cell_at(line[i] - half_side), cell_at(line[i] + half_side))
    for row in first / columns..=last / columns {
      for column in first % columns..=last % columns { is_near[row * columns + column] = true }
    }
  }

  is_near
}
