// Plans a bead for some dough: nests the rings, splices them, eases the line and has it checked.
import shading { Vec2 }
import ../rules/route { Route }
import ./bead { Bead, to_point }
import ./clearing
import ./curve
import ./field { Field }
import ./piece { Anchor, Pieces }
import ./reach { Reach, steps_per_width }
import ./relax
import ./splice { Joint }

pub const easing_rounds = 40

// Most of the gaps that splicing leaves have closed by themselves before this round.
const first_narrowing_round = 20

// The bead begins as near the `start` as the filled piece allows.
pub type Plan {
  pub readonly width: F32,
  pub readonly start: Vec2,
  pub readonly depths: Field,
  pub readonly reach: Reach,
  pub readonly rings: List<List<Vec2>>,
  pub readonly joints: List<Joint>,
  pub readonly line: List<Vec2>,
  pub readonly rounds: Int = 0,
}

// The `anchor` has hold of the tapped piece, if there is one.
pub fn Plan.new(pieces: Pieces, start: Vec2, anchor: Anchor?) -> Plan {
  width = pieces.width
  reachable = Reach(pieces, pieces.filled(anchor, start))
  rings = reachable.rings(width)
  splice.Spliced { line, joints } = splice.spliced(rings, width, start)
  Plan { width, start, depths: pieces.depths, reach: reachable, rings, joints, line }
}

// The rounds are taken one at a time, so that they can be watched.
pub fn Plan.ease(edit self) {
  if not @line.is_empty() {
    if @rounds >= first_narrowing_round { @line = clearing.narrowed(@line, @reach.room, @width) }
    @line = relax.relaxed(@line, @reach.room, @width)
  }

  @rounds += 1
}

// A number for each ring's lobe. New lobes begin wherever a ring leads on to several others.
pub fn Plan.lobes(self) -> List<Int> {
  var lobes = List.filled(@rings.size, 0), latest = 0
  for joint in @joints {
    is_fork = @joints.count(other => other.outer == joint.outer) > 1
    if is_fork { latest += 1 }
    lobes[joint.inner] = if is_fork { latest } else { lobes[joint.outer] }
  }

  lobes
}

pub fn Plan.pieces(self) -> Pieces { Pieces(@depths, @width) }

pub fn Plan.anchor_for(self, tap: Vec2) -> Anchor? { @pieces().tapped(tap, @reach.stranded) }

// Where the bead would begin, if the line were eased no more.
pub fn Plan.first_place(self) -> Vec2 {
  curve.nearest_index(@line, @start).map(i => @line[i]) else @start
}

// Opens the loop at its nearest place to the start, so the bead ends just beside where it began.
// This is none if there's no line, or if the line breaks a rule.
pub fn Plan.bead(self) -> Bead? {
  // The line is checked against this dough, and no other.
  claim if result is some(made) { made.route.shape == @depths.shape() }

  first = try curve.nearest_index(@line, @start)
  points =
    List.filled_by(@line.size + 1 - steps_per_width, i => to_point(curve.around(@line, first + i)))
  Bead(try Route.checked(points, @depths.shape()), @reach.room, @width)
}
