// The piping of one cookie, from tracing its rings to the last of the bead.
import shading { Vec2 }
import ./plan/bead { Bead }
import ./plan/plan { Plan, easing_rounds }
import ./rules/bag { Bag, total }
import ./rules/segment { ticks_per_mm }

pub const steps_per_second = 60
pub const tracing_steps = 60
pub const splicing_steps = 70
const steps_per_round = 2

pub type Stage = tracing | splicing | easing | piping | finished | no_room | refused

// `age` is how many steps the stage has lasted.
pub type Piping {
  pub readonly plan: Plan,
  pub readonly stage: Stage,
  pub readonly age: Int = 0,
  pub readonly bead: Bead? = none,
}
  // Only a line that has passed the check is piped, and it was checked against this cookie.
  claim (@stage is :piping | :finished) == (@bead is not none)
  claim if @bead is some(ready) { ready.route.shape == @plan.depths.shape() }

pub fn Piping.new(take plan: Plan) -> Piping {
  claim result.bead is none

  stage: Stage = if plan.rings.is_empty() { :no_room } else { :tracing }
  Piping { plan, stage }
}

// The bead is exactly as long as what has left the bag, so the nozzle waits whenever that's empty.
pub fn Piping.step(edit self, edit icing: Bag, ticks: Size) {
  proved require @agrees_with(icing)
  claim @agrees_with(icing)

  // The bag is only squeezed, and only onto a bead, by as much as the speed, bead and bag allow.
  claim icing.loaded == (old icing).loaded
  claim if old @stage == :piping {
    icing.piped == min(min((old icing).piped + ticks, @length()), total(icing.loaded))
  } else {
    icing == old icing
  }

  // A bead isn't swapped for another partway along.
  claim if old @bead is not none { identical(@bead, old @bead) }

  @age += 1
  match @stage {
    :tracing => if @age == tracing_steps { @begin(:splicing) }
    :splicing => if @age == splicing_steps { @begin(:easing) }
    :easing => @ease()
    :piping => {
      icing.squeeze(min(ticks, @length() - icing.piped))
      if icing.piped == @length() { @begin(:finished) }
    }
    :finished | :no_room | :refused => {}
  }
}

// No more has come out than the bead is long, and a finished bead has had all of that.
pub spec fn Piping.agrees_with(self, icing: Bag) -> Bool {
  0 <= icing.piped <= @length() and if @stage == :finished { icing.piped == @length() }
}

fn Piping.ease(edit self) {
  proved require @stage == :easing

  if @age % steps_per_round == 0 { @plan.ease() }
  if @plan.rounds < easing_rounds { return }
  @bead = @plan.bead()
  (@stage, @age) = (if @bead is none { :refused } else { :piping }, 0)
}

fn Piping.begin(edit self, stage: Stage) {
  proved require (stage is :piping | :finished) == (@bead is not none)

  (@stage, @age) = (stage, 0)
}

pub fn Piping.is_over(self) -> Bool { @stage is :finished | :no_room | :refused }

// The whole bead's length in ticks, or 0 until that's known.
pub fn Piping.length(self) -> Int { @bead?.length else 0 }

// Where the nozzle is once it has piped this many ticks. Until there's a bead, it waits at the
// start.
pub fn Piping.nozzle_at(self, piped: Int) -> Vec2 {
  ready = @bead else return @plan.first_place()
  ready.place_at(piped.clamp(0, ready.length))
}

// The decorator's hand follows the general drift of the bead, and not its every turn.
pub fn Piping.hand_at(self, piped: Int) -> Vec2 {
  if @bead is none { return @plan.first_place() }
  var sum = Vec2.zero()
  for i in -20..=20 {
    sum += @nozzle_at(piped + i * min(6 * ticks_per_mm, piped / 20))
  }

  sum / 41
}

pub fn Piping.seconds_in_stage(self) -> F32 { F32(@age) / steps_per_second }
