// The piping of one cookie, from tracing its rings to the last of the bead.
import ./plan/bead { Bead }
import ./plan/plan { Plan, easing_rounds }
import ./rules/bag { Bag }

pub const steps_per_second = 60
pub const tracing_steps = 60
pub const splicing_steps = 70
const steps_per_round = 2

pub type Stage = tracing | splicing | easing | piping | finished | no_room | refused

// `age` is how many steps the stage has lasted. There's a bead from the end of the easing onward.
pub type Piping {
  pub readonly plan: Plan,
  pub readonly stage: Stage,
  pub readonly age: Int = 0,
  pub readonly bead: Bead? = none,
}

pub fn Piping.new(take plan: Plan) -> Piping {
  stage: Stage = if plan.rings.is_empty() { :no_room } else { :tracing }
  Piping { plan, stage }
}

// The bead is exactly as long as what has left the bag, so the nozzle waits whenever that's empty.
pub fn Piping.step(edit self, edit icing: Bag, ticks: Size) {
  @age += 1
  match @stage {
    :tracing => if @age == tracing_steps { @begin(:splicing) }
    :splicing => if @age == splicing_steps { @begin(:easing) }
    :easing => @ease()
    :piping => {
      icing.squeeze(min(ticks, @length() - icing.piped))
      if icing.piped == @length() { @begin(:finished) }
    }
    :finished | :no_room | :refused => {}
  }
}

fn Piping.ease(edit self) {
  if @age % steps_per_round == 0 { @plan.ease() }
  if @age < easing_rounds * steps_per_round { return }
  @bead = @plan.bead()
  @begin(if @bead is none { :refused } else { :piping })
}

fn Piping.begin(edit self, stage: Stage) { (@stage, @age) = (stage, 0) }

// The whole bead's length in ticks, or 0 until that's known.
pub fn Piping.length(self) -> Int { @bead?.length() else 0 }

pub fn Piping.seconds_in_stage(self) -> F32 { F32(@age) / steps_per_second }
