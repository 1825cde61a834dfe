// Shows the plan taking shape: rings are traced, gates open, and one line runs through them all.
import gpu
import graphics { RenderPass }
import shading { smoothstep }
import ../piping { Piping, splicing_steps, tracing_steps }
import ../plan/plan { Plan }
import ./chalk { Dash, complete }

// `line` and `signs` are as they were after this many `rounds` of easing.
pub type PlanView {
  rings: gpu.Buffer<Dash>,
  gates: gpu.Buffer<Dash>,
  line: gpu.Buffer<Dash>,
  signs: gpu.Buffer<Dash>,
  rounds: Int,
}

pub fn PlanView.new(layout: Plan) -> PlanView {
  PlanView {
    rings: gpu.Buffer.of(chalk.rings(layout)),
    gates: gpu.Buffer.of(chalk.gates(layout)),
    line: gpu.Buffer.of(chalk.line(layout)),
    signs: gpu.Buffer.of(chalk.signs(layout)),
    rounds: layout.rounds,
  }
}

pub fn PlanView.catch_up(edit self, layout: Plan) {
  if @rounds == layout.rounds { return }
  @line = gpu.Buffer.of(chalk.line(layout))
  @signs = gpu.Buffer.of(chalk.signs(layout))
  @rounds = layout.rounds
}

pub fn PlanView.draw_progress(self, edit pass: RenderPass, work: Piping, pixel_size: F32) {
  match work.stage {
    :tracing =>
      chalk.draw(edit pass, @rings, pixel_size, time: complete * F32(work.age) / tracing_steps)
    :splicing => {
      time = complete * F32(work.age) / splicing_steps
      opacity = smoothstep(complete, 0.7, time)
      chalk.draw(edit pass, @rings, pixel_size, opacity: opacity)
      chalk.draw(edit pass, @gates, pixel_size, time: time, opacity: opacity)
      chalk.draw(edit pass, @line, pixel_size, time: time)
    }
    :easing => chalk.draw(edit pass, @line, pixel_size)
    :piping if work.seconds_in_stage() < 1 =>
      chalk.draw(edit pass, @line, pixel_size, opacity: 1 - work.seconds_in_stage())
    :piping | :finished | :no_room | :refused => {}
  }

  chalk.draw(edit pass, @signs, pixel_size)
}

// The rings and their gates, held still to be studied.
pub fn PlanView.draw_rings(self, edit pass: RenderPass, pixel_size: F32) {
  chalk.draw(edit pass, @rings, pixel_size)
  chalk.draw(edit pass, @gates, pixel_size)
  chalk.draw(edit pass, @signs, pixel_size)
}
