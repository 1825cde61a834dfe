// Draws the kitchen from the cloth upward. A scene keeps only copies of what's in the kitchen, so
// it can be made again if the GPU is lost.
import browser
import gpu
import graphics { Frame, Grid, RenderPass }
import shading { black, fract }
import ../camera { Camera }
import ../kitchen { Kitchen }
import ../piping { Piping }
import ../plan/bead { to_mm }
import ../sketch { Sketch }
import ./bands
import ./chalk { Dash }
import ./cookie
import ./icing { Appearance, Section }
import ./paint_view
import ./piping_bag
import ./plan_view { PlanView }
import ./tabletop

// While the paint shows, the bead is thinned to a thread and the bag fades, so as not to hide it.
const thread_girth = 0.22
const ghost_opacity = 0.25

// The choices that change only how things look.
pub data Options { is_ridged: Bool = false, shows_rings: Bool = false }

pub type Scene {
  cookie_number: Int,
  dough: Grid<cookie.Sample>,
  plan: PlanView,
  sections: gpu.Buffer<Section>? = none,
  painting_number: Int,
  paint: gpu.Buffer<Dash>,
}

pub fn Scene.new(kitchen: Kitchen) -> Scene {
  Scene {
    cookie_number: kitchen.cookie_number,
    dough: cookie.samples_of(kitchen.piping.plan),
    plan: PlanView(kitchen.piping.plan),
    painting_number: kitchen.painting.number,
    paint: paint_view.dashes_of(kitchen.painting.coats),
  }
}

pub fn Scene.catch_up(edit self, kitchen: Kitchen) {
  if @cookie_number != kitchen.cookie_number { self = Scene(kitchen) }
  @plan.catch_up(kitchen.piping.plan)
  if @painting_number != kitchen.painting.number {
    (@painting_number, @paint) =
      (kitchen.painting.number, paint_view.dashes_of(kitchen.painting.coats))
  }

  if @sections is none and kitchen.piping.bead is some(ready) {
    @sections = gpu.Buffer.of(icing.sections_of(ready))
  }
}

pub fn Scene.draw(
  self,
  canvas: HTMLCanvasElement,
  kitchen: Kitchen,
  camera: Camera,
  options: Options,
  shows_paint: Bool,
  unfinished: Sketch?,
) {
  var frame = Frame.new(canvas)
  painted = paint_view.picture(edit frame, @paint, shows_paint)
  pixel_size = camera.rectangle().size.y / F32(frame.height)
  frame.render_to_screen(black, (edit pass) => {
    pass.camera = camera.rectangle()
    pass.fill(pixel => {
      place = pixel.position_2d()
      paint = paint_view.color_at(painted, place)
      cookie.laid_over(tabletop.color_at(place, pixel_size), @dough, paint, place, pixel_size)
    })

    if options.shows_rings {
      @plan.draw_rings(edit pass, pixel_size)
    } else {
      @plan.draw_progress(edit pass, kitchen.piping, pixel_size)
      girth: F32 = if shows_paint { thread_girth } else { 1 }
      @draw_bead(edit pass, kitchen, options.is_ridged, girth, pixel_size)
      draw_bag(edit pass, kitchen, if shows_paint { ghost_opacity } else { 1 }, pixel_size)
    }

    if unfinished is some(line) and line.stroke() is some(stroke) {
      chalk.draw(edit pass, gpu.Buffer.of(chalk.preview(stroke, line.paint)), pixel_size)
    }
  })
}

fn Scene.draw_bead(
  self,
  edit pass: RenderPass,
  kitchen: Kitchen,
  is_ridged: Bool,
  girth: F32,
  pixel_size: F32,
) {
  sections = @sections else return

  // Stopping a tick short keeps the nozzle within the last section, however the lengths were
  // rounded.
  appearance = Appearance {
    piped: to_mm(kitchen.bag.piped - 1),
    glint: glint(kitchen.piping),
    is_ridged,
    girth,
    top_left: pass.camera.top_left,
    pixel_size,
  }

  colors = gpu.Buffer.of(bands.on_cookie(kitchen.bag))
  pass.draw_quads(
    sections,
    :alpha,
    section => section.guide_quad(),
    (pixel, section) => section.guide_at(pixel, appearance),
  )
  pass.draw_quads(
    sections,
    :alpha,
    section => section.quad(appearance),
    (pixel, section) => section.shadow_at(pixel, appearance),
  )
  pass.draw_quads(
    sections,
    :alpha,
    section => section.quad(appearance),
    (pixel, section) => section.color_at(pixel, colors.items(), appearance),
  )
}

fn draw_bag(edit pass: RenderPass, kitchen: Kitchen, opacity: F32, pixel_size: F32) {
  pose = piping_bag.pose(kitchen.piping, kitchen.bag.piped) else return
  contents = gpu.Buffer.of(bands.in_bag(kitchen.bag))
  pass.draw_quads(
    gpu.Buffer.of([pose.shadow()]),
    :alpha,
    it => it.quad(),
    (pixel, it) => it.shadow_at(pixel, opacity),
  )
  pass.draw_quads(
    gpu.Buffer.of([pose]),
    :alpha,
    it => it.quad(),
    (pixel, it) => it.color_at(pixel, contents.items(), opacity, pixel_size),
  )
}

// A glint runs along a finished bead every few seconds, to show that it's all one line.
fn glint(work: Piping) -> F32 {
  lap = if work.stage == :finished { fract(work.seconds_in_stage() / 8) } else { 0 }
  lap * (to_mm(work.length()) + 400) - 200
}
