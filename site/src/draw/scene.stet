// Draws the kitchen from the cloth upward. A scene keeps only copies of what's in the kitchen, so
// it can be made again if the GPU is lost.
import browser
import graphics { Frame, Grid }
import shading { black }
import ../camera { Camera }
import ../kitchen { Kitchen }
import ./cookie
import ./tabletop

pub type Scene { cookie_number: Int, dough: Grid<cookie.Sample> }

pub fn Scene.new(kitchen: Kitchen) -> Scene {
  Scene { cookie_number: kitchen.cookie_number, dough: cookie.samples_of(kitchen.piping.plan) }
}

pub fn Scene.catch_up(edit self, kitchen: Kitchen) {
  if @cookie_number != kitchen.cookie_number { self = Scene(kitchen) }
}

pub fn Scene.draw(self, canvas: HTMLCanvasElement, camera: Camera) {
  frame = Frame.new(canvas)
  pixel_size = camera.rectangle().size.y / F32(frame.height)
  frame.render_to_screen(black, (edit pass) => {
    pass.camera = camera.rectangle()
    pass.fill(pixel => {
      place = pixel.position_2d()
      cookie.laid_over(tabletop.color_at(place, pixel_size), @dough, place, pixel_size)
    })
  })
}
