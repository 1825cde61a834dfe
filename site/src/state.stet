// What the page knows, and the ways in which its controls change that.
import shading { Vec2, vec2 }
import ./camera { Camera }
import ./draw/scene { Options }
import ./kitchen { Kitchen }
import ./nozzle { Nozzle }
import ./paint { Coat, dab }
import ./recipes { Recipe }
import ./rules/bag { Batch, Flavor }
import ./sketch { Sketch }

// The camera aims this far ahead of the nozzle, which makes up for how slowly it follows.
const camera_lag_steps = 25

pub type Tool = add | cut | paint

pub var world = Kitchen(Random.below(1_000_000))
pub var lens = Camera {}
pub var is_close_up = false
pub var options = Options {}
pub var tool = Tool.add
pub var paint_flavor = Flavor.cherry
pub var drawing: Sketch? = none
var pointer_id = 0

pub fn step() {
  @world.step()

  // The slate holds still while someone is drawing on it, and is all in view for painting.
  if @drawing is not none { return }
  follows = @is_close_up and @tool != :paint and @world.piping.stage == :piping
  @lens.glide(
    if follows {
      @world.piping.nozzle_at(@world.piped_after(camera_lag_steps))
    } else {
      none
    }
  )
}

pub fn resize(aspect: F32) { @lens.aspect = aspect }

// ## The controls

pub fn choose_tool(chosen: Tool) { @tool = chosen }
pub fn pick_paint(flavor: Flavor) { @paint_flavor = flavor }
pub fn bake(recipe: Recipe) { @world.bake(recipe) }
pub fn undo() { @world.undo() }
pub fn set_touring(is_on: Bool) { @world.is_touring = is_on }
pub fn load(batch: Batch) { @world.load(batch) }
pub fn take_empty_bag() { @world.take_empty_bag() }
pub fn take_matching_bag() { @world.take_matching_bag() }
pub fn set_topping_up(is_on: Bool) { @world.tops_up = is_on }
pub fn fit(size: Nozzle) { @world.fit(size) }
pub fn set_speed(speed: Size) { @world.speed = speed }
pub fn finish() { @world.finish() }
pub fn pipe_again() { @world.pipe_again() }
pub fn set_close_up(is_on: Bool) { @is_close_up = is_on }
pub fn set_ridged(is_on: Bool) { @options.is_ridged = is_on }
pub fn set_showing_rings(is_on: Bool) { @options.shows_rings = is_on }

// There's nothing to cut on a blank slate.
pub fn clear() {
  @world.clear()
  @tool = :add
}

// ## The pointer

// The first pointer to go down has the slate until it lifts.
pub fn press(event: PointerEvent) {
  if @drawing is not none or event.button != 0 { return }
  place = place_of(event)
  @drawing = match @tool {
    :add => Sketch(:add, place)
    :cut => Sketch(:cut, place)
    :paint => Sketch(:add, place, paint: @paint_flavor)
  }

  @pointer_id = event.id
  @world.is_touring = false
}

pub fn move(event: PointerEvent) {
  place = place_of(event)
  if event.id == @pointer_id and edit @drawing is some(line) { line.extend(place) }
}

pub fn lift(event: PointerEvent) {
  if event.id != @pointer_id { return }
  line = @drawing.take() else return
  if line.paint is some(flavor) {
    @world.paint(Coat { stroke: line.stroke() else dab(line.last_place()), flavor })
  } else if line.stroke() is some(stroke) {
    @world.draw(stroke)
  } else {
    @world.start_at(line.last_place())
  }
}

pub fn cancel(event: PointerEvent) {
  if event.id == @pointer_id { @drawing = none }
}

fn place_of(event: PointerEvent) -> Vec2 {
  @lens.place_at(vec2(F32(event.x / max(event.width, 1.0)), F32(event.y / max(event.height, 1.0))))
}
