// The line under the picture, which says what's going on.
import ./kitchen { Kitchen, ticks_per_cm }

pub fn of(world: Kitchen) -> Text {
  (work, rings) = (world.piping, world.piping.plan.rings.size.with_noun("contour", "contours"))
  match work.stage {
    :tracing => "Tracing {rings}…"
    :splicing => "Splicing {rings} into one line…"
    :easing => "Easing the line into spirals…"
    :piping if world.bag.is_empty() => "The bag is empty. Load a color to go on."
    :piping => "Piped {meters(world.bag.piped)} of {meters(work.length())} m.{stranded(world)}"
    :finished => "One unbroken bead, {meters(work.length())} m long.{stranded(world)}"
    :no_room if work.plan.reach.marks.is_empty() => "Draw a shape on the slate."
    :no_room => "This is too narrow for two passes. Add dough, or fit a finer nozzle."
    :refused => "No safe line was found. Tap to try another start."
  }
}

fn meters(ticks: Int) -> Text { (F64(ticks) / F64(100 * ticks_per_cm)).to_fixed(2) }

fn stranded(world: Kitchen) -> Text {
  count = world.piping.plan.reach.marks.size
  if count == 0 { "" } else { " {count.with_noun("lobe is", "lobes are")} out of reach." }
}
