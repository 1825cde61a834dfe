// The page: it steps the kitchen 60 times a second, and draws it on each frame.
import browser
import gpu
import graphics
import ./caption
import ./draw/scene { Scene }
import ./panel { Panel }
import ./piping { steps_per_second }
import ./state

const step_ms = 1000.0 / F64(steps_per_second)

var screen: HTMLCanvasElement? = none
var has_gpu: Bool? = none

// A browser may take its GPU away, as after a long sleep, and then have none for a while.
task find_gpu {
  loop {
    @has_gpu = await gpu.start()
    if @has_gpu == true {
      await gpu.lost()
      @has_gpu = none
    }

    await sleep(2s)
  }
}

task play {
  run while @has_gpu == true and @screen is some(canvas)

  var picture = Scene(state.world)
  var last_frame = await Window.next_frame(), unspent = step_ms / 4.0
  loop {
    now = await Window.next_frame()

    // Steps are all the same length. A hidden tab gets no frames, so the gap is limited.
    unspent = min(unspent + now - last_frame, 6.25 * step_ms)
    last_frame = now
    while unspent >= step_ms {
      state.step()
      unspent -= step_ms
    }

    graphics.resize_to_display(canvas)
    state.resize(F32(max(canvas.width, 1)) / F32(max(canvas.height, 1)))
    picture.catch_up(state.world)
    picture.draw(
      canvas,
      state.world,
      state.lens,
      state.options,
      state.tool == :paint,
      state.drawing,
    )
  }
}

view Page() {
  <main class="light">
    <div class="stage">
      <canvas
        role="img"
        aria-label="A cookie on a slate, being filled with one unbroken bead of icing. Drag to draw, and tap to choose the start."
        on.mount={@screen = element}
        on.pointerdown={state.press(event)}
        on.pointermove={state.move(event)}
        on.pointerup={state.lift(event)}
        on.pointercancel={state.cancel(event)}
      ></canvas>
      <p class="caption">
        if @has_gpu == false { "This page needs WebGPU." } else { {caption.of(state.world)} }
      </p>
    </div>
    <Panel/>
  </main>
}
