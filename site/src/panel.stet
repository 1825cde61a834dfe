// The controls beside the picture.
import icons { Icon }
import ./kitchen { ticks_per_cm }
import ./listing
import ./nozzle { Nozzle }
import ./plotter
import ./recipes { Recipe }
import ./rules/bag { Batch, Flavor }
import ./state

// A row for each of hundreds of batches would halve the frame rate.
const most_listed = 40

pub view Panel() {
  <aside>
    <header>
      <h1>"One Unbroken Bead"</h1>
      if state.tool == :paint {
        <p>"Drag to paint, or tap for a dab. Choose another tool to see the icing in full."</p>
      } else {
        <p>"Drag on the slate to draw a shape. Tap to choose where the bead starts."</p>
      }
    </header>
    <CookieControls/>
    <ColorControls/>
    <NozzleControls/>
    <ViewControls/>
  </aside>
}

view CookieControls() {
  <section>
    <h2>"Cookie"</h2>
    <div class="segmented tools" role="group" aria-label="What a drag does">
      <button aria-pressed={state.tool == :add} on.click={state.choose_tool(:add)}>
        <Icon name={icons.pencil}/>"Add dough"
      </button>
      <button aria-pressed={state.tool == :cut} on.click={state.choose_tool(:cut)}>
        <Icon name={icons.scissors}/>"Cut holes"
      </button>
      <button aria-pressed={state.tool == :paint} on.click={state.choose_tool(:paint)}>
        <Icon name={icons.paintbrush}/>"Paint"
      </button>
    </div>
    <div class="buttons">
      for recipe in Recipe.all {
        <button class="small" on.click={state.bake(recipe)}>{recipe.label}</button>
      }
      <button class="small primary" on.click={state.clear()}>"Blank slate"</button>
    </div>
    <div class="spread">
      <Switch
        label="Tour the cookies"
        is_on={state.world.is_touring}
        on.flip={state.set_touring(value)}
      />
      <button
        class="small ghost"
        disabled={not state.world.history.can_undo()}
        on.click={state.undo()}
      >
        <Icon name={icons.undo_2}/>"Undo"
      </button>
    </div>
  </section>
}

view ColorControls() {
  var centimeters = 30

  <section>
    <h2>
      if state.tool == :paint { "Paint with {state.paint_flavor.label}" } else { "Load a color" }
    </h2>
    <div class="swatches">
      for flavor in Flavor.all {
        if state.tool == :paint {
          <button
            class="plain"
            aria-label="Paint with {flavor.label}"
            aria-pressed={state.paint_flavor == flavor}
            on.click={state.pick_paint(flavor)}
          >
            <Swatch flavor={flavor}/>
          </button>
        } else {
          <button
            class="plain"
            aria-label="Load {flavor.label}"
            on.click={state.load(Batch { flavor, length: @centimeters * ticks_per_cm })}
          >
            <Swatch flavor={flavor}/>
          </button>
        }
      }
    </div>
    <label class="slider">
      "Batch"
      <input type="range" aria-label="Batch" min="2" max="200" value={edit @centimeters}/>
      <span>"{@centimeters} cm"</span>
    </label>
    <ol class="queue" aria-label="In the bag">
      waiting = state.world.bag.waiting()
      for i, batch in waiting[..min(waiting.size, most_listed)] key state.world.bag.finished + i {
        <li>
          <Swatch flavor={batch.flavor}/>
          <span class="sr-only">"{batch.flavor.label} "</span>
          "{batch.length.ceil_div(ticks_per_cm)} cm"
        </li>
      }
      if waiting.size > most_listed {
        <li class="muted">"and {waiting.size - most_listed} more"</li>
      }
      if state.world.bag.is_empty() { <li class="muted">"Nothing in the bag"</li> }
    </ol>
    <div class="spread">
      <Switch
        label="Keep it topped up"
        is_on={state.world.tops_up}
        on.flip={state.set_topping_up(value)}
      />
      <button class="small ghost" on.click={state.take_empty_bag()}>"New bag"</button>
    </div>
    <MatchControls/>
  </section>
}

view MatchControls() {
  live count = state.world.painting.batches.size

  // There's room for every color in the painting, so that the controls below stay put while a new
  // bead is planned.
  live color_count = Flavor.all.count(
    flavor => flavor == :vanilla or state.world.painting.coats.any(coat => coat.flavor == flavor)
  )

  <div class="match">
    <strong>
      if @count > 0 { {@count.with_noun("batch", "batches")} }
    </strong>
    <button class="small" disabled={@count == 0} on.click={state.take_matching_bag()}>
      "New bag to match"
    </button>
    <button class="small ghost" disabled={@count == 0} on.click={save_list()}>"Save list"</button>
  </div>
  <ul
    class="totals"
    aria-label="Each color's total"
    style.min-height="{F64(@color_count.ceil_div(2)) * 1.25}rem"
  >
    for total in listing.totals(state.world.painting.batches) key total.flavor {
      <li><Swatch flavor={total.flavor}/>{listing.label(total)}</li>
    }
    if state.world.painting.coats.is_empty() {
      <li class="muted hint">"Paint the cookie to work out its batches."</li>
    }
  </ul>
}

fn save_list() {
  Files.download(
    Files.from_bytes("batches.txt", "text/plain", listing.text(state.world.painting.batches))
  )
}

view NozzleControls() {
  <section>
    <h2>"Nozzle"</h2>
    <div class="segmented" role="group" aria-label="Nozzle">
      for size in Nozzle.all {
        <button aria-pressed={state.world.design.nozzle == size} on.click={state.fit(size)}>
          {size.label}
        </button>
      }
    </div>
    <label class="slider">
      "Speed"
      <input
        type="range"
        aria-label="Speed"
        min="0"
        max="80"
        value={state.world.speed}
        on.input={state.set_speed(value)}
      />
      <span>"{state.world.speed} cm/s"</span>
    </label>
    <div class="spread piping">
      <Switch label="Star tip" is_on={state.options.is_ridged} on.flip={state.set_ridged(value)}/>
      <button class="small ghost" disabled={state.world.piping.is_over()} on.click={state.finish()}>
        <Icon name={icons.fast_forward}/>"Finish now"
      </button>
      <button class="small ghost" on.click={state.pipe_again()}>
        <Icon name={icons.rotate_ccw}/>"Pipe again"
      </button>
    </div>
  </section>
}

view ViewControls() {
  <section>
    <Switch
      label="Follow the nozzle"
      is_on={state.is_close_up}
      on.flip={state.set_close_up(value)}
    />
    <div class="spread">
      <Switch
        label="Show contours"
        is_on={state.options.shows_rings}
        on.flip={state.set_showing_rings(value)}
      />
      <button class="small ghost" disabled={state.world.piping.bead is none} on.click={save_svg()}>
        <Icon name={icons.download}/>"Save SVG"
      </button>
    </div>
  </section>
}

fn save_svg() {
  whole = state.world.piping.bead else return
  batches = state.world.painting.batches
  drawing = if batches.is_empty() {
    plotter.svg(whole.route)
  } else {
    plotter.svg_in_color(whole, batches)
  }

  Files.download(Files.from_bytes("bead.svg", "image/svg+xml", drawing))
}

view Swatch(flavor: Flavor) {
  <span
    class="swatch"
    style.background-color="rgb({flavor.hex >> 16} {(flavor.hex >> 8) & 255} {flavor.hex & 255})"
  ></span>
}

view Switch(label: Str, is_on: Bool, on.flip: Bool) {
  <label>
    <input type="checkbox" role="switch" checked={is_on} on.change={on.flip(checked)}/>
    {label}
  </label>
}
