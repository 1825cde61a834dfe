// The whole world: the cookie, its paint, the bag and the bead, and all that a person can do to
// them. Nothing here uses the GPU.
import random
import shading { Vec2, vec2 }
import extra/undo
import ./nozzle { Nozzle }
import ./paint { Coat }
import ./painting { Painting }
import ./piping { Piping, steps_per_second }
import ./plan/dough { Stroke }
import ./plan/piece { Anchor, Pieces }
import ./plan/plan { Plan }
import ./plan/rim
import ./recipes { Recipe }
import ./rules/bag { Bag, Batch, Flavor, total }
import ./rules/segment { ticks_per_mm }

pub const ticks_per_cm = 10 * ticks_per_mm

// Topping up keeps only this many batches waiting, so one that's loaded by hand soon comes out.
const batches_in_hand = 3
const admiring_steps = 8 * steps_per_second
const untapped_start = vec2(150, 200)

// All that a bead is planned from. A tap sets the `start` and the `anchor`.
pub data Design {
  strokes: List<Stroke>,
  nozzle: Nozzle,
  start: Vec2 = untapped_start,
  anchor: Anchor? = none,
}

// What a step of Undo takes back: the latest coat of paint, or else a change of design, along with
// any paint that the change cleared.
pub type UndoStep = painted | redesigned(earlier: Design, cleared: List<Coat>)

// `speed` is in centimeters a second. On a tour, each cookie makes way for the next recipe once
// its piping is over. `cookie_number` changes whenever the piping starts over.
pub type Kitchen {
  pub readonly design: Design,
  pub readonly history: undo.History<UndoStep> = undo.History.new(),
  pub readonly piping: Piping,
  pub readonly bag: Bag = Bag(),
  pub readonly painting: Painting = Painting(),
  pub readonly cookie_number: Int = 0,
  pub speed: Size = 15,
  pub tops_up: Bool = true,
  pub is_touring: Bool = true,
  recipe: Recipe,
  palette: List<Flavor>,
  rng: random.Rng,
}
  // The bag never gives more than the bead's length, and so gives nothing while there's no bead.
  claim @piping.agrees_with(@bag)
  // There are batches to match just when there's paint and a bead, and they're as long as the bead.
  claim @painting.agrees_with(@piping.bead)
  // Only a new bag throws icing away. On one cookie, batches are only added at the back and what's
  // been piped stays. The next cookie begins with just what was waiting.
  claim every method except [take_empty_bag, take_matching_bag] {
    if @cookie_number == old @cookie_number {
      (old @bag.loaded).is_prefix_of(@bag.loaded) and old @bag.piped <= @bag.piped
    } else {
      @bag.loaded == (old @bag).waiting() and @bag.piped == 0
    }
  }
  // The scene keeps its copy of a bead until the number changes, so the bead can't change without
  // it.
  claim every method {
    @cookie_number > old @cookie_number
      or @cookie_number == old @cookie_number
        and (old @piping.bead is none or identical(@piping.bead, old @piping.bead))
  }
  // Only a step, or finishing at once, squeezes any out.
  claim every method except [step, finish, advance] {
    @bag.piped == old @bag.piped or @bag.piped == 0
  }

pub fn Kitchen.new(seed: Int) -> Kitchen {
  var rng = random.new(seed)
  recipe = Recipe.butterfly
  design = Design { strokes: recipe.strokes(edit rng), nozzle: :medium }
  palette = recipe.palette(edit rng)
  layout = Plan(design.pieces(), design.start, design.anchor)
  Kitchen { piping: Piping(layout), design, recipe, palette, rng }
}

fn Design.pieces(self) -> Pieces { Pieces(rim.depths(@strokes), @nozzle.width) }

pub fn Kitchen.step(edit self) {
  @advance(@ticks_per_step())
  if @is_touring and @piping.is_over() and @piping.age >= admiring_steps { @bake(@recipe.next()) }
}

// This takes the same steps as waiting would, and so gives the same line and colors, but each may
// squeeze out a whole bead.
pub fn Kitchen.finish(edit self) {
  // It only stops short when the icing runs out, and the admiring is counted from now.
  claim @piping.is_over() or @piping.stage == :piping and @bag.is_empty() and not @tops_up
  claim if old @piping.is_over() {
    identical(self, old self)
  } else if @piping.is_over() {
    @piping.age == 0
  }

  // No color is added unasked, and none that would be left over for the next cookie.
  claim if not @tops_up { @bag.loaded == old @bag.loaded }
  claim total(@bag.loaded) <= max(total(old @bag.loaded), @piping.length())

  // The cookie, its paint and marks, Undo, the speed and the switches are left as they were.
  claim identical(@piping.plan.reach, old @piping.plan.reach)
  claim identical(@painting.coats, old @painting.coats) and @painting.number == old @painting.number
  claim identical(self, Kitchen {
    ..old self,
    piping: @piping,
    bag: @bag,
    painting: @painting,
    palette: @palette,
    rng: @rng,
  })

  while not @piping.is_over() and not @has_run_out() {
    invariant total(@bag.loaded) <= max(total(old @bag.loaded), @piping.length())

    @advance(@piping.length())
  }
}

fn Kitchen.advance(edit self, ticks: Size) {
  had_bead = @piping.bead is not none
  @piping.step(edit @bag, ticks)
  if not had_bead and @piping.bead is not none { @painting.match_to(@piping.bead) }
  if @tops_up and @piping.stage == :piping { @top_up() }
}

fn Kitchen.has_run_out(self) -> Bool {
  @piping.stage == :piping and @bag.is_empty() and not @tops_up
}

fn Kitchen.ticks_per_step(self) -> Size { @speed * ticks_per_cm / steps_per_second }

// A guess at how much will have been piped this many steps from now.
pub fn Kitchen.piped_after(self, steps: Int) -> Int {
  if @bag.is_empty() { @bag.piped } else { @bag.piped + steps * @ticks_per_step() }
}

// Loads the palette's flavors in turn, but no more than the bead needs.
fn Kitchen.top_up(edit self) {
  claim total(@bag.loaded) <= max(total(old @bag.loaded), @piping.length())

  var needed = @piping.length() - @bag.loaded.sum(batch => batch.length)
  while needed > 0 and @bag.loaded.size - @bag.finished < batches_in_hand {
    flavor = @palette.remove(0)
    length = min(@rng.between(14, 48) * ticks_per_cm, needed)
    @bag.load(Batch { flavor, length })
    @palette.push(flavor)
    needed -= length
  }
}

pub fn Kitchen.load(edit self, batch: Batch) {
  claim @bag.loaded == old @bag.loaded + [batch]

  @bag.load(batch)
}

// Starts over with an empty bag, which only gets the colors that are loaded by hand.
pub fn Kitchen.take_empty_bag(edit self) {
  claim @bag.loaded.is_empty()

  @pipe_again()
  (@bag, @tops_up, @is_touring) = (Bag(), false, false)
}

// The planner gives the same bead again, since the design hasn't changed. Until it has, there's
// nothing to match, so a double click doesn't throw the new bag away.
pub fn Kitchen.take_matching_bag(edit self) {
  claim if old @painting.batches.is_empty() {
    identical(self, old self)
  } else {
    @bag.loaded == old @painting.batches and @bag.piped == 0 and not @tops_up and not @is_touring
  }

  claim identical(@design, old @design) and identical(@painting.coats, old @painting.coats)

  batches = @painting.batches
  if batches.is_empty() { return }
  @take_empty_bag()
  for batch in batches { @bag.load(batch) }
}

// ## Changing the cookie

// All that starts the piping over comes through here. After a change of dough or nozzle, the anchor
// has to follow the tapped piece.
fn Kitchen.restart_piping(edit self, take design: Design, follows_tap: Bool = false) {
  pieces = design.pieces()
  if follows_tap and design.anchor is some(tapped) {
    design.anchor = pieces.follow(tapped, @piping.plan.pieces())
  }

  @piping = Piping(Plan(pieces, design.start, design.anchor))
  @design = design
  @painting.match_to(none)
  @bag.begin_bead()
  @cookie_number += 1
}

pub fn Kitchen.pipe_again(edit self) { @restart_piping(@design) }

pub fn Kitchen.bake(edit self, recipe: Recipe) {
  (@recipe, @palette) = (recipe, recipe.palette(edit @rng))
  strokes = recipe.strokes(edit @rng)
  @history.record(:redesigned(@design, @painting.clear()))
  @restart_piping(Design { strokes, nozzle: @design.nozzle })
}

pub fn Kitchen.fit(edit self, size: Nozzle) {
  @history.record(:redesigned(@design, []))
  @restart_piping(Design { ..@design, nozzle: size }, follows_tap: true)
}

pub fn Kitchen.start_at(edit self, tap: Vec2) {
  @history.record(:redesigned(@design, []))
  @restart_piping(Design { ..@design, start: tap, anchor: @piping.plan.anchor_for(tap) })
}

// Drawing and clearing end the tour, which would otherwise sweep the person's own cookie away.
pub fn Kitchen.draw(edit self, stroke: Stroke) {
  @is_touring = false
  @history.record(:redesigned(@design, []))
  @restart_piping(Design { ..@design, strokes: @design.strokes + [stroke] }, follows_tap: true)
}

pub fn Kitchen.clear(edit self) {
  @is_touring = false
  @history.record(:redesigned(@design, @painting.clear()))
  @restart_piping(Design { strokes: [], nozzle: @design.nozzle })
}

// ## Paint and Undo

// This ends the tour too, but the piping carries on.
pub fn Kitchen.paint(edit self, take coat: Coat) {
  claim identical(@piping, old @piping) and @bag == old @bag
  claim @cookie_number == old @cookie_number
  claim identical(@design, old @design)

  @is_touring = false
  @history.record(:painted)
  @painting.add(coat, @piping.bead)
}

pub fn Kitchen.undo(edit self) {
  // An Undo that takes paint away changes nothing else.
  claim if @painting.coats.size < old @painting.coats.size {
    identical(@piping, old @piping)
      and @bag == old @bag
      and @cookie_number == old @cookie_number
      and identical(@design, old @design)
  }

  // The history takes a step in exchange. Any will do, since there's no Redo.
  var latest = UndoStep.painted
  if not @history.undo(edit latest) { return }
  match take latest {
    :painted => @painting.remove_last()
    :redesigned(earlier, cleared) => {
      @restart_piping(earlier)
      for coat in take cleared { @painting.add(coat, @piping.bead) }
    }
  }
}
