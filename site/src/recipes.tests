import ./kitchen { Kitchen }
import ./nozzle { Nozzle }
import ./plan/plan { fault, plan_for }
import ./plan/survey { Survey }

test "every recipe can be piped with every nozzle" {
  set_time_limit(120s)
  var rng = random.new(1)
  expect fault(each(Recipe.all).strokes(edit rng), each(Nozzle.all).width, vec2(0, 60)) is none
}

test "a start in the thick of a recipe gets all that the coin can slide to from there" {
  set_time_limit(120s)
  var rng = random.new(1)
  strokes = each(Recipe.all).strokes(edit rng)
  expect fault(strokes, each(Nozzle.all).width, Survey(strokes).deepest_place()) is none
}

test "a broader nozzle strands more of the lollipops" {
  var rng = random.new(1)
  strokes = Recipe.lollipops.strokes(edit rng)

  // The first four necks are 5.2, 8.1, 11 and 13.9 mm wide.
  expect Nozzle.all.map(size => plan_for(strokes, size.width, board_size / 2).reach.marks.size)
    == [1, 2, 3]
}

test "a tap on the gingerbread man's cheek gets a bead" {
  var rng = random.new(1)
  tap = each(vec2(174, 55), vec2(169, 56))
  expect fault(Recipe.gingerbread.strokes(edit rng), Nozzle.broad.width, tap) is none
}

test "untapped, each fixed recipe has its own count of lobes for each nozzle" {
  set_time_limit(120s)
  (recipe, counts) = each(
    (Recipe.butterfly, [2, 2, 2]),
    (Recipe.gingerbread, [0, 0, 0]),
    (Recipe.lollipops, [1, 2, 3]),
    (Recipe.octopus, [0, 0, 0]),
    (Recipe.heart, [0, 0, 0]),
    (Recipe.oak_leaf, [1, 1, 1]),
    (Recipe.snowflake, [0, 0, 0]),
  )

  var kitchen = Kitchen(1)
  kitchen.bake(recipe)
  for i, size in Nozzle.all {
    kitchen.fit(size)
    expect kitchen.piping.plan.reach.marks.size == counts[i]
  }
}

test "untapped, the butterfly, the gingerbread man and the heart have beads of known lengths" {
  set_time_limit(120s)
  (recipe, cm) = each((Recipe.butterfly, 658), (Recipe.gingerbread, 403), (Recipe.heart, 588))
  var kitchen = Kitchen(1)
  kitchen.bake(recipe)
  kitchen.finish()
  expect (kitchen.piping.length() + 500) / 1000 == cm
}
