import ./nozzle { Nozzle }
import ./plan/plan { Plan, fault }
import ./plan/survey { Survey }

test "every recipe can be piped with every nozzle" {
  set_time_limit(120s)
  var rng = random.new(1)
  expect fault(each(Recipe.all).strokes(edit rng), each(Nozzle.all).width, vec2(0, 60)) is none
}

test "a start in the thick of a recipe gets all that the coin can slide to from there" {
  set_time_limit(120s)
  var rng = random.new(1)
  strokes = each(Recipe.all).strokes(edit rng)
  expect fault(strokes, each(Nozzle.all).width, Survey(strokes).deepest_place()) is none
}

test "a broader nozzle strands more of the lollipops" {
  var rng = random.new(1)
  strokes = Recipe.lollipops.strokes(edit rng)

  // The first four necks are 5.2, 8.1, 11 and 13.9 mm wide.
  expect Nozzle.all.map(size => Plan(strokes, size.width, board_size / 2).reach.marks.size)
    == [1, 2, 3]
}

test "a tap on the gingerbread man's cheek gets a bead" {
  var rng = random.new(1)
  tap = each(vec2(174, 55), vec2(169, 56))
  expect fault(Recipe.gingerbread.strokes(edit rng), Nozzle.broad.width, tap) is none
}
