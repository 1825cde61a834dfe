pub fn in_ticks(runs: [(Flavor, Int)]) -> List<Batch> {
  runs.map(((flavor, length)) => Batch { flavor, length })
}

fn in_mm(runs: [(Flavor, Int)]) -> List<Batch> {
  runs.map(((flavor, mm)) => Batch { flavor, length: mm * 100 })
}

test "short stretches take the color before them, or at the start the color after them" {
  stretches = in_mm([
    (:sky, 3), (:vanilla, 40), (:cherry, 4), (:lemon, 4), (:sky, 5), (:vanilla, 100), (:rose, 2),
  ])

  expect batches(stretches) == in_mm([(:vanilla, 51), (:sky, 5), (:vanilla, 102)])
}

test "a stretch that's one tick under 5 mm is too short" {
  expect batches(in_ticks([(:mint, 500), (:rose, 499), (:mint, 500), (:rose, 500)]))
    == in_ticks([(:mint, 1499), (:rose, 500)])
}

test "if no stretch is long enough, all take the first one's color" {
  expect batches(in_mm([(:sky, 1), (:rose, 4), (:mint, 4), (:rose, 4)])) == in_mm([(:sky, 13)])
  expect batches(in_mm([(:sky, 1)])) == in_mm([(:sky, 1)])
  expect batches([]).is_empty()
}

// ## A plain model, which keeps the color of every tick

pub fn each_tick(runs: [Batch]) -> List<Flavor> {
  runs.flat_map(run => List.filled(run.length, run.flavor))
}

pub fn runs_in(ticks: [Flavor]) -> List<Batch> {
  var runs = List<Batch>(), from = 0
  for to in 1..=ticks.size {
    if to < ticks.size and ticks[to] == ticks[from] { continue }
    runs.push(Batch { flavor: ticks[from], length: to - from })
    from = to
  }

  runs
}

type Three = Int where 0 <= it <= 2
type Few = Int where 1 <= it <= 9

test "a color covers the ticks between its edges, and no others" (
  runs: List<(Three, Few)>,
  gaps: List<Few>,
  color: Three,
) {
  under = in_ticks(runs.map(((index, length)) => (Flavor.all[index], length)))
  edges = List.filled_by(gaps.size, i => gaps[..i + 1].sum() - 1)
  var ticks = each_tick(under)
  for tick in 0..ticks.size {
    if edges.count(edge => edge <= tick) % 2 == 1 { ticks[tick] = Flavor.all[color] }
  }

  expect covered(under, edges, Flavor.all[color]) == runs_in(ticks)
}

test "the batches follow the 5 mm rule as it's worded" (runs: List<(Three, Few)>) {
  stretches = runs_in(each_tick(in_mm(runs.map(((index, mm)) => (Flavor.all[index], mm)))))
  recolored = List.filled_by(stretches.size, i => {
    donor = stretches[..i + 1].last_where(other => other.length >= 500)
      else stretches[i..].first_where(other => other.length >= 500)
      else stretches[0]
    Batch { flavor: donor.flavor, length: stretches[i].length }
  })

  expect batches(stretches) == runs_in(each_tick(recolored))
}
