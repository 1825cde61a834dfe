type Few = Int where 1 <= it <= 12
type Step = load(Flavor, Few) | squeeze(Few) | begin_bead

fn tick_by_tick(stripes: [Stripe]) -> List<Flavor> {
  stripes.flat_map(stripe => List.filled(stripe.to - stripe.from, stripe.flavor))
}

test "a squeeze can run through several batches, and stops when the bag is empty" {
  var bag = Bag()
  bag.load(Batch { flavor: :rose, length: 5 })
  bag.load(Batch { flavor: :mint, length: 2 })
  bag.load(Batch { flavor: :lemon, length: 9 })
  bag.squeeze(8)
  expect bag.stripes() == [
    Stripe { flavor: :rose, from: 0, to: 5 },
    Stripe { flavor: :mint, from: 5, to: 7 },
    Stripe { flavor: :lemon, from: 7, to: 8 },
  ]
  expect bag.waiting() == [Batch { flavor: :lemon, length: 8 }]

  bag.squeeze(100)
  expect bag.piped == 16 and bag.is_empty()
}

test "the bag behaves like a tube of single ticks" (steps: List<Step>) {
  var bag = Bag(), tube = List<Flavor>(), bead = List<Flavor>()
  for step in steps {
    match step {
      :load(flavor, length) => {
        bag.load(Batch { flavor, length })
        tube.grow_by(length, flavor)
      }
      :squeeze(amount) => {
        bag.squeeze(amount)
        for _ in 0..min(amount, tube.size) { bead.push(tube.remove(0)) }
      }
      :begin_bead => {
        bag.begin_bead()
        bead.clear()
      }
    }

    expect tick_by_tick(bag.stripes()) == bead
    expect bag.waiting().flat_map(batch => List.filled(batch.length, batch.flavor)) == tube
    expect bag.is_empty() == tube.is_empty()
  }
}
