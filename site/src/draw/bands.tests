import ../rules/bag { Batch, Flavor }

type Few = Int where 1 <= it <= 12

fn color_at_tick(bands: [Band], tick: Int) -> Rgb { find(bands, (F32(tick) + 0.5) / 100).color }

test "each tick of the bead and of the bag has the color that was loaded for it" (
  batches: List<(Flavor, Few)>,
  squeezed: u8,
) {
  var icing = Bag(), tube = List<Flavor>()
  for (flavor, length) in batches {
    icing.load(Batch { flavor, length })
    tube.grow_by(length, flavor)
  }

  icing.squeeze(squeezed)
  (piped, waiting) = (on_cookie(icing), in_bag(icing))
  for tick, flavor in tube {
    color = if tick < squeezed {
      color_at_tick(piped, tick)
    } else {
      color_at_tick(waiting, tick - squeezed)
    }

    expect color == srgb(flavor.hex)
  }
}

test "a color still changes at its own tick at the end of the longest bead" {
  var icing = Bag()
  icing.load(Batch { flavor: :mint, length: 1_800_001 })
  icing.load(Batch { flavor: :rose, length: 1 })
  icing.load(Batch { flavor: :sky, length: 500 })
  icing.squeeze(1_800_100)
  expect [1_800_000, 1_800_001, 1_800_002].map(tick => color_at_tick(on_cookie(icing), tick))
    == [Flavor.mint, :rose, :sky].map(flavor => srgb(flavor.hex))
}
