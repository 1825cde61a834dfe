// The piping bag. Colors come out of it in the order loaded, each for exactly its own length.
// Lengths are whole numbers of ticks, so nothing is lost to rounding however the bag is squeezed.

pub table Flavor | label: Str  | hex: u32 {
  vanilla        | "Vanilla"   | 0xfff3dc
  lemon          | "Lemon"     | 0xffd23f
  apricot        | "Apricot"   | 0xff8c37
  cherry         | "Cherry"    | 0xe0233f
  rose           | "Rose"      | 0xff8fb4
  violet         | "Violet"    | 0x9a66e0
  blueberry      | "Blueberry" | 0x3563d6
  sky            | "Sky"       | 0x74cdf5
  mint           | "Mint"      | 0x2fbf9b
  pistachio      | "Pistachio" | 0xaedb5c
}

pub type Length = Int where it >= 1
pub data Batch { flavor: Flavor, length: Length }

// A stretch of the bead that has one color. Both ends are measured from the start of the bead.
pub data Stripe { flavor: Flavor, from: Int, to: Int }

// The first `finished` batches have come out whole, and so have `used` ticks of the next one.
pub type Bag {
  pub readonly loaded: List<Batch> = [],
  pub readonly finished: Size = 0,
  pub readonly used: Int = 0,
  pub readonly piped: Int = 0,
}
  claim @finished <= @loaded.size
  claim if @finished < @loaded.size { 0 <= @used < @loaded[@finished].length } else { @used == 0 }
  claim @piped == total(@loaded[..@finished]) + @used

pub spec fn total(batches: [Batch]) -> Int { batches.sum(batch => batch.length) }

pub fn Bag.new() -> Bag {
  claim result.loaded.is_empty()

  Bag {}
}

pub fn Bag.is_empty(self) -> Bool { @finished == @loaded.size }

pub fn Bag.load(edit self, batch: Batch) {
  claim @loaded == old @loaded + [batch]
  claim @finished == old @finished and @used == old @used

  @loaded.push(batch)
}

// Pushes out `amount` ticks of icing, or all that's left if that's less.
pub fn Bag.squeeze(edit self, amount: Size) {
  claim @loaded == old @loaded
  claim @piped == min(old @piped + amount, total(@loaded))

  @piped += amount
  @used += amount
  while @finished < @loaded.size and @used >= @loaded[@finished].length {
    // Finishing a batch moves its ticks out of `used`, and loses none.
    invariant total(@loaded[..@finished]) + @used == @piped == old @piped + amount

    @used -= @loaded[@finished].length
    @finished += 1
  }

  if @finished == @loaded.size { (@piped, @used) = (@piped - @used, 0) }
}

// The colors of all that has come out, from the start of the bead to the nozzle.
pub fn Bag.stripes(self) -> List<Stripe> {
  // The stripes are the batches, in the order loaded, and only the one at the nozzle is short.
  claim result.size == @finished + (if @used > 0 { 1 } else { 0 })
  claim every i in 0..result.size { result[i].flavor == @loaded[i].flavor }
  claim every i in 0..@finished { result[i].to - result[i].from == @loaded[i].length }

  // No part of the bead is left without a color, and none is given two.
  claim every i in 1..result.size { result[i].from == result[i - 1].to }
  claim if result.size > 0 { result[0].from == 0 and result[result.size - 1].to == @piped }

  var stripes = List<Stripe>(), from = 0
  for i, batch in @loaded[..@finished] {
    invariant from == total(@loaded[..i])

    stripes.push(Stripe { flavor: batch.flavor, from, to: from + batch.length })
    from += batch.length
  }

  if @used > 0 {
    stripes.push(Stripe { flavor: @loaded[@finished].flavor, from, to: from + @used })
  }

  stripes
}

// What's still in the bag, beginning at the nozzle.
pub fn Bag.waiting(self) -> List<Batch> {
  claim result.size == @loaded.size - @finished
  claim every i in 1..result.size { result[i] == @loaded[@finished + i] }
  claim if result.size > 0 {
    result[0].flavor == @loaded[@finished].flavor
      and result[0].length == @loaded[@finished].length - @used
  }

  var batches: List<Batch> = @loaded[@finished..]
  if batches.size > 0 { batches[0].length -= @used }
  batches
}

// Forgets the bead so far. The next one takes up the colors exactly where this one left off.
pub fn Bag.begin_bead(edit self) {
  claim @loaded == (old self).waiting() and @piped == 0

  self = Bag { loaded: @waiting() }
}
