// Runs of color, in a form that a shader can search. The bead and the bag are both drawn from
// these.
import shading { Rgb, black, srgb }
import ../plan/bead { to_mm }
import ../rules/bag { Bag }

// Each band begins where the one before it ends. `end` is in millimeters of bead.
pub data Band { color: Rgb, end: F32 }

// Every list begins with this, so there's always a band to find.
const no_icing = Band { color: black, end: -1 }

pub fn on_cookie(icing: Bag) -> List<Band> {
  [no_icing]
    + icing.stripes().map(stripe => Band { color: srgb(stripe.flavor.hex), end: to_mm(stripe.to) })
}

pub fn in_bag(icing: Bag) -> List<Band> {
  var bands: List<Band> = [no_icing], end = 0
  for batch in icing.waiting() {
    end += batch.length
    bands.push(Band { color: srgb(batch.flavor.hex), end: to_mm(end) })
  }

  bands
}

// The band that this distance falls in, or the last one if it's beyond them all.
pub fn find(bands: [Band], distance: F32) -> Band {
  var low = 0, high = bands.size - 1
  while low < high {
    middle = (low + high) / 2
    if bands[middle].end <= distance { low = middle + 1 } else { high = middle }
  }

  bands[low]
}
