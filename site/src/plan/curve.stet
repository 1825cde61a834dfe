// Lines that are given as lists of places. A loop's last place is joined to its first.
import shading { Vec2 }

pub fn length(line: [Vec2]) -> F32 {
  var total: F32 = 0
  for i in 1..line.size { total += (line[i] - line[i - 1]).length() }
  total
}

pub fn loop_length(places: [Vec2]) -> F32 {
  length(places) + (places[0] - places[places.size - 1]).length()
}

// A loop's place at any index, counting round it as often as needed.
pub fn around(places: [Vec2], index: Int) -> Vec2 { places[index.floor_mod(places.size)] }

// The same loop from the same first place, in equal steps that are about `step` long.
pub fn respaced(places: [Vec2], step: F32) -> List<Vec2> {
  total = loop_length(places)
  count = max((total / step).round().to_int_clamped(), 3)
  even_step = total / F32(count)
  var spaced = List<Vec2>(), ahead: F32 = 0
  for i, from in places {
    to = around(places, i + 1)
    span = (to - from).length()
    while ahead < span and spaced.size < count {
      spaced.push(from.mix(to, ahead / span))
      ahead += even_step
    }

    ahead -= span
  }

  spaced
}

pub fn distance_to_segment(place: Vec2, from: Vec2, to: Vec2) -> F32 {
  share = (place - from).dot(to - from) / max((to - from).length_squared(), 1e-9)
  (place - from.mix(to, share.clamp(0, 1))).length()
}

pub fn nearest_index(places: [Vec2], spot: Vec2) -> Int? {
  List.filled_by(places.size, i => i).min_by(i => (places[i] - spot).length_squared())
}
