// An index of places, for finding those near a spot without looking at them all.
import shading { Vec2 }
import ./field { board_size }

// The board is divided into buckets as wide as `radius`. `first` has the first place in each
// bucket, and `next` has the one after each place. A chain ends with -1.
pub type Nearby { radius: F32, across: Int, down: Int, first: List<Int>, next: List<Int> = [] }

pub fn Nearby.new(places: [Vec2], radius: F32) -> Nearby {
  // A spare bucket on each side means that every bucket in use has eight around it.
  across = (board_size.x / radius).to_int_clamped() + 3
  down = (board_size.y / radius).to_int_clamped() + 3
  var nearby = Nearby { radius, across, down, first: List.filled(across * down, -1) }
  for i, place in places {
    bucket = nearby.bucket_of(place)
    nearby.next.push(nearby.first[bucket])
    nearby.first[bucket] = i
  }

  nearby
}

fn Nearby.bucket_of(self, place: Vec2) -> Int {
  row = (place.y / @radius + 1).to_int_clamped(1, @down - 2)
  row * @across + (place.x / @radius + 1).to_int_clamped(1, @across - 2)
}

// Visits the index of every place within the radius, and of some that are a little farther off.
pub fn Nearby.visit(self, spot: Vec2, visitor: fn(Int)) {
  middle = @bucket_of(spot)
  for row in -1..=1 {
    for column in -1..=1 {
      var index = @first[middle + row * @across + column]
      while index >= 0 {
        visitor(index)
        index = @next[index]
      }
    }
  }
}
