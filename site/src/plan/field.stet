// A number at the center of each square of the board, such as how deep in the dough it is.
// From here on, places and distances are in millimeters.
import shading { Vec2, mix, vec2 }
import ../rules/shape { Shape, columns, rows }

pub const cell_count = columns * rows
pub const board_size: Vec2 = vec2(F32(columns), F32(rows))

// All of a square is within this far of its center, with a little to spare.
pub const square_reach = 0.75

// Adding these to a cell gives the eight around it, as long as it isn't on the border.
pub const neighbor_offsets = [
  -1,
  1,
  -columns,
  columns,
  -columns - 1,
  -columns + 1,
  columns - 1,
  columns + 1,
]

pub data Field { values: List<F32> }

pub fn Field.filled(value: F32) -> Field { Field { values: List.filled(cell_count, value) } }

pub fn center_of(cell: Int) -> Vec2 { vec2(F32(cell % columns) + 0.5, F32(cell / columns) + 0.5) }

pub fn cell_at(place: Vec2) -> Int {
  row = place.y.floor().to_int_clamped(0, rows - 1)
  row * columns + place.x.floor().to_int_clamped(0, columns - 1)
}

pub fn nearest_cell(cells: [Int], place: Vec2) -> Int? {
  cells.min_by(cell => (center_of(cell) - place).length_squared())
}

pub fn cells_where(is_wanted: fn(Int) -> Bool) -> List<Int> {
  var cells = List<Int>()
  for cell in 0..cell_count {
    if is_wanted(cell) { cells.push(cell) }
  }

  cells
}

pub fn is_on_border(cell: Int) -> Bool {
  column = cell % columns
  cell < columns or cell >= cell_count - columns or column == 0 or column == columns - 1
}

// Blends the four cells around a place.
pub fn Field.at(self, place: Vec2) -> F32 {
  (x, y) = ((place.x - 0.5).clamp(0, columns - 1), (place.y - 0.5).clamp(0, rows - 1))
  (column, row) = (x.floor().to_int_clamped(0, columns - 2), y.floor().to_int_clamped(0, rows - 2))
  (cell, across) = (row * columns + column, x - F32(column))
  above = mix(@values[cell], @values[cell + 1], across)
  below = mix(@values[cell + columns], @values[cell + columns + 1], across)
  mix(above, below, y - F32(row))
}

pub fn Field.uphill(self, place: Vec2) -> Vec2 {
  (across, down) = (vec2(0.5, 0), vec2(0, 0.5))
  vec2(@at(place + across) - @at(place - across), @at(place + down) - @at(place - down))
    .normalize_or_zero()
}

// The squares that are dough all over, if these are its depths.
pub fn Field.shape(self) -> Shape {
  Shape { squares: @values.map(value => value > square_reach) }
}

// What a flood reached, both as a list with the fewest steps first, and as a flag for every cell.
pub data Flood { cells: List<Int>, is_reached: List<Bool> }

// Reaches the seeds, and every cell that they lead to through open cells.
pub fn flood(take seeds: List<Int>, is_open: fn(Int) -> Bool) -> Flood {
  var cells = seeds, is_reached = List.filled(cell_count, false), done = 0
  for cell in cells { is_reached[cell] = true }
  while done < cells.size {
    cell = cells[done]
    done += 1
    if is_on_border(cell) { continue }
    for offset in neighbor_offsets {
      if not is_reached[cell + offset] and is_open(cell + offset) {
        is_reached[cell + offset] = true
        cells.push(cell + offset)
      }
    }
  }

  Flood { cells, is_reached }
}
