// The shape to be filled, as the squares of the board that it covers. Each is a millimeter wide.
import ./segment { Bounds, ticks_per_mm }

pub const columns = 300
pub const rows = 230

// The squares come in rows from the top.
pub data Shape { squares: List<Bool> } where squares.size == columns * rows

pub fn Shape.has(self, column: Int, row: Int) -> Bool {
  0 <= column < columns and 0 <= row < rows and @squares[row * columns + column]
}

pub fn Shape.covers(self, bounds: Bounds) -> Bool {
  claim result == every row in bounds.top / ticks_per_mm..=bounds.bottom / ticks_per_mm {
    every column in bounds.left / ticks_per_mm..=bounds.right / ticks_per_mm { @has(column, row) }
  }

  for row in bounds.top / ticks_per_mm..=bounds.bottom / ticks_per_mm {
    for column in bounds.left / ticks_per_mm..=bounds.right / ticks_per_mm {
      if not @has(column, row) { return false }
    }
  }

  true
}
