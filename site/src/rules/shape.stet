// The shape to be filled, as the squares of the board that are wholly in it. Each is a millimeter
// wide.
import ./segment { Segment, ticks_per_mm }

pub const columns = 300
pub const rows = 230

// The squares come in rows from the top.
pub data Shape { squares: List<Bool> } where squares.size == columns * rows

pub fn Shape.has(self, column: Int, row: Int) -> Bool {
  0 <= column < columns and 0 <= row < rows and @squares[row * columns + column]
}

pub fn Shape.covers(self, step: Segment) -> Bool {
  spec box = step.bounds()
  claim result == every row in box.top / ticks_per_mm..=box.bottom / ticks_per_mm {
    every column in box.left / ticks_per_mm..=box.right / ticks_per_mm {
      @has(column, row) or step.passes_by(column, row)
    }
  }

  bounds = step.bounds()
  for row in bounds.top / ticks_per_mm..=bounds.bottom / ticks_per_mm {
    for column in bounds.left / ticks_per_mm..=bounds.right / ticks_per_mm {
      if not @has(column, row) and not step.passes_by(column, row) { return false }
    }
  }

  true
}
