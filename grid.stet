// For claims about pictures that are stored row after row.

// Returns nothing if there's no such row.
pub spec fn row_of<T: Exact>(cells: [T], y: Int, width: Int) -> [T] {
  claim if 0 <= y and 0 <= width and (y + 1) * width <= cells.size { result.size == width }

  if 0 <= y and 0 <= width and (y + 1) * width <= cells.size {
    cells[y * width..(y + 1) * width]
  } else {
    []
  }
}

pub proof fn other_rows_are_kept<T: Exact>(before: [T], after: [T], y: Int, width: Int) {
  require before.size == after.size, width > 0
  require every at, cell in after {
    y * width <= at < (y + 1) * width or identical(cell, before[at])
  }

  claim every other: Int {
    other == y or identical(row_of(after, other, width), row_of(before, other, width))
  }
}
