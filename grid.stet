// For claims about pictures that are stored row after row.

// Returns nothing if there's no such row.
pub spec fn row_of<T: Exact>(cells: [T], y: Int, width: Int) -> [T] {
  claim if 0 <= y and 0 <= width and (y + 1) * width <= cells.size { result.size == width }

  if 0 <= y and 0 <= width and (y + 1) * width <= cells.size {
    cells[y * width..(y + 1) * width]
  } else {
    []
  }
}
