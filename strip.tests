fn strip_of(width: Size, sharp: [List<u8>]) -> Strip {
  var sketch = Sketch.new(width, sharp.size)
  for y, row in sharp { sketch.add_ink(0, y, row) }
  sketch.soften(:left)
}

fn Strip.rows(self) -> List<List<u8>> {
  List.filled_by(@height, y => copy @run(y, Span { start: 0, end: @width }))
}

test "a one-row stroke spreads over three rows" {
  strip = strip_of(2, [[0, 0], [0, 200], [0, 0]])
  expect strip.rows() == [[0, 0], [0, 50], [0, 100], [0, 50], [0, 0]]
  expect strip.blank_columns() == 1 and strip.blank_rows() == 1
  expect strip.inked_columns(0).is_empty() and strip.inked_columns(1) == Span { start: 1, end: 2 }
}

test "the middle of a thick stroke stays solid" {
  expect strip_of(1, [[255], [255], [255]]).rows() == [[64], [191], [255], [191], [64]]
}

test "a strip with no ink is blank from end to end" {
  strip = strip_of(3, [])
  expect strip.blank_columns() == 3 and strip.blank_rows() == 2
  expect strip_of(0, [[], []]).rows() == [[], [], [], []]
}

test "the border is blank" {
  strip = strip_of(1, [[200]])
  across = Span { start: -1, end: 2 }
  expect strip.run(-1, across) == [0, 0, 0] and strip.run(3, across) == [0, 0, 0]
  expect strip.run(1, across) == [0, 100, 0]
}

test "odd and even rows get the same ink, apart from each row's rounding" (column: List<u8>) {
  rows = strip_of(1, column.map(ink => List.filled(1, ink))).rows()
  var difference = 0
  for y, row in rows { difference += Int(row[0]) * (1 - y % 2 * 2) }
  expect difference.abs() * 2 <= rows.size
}
