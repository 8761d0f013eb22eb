fn Strip.rows(self) -> List<List<u8>> { List.filled_by(@height, y => copy @row(y)) }

test "a one-row stroke spreads over three rows" {
  strip = Strip.soften(2, 5, :left, [0, 0, 0, 0, 0, 200, 0, 0, 0, 0])
  expect strip.rows() == [[0, 0], [0, 50], [0, 100], [0, 50], [0, 0]]
  expect strip.blank_columns == 1 and strip.blank_rows == 1
}

test "the middle of a thick stroke stays solid" {
  strip = Strip.soften(1, 5, :left, [0, 255, 255, 255, 0])
  expect strip.rows() == [[64], [191], [255], [191], [64]]
}

test "a strip with no ink is blank from end to end" {
  strip = Strip.soften(3, 2, :left, List.filled(6, u8(0)))
  expect strip.blank_columns == 3 and strip.blank_rows == 2
  expect Strip.soften(0, 4, :left, []).row(3).is_empty()
}

test "odd and even rows get the same ink, apart from each row's rounding" (column: List<u8>) {
  var sharp: List<u8> = [0]
  sharp.extend(column)
  sharp.push(0)
  strip = Strip.soften(1, sharp.size, :left, sharp)
  var difference = 0
  for y in 0..strip.height { difference += Int(strip.row(y)[0]) * (1 - y % 2 * 2) }
  expect difference.abs() * 2 <= strip.height
}
