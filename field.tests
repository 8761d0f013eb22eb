import ./strip { Sketch }

const everywhere = Span { start: 0, end: 4 }

// One pixel of ink, which is softened to 50, 100 and 50 from top to bottom.
fn dot() -> Strip {
  var sketch = Sketch.new(1, 1)
  sketch.add_ink(0, 0, [200])
  sketch.soften(:left)
}

fn field_with_dot(parity: Parity, at: Placement, clip: Span = everywhere) -> Field {
  var field = Field.new(parity, 4, 4)
  field.paint(dot(), pixels.white.pixel(), at, clip, clip)
  field
}

fn Field.keys(self) -> List<u32> { @pixels.map(pixel => pixel >> 24) }

test "each field takes its own rows of a strip" {
  at = Placement { left: 1, top: 0, motion: :crawl, phase: 0 }
  expect field_with_dot(:top, at).keys() == [0, 50, 0, 0, 0, 50, 0, 0]
  expect field_with_dot(:bottom, at).keys() == [0, 100, 0, 0, 0, 0, 0, 0]
}

test "a fraction of a pixel is shared with the left in a crawl, and with above in a roll" {
  at = Placement { left: 1, top: 1, motion: :crawl, phase: 64 }
  expect field_with_dot(:top, at).keys() == [0, 0, 0, 0, 25, 75, 0, 0]
  expect field_with_dot(:top, Placement { ..at, motion: :roll }).keys()
    == [0, 13, 0, 0, 0, 88, 0, 0]
}

test "nothing is painted outside the given columns and rows" {
  at = Placement { left: 1, top: 0, motion: :crawl, phase: 128 }
  expect field_with_dot(:top, at, Span { start: 1, end: 4 }).keys() == [0, 0, 0, 0, 0, 25, 0, 0]
}

type Nearby = Int where -5 <= it <= 5

test "clearing leaves nothing behind" (dots: List<(Nearby, Nearby, Motion, Phase)>) {
  var field = Field.new(each(Parity.all), 4, 4)
  for (left, top, motion, phase) in dots {
    at = Placement { left, top, motion, phase }
    field.paint(dot(), pixels.white.pixel(), at, everywhere, everywhere)
  }

  field.clear()
  expect field.pixels.all(pixel => pixel == 0)
}

test "a field is mixed over its own rows of the video" {
  var frame = [Pixel(0xff00_00ff); 16]
  field_with_dot(:bottom, Placement { left: 2, top: 0, motion: :crawl, phase: 0 })
    .mix_over(edit frame)
  expect frame[6] == 0xff64_64ff and frame.count(pixel => pixel == 0xff00_00ff) == 15
}

test "the top field has the extra row of an odd height" {
  expect Field.new(:top, 2, 5).pixels.size == 6 and Field.new(:bottom, 2, 5).pixels.size == 4
  expect Field.new(:bottom, 2, 1).pixels.is_empty()
}

test "strips that overlap are blended" (dots: List<(Nearby, Nearby, Motion, Phase)>) {
  var field = Field.new(:top, 4, 4), expected = [Pixel(0); 8]
  for (left, top, motion, phase) in dots {
    at = Placement { left, top, motion, phase }
    field.paint(dot(), pixels.white.pixel(), at, everywhere, everywhere)
    pixels.mix(field_with_dot(:top, at).pixels, edit expected)
  }

  expect field.pixels == expected
}
