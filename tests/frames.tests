// Makes whole frames as README.md shows, and plays them as a television would.

import crawl { Area, Format, Parity, Pixel, Screen }
import ./samples { Few, dot }

// A crawl as wide as the screen, at 4 pixels a field, with a dot that's about to enter.
fn screen_with_dot(format: Format) -> Screen {
  var screen = Screen.new(format)
  band = Area { left: 0, top: 0, width: format.width, height: 3 }
  _ = screen.add(screen.add_lane(:crawl, band, :per_field(4)), dot())
  screen
}

// Makes a frame, and returns the dot's column in each of its fields, in the order they're played.
fn play_frame(edit screen: Screen) -> List<Int> {
  format = screen.format
  var frame = List.filled(format.width * format.height, Pixel(0))
  screen.draw_frame(edit frame)

  rows: List<Int> = if format.first_field is :top { [0, 1] } else { [1, 0] }
  rows.map(y => {
    row = frame[y * format.width..(y + 1) * format.width]
    row.find_where(pixel => pixel != 0) else panic("the dot is in both fields")
  })
}

test "frames move evenly after a skip, odd or even" {
  (skipped, start, elapsed) = each((3, 1900, 10), (2, 1908, 8))
  var screen = screen_with_dot(crawl.hd_1080i50), columns = List<Int>()
  screen.skip_fields(u32(skipped))
  for _ in 0..3 { columns.append(play_frame(edit screen)) }
  expect columns == List.filled_by(6, field => start - 4 * field)
  expect screen.fields_elapsed == elapsed
}

test "a format that plays its bottom field first has the earlier instant there" {
  var screen = screen_with_dot(crawl.sd_480i59_94)
  screen.skip_fields(1)
  expect play_frame(edit screen) == [708, 704] and screen.fields_elapsed == 4
}

test "a frame is laid over the video" {
  var screen = Screen.new(Format { ..crawl.sd_576i50, width: 6, height: 3 })
  whole = Area { left: 0, top: 0, width: 6, height: 3 }
  _ = screen.add(screen.add_lane(:crawl, whole, :per_field(1)), dot())

  blue = Pixel(0xff00_00ff)
  var frame = List.filled(6 * 3, blue)
  screen.draw_frame(edit frame)
  expect frame[..6] == [blue, blue, blue, blue, blue, 0xff40_40ff]
  expect frame[6..12] == [blue, blue, blue, blue, 0xff80_80ff, blue]
  expect frame[12..] == [blue, blue, blue, blue, blue, 0xff40_40ff]
}

// How many fields are skipped before a frame, and how many are then drawn by themselves.
type Pauses = List<(Few, Few)> where it.size <= 12

test "each field is played at its own instant" (first_field: Parity, pauses: Pauses) {
  var screen = screen_with_dot(Format { ..crawl.sd_576i50, height: 4, first_field })
  for (skipped, drawn) in pauses {
    screen.skip_fields(u32(skipped))
    for _ in 0..drawn { _ = screen.draw_field() }

    // A television plays fields 0 and 1 in one frame, 2 and 3 in the next, and so on.
    played = screen.fields_elapsed.round_up(2)
    expect play_frame(edit screen) == [720 - 4 * (played + 1), 720 - 4 * (played + 2)]
    expect screen.fields_elapsed == played + 2
  }
}
