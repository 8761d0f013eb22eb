// A real screen and the model, side by side. Each call goes to both, and panics if they disagree.

import crawl { Align, Area, Color, Font, Format, Glyph, LaneId, MessageId, Motion, Parity, Pixel }
import crawl { DoesNotFit, InLine, NotInLine, Screen, Speed, TripCount }
import ./model { Answer, Message, Model }

pub type Twins {
  pub readonly screen: Screen,
  plain: Model,
  font: Font,
  glyphs: Map<Char, Glyph>,
  // A frame to mix the fields over, in which no two neighbors are alike.
  video: List<Pixel>,
  // The calls name lanes and messages by their indexes in these.
  pub readonly lanes: List<LaneId> = [],
  pub readonly messages: List<MessageId> = [],
}

pub fn Twins.new(format: Format, line_height: u16, take glyphs: Map<Char, Glyph>) -> Twins {
  font = Font.new(line_height, glyphs)
  video = List.filled_by(format.width * format.height, at => u32(at) *% 2_654_435_761)
  Twins { screen: Screen.new(format), plain: Model.new(format), font, glyphs, video }
}

pub fn Twins.add_lane(edit self, motion: Motion, area: Area, speed: Speed, gap: Int) {
  @lanes.push(@screen.add_lane(motion, area, speed, gap))
  @plain.add_lane(motion, area, speed, gap)
  @compare_messages()
}

pub fn Twins.add(
  edit self,
  lane: Int,
  text: Str,
  align: Align,
  color: Color,
  repeats: Bool,
  trips: TripCount? = none,
  deadline: Int? = none,
) {
  picture = Frozen.of(model.typeset(@glyphs, @font.line_height, text, align)) catch _ {
    _ = @font.prepare(text, align) catch :no_glyph(_) { return }
    panic("the font accepts a character that it has no glyph for")
  }

  limit: Int? = if trips is some(count) { count } else if repeats { none } else { 1 }
  fits =
    @plain.add(lane, Message { id: @messages.size, picture, align, color, trips: limit, deadline })
  strip = @font.prepare(text, align)
  id = @screen.add(@lanes[lane], strip, color, repeats, trips, deadline) catch _ {
    @check(not fits, "whether the text fits")
    return
  }

  @check(fits, "whether the text fits")
  @messages.push(id)
  @compare_messages()
}

pub fn Twins.withdraw(edit self, message: Int) {
  @screen.withdraw(@messages[message])
  @plain.withdraw(message)
  @compare_messages()
}

pub fn Twins.clear(edit self, lane: Int) {
  cleared = @screen.clear(@lanes[lane])
  expected = @plain.clear(lane)
  @check(cleared == @entries(expected), "what was cleared from lane {lane}")
  @compare_messages()
}

pub fn Twins.send_next(edit self, message: Int) {
  var is_accepted = true
  @screen.send_next(@messages[message]) catch _ { is_accepted = false }
  expected = @plain.send_next(message)
  @check(is_accepted == expected, "whether message {message} can be sent next")
  @compare_messages()
}

pub fn Twins.correct(edit self, message: Int, text: Str, align: Align, color: Color) {
  picture = Frozen.of(model.typeset(@glyphs, @font.line_height, text, align))
  strip = @font.prepare(text, align)
  var answer = Answer.accepted
  @screen.correct(@messages[message], strip, color) catch refusal {
    answer = match refusal {
      NotInLine(_) => :not_in_line
      DoesNotFit(_) => :does_not_fit
    }
  }

  expected = @plain.correct(message, picture, align, color)
  @check(answer == expected, "whether message {message} can be corrected")
  @compare_messages()
}

pub fn Twins.set_speed(edit self, lane: Int, speed: Speed) {
  @screen.set_speed(@lanes[lane], speed)
  @plain.set_speed(lane, speed)
  @compare_messages()
}

pub fn Twins.skip_fields(edit self, count: Int) {
  @screen.skip_fields(u32(count))
  for _ in 0..count { _ = @plain.pass_field() }
  @compare_messages()
}

pub fn Twins.draw_field(edit self) {
  parity = @plain.pass_field()
  other = if parity is :top { Parity.bottom } else { :top }
  other_before = copy @screen.field(other).pixels
  drawn = @screen.draw_field()
  @check(drawn == parity, "the parity")
  @check(@screen.field(other).pixels == other_before, "the other field")
  @compare_pixels(parity)
  @compare_messages()
}

fn Twins.compare_pixels(self, parity: Parity) {
  width = @screen.format.width
  var graphics = List<Pixel>(), expected = copy @video, mixed = copy @video
  for y in 0..@screen.format.height {
    if (y % 2 == 0) != (parity is :top) { continue }
    for x, pixel in @plain.row(y) {
      graphics.push(pixel)
      expected[y * width + x] = model.over(pixel, @video[y * width + x])
    }
  }

  @check(@screen.field(parity).pixels == graphics, "the field's pixels")
  @screen.field(parity).mix_over(edit mixed)
  @check(mixed == expected, "the mixed frame")
}

fn Twins.compare_messages(self) {
  @check(@screen.fields_elapsed == @plain.fields, "the number of fields")
  for id, message in @messages {
    @check(@screen.status(message) == @plain.status(id), "the status of message {id}")
    @check(@screen.position(message) == @plain.position(id), "the position of message {id}")
  }

  for index, lane in @lanes {
    @check(@screen.order(lane) == @entries(@plain.order(index)), "the order of lane {index}")
  }
}

// Returns an order from the model as the screen would give it.
fn Twins.entries(self, order: [(Int, Int?)]) -> List<InLine> {
  order.map(((id, left)) => InLine {
    message: @messages[id],
    trips_left: left.map(count => TripCount(count)),
  })
}

fn Twins.check(self, agree: Bool, what: Str) {
  if not agree {
    panic("after {@plain.fields} fields, the model disagrees about {what}")
  }
}
