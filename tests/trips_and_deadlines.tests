// A message is in line until it has started its trips, or its deadline has gone by.

import crawl { DoesNotFit, NotInLine }
import ./show { Show }

test "the order has each message that has a trip to start, even if it's on the screen" {
  var show = Show.new()
  expect show.order() == ""
  show.add("AB", repeats: true)
  show.add("C")
  expect show.order() == "A* B* C1"
  show.after(2)
  expect show.order() == "B* C1 A*"
  show.after(11)
  expect show.order() == "A* B*"
}

test "a message makes its number of trips" {
  var show = Show.new()
  show.add("A", repeats: each(false, true), trips: 2)
  show.add("B", repeats: true)
  show.after(1)
  expect show.order() == "B* A1"
  show.after(11)
  expect show.at('A') == 110 and show.at('B') == 60 and show.order() == "B*"
  expect show.picture() == ["white 100..70", "white 60..20", "white 10..0"]
  expect show.send_next("A") fails NotInLine {}
  expect show.correct('A', across: each(6, 101)) fails NotInLine {}
  show.after(23)
  expect show.status('A') == :visible
  show.after(24)
  expect show.status('A') == :gone
}

test "trips in a long skip count, and take no time" {
  var show = Show.new()
  show.add("A", length: 70, trips: 300_000_001)
  show.add("B", repeats: true)
  show.screen.skip_fields(4_294_967_295)
  expect show.status('A') == :gone and show.at('B') == 120
  expect show.picture() == ["white 100..80", "white 70..30", "white 20..0"]
}

test "the largest number of trips is counted to the last" {
  var show = Show.new()
  show.add("A", length: 10, trips: 1_000_000_000)
  show.screen.skip_fields(1_999_999_998)
  expect show.order() == "A1"
  show.after(1_999_999_999)
  expect show.order() == ""
}

test "a message may start in the field of its deadline, and then finishes its trip" {
  var show = Show.new()
  show.add("A")
  show.add("B", deadline: 5)
  show.add("C")
  show.after(6)
  expect show.at('B') == 10
  show.after(18)
  expect show.at('B') == 130
  show.after(19)
  expect show.status('B') == :gone
}

test "a message that misses its deadline never appears" {
  var show = Show.new()
  show.add("A")
  show.add("B", deadline: 4)
  show.add("C")
  if each(true, false) {
    show.after(4)
    expect show.status('B') == :waiting
    show.after(5)
    expect show.status('B') == :gone
  }

  show.after(6)
  expect show.status('B') == :gone and show.at('C') == 10
  expect show.picture() == ["white 60..20", "white 10..0"]
}

test "the field that a frame lets go by counts for trips and deadlines" {
  (deadline, b_position, c_position) = each((5, some(30), none), (4, none, some(30)))
  var show = Show.new(), frame = List.filled(100 * 100, crawl.Pixel(0))
  show.add("A")
  show.add("B", deadline: deadline)
  show.add("C")
  show.after(5)
  show.screen.draw_frame(edit frame)
  expect show.screen.fields_elapsed == 8
  expect show.at('A') == 80 and show.at('B') == b_position and show.at('C') == c_position
  expect if deadline == 5 { show.status('C') == :waiting } else { show.are_gone("B") }
}

test "deadlines go by in a lane that's held still" {
  var show = Show.new()
  show.screen.set_speed(show.lane, :per_field(0))
  show.add("A", deadline: 2)
  show.after(2)
  expect show.status('A') == :waiting
  show.after(3)
  expect show.status('A') == :gone
  show.add("B", deadline: 2)
  expect show.status('B') == :gone and show.order() == ""
}

test "a deadline in a long skip is met, and takes no time" {
  var show = Show.new()
  show.add("A", repeats: true, length: 70, deadline: 999_999_999)
  show.add("B", repeats: true)
  show.screen.skip_fields(4_294_967_295)
  expect show.status('A') == :gone and show.at('B') == 90
  expect show.picture() == ["white 90..50", "white 40..0"]
}

test "a trip that started in time outlasts its deadline within one skip" {
  var show = Show.new()
  show.add("A", repeats: true, length: 400, deadline: 1000)
  show.add("B", repeats: true)
  show.after(1015)
  expect show.at('A') == 490 and show.at('B') == 80 and show.order() == "B*"
  show.after(1016)
  expect show.are_gone("A") and show.at('B') == 90
}

test "trips run out and a deadline goes by in one skip" {
  var show = Show.new()
  show.add("A", trips: 3, deadline: 1_000_000)
  show.add("B", repeats: true, length: 20, deadline: 30)
  show.add("C", repeats: true, length: 60)
  show.after(1000)
  expect show.are_gone("AB") and show.at('C') == 130 and show.order() == "C*"
}

test "the message behind one that misses its deadline starts from the edge" {
  var show = Show.new()
  show.add("A", blank: 25, deadline: 1)
  show.add("B")
  show.after(5)
  expect show.status('A') == :gone and show.at('B') == 30
}

test "a deadline may be any number" {
  var show = Show.new()
  show.add("A", deadline: each(Int.min_value(), -1))
  show.add("B", deadline: 0)
  show.add("C", repeats: true, deadline: each(Int.max_value(), 1 << 56))
  expect show.status('A') == :gone and show.order() == "B1 C*"
  show.after(6)
  expect show.at('B') == 60 and show.at('C') == 10 and show.order() == "C*"
}

test "a strip that doesn't fit is refused, even after its deadline" {
  var show = Show.new()
  expect show.screen.add(show.lane, show.strip(across: 101), deadline: -1) fails DoesNotFit {
    needed: 101,
    available: 100,
  }
}
