// Sending a message next, and correcting it.

import crawl { DoesNotFit, NotInLine }
import ./show { Show }

test "messages that are sent next go first, in the order that they were sent" {
  var show = Show.new()
  show.add("ABC", repeats: true)
  show.after(2)
  expect show.order() == "B* C* A*"
  show.add("XY")
  show.send_next("YXY")
  expect show.order() == "Y1 X1 B* C* A*"
  show.after(6)
  expect show.at('A') == 60 and show.at('Y') == 10
  show.after(11)
  expect show.at('X') == 10
  show.after(16)
  expect show.at('B') == 10
}

test "being sent next lasts for one trip" {
  var show = Show.new()
  show.add("ABC", repeats: true)
  show.after(2)
  show.send_next("A")
  expect show.order() == "A* B* C*"
  show.after(6)
  expect show.picture() == ["white 60..20", "white 10..0"] and show.status('B') == :waiting
  expect show.order() == "B* C* A*"
  show.send_next("CA")
  expect show.order() == "C* A* B*"
}

test "being sent next is over after a skip of many rounds" {
  var show = Show.new()
  show.add("ABC", repeats: true)
  show.send_next("CB")
  show.after(1500)
  expect show.order() == "C* B* A*"
  show.send_next("AB")
  expect show.order() == "A* B* C*"
}

test "a message that's sent ahead of a blank front starts from the edge" {
  var show = Show.new()
  show.add("A", blank: 25)
  show.add("B")
  show.after(2)
  expect show.status('A') == :waiting and show.status('B') == :waiting
  show.send_next("B")
  show.after(3)
  expect show.at('B') == 10
  show.after(9)
  expect show.status('A') == :waiting
  show.after(10)
  expect show.at('A') == 30
}

test "the first in line keeps its position if it's sent next, and stays ahead" {
  var show = Show.new()
  show.add("A", blank: 25)
  show.add("BC")
  show.after(2)
  show.send_next("AC")
  expect show.order() == "A1 C1 B1"
  show.after(3)
  expect show.at('A') == 30
}

test "a correction shows from the next trip on, and one that doesn't fit changes nothing" {
  var show = Show.new()
  show.add("AB", repeats: true)
  show.after(2)
  show.correct('A', length: 70)
  expect show.correct('A', across: 101) fails DoesNotFit { needed: 101, available: 100 }
  show.after(11)
  expect show.at('A') == 110 and show.at('B') == 60
  expect show.picture() == ["white 100..70", "white 60..20", "red 10..0"]
  expect show.correct('A', across: 101) fails DoesNotFit { needed: 101, available: 100 }
  show.after(19)
  expect show.at('A') == 90 and show.picture() == ["red 90..20", "white 10..0"]
}

test "a corrected first in line only moves back to keep its ink from being past the edge" {
  (blank, position) = each((5, 15), (25, 30))
  var show = Show.new()
  show.add("A", blank: 25)
  show.add("B")
  show.after(2)
  show.correct('A', blank: blank)
  expect show.status('A') == :waiting
  show.after(3)
  expect show.at('A') == position
}

test "a score that's corrected in every field still gets on" {
  var show = Show.new()
  show.add("A", blank: 25)
  for field in 1..=3 {
    show.correct('A', length: 40 + field, blank: 25)
    show.after(field)
  }

  expect show.at('A') == 30
}

test "a corrected message keeps its place, being sent next, its trips and its deadline" {
  var show = Show.new()
  show.add("AB")
  show.add("C", trips: 9, deadline: 10)
  show.send_next("C")
  show.correct('C', length: 20)
  show.send_next("B")
  expect show.order() == "C9 B1 A1"
  show.after(10)
  expect show.order() == "C8" and show.at('B') == 70
  show.after(11)
  expect show.order() == ""
}

test "a message that was withdrawn or missed its deadline can't be edited back into line" {
  var show = Show.new()
  show.add("AB", repeats: true)
  show.add("CD", repeats: true, deadline: 0)
  show.send_next("AC")
  show.after(1)
  for name in "AB".chars { show.screen.withdraw(show.ids[name]) }
  for name in "ABCD".chars {
    expect show.send_next("{name}") fails NotInLine {}
    expect show.correct(name) fails NotInLine {}
  }

  show.after(7)
  expect show.order() == "" and show.picture() == ["white 70..30"]
}
