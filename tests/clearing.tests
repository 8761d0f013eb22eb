// Clearing a lane, and adding to it afterward.

import crawl { NotInLine }
import ./show { Show, whole }

fn show_with_one_of_each_kind() -> Show {
  var show = Show.new()
  show.add("A", repeats: true)
  show.add("B", trips: 3)
  show.add("C", deadline: 50)
  show.send_next("C")
  show
}

test "clearing withdraws every kind of message, and returns the order" {
  var show = show_with_one_of_each_kind()
  expect show.clear() == "C1 A* B3"
  for fields in 0..=60 {
    show.after(fields)
    expect show.order() == "" and show.are_gone("ABC") and show.picture().is_empty()
  }
}

test "the id of a message that was cleared never comes to mean a new one" {
  var show = show_with_one_of_each_kind()
  _ = show.clear()
  show.add("D")
  expect show.correct('A') fails NotInLine {}
  expect show.send_next("B") fails NotInLine {}
  show.screen.withdraw(show.ids['C'])
  for fields in 1..=13 {
    show.after(fields)
    expect show.at('D') == 10 * fields and show.are_gone("ABC")
  }

  show.after(14)
  expect show.are_gone("ABCD")
}

test "a message doesn't jump in where a blank front was cleared" {
  var show = Show.new()
  show.add("A", blank: 25)
  show.add("B")
  show.after(2)
  expect show.status('A') == :waiting and show.status('B') == :waiting
  expect show.clear() == "A1 B1"
  show.add("C")
  show.after(3)
  expect show.at('C') == 10
}

test "a lane that's held still stays still when it's cleared" {
  var show = Show.new()
  show.screen.set_speed(show.lane, :per_field(0))
  show.add("AB")
  show.after(5)
  expect show.clear() == "A1 B1" and show.screen.fields_elapsed == 5
  show.add("C")
  show.after(8)
  expect show.status('C') == :waiting
  show.screen.set_speed(show.lane, :per_field(10))
  show.after(9)
  expect show.at('C') == 10
}

test "a lane that's cleared keeps its gap, but not behind a message that has left" {
  var show = Show.new(gap: 200)
  show.add("AB")
  show.after(14)
  expect show.status('A') == :gone and show.status('B') == :waiting
  expect show.clear() == "B1"
  show.add("CD")
  show.after(15)
  expect show.at('C') == 10
  show.after(38)
  expect show.status('D') == :waiting
  show.after(39)
  expect show.at('D') == 10
}

test "clearing one lane changes nothing in another" {
  var show = Show.new()
  show.screen.set_speed(show.lane, :per_field(0))
  show.add("A")
  second = show.screen.add_lane(show.motion, whole, :per_field(10), 10)
  show.ids['B'] = show.screen.add(second, show.strip(), repeats: true)
  show.after(2)
  expect show.clear() == "A1"
  expect show.clear() == ""
  expect show.at('B') == 20 and show.names(show.screen.order(second)) == "B*"
  show.after(3)
  expect show.at('B') == 30
}

test "copies that are on the screen when their lane is cleared finish, and no more start" {
  var show = Show.new()
  show.add("A", repeats: true)
  show.add("B")
  show.add("C", trips: 3)
  show.after(7)
  expect show.clear() == "C3 A*"
  expect show.at('A') == 70 and show.at('B') == 20 and show.are_gone("C")
  expect show.correct('A') fails NotInLine {}
  expect show.send_next("A") fails NotInLine {}
  show.after(13)
  expect show.at('A') == 130 and show.picture() == ["white 100..90", "white 80..40"]
  show.after(19)
  expect show.are_gone("ABC") and show.picture().is_empty()
}

test "a message added after a clear stays the gap behind a copy that's on the screen" {
  (fields, position) = each((2, 30), (4, 30), (5, 30), (7, 10))
  var show = Show.new()
  show.add("A")
  show.after(fields)
  expect show.clear() == ""
  show.add("B")
  show.after(8)
  expect show.at('A') == 80 and show.at('B') == position
}

test "a message added after a clear has nothing to wait for once the last copy has left" {
  (fields, first_seen) = each((13, 25), (14, 15))
  var show = Show.new(gap: 200)
  show.add("AB")
  show.after(2)
  expect show.clear() == "B1"
  show.add("X", deadline: 1)
  show.after(fields)
  show.add("C")
  show.after(first_seen)
  expect show.at('C') == 10
}

test "only the first message added after a clear is spared the gap" {
  var show = Show.new(gap: 200)
  expect show.clear() == ""
  show.add("A")
  show.after(14)
  show.add("B")
  show.after(25)
  expect show.at('B') == 10
}
