// A lemma that joins up the calls that make a frame.

part of crawl

// Since `start`, fields have gone by and nothing else has happened.
spec fn Screen.follows_on(self, start: Screen) -> Bool {
  @fields_elapsed >= start.fields_elapsed
    and @is_after_fields(start, @fields_elapsed - start.fields_elapsed)
    and every message: MessageId {
      (if start.is_gone(message) { @is_gone(message) })
        and if start.has_left_line(message) {
          @has_left_line(message) and @has_no_new_trip(start, message)
        }
    }
}

proof fn follows_a_field_later(start: Screen, now: Screen, later: Screen) {
  require now.follows_on(start), later.follows_on(now)
  require later.fields_elapsed == now.fields_elapsed + 1

  claim later.follows_on(start)
}
