// Lemmas that join up calls that let fields go by, such as those that make a frame.

part of crawl

internal proof fn no_field_changes_nothing(screen: Screen) {
  claim screen.is_after_fields(screen, 0)

  spec now = screen.fields_elapsed
  prove every its in screen.lanes { its.is_after_fields(its, now, now) } by {
    belt.taking_each_field_is_enough(its.belt, now, now, its.rate.ticks_per_field(its.speed))
  }
}

internal proof fn one_field_later(start: Screen, now: Screen, later: Screen) {
  spec fields = now.fields_elapsed - start.fields_elapsed

  require fields >= 0, now.is_after_fields(start, fields), later.is_after_fields(now, 1)

  claim later.is_after_fields(start, fields + 1)

  spec (first, end) = (start.fields_elapsed, later.fields_elapsed)
  prove every i, its in start.lanes { later.lanes[i].is_after_fields(its, first, end) } by {
    belt.taking_each_field_is_enough(its.belt, first, end, its.rate.ticks_per_field(its.speed))
  }
}
