// A run of columns or rows, from `start` up to but not including `end`.
pub data Span { start: Int, end: Int }

pub const empty_span = Span { start: 0, end: 0 }

pub fn Span.is_empty(self) -> Bool { @start >= @end }

pub spec fn Span.has(self, at: Int) -> Bool { @start <= at < @end }

pub fn Span.shifted(self, by: Int) -> Span {
  require Int.of(@start + by) is not none, Int.of(@end + by) is not none

  Span { start: @start + by, end: @end + by }
}

pub fn Span.overlap(self, other: Span) -> Span {
  Span { start: max(@start, other.start), end: min(@end, other.end) }
}

// Returns the smallest span that holds both.
pub fn Span.hull(self, other: Span) -> Span {
  if @is_empty() { return other }
  if other.is_empty() { return self }
  Span { start: min(@start, other.start), end: max(@end, other.end) }
}
