// The frames from start up to, but not including, end. A span is never empty.
pub data Span { start: Size, end: Size } where start < end

Span is Shown {
  fn text(self) -> Text { "{@start}..{@end}" }
}

pub fn Span.length(self) -> Size { @end - @start }

pub fn Span.overlaps(self, other: Span) -> Bool { @start < other.end and other.start < @end }

pub fn Span.contains(self, other: Span) -> Bool { @start <= other.start and other.end <= @end }

pub fn Span.intersection(self, other: Span) -> Span? {
  if not @overlaps(other) { return none }
  Span { start: max(@start, other.start), end: min(@end, other.end) }
}

// The parts before and after `other`, where there are any.
pub fn Span.without(self, other: Span) -> List<Span> {
  var parts = List<Span>()
  if @start < other.start {
    parts.push(Span { start: @start, end: min(@end, other.start) })
  }

  if other.end < @end {
    parts.push(Span { start: max(@start, other.end), end: @end })
  }

  parts
}
