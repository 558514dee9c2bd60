// The frames from start up to, but not including, end. A span is never empty.
pub data Span { start: Size, end: Size } where start < end

Span is Shown {
  fn text(self) -> Text { "{@start}..{@end}" }
}

pub fn Span.length(self) -> Size { @end - @start }

pub fn Span.middle(self) -> Size { @start + @length() / 2 }

// How many times as long as the shorter span the longer is.
pub fn Span.stretch_to(self, other: Span) -> F64 {
  F64(max(@length(), other.length())) / F64(min(@length(), other.length()))
}

pub fn Span.has(self, frame: Int) -> Bool { @start <= frame < @end }

pub fn Span.overlaps(self, other: Span) -> Bool { @start < other.end and other.start < @end }

pub fn Span.contains(self, other: Span) -> Bool { @start <= other.start and other.end <= @end }

pub fn Span.is_near(self, other: Span, tolerance: Int) -> Bool {
  (@start - other.start).abs() <= tolerance and (@end - other.end).abs() <= tolerance
}

pub fn Span.intersection(self, other: Span) -> Span? {
  if not @overlaps(other) { return none }
  Span { start: max(@start, other.start), end: min(@end, other.end) }
}

// The shortest span that contains both.
pub fn Span.hull(self, other: Span) -> Span {
  Span { start: min(@start, other.start), end: max(@end, other.end) }
}

// What's left after some frames are taken off the front and the back, if anything is.
pub fn Span.inset(self, front: Size, back: Size) -> Span? {
  if front + back >= @length() { return none }
  Span { start: @start + front, end: @end - back }
}

// The parts before and after `other`, where there are any.
pub fn Span.without(self, other: Span) -> List<Span> {
  var parts = List<Span>()
  if @start < other.start {
    parts.push(Span { start: @start, end: min(@end, other.start) })
  }

  if other.end < @end {
    parts.push(Span { start: max(@start, other.end), end: @end })
  }

  parts
}

pub fn Span.without_all(self, others: [Span]) -> List<Span> {
  var parts: List<Span> = [self]
  for other in others.filter(each => @overlaps(each)) {
    parts = parts.flat_map(part => part.without(other))
  }

  parts
}

// Joins the spans that touch or overlap, and returns them in order.
pub fn joined(spans: [Span]) -> List<Span> {
  var runs = List<Span>()
  for span in spans.sorted_by(each => each.start) {
    if runs.last() is some(run) and span.start <= run.end {
      runs[runs.size - 1] = run.hull(span)
    } else {
      runs.push(span)
    }
  }

  runs
}

// The frames that are in both lists, each of which is in order and has no overlaps.
pub fn common(first: [Span], second: [Span]) -> List<Span> {
  first.flat_map(span => second.filter_map(other => other.intersection(span)))
}
