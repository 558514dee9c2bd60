// The frames from start up to, but not including, end. A span is never empty.
pub data Span { start: Size, end: Size } where start < end

Span is Shown {
  fn text(self) -> Text { "{@start}..{@end}" }
}

pub fn Span.length(self) -> Size { @end - @start }

pub fn Span.overlaps(self, other: Span) -> Bool { @start < other.end and other.start < @end }
