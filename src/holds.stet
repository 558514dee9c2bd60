// A hold is a steady stretch, such as a silence or a held pose. Any piece of one matches any other,
// but nothing has gone away and come back, so it has to count as a single passage.
import ./span { Span }
import ./table { NotFinite }
import ./trail

// For each frame, the hold that it's in. Where the sequence keeps changing, that's just the frame.
pub type Holds { of_frame: List<Span> }

// A hold goes on while each new frame meets the threshold against its frames so far, on average.
pub fn find(
  size: Size,
  threshold: F64,
  compare: pure fn(Int, Int) -> F64 fails NotFinite,
) -> Holds {
  var of_frame = List<Span>(), start = 0
  for next in 1..size {
    hold = Span { start, end: next }
    margin = margin_against(hold, next, threshold, compare)
    if margin >= 0.0 { continue }

    // Noise makes a lone frame fall a little short. An unrelated one, such as a tick, misses by
    // about as much as the others pass.
    if next + 1 < size and margin_against(hold, next + 1, threshold, compare) > -2.0 * margin {
      continue
    }

    of_frame.grow_to(next, hold)
    start = next
  }

  if start < size { of_frame.grow_to(size, Span { start, end: size }) }
  Holds { of_frame }
}

fn margin_against(
  hold: Span,
  later: Int,
  threshold: F64,
  compare: pure fn(Int, Int) -> F64 fails NotFinite,
) -> F64 {
  var margin = 0.0
  for frame in hold.start..hold.end { margin += trail.limited(compare(frame, later) - threshold) }
  margin
}

pub fn Holds.size(self) -> Size { @of_frame.size }

pub fn Holds.at(self, frame: Int) -> Span { @of_frame[frame] }

pub fn Holds.is_steady(self, span: Span) -> Bool { @at(span.start).contains(span) }

// Moves both ends outward, so that neither cuts a hold.
pub fn Holds.widened(self, span: Span) -> Span {
  Span { start: @at(span.start).start, end: @at(span.end - 1).end }
}

// The span with some frames on either side, as far as the sequence has them, and no hold cut.
pub fn Holds.around(self, span: Span, frames: Size) -> Span {
  @widened(Span { start: max(span.start - frames, 0), end: min(span.end + frames, @size()) })
}
