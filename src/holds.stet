// A hold is a steady stretch, such as a silence or a held pose. Any piece of one matches any other,
// but nothing has gone away and come back, so it has to count as a single passage.
import ./options { Options }
import ./span { Span }
import ./table { NotFinite }
import ./trail

// Rests have no holds, and take up no room here.
pub type Holds { bouts: List<Bout> }

// For each frame, the hold that it's in. Where the sequence keeps changing, that's just the frame.
type Bout { span: Span, of_frame: List<Span> }

// The bouts have to be in order.
pub fn find(
  bouts: [Span],
  threshold: F64,
  compare: pure fn(Int, Int) -> F64 fails NotFinite,
) -> Holds {
  Holds { bouts: bouts.map(span => Bout { span, of_frame: find_in(span, threshold, compare) }) }
}

// A hold goes on while each new frame meets the threshold against its frames so far, on average.
fn find_in(
  bout: Span,
  threshold: F64,
  compare: pure fn(Int, Int) -> F64 fails NotFinite,
) -> List<Span> {
  var of_frame = List<Span>(), start = bout.start
  for next in bout.start + 1..bout.end {
    hold = Span { start, end: next }
    margin = margin_against(hold, next, threshold, compare)
    if margin >= 0.0 { continue }

    // Noise makes a lone frame fall a little short. An unrelated one, such as a tick, misses by
    // about as much as the others pass.
    if next + 1 < bout.end and margin_against(hold, next + 1, threshold, compare) > -2.0 * margin {
      continue
    }

    of_frame.grow_by(hold.length(), hold)
    start = next
  }

  of_frame.grow_to(bout.length(), Span { start, end: bout.end })
  of_frame
}

fn margin_against(
  hold: Span,
  other: Int,
  threshold: F64,
  compare: pure fn(Int, Int) -> F64 fails NotFinite,
) -> F64 {
  var margin = 0.0
  for frame in hold.start..hold.end { margin += trail.limited(compare(frame, other) - threshold) }
  margin
}

fn Holds.bout_with(self, frame: Int) -> read Bout {
  @bouts[@bouts.partition_point(bout => bout.span.end <= frame)]
}

pub fn Holds.bout_at(self, frame: Int) -> Span { @bout_with(frame).span }

// Whether the second span follows the first with at most a sliver between them, and no rest.
pub fn Holds.are_in_a_row(self, first: Span, second: Span, options: Options) -> Bool {
  second.start - first.end < options.min_length and @bout_at(first.start).contains(second)
}

pub fn Holds.have_no_work_between(self, first: Span, second: Span) -> Bool {
  first.end == second.start or @bout_with(first.end).span.start == second.start
}

pub fn Holds.bout_count(self) -> Size { @bouts.size }

pub fn Holds.has_rest_before_work(self) -> Bool { (@bouts.last()?.span.start else 0) > 0 }

pub fn Holds.at(self, frame: Int) -> Span {
  bout = @bout_with(frame)
  bout.of_frame[frame - bout.span.start]
}

pub fn Holds.is_steady(self, span: Span) -> Bool { @at(span.start).contains(span) }

// The span, cut wherever a hold ends.
pub fn Holds.pieces_of(self, span: Span) -> List<Span> {
  var pieces = List<Span>(), start = span.start
  while start < span.end {
    end = min(@at(start).end, span.end)
    pieces.push(Span { start, end })
    start = end
  }

  pieces
}

// A hold that begins in a fade can end partway through the silence after it. The rest of that
// silence is then a hold of its own, though all of it is like the frame just before it.
fn is_same_stretch(
  later: Span,
  threshold: F64,
  compare: pure fn(Int, Int) -> F64 fails NotFinite,
) -> Bool {
  for frame in later.start..later.end {
    if compare(later.start - 1, frame) < threshold { return false }
  }

  true
}

// Whether the later of two passages is a steady stretch that carries on from the earlier's last
// frame, as a silence does from a fade. Nothing has then gone away and come back.
pub fn Holds.carries_on(
  self,
  a: Span,
  b: Span,
  threshold: F64,
  compare: pure fn(Int, Int) -> F64 fails NotFinite,
) -> Bool {
  (earlier, later) = if a.start < b.start { (a, b) } else { (b, a) }
  earlier.end == later.start
    and @is_steady(later)
    and margin_against(later, earlier.end - 1, threshold, compare) >= 0.0
}

// Whether the span has one steady stretch that could be a section, and too few other frames for
// one.
pub fn Holds.is_mostly_steady(
  self,
  span: Span,
  options: Options,
  compare: pure fn(Int, Int) -> F64 fails NotFinite,
) -> Bool {
  var start = span.start, end = span.start, longest = 0
  while end < span.end {
    piece = Span { start: end, end: min(@at(end).end, span.end) }
    if end > span.start and not is_same_stretch(piece, options.threshold, compare) {
      start = piece.start
    }

    end = piece.end
    longest = max(longest, end - start)
  }

  longest >= options.min_length and span.length() - longest < options.min_length
}

// The same, for a caller that doesn't have the bout's holds. It only finds those near the span,
// since a long silence takes as long as a whole search.
pub fn is_mostly_steady_in(
  bout: Span,
  span: Span,
  options: Options,
  compare: pure fn(Int, Int) -> F64 fails NotFinite,
) -> Bool {
  var start = span.start
  while start > bout.start and not ends_any_hold(bout, start, options.threshold, compare) {
    start -= 1
  }

  // Whether a frame ends a hold can depend on the one after it.
  near = Span { start, end: min(span.end + 1, bout.end) }
  find([near], options.threshold, compare).is_mostly_steady(span, options, compare)
}

// Whether `find_in` would start a new hold at this frame, wherever the one before it had started.
fn ends_any_hold(
  bout: Span,
  next: Int,
  threshold: F64,
  compare: pure fn(Int, Int) -> F64 fails NotFinite,
) -> Bool {
  var margin = 0.0, margin_after = 0.0
  for frame in reverse bout.start..next {
    margin += generous(compare(frame, next) - threshold)
    if next + 1 < bout.end {
      margin_after += generous(compare(frame, next + 1) - threshold)
    }

    if margin >= 0.0 or margin_after > -2.0 * margin { return false }
  }

  true
}

// `margin_against` adds in the other order, so it rounds differently. This is more than that costs.
fn generous(margin: F64) -> F64 {
  limited = trail.limited(margin)
  limited + 0.001 * limited.abs()
}

// Moves both ends outward, so that neither cuts a hold.
pub fn Holds.widened(self, span: Span) -> Span {
  Span { start: @at(span.start).start, end: @at(span.end - 1).end }
}

// The span with some frames on either side, as far as its bout has them, and no hold cut.
pub fn Holds.around(self, span: Span, frames: Size) -> Span {
  bout = @bout_at(span.start)
  @widened(Span {
    start: max(span.start - frames, bout.start),
    end: min(span.end + frames, bout.end),
  })
}
