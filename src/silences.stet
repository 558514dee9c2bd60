// A click ends a hold, but a silence with a click or two in it still matches any piece of a longer
// silence. Such a passage is quiet, and has to be matched whole, as a hold is.
import ./holds { Holds }
import ./options { Options }
import ./span { Span }
import ./table { NotFinite }
import ./trail

// Anything longer may be a cycle with a pause after it, which can take just the start of a silence.
const max_click = 2

// Whether this is a piece of a hold that could be a section, and is much longer than any click.
fn is_in_silence(piece: Span, holds: Holds, options: Options) -> Bool {
  holds.widened(piece).length() >= max(options.min_length, 3 * max_click)
}

// The span's longest piece of a silence, or else of any hold.
fn silence_in(span: Span, holds: Holds, options: Options) -> Span {
  holds.pieces_of(span).max_by(piece => (is_in_silence(piece, holds, options), piece.length()))
    else panic("a span isn't empty")
}

// Whether the span is steady, or would be a repeat of plain silence. At any threshold, that's also
// true of a few clicks in a long silence.
pub fn is_quiet(
  span: Span,
  holds: Holds,
  options: Options,
  compare: pure fn(Int, Int) -> F64 fails NotFinite,
) -> Bool {
  if holds.is_steady(span) { return true }
  silence = silence_in(span, holds, options)
  if not is_in_silence(silence, holds, options) { return false }
  var total = 0.0, clicks = 0, run = 0, longest = 0
  for frame in span.start..span.end {
    if frame == silence.middle() { continue }
    gain = trail.gain_of(compare(frame, silence.middle()), options)
    total += gain
    clicks += Int(gain < 0.0)
    run = if gain < 0.0 { run + 1 } else { max(run - 1, 0) }
    longest = max(longest, run)

    // No trail gets past a longer difference, even at twice the pace.
    if 3 * run >= 4 * options.min_length { return false }
  }

  total > 0.0 or (longest <= max_click and 5 * clicks < holds.widened(span).length())
}

// The passages to try in place of one that a streak gave. A quiet one stands for all of its holds,
// and then for each long one by itself. Those may be cycles, so they're first tried with any lone
// click before them.
pub fn seeds_for(
  span: Span,
  holds: Holds,
  options: Options,
  compare: pure fn(Int, Int) -> F64 fails NotFinite,
) -> List<Span> {
  if not is_quiet(span, holds, options, compare) { return [span] }
  whole = holds.widened(span)
  silences = holds.pieces_of(whole)
    .filter(hold => hold.length() >= options.min_length)
    .sorted_by(hold => -hold.length())
  clicked = silences.filter_map(hold => {
    click = hold.start - 1
    is_lone = click == whole.start
      or (click > whole.start and trail.is_match(compare(click - 1, hold.middle()), options))
    if is_lone { Span { start: click, end: hold.end } } else { none }
  })

  [whole] + clicked + silences
}

// Whether a quiet span has silence on both sides of a click, and so isn't mostly steady.
pub fn is_broken(
  span: Span,
  holds: Holds,
  options: Options,
  compare: pure fn(Int, Int) -> F64 fails NotFinite,
) -> Bool {
  silence = silence_in(span, holds, options)
  var is_silent = holds.pieces_of(span).map(piece => {
    piece == silence or trail.is_match(compare(piece.middle(), silence.middle()), options)
  })

  is_silent.dedup()
  is_silent.count(each => each) > 1 and not holds.is_mostly_steady(span, options, compare)
}

// Whether the span is a silence with the first or last few frames of a longer sound.
pub fn cuts_a_sound(
  span: Span,
  holds: Holds,
  options: Options,
  compare: pure fn(Int, Int) -> F64 fails NotFinite,
) -> Bool {
  (silence, bout) = (silence_in(span, holds, options), holds.bout_at(span.start))
  [span.start, span.end].any(cut => [cut - 1, cut].all(frame => {
    bout.has(frame)
      and not silence.has(frame)
      and not trail.is_match(compare(frame, silence.middle()), options)
  }))
}
