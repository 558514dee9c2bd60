// `max_stretch` can cut a slow performance short, or pad a quick one with the frames beside it, and
// what's left may still meet the threshold. So this finds performances whole, at a quarter of the
// pace to four times it.
import ./holds { Holds }
import ./options { Options }
import ./repeats
import ./silences
import ./span { Span }
import ./table { NotFinite }
import ./trail

// A trail can't run at over twice the pace, so one that's near that may have been cut short too.
const sure_stretch = 1.75

// Returns the passage's performances in order, with the passage among them. It has to lie in one of
// the regions, and may gain a few frames at its end.
pub fn performances(
  passage: Span,
  regions: [Span],
  holds: Holds,
  options: Options,
  compare: pure fn(Int, Int) -> F64 fails NotFinite,
) -> List<Span> {
  // A steady stretch has a length, but no pace.
  if silences.is_quiet(passage, holds, options, compare) { return [passage] }
  loose = Options { ..options, max_stretch: 2.0 }
  var found = repeats.find(passage, regions, holds, loose, compare)
  found.retain(span => passage.stretch_to(span) < sure_stretch)
  for length in [2 * passage.length(), passage.length().ceil_div(2)] {
    for region in regions
        .flat_map(each => each.without(passage))
        .flat_map(each => each.without_all(found)) {
      found.append(at_length(passage, length, region, holds, options, compare))
    }
  }

  with_ends(passage, found, regions, options, compare)
}

// The runs of two or more performances that are all too slow for the center, or all too quick. Ends
// are only sure to a frame, so two frames more or fewer aren't another speed.
pub fn at_other_speeds(center: Span, all: [Span], holds: Holds, options: Options) -> List<Span> {
  others = all.filter(span => {
    not options.allows_pace(center, span) and (span.length() - center.length()).abs() > 2
  })

  var runs = List<Span>()
  for at in 1..others.size {
    (span, next) = (others[at - 1], others[at])
    if holds.are_in_a_row(span, next, options)
        and next.start - span.end <= options.min_length / 4
        and (span.length() > center.length()) == (next.length() > center.length()) {
      runs.extend([span, next])
    }
  }

  // One that's only just within reach of the center goes with those that it's nearer to.
  nearest = runs.min_by(span => center.stretch_to(span)) else return []
  all.filter(
    span => runs.has(span)
      or (options.allows_pace(center, span) and nearest.stretch_to(span) < center.stretch_to(span))
  )
}

// The places that would match the passage, if it were slowed down or sped up to this length.
fn at_length(
  passage: Span,
  length: Size,
  region: Span,
  holds: Holds,
  options: Options,
  compare: pure fn(Int, Int) -> F64 fails NotFinite,
) -> List<Span> {
  if region.length() < options.min_length { return [] }
  matches = repeats.partial(Span { start: 0, end: length }, 0, region, options, (row, column) => {
    compare(passage.start + row * passage.length() / length, column)
  })

  matches
    .map(each => each.span)
    .filter(
      span => span.length() >= options.min_length
        and not silences.is_quiet(span, holds, options, compare)
    )
}

// A trail leaves out a few frames where the first or last note lasts longer than the passage's. A
// start only moves over frames that fit as well as its own, or the cuts in a smooth signal would
// creep backward.
fn with_ends(
  passage: Span,
  found: [Span],
  regions: [Span],
  options: Options,
  compare: pure fn(Int, Int) -> F64 fails NotFinite,
) -> List<Span> {
  var all = (found + [passage]).sorted_by(span => span.start)
  for at in reverse 0..all.size {
    span = all[at]
    region = regions.first_where(each => each.contains(span)) else panic("it was found in one")
    slack = options.min_length - 1
    low = max(max(region.start, all.get(at - 1)?.end else 0), span.start - slack)
    high = min(min(region.end, all.get(at + 1)?.start else region.end), span.end + slack)
    var start = span.start, end = span.end
    if span != passage {
      least = max(compare(passage.start, start), options.threshold)
      while start > low and compare(passage.start, start - 1) >= least { start -= 1 }
    }

    while end < high and trail.is_match(compare(passage.end - 1, end), options) { end += 1 }
    all[at] = Span { start, end }
  }

  all
}
