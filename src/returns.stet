// Finds where a passage comes back without a few of the frames at its start or its end.
import ./holds { Holds }
import ./options { Options }
import ./repeats { Match }
import ./span { Span }
import ./table { NotFinite }
import ./trail

// `span` is a repeat of `core`, which is the passage without the frames that the return lacks.
// It's less likely if the two differ at their very ends.
pub data Reading { core: Span, span: Span, is_likely: Bool }

// Where a return starts and ends is often in doubt, so it has several readings. The likely ones
// are first, from the longest down.
pub data Return { region: Span, readings: List<Reading>, score: F64 }

// Finds the returns that lie mostly in the regions, with the best first. One may reach a little way
// out of its region, since a neighbor can have taken some of its frames by chance.
pub fn find(
  passage: Span,
  regions: [Span],
  holds: Holds,
  options: Options,
  compare: pure fn(Int, Int) -> F64 fails NotFinite,
) -> List<Return> {
  slack = slack_for(passage, options)
  var found = List<Return>()
  for region in regions.filter(each => each.length() >= options.min_length) {
    for reach in holds.around(region, slack).without(passage) {
      for rough in repeats.partial(passage, slack, reach, options, compare) {
        if not region.has(rough.span.middle()) { continue }
        readings = readings_of(rough, passage, region, holds, options, compare)
        if not readings.is_empty() { found.push(Return { region, readings, score: rough.score }) }
      }
    }
  }

  found.sorted_by(each => -each.score)
}

// The part of a passage that all of its repeats match best.
pub fn part_in_all(
  passage: Span,
  members: [Span],
  options: Options,
  compare: pure fn(Int, Int) -> F64 fails NotFinite,
) -> Span? {
  var part = passage
  for member in members.filter(each => not each.overlaps(passage)) {
    matches = repeats.partial(passage, slack_for(passage, options), member, options, compare)
    part = try part.intersection((try matches.max_by(each => each.score)).part)
  }

  part
}

// The most frames that a return can lack at one end.
fn slack_for(passage: Span, options: Options) -> Size {
  min(options.min_length - 1, passage.length() - options.min_length)
}

// A core lacks less than a section at each end. It's most of its passage, and could be a section
// by itself.
pub fn is_core(part: Span, passage: Span, holds: Holds, options: Options) -> Bool {
  passage.without(part).all(margin => margin.length() < options.min_length)
    and part.length() >= options.min_length
    and 2 * part.length() > passage.length()
    and (not holds.is_steady(part) or holds.widened(part).intersection(passage) == part)
}

// A trail stops short of a flaw near either end, though the return may meet the threshold with it.
// So each end is also tried at the last frame that matches along its diagonal, and at the passage's
// own end.
fn readings_of(
  rough: Match,
  passage: Span,
  region: Span,
  holds: Holds,
  options: Options,
  compare: pure fn(Int, Int) -> F64 fails NotFinite,
) -> List<Reading> {
  Match { part, span, .. } = rough
  (head, tail) = (part.start - passage.start, passage.end - part.end)
  bout = holds.bout_at(span.start)
  var first = part.start, last = part.end
  for i in 1..=min(head, span.start - bout.start) {
    if trail.is_match(compare(part.start - i, span.start - i), options) { first = part.start - i }
  }

  for i in 0..min(tail, bout.end - span.end) {
    if trail.is_match(compare(part.end + i, span.end + i), options) { last = part.end + i + 1 }
  }

  var cores = List<Span>()
  for start in [passage.start, first, part.start] {
    for end in [passage.end, last, part.end] { cores.push_unique(Span { start, end }) }
  }

  var readings = List<Reading>()
  for core in cores.filter(each => is_core(each, passage, holds, options)) {
    near = repeats.find(core, [holds.around(span, options.min_length)], holds, options, compare)
    found = near.first_where(each => each.has(span.middle())) else continue

    // Frames that differ at the very end are likelier to be lacking, unless they just fill the
    // region.
    has_start = core.start >= first
      or span.start - head == region.start
      or trail.is_match(compare(core.start, found.start), options)
    has_end = core.end <= last
      or span.end + tail == region.end
      or trail.is_match(compare(core.end - 1, found.end - 1), options)
    reading = Reading { core, span: found, is_likely: has_start and has_end }
    readings.append(with_overlap_resolved(reading, passage, region))
  }

  readings
    .filter(each => is_core(each.core, passage, holds, options))
    .sorted_by(each => (not each.is_likely, -each.core.length()))
}

// A chorus that ends as its lead-in does can't have both where it's played twice in a row. So a
// reading that leaves its region is also tried without those frames, and with as many left off its
// other end, which makes the performance beside it give way instead.
fn with_overlap_resolved(reading: Reading, passage: Span, region: Span) -> List<Reading> {
  Reading { core, span, .. } = reading
  (early, late) = (max(region.start - span.start, 0), max(span.end - region.end, 0))
  (head, tail) = (core.start - passage.start, passage.end - core.end)
  [(0, 0), (early, late), (max(late - head, 0), max(early - tail, 0))].filter_map(
    ((front, back)) => {
      Reading { ..reading, core: try core.inset(front, back), span: try span.inset(front, back) }
    }
  )
}
