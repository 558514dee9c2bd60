// Slow, plain statements of the rules, written apart from the package's code.
import refrain { Alignment, Options, Pair, Span, Structure }

pub fn same(a: u8, b: u8) -> F64 {
  if a == b { 1.0 } else { 0.0 }
}

pub fn span(start: Size, end: Size) -> Span { Span { start, end } }

// Whether the pairs run from corner to corner, skip no frame and never go back, and each one shares
// a frame with at most one other.
pub fn is_path(pairs: [Pair], first: Span, second: Span) -> Bool {
  if pairs.first() != Pair { first: first.start, second: second.start } { return false }
  if pairs.last() != Pair { first: first.end - 1, second: second.end - 1 } { return false }
  var was_shared = false
  for i in 1..pairs.size {
    moved = (pairs[i].first - pairs[i - 1].first, pairs[i].second - pairs[i - 1].second)
    is_shared = moved == (0, 1) or moved == (1, 0)
    if (is_shared and was_shared) or (not is_shared and moved != (1, 1)) { return false }
    was_shared = is_shared
  }

  true
}

// Scores each frame by its partners, and takes the mean.
pub fn mean_along<T: Any>(frames: [T], pairs: [Pair], similarity: fn(T, T) -> F64) -> F64 {
  var scores = Map<Int, List<F64>>()
  for pair in pairs {
    value = similarity(frames[min(pair.first, pair.second)], frames[max(pair.first, pair.second)])
    scores.get_or_insert(pair.first, []).push(value)
    scores.get_or_insert(pair.second, []).push(value)
  }

  var total = 0.0
  for _, values in scores {
    for value in values { total += value / F64(values.size) }
  }

  total / F64(scores.size)
}

// Lists every path between two short passages.
pub fn all_paths(first: Span, second: Span) -> List<List<Pair>> {
  var paths = List<List<Pair>>()
  var unfinished: List<List<Pair>> = [[Pair { first: first.start, second: second.start }]]
  while unfinished.pop() is some(path) {
    end = path[path.size - 1]
    if is_path(path, first, second) { paths.push(path) }
    for (down, right) in [(1, 1), (0, 1), (1, 0)] {
      next = Pair { first: end.first + down, second: end.second + right }
      if next.first >= first.end or next.second >= second.end { continue }
      longer = path + [next]
      if is_path(longer, span(first.start, next.first + 1), span(second.start, next.second + 1)) {
        unfinished.push(longer)
      }
    }
  }

  paths
}

// Marks every window of `min_rest` idle frames, and then fills the short gaps between marks.
pub fn rests_among(idle: [Bool], min_rest: Int, min_length: Int) -> List<Span> {
  var is_marked = List.filled(idle.size, false)
  for start in 0..=idle.size - min_rest {
    if idle[start..start + min_rest].all(is_idle => is_idle) {
      for at in start..start + min_rest { is_marked[at] = true }
    }
  }

  is_resting = List.filled_by(idle.size, at => {
    if is_marked[at] { return true }
    before = is_marked[..at].find_last_where(each => each) else return false
    after = is_marked[at..].find(true) else return false
    between = at + after - before - 1
    between < min_rest and between < min_length
  })

  var rests = List<Span>(), start = 0
  for run in is_resting.chunks_by(each => each) {
    if run[0] { rests.push(span(start, start + run.size)) }
    start += run.size
  }

  rests
}

// Checks the rules that hold for any input. `rests` has those that the answer should show, and
// `chosen_labels` has the families whose representative the caller chose.
pub fn expect_rules<T: Any>(
  found: Structure,
  frames: [T],
  options: Options,
  similarity: pure fn(T, T) -> F64,
  rests: [Span] = [],
  chosen_labels: [Size] = [],
) {
  expect found.sections.filter(section => section.is_rest()).map(section => section.span) == rests

  var next_frame = 0, next_label = 0
  for section in found.sections {
    expect section.span.start == next_frame
    next_frame = section.span.end
    if section.is_rest() {
      expect section.alignment is none and section.name() == "-"
      continue
    }

    expect section.label <= next_label
    next_label = max(next_label, section.label + 1)

    representative = found.families[section.label].representative
    expect (section.alignment is none) == (section.span == representative)
    alignment = section.alignment else continue
    expect section.span.end <= representative.start or representative.end <= section.span.start
    expect is_path(alignment.pairs, representative, section.span)
    expect alignment.similarity >= options.threshold
    expect mean_along(frames, alignment.pairs, similarity).is_near(alignment.similarity, 1e-9)

    lengths =
      [section.span.end - section.span.start, representative.end - representative.start].sorted()
    expect lengths[0] >= options.min_length
    expect F64(lengths[1]) <= F64(lengths[0]) * options.max_stretch + 1e-9
  }

  expect next_frame == frames.size and next_label == found.families.size

  // Neighboring passages that never come back are one section, unless a rest parts them.
  is_lone = found.sections.map(
    section => not section.is_rest() and found.families[section.label].repeats.is_empty()
  )
  for at in 1..is_lone.size { expect not (is_lone[at - 1] and is_lone[at]) }

  for label, family in found.families {
    members = found.sections.filter(section => section.label == label).map(section => section.span)
    expect members.has(family.representative)
    expect family.repeats == members.filter(member => member != family.representative)
    if chosen_labels.has(label) { continue }

    // No member that could stand for the family is closer to the others, or as close and earlier.
    chosen = closeness(family.representative, members, frames, options, similarity)
      else panic("a member isn't a repeat of its representative")
    for member in members {
      if closeness(member, members, frames, options, similarity) is some(other) {
        expect other < chosen or (other == chosen and member.start >= family.representative.start)
      }
    }
  }
}

// The sum of the other members' similarities to this one, if they're all repeats of it.
fn closeness<T: Any>(
  center: Span,
  members: [Span],
  frames: [T],
  options: Options,
  similarity: pure fn(T, T) -> F64,
) -> F64? {
  var total = 0.0
  for member in members {
    if member == center { continue }
    total += (try as_repeat(center, member, frames, options, similarity)).similarity
  }

  total
}

// The member's alignment, if it's a repeat of the center. This relies on `align`, which is compared
// with all_paths.
pub fn as_repeat<T: Any>(
  center: Span,
  member: Span,
  frames: [T],
  options: Options,
  similarity: pure fn(T, T) -> F64,
) -> Alignment? {
  lengths = [F64(member.end - member.start), F64(center.end - center.start)]
  if max(lengths[0] / lengths[1], lengths[1] / lengths[0]) > options.max_stretch { return none }
  found = try refrain.align(frames, center, member, similarity)
  if found.similarity < options.threshold { none } else { found }
}
