// Finds everywhere that one passage comes back. This gathers the streaks that cross the passage's
// rows of the table, even where they run on beyond it.
import ./alignment
import ./holds { Holds }
import ./options { Options }
import ./silences
import ./span { Span }
import ./table { NotFinite }
import ./trail { Cell, empty_cell }

// Each of the passage's frames earns one gain, so a step of two rows earns twice its mean. It gets
// a little less, so that an even pace wins where any pace would fit.
const tall_weight = 1.9

// The frames of `span` follow those of `part`, which is all or most of the passage.
pub data Match { part: Span, span: Span, score: F64 }

// Returns the repeats that lie in the regions, in order. They overlap neither the passage nor each
// other.
pub fn find(
  passage: Span,
  regions: [Span],
  holds: Holds,
  options: Options,
  compare: pure fn(Int, Int) -> F64 fails NotFinite,
) -> List<Span> {
  is_quiet = silences.is_quiet(passage, holds, options, compare)
  var matches = List<Match>()
  for region in regions.flat_map(each => each.without(passage)) {
    if region.length() < options.min_length { continue }
    for rough in trails_across(passage, 0, region, options, compare) {
      if fitted(rough, is_quiet, region, holds, options, compare) is some(found) {
        matches.push(found)
      } else if not options.allows_pace(passage, rough.span) {
        // A trail that bends too far may have won only narrowly over an even one.
        even = even_match(passage, rough.span.end, region, options, compare) else continue
        matches.push(fitted(even, is_quiet, region, holds, options, compare) else continue)
      }
    }
  }

  // A broken silence is several passages, unless the same pattern comes back frame for frame.
  if is_quiet {
    is_broken = silences.is_broken(passage, holds, options, compare)
    allowed = Set.of(matches.map(each => each.span)).filter(span => {
      not (is_broken or silences.is_broken(span, holds, options, compare))
        or trail.is_copy(passage, span, options, compare)
    })

    matches.retain(each => allowed.has(each.span))
  }

  best_disjoint(matches).map(each => each.span).filter(span => {
    not holds.carries_on(passage, span, options.threshold, compare)
      and alignment.as_repeats(passage, span, options, compare) is not none
  })
}

// Returns the places that match the passage if up to `slack` frames are left off each of its ends.
// They're only leads, which no alignment has confirmed. The region can't overlap the passage.
pub fn partial(
  passage: Span,
  slack: Size,
  region: Span,
  options: Options,
  compare: pure fn(Int, Int) -> F64 fails NotFinite,
) -> List<Match> {
  best_disjoint(trails_across(passage, slack, region, options, compare))
}

// The match with no hold cut, if it's then of a length that the options allow. A quiet passage
// matches any piece of a silence, so it's only compared with whole ones, and never with its own.
fn fitted(
  rough: Match,
  is_quiet: Bool,
  region: Span,
  holds: Holds,
  options: Options,
  compare: pure fn(Int, Int) -> F64 fails NotFinite,
) -> Match? {
  var span = rough.span
  whole = holds.widened(span)
  if whole != span and (is_quiet or silences.is_quiet(span, holds, options, compare)) {
    if whole.overlaps(rough.part) { return none }
    span = try whole.intersection(region)
  }

  if span.length() < options.min_length or not options.allows_pace(rough.part, span) { return none }
  Match { ..rough, span }
}

// Returns the best trail that ends in each column, if that gains anything. It runs from the
// passage's first row to its last. With slack, it runs between frames that match, within that many
// rows of those. Most trails die within a few rows, so only the cells just after live ones are
// visited.
fn trails_across(
  passage: Span,
  slack: Size,
  region: Span,
  options: Options,
  compare: pure fn(Int, Int) -> F64 fails NotFinite,
) -> List<Match> {
  // These are indexed from the region's start, plus 1 for an empty cell on the left.
  var cells = List.filled(region.length() + 1, empty_cell), above = copy cells
  var visited = List<Int>(), visited_above = List<Int>(), by_end = Map<Int, Match>()
  for row in passage.start..passage.end {
    for at in visited_above { above[at] = empty_cell }
    swap(edit cells, edit above)
    swap(edit visited, edit visited_above)
    can_start = row - passage.start <= slack
    if can_start {
      visited = List.filled_by(region.length(), at => at + 1)
    } else {
      list_reachable(above, visited_above, edit visited)
    }

    for at in visited {
      column = region.start + at - 1
      gain = trail.gain_of(compare(row, column), options)
      entering = if can_start and (slack == 0 or gain > 0.0) and above[at - 1].best.score <= 0.0 {
        trail.starting_at(row, column)
      } else {
        above[at - 1].best
      }

      if not entering.is_alive() and not cells[at - 1].is_entered() and not above[at].is_entered() {
        continue
      }

      cells[at] = trail.advance(entering, gain, cells[at - 1], above[at], tall_weight, options)
    }

    if passage.end - 1 - row > slack { continue }
    for at in visited {
      best = cells[at].best
      if slack > 0 and cells[at].gain <= 0.0 { continue }
      if not (best.score > (by_end.get(at)?.score else 0.0)) { continue }
      by_end[at] = Match {
        part: Span { start: best.start_row, end: row + 1 },
        span: Span { start: best.start_column, end: region.start + at },
        score: best.score,
      }
    }
  }

  by_end.values()
}

// Follows the passage frame for frame, up to `end`. Returns the match if that gains anything.
fn even_match(
  passage: Span,
  end: Size,
  region: Span,
  options: Options,
  compare: pure fn(Int, Int) -> F64 fails NotFinite,
) -> Match? {
  start = end - passage.length()
  if start < region.start { return none }
  var path = trail.starting_at(passage.start, start)
  for i in 0..passage.length() {
    gain = trail.gain_of(compare(passage.start + i, start + i), options)
    path = trail.advance_evenly(path, gain, options).best
    if not path.is_alive() { return none }
  }

  if path.score <= 0.0 { return none }
  Match { part: passage, span: Span { start, end }, score: path.score }
}

// Lists, in order, the cells of the next row that a step from this one can touch.
fn list_reachable(cells: [Cell], visited: [Int], edit reachable: List<Int>) {
  reachable.clear()
  var unlisted = 0
  for at in visited {
    if not cells[at].best.is_alive() and not cells[at].is_entered() { continue }
    for next in max(at, unlisted)..min(at + 3, cells.size) { reachable.push(next) }
    unlisted = at + 3
  }
}

// Chooses the matches that don't overlap and have the highest total score.
fn best_disjoint(take matches: List<Match>) -> List<Match> {
  matches.sort_by(each => each.span.end)

  // totals[n] is the best that the first n matches can do.
  var totals: List<F64> = [0.0]
  for at, each in matches {
    totals.push(max(totals[at], totals[count_before(matches, each.span)] + each.score))
  }

  var chosen = List<Match>(), count = matches.size
  for at in reverse 0..matches.size {
    if at < count and totals[at + 1] > totals[at] {
      chosen.push(matches[at])
      count = count_before(matches, matches[at].span)
    }
  }

  chosen.reversed()
}

fn count_before(matches: [Match], span: Span) -> Int {
  matches.partition_point(each => each.span.end <= span.start)
}
