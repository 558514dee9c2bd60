// Finds the diagonal streaks in the table, by local alignment of the sequence with itself.
import ./holds { Holds }
import ./options { Options }
import ./span { Span }
import ./table { NotFinite }
import ./trail { Cell, Trail, empty_cell, no_trail }

// The frames of `later` follow those of `earlier`. The two overlap where a passage is repeated
// several times in a row.
data Streak { earlier: Span, later: Span, score: F64 }

// Whether a streak may bend where the pace changes.
pub type Pace = varied | even

// Short streaks can be nearly as many as the table's cells, so those that have ended are passed on
// after this many rows.
const rows_per_batch = 64

// The passages that are repeated, with the best supported first. `periods` has those of them that
// are played several times in a row.
pub data Passages { all: List<Span>, periods: List<Span> = [] }

pub fn passages(
  regions: [Span],
  pace: Pace,
  holds: Holds,
  options: Options,
  compare: pure fn(Int, Int) -> F64 fails NotFinite,
) -> Passages {
  var support = Map<Span, F64>(), periods = Set<Span>()
  visit_all(regions, pace, holds, options, compare, streak => {
    // If the two sides overlap, the passage is one period, from either end.
    (earlier, later) = (streak.earlier, streak.later)
    first = Span { start: earlier.start, end: min(earlier.end, later.start) }
    last = Span { start: max(later.start, earlier.end), end: later.end }
    for passage in [first, last] {
      edit best = support.get_or_insert(passage, streak.score)
      best = max(best, streak.score)
      if earlier.end >= later.start { periods.add(passage) }
    }
  })

  all = support.entry_list()
    .sorted_by(entry => (-entry.value, entry.key.start, -entry.key.end))
    .map(entry => entry.key)

  Passages { periods: all.filter(passage => periods.has(passage)), all }
}

// Visits the streaks whose sides each lie in one of the regions, which have to be in order.
fn visit_all(
  regions: [Span],
  pace: Pace,
  holds: Holds,
  options: Options,
  compare: pure fn(Int, Int) -> F64 fails NotFinite,
  visit: fn(Streak),
) {
  for at, rows in regions {
    for columns in regions[at..] {
      visit_block(rows, columns, pace, holds, options, compare, visit)
    }
  }
}

fn visit_block(
  rows: Span,
  columns: Span,
  pace: Pace,
  holds: Holds,
  options: Options,
  compare: pure fn(Int, Int) -> F64 fails NotFinite,
  visit: fn(Streak),
) {
  var by_start = Map<(Int, Int), Streak>()
  var cells = List.filled(columns.length(), empty_cell)

  // Nearer to the main diagonal, a frame would only be matching its own passage. That can't happen
  // between two regions, however short a rest parts them.
  nearest = if rows == columns { options.min_length } else { 0 }
  for row in rows.start..rows.end {
    first = max(columns.start, max(row + nearest, holds.at(row).end))
    if first >= columns.end { break }

    var left = empty_cell
    var diagonal = (cells.get(first - columns.start - 1) else empty_cell).best
    if first > columns.start { cells[first - columns.start - 1] = empty_cell }
    for column in first..columns.end {
      edit cell = cells[column - columns.start]
      gain = trail.gain_of(compare(row, column), options)

      // Most of the table is like this: no trail comes in, and none is worth starting.
      if gain <= 0.0 and diagonal.score <= 0.0 and not left.is_entered() and not cell.is_entered() {
        diagonal = cell.best
        left = empty_cell
        cell.best = no_trail
        continue
      }

      entering = if diagonal.score > 0.0 {
        diagonal
      } else if gain > 0.0 {
        trail.starting_at(row, column)
      } else {
        no_trail
      }

      diagonal = cell.best
      left = match pace {
        :varied => trail.advance(entering, gain, left, cell, 1.0, options)
        :even => trail.advance_evenly(entering, gain, options)
      }

      cell = left
      if gain > 0.0 { offer(edit by_start, left.best, row, column, options) }
    }

    if row % rows_per_batch == 0 {
      visit_ended(edit by_start, cells[first - columns.start..], visit)
    }
  }

  visit_ended(edit by_start, [], visit)
}

// Removes and visits the streaks that no trail in the latest row can extend.
fn visit_ended(edit by_start: Map<(Int, Int), Streak>, cells: [Cell], visit: fn(Streak)) {
  var live = Set<(Int, Int)>()
  for cell in cells {
    for path in [cell.entering, cell.best] {
      if path.is_alive() { live.add((path.start_row, path.start_column)) }
    }
  }

  for start, streak in by_start {
    if not live.has(start) { visit(streak) }
  }

  by_start.retain((start, _) => live.has(start))
}

// Many trails fan out from each start. Its streak is the best of those that are long enough.
inline fn offer(
  edit by_start: Map<(Int, Int), Streak>,
  path: Trail,
  row: Int,
  column: Int,
  options: Options,
) {
  length = min(row - path.start_row, column - path.start_column) + 1
  if length < options.min_length or not (path.score > 0.0) { return }
  streak = Streak {
    earlier: Span { start: path.start_row, end: row + 1 },
    later: Span { start: path.start_column, end: column + 1 },
    score: path.score,
  }

  edit best = by_start.get_or_insert((path.start_row, path.start_column), streak)
  if streak.score > best.score { best = streak }
}
