// Finds the diagonal streaks in the table, by local alignment of the sequence with itself.
import ./holds { Holds }
import ./options { Options }
import ./span { Span }
import ./table { NotFinite }
import ./trail { Trail, empty_cell, no_trail }

// The frames of `later` follow those of `earlier`. The two overlap where a passage is repeated
// several times in a row.
pub data Streak { earlier: Span, later: Span, score: F64 }

// Returns the streaks whose passages each lie in one of the regions, which have to be in order.
pub fn find(
  regions: [Span],
  holds: Holds,
  options: Options,
  compare: pure fn(Int, Int) -> F64 fails NotFinite,
) -> List<Streak> {
  var streaks = List<Streak>()
  for at, rows in regions {
    for columns in regions[at..] {
      streaks.append(in_block(rows, columns, holds, options, compare))
    }
  }

  streaks
}

fn in_block(
  rows: Span,
  columns: Span,
  holds: Holds,
  options: Options,
  compare: pure fn(Int, Int) -> F64 fails NotFinite,
) -> List<Streak> {
  var by_start = Map<(Int, Int), Streak>()
  var cells = List.filled(columns.length(), empty_cell)
  for row in rows.start..rows.end {
    // Nearer to the main diagonal, a frame would only be matching its own passage.
    first = max(columns.start, max(row + options.min_length, holds.at(row).end))
    if first >= columns.end { break }

    var left = empty_cell
    var diagonal = (cells.get(first - columns.start - 1) else empty_cell).best
    if first > columns.start { cells[first - columns.start - 1] = empty_cell }
    for column in first..columns.end {
      edit cell = cells[column - columns.start]
      gain = trail.gain_of(compare(row, column), options)

      // Most of the table is like this: no trail comes in, and none is worth starting.
      if gain <= 0.0 and diagonal.score <= 0.0 and not left.is_entered() and not cell.is_entered() {
        diagonal = cell.best
        left = empty_cell
        cell.best = no_trail
        continue
      }

      entering = if diagonal.score > 0.0 {
        diagonal
      } else if gain > 0.0 {
        trail.starting_at(row, column)
      } else {
        no_trail
      }

      diagonal = cell.best
      left = trail.advance(entering, gain, left, cell, 1.0, options)
      cell = left
      if gain > 0.0 { offer(edit by_start, left.best, row, column, options) }
    }
  }

  by_start.values()
}

// Many trails fan out from each start. Its streak is the best of those that are long enough.
inline fn offer(
  edit by_start: Map<(Int, Int), Streak>,
  path: Trail,
  row: Int,
  column: Int,
  options: Options,
) {
  length = min(row - path.start_row, column - path.start_column) + 1
  if length < options.min_length or not (path.score > 0.0) { return }
  streak = Streak {
    earlier: Span { start: path.start_row, end: row + 1 },
    later: Span { start: path.start_column, end: column + 1 },
    score: path.score,
  }

  edit best = by_start.get_or_insert((path.start_row, path.start_column), streak)
  if streak.score > best.score { best = streak }
}

// Returns the passages that the streaks show to be repeated, with the best supported first.
pub fn passages(streaks: [Streak]) -> List<Span> {
  var support = Map<Span, F64>()
  for Streak { earlier, later, score } in streaks {
    // If the two sides overlap, the passage is one period, from either end.
    first = Span { start: earlier.start, end: min(earlier.end, later.start) }
    last = Span { start: max(later.start, earlier.end), end: later.end }
    for passage in [first, last] {
      edit best = support.get_or_insert(passage, score)
      best = max(best, score)
    }
  }

  support.entry_list().sorted_by(entry => (-entry.value, entry.key.start)).map(entry => entry.key)
}
