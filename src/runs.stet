// Finds short runs of frames that match one for one, without reading the whole table.
import ./holds { Holds }
import ./options { Options }
import ./span { Span }
import ./table { NotFinite }
import ./trail

// Returns both sides of each run that has at least `shortest` frames, but fewer than `min_length`.
// It only looks for them in one row of every `shortest`, since each has to cross one of those.
pub fn between(
  rows: Span,
  columns: Span,
  shortest: Size,
  holds: Holds,
  options: Options,
  compare: pure fn(Int, Int) -> F64 fails NotFinite,
) -> List<(Span, Span)> {
  var runs = List<(Span, Span)>()
  if shortest >= options.min_length { return runs }
  for row in rows.start..rows.end by shortest {
    // A run in such a hold is only a piece of it.
    if holds.at(row).length() >= options.min_length { continue }
    for column in max(columns.start, row + options.min_length)..columns.end {
      room_ahead = min(rows.end - row, columns.end - column)
      ahead = count_matches(row, column, 1, room_ahead, options, compare)
      if ahead == 0 { continue }
      room_back = min(row - rows.start, column - columns.start)
      back = count_matches(row - 1, column - 1, -1, room_back, options, compare)

      // A run that goes back further was found in an earlier row.
      if back < shortest and shortest <= back + ahead < options.min_length {
        earlier = Span { start: row - back, end: row + ahead }
        runs.push((earlier, Span { start: column - back, end: column + ahead }))
      }
    }
  }

  runs
}

// Counts the matches along a diagonal, as far as there's room, and no further than `min_length`.
inline fn count_matches(
  row: Int,
  column: Int,
  step: Int,
  room: Int,
  options: Options,
  compare: pure fn(Int, Int) -> F64 fails NotFinite,
) -> Int {
  var count = 0
  while count < min(room, options.min_length)
      and trail.is_match(compare(row + step * count, column + step * count), options) {
    count += 1
  }

  count
}
