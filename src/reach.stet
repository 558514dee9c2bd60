// Looks beyond one end of two passages for a flaw, and then a run that matches for too long to be
// chance.
import ./holds { Holds }
import ./options { Options }
import ./span { Span }
import ./table { NotFinite }
import ./trail { Trail, empty_cell, no_trail }

pub type Side = before | after

// A passage, and how many frames it may take on one side. Those are counted outward from 0.
pub data Edge { passage: Span, side: Side, room: Size }

// The passage may grow as far as the region goes.
pub fn Edge.new(passage: Span, side: Side, region: Span) -> Edge {
  room = if side is :before { passage.start - region.start } else { region.end - passage.end }
  Edge { passage, side, room }
}

pub fn Edge.frame(self, at: Int) -> Int {
  if @side is :before { @passage.start - 1 - at } else { @passage.end + at }
}

pub fn Edge.frames(self, from: Int, to: Int) -> Span {
  (near, far) = (@frame(from), @frame(to - 1))
  Span { start: min(near, far), end: max(near, far) + 1 }
}

pub fn Edge.grown(self, count: Int) -> Span { @passage.hull(@frames(0, count)) }

// Taking all of the room makes no new cut.
fn Edge.cuts_hold(self, count: Int, holds: Holds) -> Bool {
  count < @room and holds.is_steady(@frames(count - 1, count + 1))
}

// How many of the first `count` frames are in the same hold as the one at `at`.
fn Edge.held_with(self, at: Int, count: Int, holds: Holds) -> Int {
  if count == 0 { return 0 }
  holds.at(@frame(at)).intersection(@frames(0, count))?.length() else 0
}

// Whether the run from `start` to `end` is twice as long as the flaw before it.
fn Edge.has_long_run(self, start: Int, end: Int, holds: Holds, options: Options) -> Bool {
  // A passage that's barely a section may be chance itself. There, a hold that goes on right
  // through the flaw is one run, and what follows it is another.
  held = @held_with(-1, end, holds)
  if held > start and 2 * @passage.length() < 3 * options.min_length {
    return max(held - start, end - held) >= 2 * start
  }

  // At another pace, a trail may leave out a few frames of the hold on either side of the flaw.
  // They aren't counted in it, so long as they're the lesser part.
  early = @held_with(start, start, holds)
  flaw = start - held - early
  if flaw > held + early { end - start + early >= 2 * flaw } else { end - start >= 2 * start }
}

// The run's rows are the first edge's frames, and its columns are the second's. The flaw is what
// lies before its start.
pub data Reach { run: Trail, rows: Size, columns: Size }

pub fn Reach.has_flaw(self) -> Bool { @run.start_row > 0 or @run.start_column > 0 }

// It takes a better run or a shorter flaw to make the whole passages more alike.
pub fn Reach.may_beat(self, other: Reach) -> Bool {
  @run.score > other.run.score or @run.start_row < other.run.start_row
}

// Returns the best reach for each count of rows that has one. A flaw may have no frames.
pub fn find(
  first: Edge,
  second: Edge,
  max_flaw: Size,
  holds: Holds,
  options: Options,
  compare: pure fn(Int, Int) -> F64 fails NotFinite,
) -> List<Reach> {
  // These are indexed by column, plus 1 for an empty cell on the left.
  var cells = List.filled(1, empty_cell), reaches = List<Reach>()
  for row in 0..first.room {
    cells.grow_to(min(second.room, max_flaw + 2 * (row + 1)) + 1, empty_cell)
    var diagonal = no_trail, best: Reach? = none
    for column in 0..cells.size - 1 {
      gain = trail.gain_of(compare(first.frame(row), second.frame(column)), options)
      can_start = max(row, column) <= max_flaw and gain > 0.0 and diagonal.score <= 0.0
      entering = if can_start { trail.starting_at(row, column) } else { diagonal }
      (left, above) = (cells[column], cells[column + 1])
      diagonal = above.best
      cells[column + 1] = trail.advance(entering, gain, left, above, 1.0, options)

      reach = Reach { run: cells[column + 1].best, rows: row + 1, columns: column + 1 }
      if gain > 0.0
          and reach.run.score > (best?.run.score else 0.0)
          and can_end(reach, first, second, holds, options) {
        best = with_long_run(reach, first, second, holds, options, compare) else best
      }
    }

    if best is some(found) { reaches.push(found) }
    if row >= max_flaw and not cells.any(cell => cell.best.is_alive() or cell.is_entered()) {
      break
    }
  }

  reaches
}

fn can_end(reach: Reach, first: Edge, second: Edge, holds: Holds, options: Options) -> Bool {
  Reach { run, rows, columns } = reach

  // Chance can match a few frames to almost anything, if it may both skip some and change the pace.
  skips = run.start_row != run.start_column and min(run.start_row, run.start_column) == 0
  bends = rows - run.start_row != columns - run.start_column
  not (skips and bends)
    and not first.cuts_hold(rows, holds)
    and not second.cuts_hold(columns, holds)
    and options.allows_pace(first.grown(rows), second.grown(columns))
}

// A trail starts where it scores best. A run that's too short from there may start at an earlier
// match, so long as it still gains something.
fn with_long_run(
  reach: Reach,
  first: Edge,
  second: Edge,
  holds: Holds,
  options: Options,
  compare: pure fn(Int, Int) -> F64 fails NotFinite,
) -> Reach? {
  var score = reach.run.score
  for back in 0..=min(reach.run.start_row, reach.run.start_column) {
    (row, column) = (reach.run.start_row - back, reach.run.start_column - back)
    gain = trail.gain_of(compare(first.frame(row), second.frame(column)), options)
    if back > 0 { score += gain }
    if gain > 0.0
        and score > 0.0
        and first.has_long_run(row, reach.rows, holds, options)
        and second.has_long_run(column, reach.columns, holds, options) {
      return Reach {
        ..reach,
        run: Trail { ..reach.run, score, start_row: row, start_column: column },
      }
    }
  }

  none
}
