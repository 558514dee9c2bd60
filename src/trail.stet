// The step that's shared by the two searches for diagonal paths through the table. It works a row
// at a time, and remembers only where each path began.
import ./options { Options }
import ./span { Span }
import ./table { NotFinite }

// The best path to some cell.
pub data Trail {
  // The sum of its gains.
  score: F64,
  start_row: Int,
  start_column: Int,
  // Counts frames on both sides: up for a step that goes below the threshold, and otherwise down as
  // far as 0. This tells a changed passage from scattered flaws, on any scale of similarity.
  misses: Int,
}

pub const no_trail = Trail { score: -F64.infinity(), start_row: 0, start_column: 0, misses: 0 }

pub data Cell {
  gain: F64,
  // The trail that steps diagonally into this cell, before that step.
  entering: Trail,
  best: Trail,
}

pub const empty_cell = Cell { gain: 0.0, entering: no_trail, best: no_trail }

pub fn starting_at(row: Int, column: Int) -> Trail {
  Trail { score: 0.0, start_row: row, start_column: column, misses: 0 }
}

// Larger gains could add up to infinity, and a sum would then stay there whatever came next.
// It's a power of two, so gains at the limit cancel exactly.
const max_gain = 2.0.powi(930)

pub fn limited(gain: F64) -> F64 { gain.clamp(-max_gain, max_gain) }

// How far a similarity is above the threshold. The slack lets a run that's exactly at the threshold
// still grow. It covers the rounding of the threshold and of a sum of gains, and no more, since all
// of the similarities may lie very close to the threshold.
pub fn gain_of(similarity: F64, options: Options) -> F64 {
  gain = similarity - options.threshold
  rounding = options.threshold.abs() * (4.0 * F64.epsilon()) + F64.smallest_normal()
  limited(gain + (min(gain.abs(), max_gain) * 1e-9 + rounding))
}

pub fn is_match(similarity: F64, options: Options) -> Bool { gain_of(similarity, options) > 0.0 }

// Frames can only be compared by their similarity, so a copy is what matches frame for frame.
pub fn is_copy(
  a: Span,
  b: Span,
  options: Options,
  compare: pure fn(Int, Int) -> F64 fails NotFinite,
) -> Bool {
  if a.length() != b.length() { return false }
  for i in 0..a.length() {
    if not is_match(compare(a.start + i, b.start + i), options) { return false }
  }

  true
}

// Steps diagonally into a cell, and leaves no way to go on but diagonally.
pub inline fn advance_evenly(entering: Trail, gain: F64, options: Options) -> Cell {
  Cell { gain, entering: no_trail, best: entering.extended(gain, gain, 2, options) }
}

// Finds the best way into a cell: diagonally, or by the second half of a step that entered the cell
// to its left or the one above. A step of two columns earns the mean of its gains, so that a trail
// has nothing to win by dawdling. A step of two rows earns `tall_weight` times that.
pub inline fn advance(
  entering: Trail,
  gain: F64,
  left: Cell,
  above: Cell,
  tall_weight: F64,
  options: Options,
) -> Cell {
  var best = entering.extended(gain, gain, 2, options)
  wide = left.entering.extended(0.5 * (left.gain + gain), min(left.gain, gain), 3, options)
  if wide.score > best.score { best = wide }
  tall_gain = 0.5 * (above.gain + gain) * tall_weight
  tall = above.entering.extended(tall_gain, min(above.gain, gain), 3, options)
  if tall.score > best.score { best = tall }
  Cell { gain, entering, best }
}

// A difference that's long enough to be a section ends the trail, however well it began.
inline fn Trail.extended(
  self,
  earned: F64,
  worst_gain: F64,
  frames: Int,
  options: Options,
) -> Trail {
  misses = if worst_gain < 0.0 { @misses + frames } else { max(@misses - frames, 0) }
  if misses >= 2 * options.min_length { return no_trail }
  Trail { ..self, score: @score + earned, misses }
}

pub fn Trail.is_alive(self) -> Bool { @score > no_trail.score }

pub fn Cell.is_entered(self) -> Bool { @entering.is_alive() }
