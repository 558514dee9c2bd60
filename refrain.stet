// Finds the verses and refrains of one long sequence, from its similarity to itself.

pub module

import ./src/alignment
import ./src/options
import ./src/span
import ./src/table

pub type Alignment = alignment.Alignment
pub type NotFinite = table.NotFinite
pub type Options = options.Options
pub type Pair = alignment.Pair
pub type Span = span.Span

// Lines up any two passages as well as they can be, however alike they are. There's no alignment if
// they overlap, or if one is more than twice as long as the other.
pub fn align<T: Any>(
  frames: [T],
  first: Span,
  second: Span,
  similarity: pure fn(T, T) -> F64,
) -> Alignment? fails NotFinite {
  require first.end <= frames.size, second.end <= frames.size

  claim if succeeds and result is not none {
    first.end <= second.start or second.end <= first.start
  }

  alignment.best(first, second, (row, column) => table.cell(frames, row, column, similarity))
}
