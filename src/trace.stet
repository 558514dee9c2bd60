// Finds the steps of the best alignment. A cell is a count of the frames used from each passage.
// Each step's weights add up to the frames that it uses, so all alignments have the same total
// weight, and the best sum is the best mean.
import ./span { Span }
import ./table { NotFinite }

// An alignment is a series of steps, each of which uses up some frames of both passages.
pub table Step | first: Int | second: Int {
  even         | 1          | 1
  slower       | 1          | 2
  faster       | 2          | 1
}

pub fn is_reachable(row: Int, column: Int) -> Bool { row <= 2 * column and column <= 2 * row }

// The last step of the best alignment to each reachable cell of one row.
type Row { first_column: Size, steps: List<Step> }

// Each step in the row comes from a cell that can be reached.
spec fn leads_back(trace: Row, row: Int) -> Bool {
  every at, step in trace.steps {
    is_reachable(row - step.first, trace.first_column + at - step.second)
  }
}

// The steps into every cell would grow with the square of the passages' length. So this holds one
// block of rows at a time, and works the earlier blocks out again as a walk back reaches them.
pub type Trace {
  first: Span,
  second: Span,
  // Where each earlier block starts.
  sweeps: List<Sweep>,
  // The block's rows are those after `above`.
  above: Size,
  rows: List<Row>,
}
  claim every at, each in @rows { leads_back(each, @above + at + 1) }

// This balances the size of a block against the number of sweeps. Most passages are one block.
pub fn rows_per_block(first: Span) -> Size { max(2048, 16 * first.length().isqrt()) }

pub fn Trace.new(
  first: Span,
  second: Span,
  block: Size,
  compare: pure fn(Int, Int) -> F64 fails NotFinite,
) -> Trace {
  require block >= 2  // No step can skip a block.

  var sweep = Sweep.new(second.length()), sweeps = List<Sweep>()

  // Only the first block may be short, since the last is the one that isn't worked out twice.
  for end in (first.length() - 1) % block + 1..first.length() by block {
    sweeps.push(sweep)
    while sweep.row < end { _ = sweep.next_row(first, second, compare) }
  }

  above = sweep.row
  Trace { first, second, sweeps, above, rows: sweep.remaining_rows(first, second, compare) }
}

// The last step of the best alignment to a cell. Start at the last cell, and follow the steps back.
pub fn Trace.step_into(
  edit self,
  row: Int,
  column: Int,
  compare: pure fn(Int, Int) -> F64 fails NotFinite,
) -> Step {
  claim if succeeds { is_reachable(row - result.first, column - result.second) }

  if row <= @above {
    // Only the cells that lead to this one matter now, and they're few.
    first = Span { start: @first.start, end: @first.start + row }
    second = Span { start: @second.start, end: @second.start + column }
    sweep = @sweeps.pop() else panic("the first block starts at the first row")
    (@above, @rows) = (sweep.row, sweep.remaining_rows(first, second, compare))
  }

  found = @rows[row - @above - 1]
  found.steps[column - found.first_column]
}

// Similarities that are multiplied by this can't overflow in a sum over any two spans. It's a power
// of two, so their sums keep their order.
const shrink = 1.0 / F64(1 << 60)

// The best sums into the cells of the last three rows, and the similarities of the last two. All
// are multiplied by `scale`.
type Sweep {
  row: Size = 0,
  scale: F64 = 1.0,
  sums: List<F64>,
  sums_above: List<F64>,
  sums_two_above: List<F64>,
  values: List<F64>,
  values_above: List<F64>,
}

fn Sweep.new(width: Size) -> Sweep {
  zeros = List.filled(width + 1, 0.0)
  Sweep {
    sums: zeros,
    sums_above: zeros,
    sums_two_above: zeros,
    values: zeros,
    values_above: zeros,
  }
}

fn Sweep.remaining_rows(
  take self,
  first: Span,
  second: Span,
  compare: pure fn(Int, Int) -> F64 fails NotFinite,
) -> List<Row> {
  spec above = old @row

  claim if succeeds {
    every at, each in result { leads_back(each, above + at + 1) }
  }

  var rows = List<Row>()
  while @row < first.length() {
    invariant @row == above + rows.size
    invariant every at, each in rows { leads_back(each, above + at + 1) }

    rows.push(@next_row(first, second, compare))
  }

  rows
}

fn Sweep.next_row(
  edit self,
  first: Span,
  second: Span,
  compare: pure fn(Int, Int) -> F64 fails NotFinite,
) -> Row {
  claim if succeeds { @row == old @row + 1 and leads_back(result, @row) }

  @row += 1
  swap(edit @sums_two_above, edit @sums_above)
  swap(edit @sums_above, edit @sums)
  swap(edit @values_above, edit @values)
  (row, height, width) = (@row, first.length(), second.length())

  // These are the columns that can be reached from the start, and can still reach the end.
  low = max((row + 1) / 2, width - 2 * (height - row))
  high = min(2 * row, width - (height - row + 1) / 2)

  // A step of two pairs can pass through a cell just outside them.
  for column in max(low - 1, 1)..=min(high + 1, width) {
    @values[column] = @scale * compare(first.start + row - 1, second.start + column - 1)
    if @values[column].abs() > shrink * F64.max_value() { @shrink_all() }
  }

  var steps = List<Step>()
  for column in low..=high {
    invariant steps.size == column - low

    // This is why a walk back along the steps uses up both passages together.
    invariant every at, step in steps { is_reachable(row - step.first, low + at - step.second) }

    value = @values[column]
    var step: Step? = none, sum = 0.0
    if is_reachable(row - 1, column - 1) {
      (step, sum) = (:even, @sums_above[column - 1] + 2.0 * value)
    }

    if is_reachable(row - 1, column - 2) {
      slower = @sums_above[column - 2] + 1.5 * (@values[column - 1] + value)
      if step is none or slower > sum { (step, sum) = (:slower, slower) }
    }

    if is_reachable(row - 2, column - 1) {
      faster = @sums_two_above[column - 1] + 1.5 * (@values_above[column] + value)
      if step is none or faster > sum { (step, sum) = (:faster, faster) }
    }

    @sums[column] = sum
    steps.push(step else panic("some step leads to every reachable cell"))
  }

  Row { first_column: low, steps }
}

// No finite similarity is too large after this, so it happens at most once.
fn Sweep.shrink_all(edit self) {
  @scale = shrink
  for column in 0..@values.size {
    @values[column] *= shrink
    @values_above[column] *= shrink
    @sums_above[column] *= shrink
    @sums_two_above[column] *= shrink
  }
}
