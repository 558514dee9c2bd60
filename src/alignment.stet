// Lines two passages up from end to end, by dynamic time warping.
import ./options { Options }
import ./scoring { Term, is_scored, score_of }
import ./span { Span }
import ./table { NotFinite }

// The positions of two frames that are lined up, one from each passage.
pub data Pair { first: Int, second: Int }

pub data Alignment {
  // In order, from both passages' first frames to their last. Where the pace differs, a frame is in
  // two pairs.
  pairs: List<Pair>,
  // The mean, over the frames of both passages, of a frame's similarity to its partner. A frame
  // with two partners scores their mean.
  similarity: F64,
}

// An alignment is a series of steps, each of which uses up some frames of both passages.
table Step | first: Int | second: Int {
  even     | 1          | 1
  slower   | 1          | 2
  faster   | 2          | 1
}

// Similarities that are multiplied by this can't overflow in a sum over any two spans. It's a power
// of two, so their sums keep their order.
const shrink = 1.0 / F64(1 << 60)

// The last step of the best alignment to each reachable cell of one row.
type TraceRow { first_column: Int, steps: List<Step> }

// Decides whether two passages are repeats of each other, and returns their alignment if they are.
pub fn as_repeats(
  first: Span,
  second: Span,
  options: Options,
  compare: pure fn(Int, Int) -> F64 fails NotFinite,
) -> Alignment? {
  claim if succeeds and result is some(found) {
    not first.overlaps(second)
      and options.allows_pace(first, second)
      and found.similarity >= options.threshold
      and is_path(found.pairs, first, second)
      and is_scored(found, first, second, compare)
  }

  if not options.allows_pace(first, second) { return none }
  found = try best(first, second, compare)
  if found.similarity >= options.threshold { found } else { none }
}

// Returns the alignment with the highest similarity. There's none if the passages overlap, or if
// one is more than twice as long as the other.
pub fn best(
  first: Span,
  second: Span,
  compare: pure fn(Int, Int) -> F64 fails NotFinite,
) -> Alignment? {
  claim if succeeds { (result is not none) == can_align(first, second) }
  claim if succeeds and result is some(found) { is_path(found.pairs, first, second) }
  claim if succeeds and result is some(found) { is_scored(found, first, second, compare) }

  if first.overlaps(second) { return none }
  if first.length() > 2 * second.length() or second.length() > 2 * first.length() { return none }

  // Working from the earlier passage gives both orders the same answer, down to ties and rounding.
  if first.start < second.start { return follow(first, second, compare) }
  Alignment { pairs, similarity } = follow(second, first, compare)
  swapped = pairs.map(pair => Pair { first: pair.second, second: pair.first })
  proof scoring.swapping_keeps_terms(pairs, swapped)
  Alignment { pairs: swapped, similarity }
}

// Walks back along the best steps, and scores the pairs that they make.
fn follow(
  first: Span,
  second: Span,
  compare: pure fn(Int, Int) -> F64 fails NotFinite,
) -> Alignment {
  proved require is_reachable(first.length(), second.length())

  claim if succeeds { is_path(result.pairs, first, second) }
  claim if succeeds { is_scored(result, first, second, compare) }

  trace = best_steps(first, second, 1.0, compare)
    else best_steps(first, second, shrink, compare)
    else panic("no finite similarity is too large once it's shrunk")
  var pairs = List<Pair>(), terms = List<Term>()
  var row = first.length(), column = second.length()
  while row > 0 {
    decreases row
    invariant 0 <= row <= first.length()
      and 0 <= column <= second.length()
      and is_reachable(row, column)
    invariant is_path_from(
      first.start + row,
      second.start + column,
      pairs.reversed(),
      first,
      second,
    )
    invariant terms.size == pairs.size
    invariant every at, pair in pairs {
      score_of(pair, compare) returns _
        and score_of(pair, compare) returns value
        and identical(terms[at].value, value)
    }

    invariant every at, pair in pairs {
      identical(terms[at].weight, scoring.weight_of(pair, pairs))
    }

    step = trace[row - 1].steps[column - trace[row - 1].first_column]
    weight = if step is :even { 2.0 } else { 1.5 }
    for i in reverse row - step.first..row {
      for j in reverse column - step.second..column {
        pair = Pair { first: first.start + i, second: second.start + j }
        pairs.push(pair)
        terms.push(Term { value: score_of(pair, compare), weight })
      }
    }

    row -= step.first
    column -= step.second
  }

  pairs.reverse()
  spec scores = terms.reversed().map(term => term.value)
  prove scoring.are_scores(scores, pairs, compare)
  prove every at in 0..terms.size { identical(terms[at], scoring.terms_of(pairs, scores)[at]) }
  prove identical(terms, scoring.terms_of(pairs, scores))
  Alignment { pairs, similarity: scoring.mean(terms, F64(first.length() + second.length())) }
}

// A cell is a count of the frames used from each passage. Each step's weights add up to the frames
// that it uses, so all alignments have the same total weight, and the best sum is the best mean.
// Returns none if a similarity times `scale` is so large that a sum might overflow.
fn best_steps(
  first: Span,
  second: Span,
  scale: F64,
  compare: pure fn(Int, Int) -> F64 fails NotFinite,
) -> List<TraceRow>? {
  claim if succeeds and result is some(rows) {
    every at, each in rows { leads_back(each, at + 1) }
  }

  (height, width) = (first.length(), second.length())
  var trace = List<TraceRow>()
  var sums = List.filled(width + 1, 0.0), sums_above = copy sums, sums_two_above = copy sums
  var values = copy sums, values_above = copy sums
  for row in 1..=height {
    invariant trace.size == row - 1 and every at, each in trace { leads_back(each, at + 1) }

    // These are the columns that can be reached from the start, and can still reach the end.
    low = max((row + 1) / 2, width - 2 * (height - row))
    high = min(2 * row, width - (height - row + 1) / 2)

    // A step of two pairs can pass through a cell just outside them.
    for column in max(low - 1, 1)..=min(high + 1, width) {
      values[column] = scale * compare(first.start + row - 1, second.start + column - 1)
      if values[column].abs() > shrink * F64.max_value() { return none }
    }

    var steps = List<Step>()
    for column in low..=high {
      invariant steps.size == column - low

      // This is why a walk back along the steps uses up both passages together.
      invariant every at, step in steps { is_reachable(row - step.first, low + at - step.second) }

      value = values[column]
      var step: Step? = none, sum = 0.0
      if is_reachable(row - 1, column - 1) {
        (step, sum) = (:even, sums_above[column - 1] + 2.0 * value)
      }

      if is_reachable(row - 1, column - 2) {
        slower = sums_above[column - 2] + 1.5 * (values[column - 1] + value)
        if step is none or slower > sum { (step, sum) = (:slower, slower) }
      }

      if is_reachable(row - 2, column - 1) {
        faster = sums_two_above[column - 1] + 1.5 * (values_above[column] + value)
        if step is none or faster > sum { (step, sum) = (:faster, faster) }
      }

      sums[column] = sum
      steps.push(step else panic("some step leads to every reachable cell"))
    }

    trace.push(TraceRow { first_column: low, steps })
    swap(edit sums_two_above, edit sums_above)
    swap(edit sums_above, edit sums)
    swap(edit values_above, edit values)
  }

  trace
}

fn is_reachable(row: Int, column: Int) -> Bool { row <= 2 * column and column <= 2 * row }

// Each step in the row comes from a cell that can be reached.
spec fn leads_back(trace: TraceRow, row: Int) -> Bool {
  every at, step in trace.steps {
    is_reachable(row - step.first, trace.first_column + at - step.second)
  }
}

// The passages lie apart, and neither is more than twice as long as the other.
pub spec fn can_align(first: Span, second: Span) -> Bool {
  (own, other) = (first.end - first.start, second.end - second.start)
  (first.end <= second.start or second.end <= first.start) and own <= 2 * other and other <= 2 * own
}

// The pairs run from both passages' first frames to their last, skip no frame and never go back.
// Each shares a frame with at most one other, so neither passage ever runs at over twice the pace.
pub spec fn is_path(pairs: [Pair], first: Span, second: Span) -> Bool {
  not pairs.is_empty() and is_path_from(first.start, second.start, pairs, first, second)
}

// The same, of the frames from these two on.
spec fn is_path_from(row: Int, column: Int, pairs: [Pair], first: Span, second: Span) -> Bool {
  if pairs.is_empty() { return row == first.end and column == second.end }
  (start, end) = (pairs[0], pairs[pairs.size - 1])
  start.first == row
    and start.second == column
    and end.first == first.end - 1
    and end.second == second.end - 1
    and every pair in pairs {
      row <= pair.first < first.end and column <= pair.second < second.end
    }
    and every i in 1..pairs.size { is_next(pairs[i - 1], pairs[i]) }
    and every i in 2..pairs.size {
      not (share_a_frame(pairs[i - 2], pairs[i - 1]) and share_a_frame(pairs[i - 1], pairs[i]))
    }
}

spec fn is_next(pair: Pair, next: Pair) -> Bool {
  0 <= next.first - pair.first <= 1 and 0 <= next.second - pair.second <= 1 and next != pair
}

pub spec fn share_a_frame(a: Pair, b: Pair) -> Bool { a.first == b.first or a.second == b.second }
