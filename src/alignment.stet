// Lines two passages up from end to end, by dynamic time warping.
import ./options { Options }
import ./scoring { Term, is_scored, score_of }
import ./span { Span }
import ./table { NotFinite }
import ./trace { Trace, is_reachable }

// The positions of two frames that are lined up, one from each passage.
pub data Pair { first: Int, second: Int }

pub data Alignment {
  // In order, from both passages' first frames to their last. Where the pace differs, a frame is in
  // two pairs.
  pairs: List<Pair>,
  // The mean, over the frames of both passages, of a frame's similarity to its partner. A frame
  // with two partners scores their mean.
  similarity: F64,
}

// Decides whether two passages are repeats of each other, and returns their alignment if they are.
pub fn as_repeats(
  first: Span,
  second: Span,
  options: Options,
  compare: pure fn(Int, Int) -> F64 fails NotFinite,
) -> Alignment? {
  claim if succeeds and result is some(found) {
    not first.overlaps(second)
      and options.allows_pace(first, second)
      and found.similarity >= options.threshold
      and is_path(found.pairs, first, second)
      and is_scored(found, first, second, compare)
  }

  if not options.allows_pace(first, second) { return none }
  found = try best(first, second, compare)
  if found.similarity >= options.threshold { found } else { none }
}

// Returns the alignment with the highest similarity. There's none if the passages overlap, or if
// one is more than twice as long as the other.
pub fn best(
  first: Span,
  second: Span,
  compare: pure fn(Int, Int) -> F64 fails NotFinite,
) -> Alignment? {
  claim if succeeds { (result is not none) == can_align(first, second) }
  claim if succeeds and result is some(found) { is_path(found.pairs, first, second) }
  claim if succeeds and result is some(found) { is_scored(found, first, second, compare) }

  if first.overlaps(second) { return none }
  if first.length() > 2 * second.length() or second.length() > 2 * first.length() { return none }

  // Working from the earlier passage gives both orders the same answer, down to ties and rounding.
  if first.start < second.start { return follow(first, second, compare) }
  Alignment { pairs, similarity } = follow(second, first, compare)
  swapped = pairs.map(pair => Pair { first: pair.second, second: pair.first })
  proof scoring.swapping_keeps_terms(pairs, swapped)
  Alignment { pairs: swapped, similarity }
}

// Walks back along the best steps, and scores the pairs that they make.
fn follow(
  first: Span,
  second: Span,
  compare: pure fn(Int, Int) -> F64 fails NotFinite,
) -> Alignment {
  proved require is_reachable(first.length(), second.length())

  claim if succeeds { is_path(result.pairs, first, second) }
  claim if succeeds { is_scored(result, first, second, compare) }

  var steps = Trace.new(first, second, trace.rows_per_block(first), compare)
  var pairs = List<Pair>(), terms = List<Term>()
  var row = first.length(), column = second.length()
  while row > 0 {
    decreases row
    invariant 0 <= row <= first.length()
      and 0 <= column <= second.length()
      and is_reachable(row, column)
    invariant is_path_from(
      first.start + row,
      second.start + column,
      pairs.reversed(),
      first,
      second,
    )
    invariant terms.size == pairs.size
    invariant every at, pair in pairs {
      score_of(pair, compare) returns _
        and score_of(pair, compare) returns value
        and identical(terms[at].value, value)
    }

    invariant every at, pair in pairs {
      identical(terms[at].weight, scoring.weight_of(pair, pairs))
    }

    step = steps.step_into(row, column, compare)
    weight = if step is :even { 2.0 } else { 1.5 }
    for i in reverse row - step.first..row {
      for j in reverse column - step.second..column {
        pair = Pair { first: first.start + i, second: second.start + j }
        pairs.push(pair)
        terms.push(Term { value: score_of(pair, compare), weight })
      }
    }

    row -= step.first
    column -= step.second
  }

  pairs.reverse()
  spec scores = terms.reversed().map(term => term.value)
  prove scoring.are_scores(scores, pairs, compare)
  prove every at in 0..terms.size { identical(terms[at], scoring.terms_of(pairs, scores)[at]) }
  prove identical(terms, scoring.terms_of(pairs, scores))
  Alignment { pairs, similarity: scoring.mean(terms, F64(first.length() + second.length())) }
}

// The passages lie apart, and neither is more than twice as long as the other.
pub spec fn can_align(first: Span, second: Span) -> Bool {
  (own, other) = (first.end - first.start, second.end - second.start)
  (first.end <= second.start or second.end <= first.start) and own <= 2 * other and other <= 2 * own
}

// The pairs run from both passages' first frames to their last, skip no frame and never go back.
// Each shares a frame with at most one other, so neither passage ever runs at over twice the pace.
pub spec fn is_path(pairs: [Pair], first: Span, second: Span) -> Bool {
  not pairs.is_empty() and is_path_from(first.start, second.start, pairs, first, second)
}

// The same, of the frames from these two on.
spec fn is_path_from(row: Int, column: Int, pairs: [Pair], first: Span, second: Span) -> Bool {
  if pairs.is_empty() { return row == first.end and column == second.end }
  (start, end) = (pairs[0], pairs[pairs.size - 1])
  start.first == row
    and start.second == column
    and end.first == first.end - 1
    and end.second == second.end - 1
    and every pair in pairs {
      row <= pair.first < first.end and column <= pair.second < second.end
    }
    and every i in 1..pairs.size { is_next(pairs[i - 1], pairs[i]) }
    and every i in 2..pairs.size {
      not (share_a_frame(pairs[i - 2], pairs[i - 1]) and share_a_frame(pairs[i - 1], pairs[i]))
    }
}

spec fn is_next(pair: Pair, next: Pair) -> Bool {
  0 <= next.first - pair.first <= 1 and 0 <= next.second - pair.second <= 1 and next != pair
}

pub spec fn share_a_frame(a: Pair, b: Pair) -> Bool { a.first == b.first or a.second == b.second }
