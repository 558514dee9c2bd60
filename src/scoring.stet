// Works out an alignment's similarity from its pairs, and says what that similarity means.
import ./alignment { Alignment, Pair }
import ./span { Span }
import ./table { NotFinite }

// Claims read `compare` through this function, since they can't say that a closure's call returns.
pub fn score_of(pair: Pair, compare: pure fn(Int, Int) -> F64 fails NotFinite) -> F64 {
  compare(min(pair.first, pair.second), max(pair.first, pair.second))
}

pub data Term { value: F64, weight: F64 }

// `weight` is the sum of the terms' weights.
pub fn mean(terms: [Term], weight: F64) -> F64 {
  proved require not terms.is_empty(), 2.0 <= weight <= 1e18
  proved require every term in terms { 1.5 <= term.weight <= 2.0 }

  spec are_finite = every term in terms { term.value.is_finite() }

  claim if are_finite { is_mean(result, terms, weight) }

  var total = 0.0, lowest = F64.infinity(), highest = -F64.infinity()
  for at, term in terms {
    invariant identical(total, terms[..at].sum(each => each.weight * each.value))
    invariant if are_finite {
      every i in 0..at { lowest <= terms[i].value <= highest }
    }

    invariant if at == 0 { lowest == F64.infinity() and highest == -F64.infinity() }
    invariant if are_finite and at > 0 {
      any i in 0..at { terms[i].value == lowest }
    }

    invariant if are_finite and at > 0 {
      any i in 0..at { terms[i].value == highest }
    }

    total += term.weight * term.value
    (lowest, highest) = (min(lowest, term.value), max(highest, term.value))
  }

  // Dividing last keeps a mean such as 8 in 10 exact. Only huge values need dividing first.
  rounded = if total.is_finite() {
    total / weight
  } else {
    terms.sum(term => term.value * (term.weight / weight))
  }

  proof if are_finite {
    prove every term in terms { (term.value * (term.weight / weight)).is_finite() }
    prove every n in 0..terms.size + 1 {
      not terms[..n].sum(term => term.value * (term.weight / weight)).is_nan()
    }

    prove not rounded.is_nan()
  }

  // Rounding could otherwise fail a repeat whose every pair is exactly at the threshold.
  min(max(rounded, lowest), highest)
}

// The caller's function gives each pair a finite score, and the similarity is the mean of those.
pub spec fn is_true_mean<T: Any>(
  found: Alignment,
  first: Span,
  second: Span,
  frames: [T],
  similarity: pure fn(T, T) -> F64,
) -> Bool {
  any scores: List<F64> {
    are_true_scores(scores, found.pairs, frames, similarity)
      and has_mean(found, scores, first, second)
  }
}

spec fn are_true_scores<T: Any>(
  scores: [F64],
  pairs: [Pair],
  frames: [T],
  similarity: pure fn(T, T) -> F64,
) -> Bool {
  scores.size == pairs.size and every at, pair in pairs {
    (earlier, later) = (min(pair.first, pair.second), max(pair.first, pair.second))
    0 <= earlier
      and later < frames.size
      and scores[at].is_finite()
      and identical(scores[at], similarity(frames[earlier], frames[later]))
  }
}

// The alignment's similarity is the mean of what `compare` says of its pairs.
pub spec fn is_scored(
  found: Alignment,
  first: Span,
  second: Span,
  compare: pure fn(Int, Int) -> F64 fails NotFinite,
) -> Bool {
  any scores: List<F64> {
    are_scores(scores, found.pairs, compare) and has_mean(found, scores, first, second)
  }
}

pub spec fn are_scores(
  scores: [F64],
  pairs: [Pair],
  compare: pure fn(Int, Int) -> F64 fails NotFinite,
) -> Bool {
  scores.size == pairs.size and every at, pair in pairs {
    score_of(pair, compare) returns _
      and score_of(pair, compare) returns score
      and identical(score, scores[at])
  }
}

// The alignment's similarity is the mean over both passages' frames, given a score for each pair.
// This says nothing of scores that aren't finite, which `is_true_mean` rules out.
spec fn has_mean(found: Alignment, scores: [F64], first: Span, second: Span) -> Bool {
  if any score in scores { not score.is_finite() } { return true }
  frames = first.end - first.start + second.end - second.start
  scores.size == found.pairs.size
    and is_mean(found.similarity, terms_of(found.pairs, scores), F64(frames))
}

// The last pair is first, since the order of a sum decides how it's rounded.
pub spec fn terms_of(pairs: [Pair], scores: [F64]) -> [Term] {
  require scores.size == pairs.size

  range_list(0, pairs.size)
    .map(at => Term { value: scores[at], weight: weight_of(pairs[at], pairs) })
    .reversed()
}

// A pair counts once for each of its two frames, but only half for one that has a second partner.
pub spec fn weight_of(pair: Pair, pairs: [Pair]) -> F64 {
  if any other in pairs { other != pair and alignment.share_a_frame(other, pair) } {
    1.5
  } else {
    2.0
  }
}

// It's the weighted sum over the number of frames. If rounding takes that beyond all of the values,
// it's the nearest of them.
spec fn is_mean(similarity: F64, terms: [Term], frames: F64) -> Bool {
  total = terms.sum(term => term.weight * term.value)
  quotient = if total.is_finite() {
    total / frames
  } else {
    terms.sum(term => term.value * (term.weight / frames))
  }

  (any term in terms { term.value <= similarity })
    and (any term in terms { term.value >= similarity })
    and (similarity <= quotient or every term in terms { term.value >= similarity })
    and (similarity >= quotient or every term in terms { term.value <= similarity })
}

pub proof fn swapping_keeps_terms(pairs: [Pair], swapped: [Pair]) {
  require swapped.size == pairs.size
  require every at, pair in pairs {
    swapped[at].first == pair.second and swapped[at].second == pair.first
  }

  claim every scores: List<F64> {
    if scores.size == pairs.size {
      identical(terms_of(swapped, scores), terms_of(pairs, scores))
    }
  }
}

pub proof fn table_gives_true_mean<T: Any>(
  found: Alignment,
  first: Span,
  second: Span,
  frames: [T],
  similarity: pure fn(T, T) -> F64,
) {
  require first.end <= frames.size,
    second.end <= frames.size,
    alignment.is_path(found.pairs, first, second)
  require is_scored(
    found,
    first,
    second,
    (row, column) => table.cell(frames, row, column, similarity),
  )

  claim is_true_mean(found, first, second, frames, similarity)

  prove every scores: List<F64> {
    if are_scores(
      scores,
      found.pairs,
      (row, column) => table.cell(frames, row, column, similarity),
    ) {
      are_true_scores(scores, found.pairs, frames, similarity)
    }
  } by {
    unfold table.cell
  }
}
