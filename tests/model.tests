// Slow, plain statements of the rules, which share no code with the package.
import refrain { Alignment, Pair, Span }

pub fn same(a: u8, b: u8) -> F64 {
  if a == b { 1.0 } else { 0.0 }
}

pub fn span(start: Size, end: Size) -> Span { Span { start, end } }

// Whether the pairs run from corner to corner, skip no frame and never go back, and each one shares
// a frame with at most one other.
pub fn is_path(pairs: [Pair], first: Span, second: Span) -> Bool {
  if pairs.first() != Pair { first: first.start, second: second.start } { return false }
  if pairs.last() != Pair { first: first.end - 1, second: second.end - 1 } { return false }
  var was_shared = false
  for i in 1..pairs.size {
    moved = (pairs[i].first - pairs[i - 1].first, pairs[i].second - pairs[i - 1].second)
    is_shared = moved == (0, 1) or moved == (1, 0)
    if (is_shared and was_shared) or (not is_shared and moved != (1, 1)) { return false }
    was_shared = is_shared
  }

  true
}

// Scores each frame by its partners, and takes the mean.
pub fn mean_along<T: Any>(frames: [T], pairs: [Pair], similarity: fn(T, T) -> F64) -> F64 {
  var scores = Map<Int, List<F64>>()
  for pair in pairs {
    value = similarity(frames[min(pair.first, pair.second)], frames[max(pair.first, pair.second)])
    scores.get_or_insert(pair.first, []).push(value)
    scores.get_or_insert(pair.second, []).push(value)
  }

  var total = 0.0
  for _, values in scores {
    for value in values { total += value / F64(values.size) }
  }

  total / F64(scores.size)
}

// Lists every path between two short passages.
pub fn all_paths(first: Span, second: Span) -> List<List<Pair>> {
  var paths = List<List<Pair>>()
  var unfinished: List<List<Pair>> = [[Pair { first: first.start, second: second.start }]]
  while unfinished.pop() is some(path) {
    end = path[path.size - 1]
    if is_path(path, first, second) { paths.push(path) }
    for (down, right) in [(1, 1), (0, 1), (1, 0)] {
      next = Pair { first: end.first + down, second: end.second + right }
      if next.first >= first.end or next.second >= second.end { continue }
      longer = path + [next]
      if is_path(longer, span(first.start, next.first + 1), span(second.start, next.second + 1)) {
        unfinished.push(longer)
      }
    }
  }

  paths
}
