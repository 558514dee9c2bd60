import random
import refrain { NotFinite, Pair, align }
import sim
import tasks
import ./model { all_paths, is_path, mean_along, same, span }

test "a held frame is paired twice" {
  found = try align("abcabbc".bytes, span(0, 3), span(3, 7), same)
  expect found.pairs.map(pair => (pair.first, pair.second)) == [(0, 3), (1, 4), (1, 5), (2, 6)]
  expect found.similarity == 1.0
}

test "a tie keeps an even pace" {
  found = try align("aaaaaaaa".bytes, span(0, 4), span(4, 8), same)
  expect found.pairs == List.filled_by(4, i => Pair { first: i, second: i + 4 })
}

test "a passage isn't aligned with itself, or with one that overlaps it" {
  expect align("aaaaaa".bytes, span(0, 3), span(each(0..3), 4), same) is none
}

test "a span past the end panics, even if the two couldn't be aligned" {
  sim.allow_panics(1)
  (first, second) = each((span(0, 1), span(1, 9)), (span(1, 9), span(0, 1)))
  expect tasks.isolated(() => align("abcd".bytes, first, second, same)) fails
}

test "rounding doesn't move the mean of equal terms" {
  length = each(1..30)
  level = each(0.1, 0.7, 0.8)
  frames = List.filled(2 * length, 0)
  found = try align(frames, span(0, length), span(length, 2 * length), (_, _) => level)
  expect found.similarity == level
}

test "a mean doesn't overflow" {
  huge = F64.max_value()
  frames = [-huge, huge, 0.0, 0.0]
  expect (try align(frames, span(0, 2), span(2, 4), (a, _) => a)).similarity == 0.0
}

// Multiplying by a power of two is exact, so it can't change which path is best.
test "the best alignment is found even where its sum would overflow" (seed: u16) {
  var rng = random.new(seed)
  frames = List.filled_by(40, _ => rng.float())
  (first, second) = (span(0, rng.between(10, 20)), span(20, 20 + rng.between(10, 20)))
  (offset, scale) = (rng.float(), 2.0.powi([-900, 1010, 1023][rng.below(3)]))
  plain = try align(frames, first, second, (a, b) => lopsided(a, b) + offset)
  scaled = try align(frames, first, second, (a, b) => (lopsided(a, b) + offset) * scale)
  expect scaled.pairs == plain.pairs
  expect (scaled.similarity / scale).is_near(plain.similarity, 1e-12)
}

test "a similarity that isn't finite is reported" {
  bad = each(F64.nan(), F64.infinity(), -F64.infinity())
  expect align([1, 2], span(1, 2), span(0, 1), (_, _) => bad) fails NotFinite {
    earlier: 0,
    later: 1,
  }
}

// This isn't symmetric, so it also shows that the earlier frame goes first.
fn lopsided(a: F64, b: F64) -> F64 { -(a - 0.7 * b).abs() }

test "the alignment is the best of all paths, in either order" (seed: u16) {
  var rng = random.new(seed)
  frames = List.filled_by(14, _ => rng.float())
  first = span(0, rng.between(1, 7))
  second = span(7, 7 + rng.between(1, 7))
  best = all_paths(first, second).map(path => mean_along(frames, path, lopsided)).max()
  for (a, b) in [(first, second), (second, first)] {
    found = align(frames, a, b, lopsided)
    expect (found is none) == (best is none)
    if found is some(alignment) and best is some(highest) {
      expect is_path(alignment.pairs, a, b)
      expect alignment.similarity.is_near(highest, 1e-12)
      expect mean_along(frames, alignment.pairs, lopsided).is_near(highest, 1e-12)
    }
  }
}
