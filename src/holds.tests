import random
import ./layout { Layout }

fn holds_of(levels: [F64], rests: [Span] = []) -> List<Text> {
  bouts = Layout.new(levels.size, rests).free_regions(1)
  holds = find(bouts, -1.0, (i, j) => -(levels[i] - levels[j]).abs())
  var spans = holds.bouts.flat_map(bout => bout.of_frame.map(span => "{span}"))
  spans.dedup()
  spans
}

expect holds_of([]) == []
expect holds_of([0.0, 5.0, 0.0]) == ["0..1", "1..2", "2..3"]

test "a hold survives a frame that's only far from a few of its frames" {
  expect holds_of([0.0, -0.6, 0.0, 0.6, 5.0, 5.0]) == ["0..4", "4..6"]
}

test "a slow drift isn't one hold" {
  expect holds_of(List.filled_by(8, i => F64(i) / 2.0)) == ["0..4", "4..8"]
}

test "a hold ends at a rest, and doesn't look beyond it" {
  rests = [Span { start: 3, end: 4 }]
  expect holds_of([0.0, 0.0, 0.0, 0.0, 0.0, 0.0], rests) == ["0..3", "4..6"]
  expect holds_of([0.0, 0.0, 1.1, 0.0, 0.0, 0.0], rests) == ["0..2", "2..3", "4..6"]
}

type Level = Int where 0 <= it <= 3

fn expect_same_at_any_size(levels: [Level]) {
  bouts = Layout.new(levels.size).free_regions(1)
  [small, plain, large] = [F64.smallest_normal(), 1.0, F64.max_value()].map(size => {
    find(bouts, 0.0, (i, j) => if (levels[i] - levels[j]).abs() <= 1 { size } else { -size })
  }) else panic("there are three")

  expect small.bouts == plain.bouts and large.bouts == plain.bouts
}

test "the holds don't depend on how large the similarities are" (levels: List<Level>) {
  expect_same_at_any_size(levels)
}

test "nor do they where a long sum ends in a tie" {
  digits = "3211002020002210000001120000002002020031"
  expect_same_at_any_size(digits.bytes.map(digit => Level(Int(digit - '0'))))
}

// Many of these margins add up to nothing but rounding, or are saved by the frame after them.
test "the holds near a span tell whether it's steady as the whole bout's do" (seed: u32) {
  var rng = random.new(seed)
  size = rng.between(4, 30)
  (bout, chance) = (Span { start: rng.below(3), end: size }, rng.float())
  scores = List.filled_by(size * size, _ => F64(Int(rng.chance(chance))))
  options = Options { threshold: F64(rng.between(5, 9)) / 10.0, min_length: rng.between(1, 4) }
  whole = find([bout], options.threshold, (i, j) => scores[i * size + j])
  for start in bout.start..size {
    for end in start + 1..=size {
      span = Span { start, end }
      expect is_mostly_steady_in(bout, span, options, (i, j) => scores[i * size + j])
        == whole.is_mostly_steady(span, options, (i, j) => scores[i * size + j])
    }
  }
}

test "a frame isn't sure to end a hold if its margin only rounds below 0 in one order" {
  scores = [1.0, 1.0, 1.0, 1.0, 1.0, 0.0, 0.0, 0.0, 1.0, 0.0]
  bout = Span { start: 0, end: 11 }
  expect find([bout], 0.6, (i, j) => if j == 10 { scores[i] } else { 1.0 }).is_steady(bout)
  expect not ends_any_hold(bout, 10, 0.6, (i, _) => scores[i])
}
