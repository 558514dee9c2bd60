fn holds_of(levels: [F64]) -> List<Text> {
  holds = find(levels.size, -1.0, (i, j) => -(levels[i] - levels[j]).abs())
  var spans = holds.of_frame.map(span => "{span}")
  spans.dedup()
  spans
}

expect holds_of([]) == []
expect holds_of([0.0, 5.0, 0.0]) == ["0..1", "1..2", "2..3"]

test "a hold survives a frame that's only far from a few of its frames" {
  expect holds_of([0.0, -0.6, 0.0, 0.6, 5.0, 5.0]) == ["0..4", "4..6"]
}

test "a slow drift isn't one hold" {
  expect holds_of(List.filled_by(8, i => F64(i) / 2.0)) == ["0..4", "4..8"]
}
