import random

fn walk(first: Span, second: Span, block: Size, levels: [F64], scale: F64) -> List<Step> {
  var trace = Trace.new(first, second, block, (i, j) => levels[i] * levels[j] * scale)
  var steps = List<Step>(), row: Int = first.length(), column: Int = second.length()
  while row > 0 {
    step = trace.step_into(row, column, (i, j) => levels[i] * levels[j] * scale)
    steps.push(step)
    (row, column) = (row - step.first, column - step.second)
  }

  steps
}

// With a few levels there are many ties. The larger scale is only too large for some similarities,
// so the sums are shrunk partway through.
test "the steps are the same in blocks of any size, and at any scale" (seed: u32) {
  var rng = random.new(seed)
  height = rng.between(1, 40)
  width = rng.between((height + 1) / 2, 2 * height)
  (first, second) = (Span { start: 0, end: height }, Span { start: height, end: height + width })
  levels =
    List.filled_by(second.end, _ => if rng.chance(0.1) { 4.0 } else { F64(rng.between(-2, 2)) })
  (block, scale) = (rng.between(2, 12), [1.0, 2.0.powi(960)][rng.below(2)])
  expect walk(first, second, block, levels, scale) == walk(first, second, 100, levels, 1.0)
}
