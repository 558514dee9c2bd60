import ../tests/model

// Dots are idle. Each frame of a rest is shown as a dash.
fn marked(text: Str, min_rest: Size, min_length: Size) -> Text {
  var frames = copy text.bytes
  for rest in find(text.bytes.map(frame => frame == '.'), min_rest, min_length) {
    for at in rest.start..rest.end { frames[at] = '-' }
  }

  frames.utf8_lossy()
}

test marked {
  "", 3, 4                 => ""
  "..", 3, 4               => ".."
  "...", 3, 4              => "---"
  "...ab..cd....", 3, 4    => "---ab..cd----"
  "a.b.", 1, 4             => "a-b-"
  "...XY...X....a", 3, 4   => "-------------a"
  "...XYZ...", 3, 4        => "---XYZ---"
  "...XY...", 3, 2         => "---XY---"
  "....X.Y....", 4, 4      => "-----------"
  "..X...X..", 3, 4        => "..X---X.."
  "......abcd......", 6, 4 => "------abcd------"
}

type Short = Size where 1 <= it <= 6

test "the rests are those of a plain model" (
  runs: List<Short>,
  min_rest: Short,
  min_length: Short,
) {
  first = each(0, 1)
  idle = List.filled_by(runs.size, at => List.filled(runs[at], at % 2 == first)).join([])
  expect find(idle, min_rest, min_length) == model.rests_among(idle, min_rest, min_length)
}
