fn span(start: Size, end: Size) -> Span { Span { start, end } }

test "the bouts are free, and the rests aren't" {
  layout = Layout.new(12, [span(0, 2), span(6, 8)])
  expect layout.free_regions(1) == [span(2, 6), span(8, 12)]
  expect layout.regions(_ => true) == [span(2, 6), span(8, 12)]
  expect Layout.new(3, [span(0, 3)]).free_regions(1) == []
}

test "a family's frames aren't joined to a rest when they're freed" {
  fresh = Layout.new(14, [span(0, 2), span(6, 8)])
  var layout = copy fresh
  layout.add_family(span(2, 6), [span(8, 12)])
  layout.remove_family(0)
  expect layout.pieces == fresh.pieces
}
