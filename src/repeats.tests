// The repeats of the text's first few letters.
fn repeats_of(text: Str, length: Size) -> List<Text> {
  require length <= text.size

  options = Options { threshold: 0.8, min_length: 4 }
  found = find(
    Span { start: 0, end: length },
    [Span { start: 0, end: text.size }],
    holds.find(
      [Span { start: 0, end: text.size }],
      options.threshold,
      (i, j) => F64(Int(text[i] == text[j])),
    ),
    options,
    (i, j) => F64(Int(text[i] == text[j])),
  )

  found.map(span => text[span.start..span.end])
}

test repeats_of {
  "abcdef", 6                        => []
  "abcdefabcdefabcdef", 6            => ["abcdef", "abcdef"]
  "abcdef-abbcdeef-abXdef-aXcXeX", 6 => ["abbcdeef", "abXdef"]
  "aabbccdd-abbcdd", 8               => ["abbcdd"]
}

test "a repeat that's exactly at the threshold counts" {
  expect repeats_of("abcdefghij-abXdefgYij", 10) == ["abXdefgYij"]
}

test "a hold matches only whole holds of about its length" {
  expect repeats_of("aaaaaa-aaaaaaaa-aaaaaaaaaaaaaaaaaaaa-", 6) == ["aaaaaaaa"]
  expect repeats_of("aaaaaaaaaaaa", 6) == []
}

type Few = List<(u8, u8, u8)> where it.size <= 8

test "the chosen matches are the best of all sets that don't overlap" (drawn: Few) {
  matches = drawn.map(((start, length, score)) => Match {
    part: Span { start: 100, end: 101 },
    span: Span { start: start % 16, end: start % 16 + length % 6 + 1 },
    score: F64(score) + 1.0,
  })

  var best = 0.0
  for set in 0..1 << matches.size {
    members = range_of(matches.size).filter(i => ((set >> i) & 1) == 1).map(i => matches[i])
    if members.all(a => members.count(b => a.span.overlaps(b.span)) == 1) {
      best = max(best, members.sum(each => each.score))
    }
  }

  chosen = best_disjoint(matches).map(each => each.span)
  for i in 1..chosen.size { expect chosen[i - 1].end <= chosen[i].start }
  scores = chosen.map(span => matches.filter(each => each.span == span).map(each => each.score))
  expect scores.sum(tied => tied.max() else panic("it's one of the matches")) == best
}

fn range_of(count: Size) -> List<Int> { List.filled_by(count, i => i) }
