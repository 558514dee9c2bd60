fn same_at(text: Str, i: Int, j: Int) -> F64 { F64(Int(text[i] == text[j])) }

fn holds_in(text: Str, threshold: F64) -> Holds {
  holds.find([Span { start: 0, end: text.size }], threshold, (i, j) => same_at(text, i, j))
}

fn sides(text: Str, threshold: F64 = 0.7) -> List<Text> {
  var found = List<Text>()
  visit_all(
    [Span { start: 0, end: text.size }],
    :varied,
    holds_in(text, threshold),
    Options { threshold, min_length: 4 },
    (i, j) => same_at(text, i, j),
    streak => found.push("{streak.earlier} {streak.later}"),
  )

  found
}

test sides {
  "abcdefghij", 0.7             => []
  "abcXYZabc", 0.7              => []
  "abcdeXYabcdeZ", 0.7          => ["0..5 7..12"]
  "abcdeXYabcdeZ", 1.0          => ["0..5 7..12"]
  "abcdefgh-abbcdeefgh", 0.7    => ["0..8 9..19"]
  "abcdefghij-abcdeXghij", 0.7  => ["0..10 11..21"]
  "aaaaaaaaaaaaaaaaaaaaaa", 0.7 => []
}

test "a difference as long as a section breaks a streak, even under a low threshold" {
  expect sides("abcdefWXYZghijkl-abcdef0123ghijkl", 0.1) == ["0..6 17..23", "10..16 27..33"]
}

test "a passage that's repeated in a row is cut to one period" {
  text = "abcdeabcdeabcde"
  options = Options { threshold: 0.7, min_length: 4 }
  found = passages(
    [Span { start: 0, end: 15 }],
    :varied,
    holds_in(text, 0.7),
    options,
    (i, j) => same_at(text, i, j),
  )
  expect found.all.map(span => "{span}") == ["0..5", "10..15"]
  expect found.periods == found.all
}

test "a streak that spans two batches is visited once, whole" {
  var verse = ""
  for code in 33..123 { verse.push_char(Char(u8(code))) }
  expect sides(verse + verse) == ["0..90 90..180"]
}
