fn streaks_of(text: Str, threshold: F64 = 0.7) -> List<Streak> {
  options = Options { threshold, min_length: 4 }
  find(
    [Span { start: 0, end: text.size }],
    holds.find(text.size, threshold, (i, j) => F64(Int(text[i] == text[j]))),
    options,
    (i, j) => F64(Int(text[i] == text[j])),
  )
}

fn sides(text: Str, threshold: F64 = 0.7) -> List<Text> {
  streaks_of(text, threshold).map(streak => "{streak.earlier} {streak.later}")
}

test sides {
  "abcdefghij", 0.7             => []
  "abcXYZabc", 0.7              => []
  "abcdeXYabcdeZ", 0.7          => ["0..5 7..12"]
  "abcdeXYabcdeZ", 1.0          => ["0..5 7..12"]
  "abcdefgh-abbcdeefgh", 0.7    => ["0..8 9..19"]
  "abcdefghij-abcdeXghij", 0.7  => ["0..10 11..21"]
  "aaaaaaaaaaaaaaaaaaaaaa", 0.7 => []
}

test "a difference as long as a section breaks a streak, even under a low threshold" {
  expect sides("abcdefWXYZghijkl-abcdef0123ghijkl", 0.1) == ["0..6 17..23", "10..16 27..33"]
}

test "a passage that's repeated in a row is cut to one period" {
  expect passages(streaks_of("abcdeabcdeabcde")).map(span => "{span}") == ["0..5", "10..15"]
}
