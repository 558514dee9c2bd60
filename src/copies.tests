import ./holds

// Lays out a text with one family at `members`, and returns each piece with its family's number,
// or a dash if it's free.
fn gathered(text: Text, members: [Span], score: pure fn(Int, Int) -> F64) -> Text {
  options = Options { threshold: 0.8, min_length: 4 }
  var layout = Layout.new(text.size)
  layout.add_family(members[0], members[1..])
  steady = holds.find(
    [Span { start: 0, end: text.size }],
    options.threshold,
    (a, b) => score(min(a, b), max(a, b)),
  )
  gather(edit layout, steady, options, (a, b) => score(min(a, b), max(a, b)))
  layout.pieces
    .map(
      piece => "{piece.family.map(family => "{family}") else "-"}:{text[piece.span.start..piece.span.end]}"
    )
    .join(" ")
}

// The family is at frames 5 to 9 and 15 to 19.
fn between_choruses(text: Text) -> Text {
  members = [Span { start: 5, end: 10 }, Span { start: 15, end: 20 }]
  gathered(text, members, (a, b) => F64(Int(text[a] == text[b])))
}

test between_choruses {
  "abcdeVWXYZabcdeVWXYZ"      => "1:abcde 0:VWXYZ 1:abcde 0:VWXYZ"
  "abcdeVWXYZabcdeVWXYZabcde" => "1:abcde 0:VWXYZ 1:abcde 0:VWXYZ 1:abcde"
  "VWXY?VWXYZVWXY?VWXY?"      => "0:VWXY? 0:VWXYZ 0:VWXY? 0:VWXY?"
  "abcdeVWXYZabc?eVWXYZ"      => "-:abcde 0:VWXYZ -:abc?e 0:VWXYZ"
  ".....VWXYZ.....VWXYZ"      => "1:..... 0:VWXYZ 1:..... 0:VWXYZ"
  "VVVVVVWXYZVVVVVVWXYZ"      => "-:VVVVV 0:VWXYZ -:VVVVV 0:VWXYZ"
}

test "a copy stays out of a family if no member could then stand for it" {
  // A letter matches itself, and its capital only if that comes later.
  text = "VWXYZvwxyzVWXYZvwxyz"
  members = [5, 10, 15].map(start => Span { start, end: start + 5 })
  expect gathered(
    text,
    members,
    (a, b) => F64(Int(text[a] == text[b] or text[a] == text[b].lower_ascii())),
  ) == "-:VWXYZ 0:vwxyz 0:VWXYZ 0:vwxyz"
}
