// Cycles and verses, some of which have one wrong note.
import refrain { Options }
import ./model { span }
import ./recordings { analyzed, expect_form, usual }

const cycle = "abcdefghij"

fn labels(count: Size) -> Text { List.filled(count, "A").join(" ") }

test "two wrong notes don't halve every cycle" {
  recording = "abc?efghij abcdef!hij" + " {cycle}".repeat(18)
  expect_form(recording, labels(20))
  expect analyzed(recording).excerpt() == span(20, 30)
}

test "nor do they lose one" {
  expect_form("abcd!fghij ab?defghij" + " {cycle}".repeat(6), labels(8))
}

test "nor do they divide the cycles of another set" {
  expect_form("abc?efghij abcdef!hij ... {cycle} {cycle}", "A A - A A")
}

test "wrong notes don't divide verses that lie apart" {
  song = "abcdefghij 012345 abc?efghij KLMNOP abc!efghij QRSTUV abcde#ghij"
  expect_form(song, "A B A C A D A")
  expect analyzed(song).excerpt() == span(0, 10)
}

test "a wrong note just before the end of the recording is part of the last verse" {
  options = Options { ..usual, threshold: 0.9 }
  expect_form("abcdefghijklmnopqrst abcdefghijklmnopqr?t", "A A", options)
}
