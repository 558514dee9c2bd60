// Sets of cycles, with rests between them.
import random
import refrain { Options }
import ./model { as_repeat, same, span }
import ./recordings { analyzed, expect_form, usual }

const cycle = "abcdefghij"

fn cycles(count: Size) -> Text { List.filled(count, cycle).join(" ") }

fn labels(name: Str, count: Size) -> Text { List.filled(count, name).join(" ") }

test "a recording that stops in mid-cycle doesn't cut the sets into half cycles" {
  (first, second) = (each(2..=6), each(3..=6))
  expect_form(
    "{cycles(first)} ... {cycles(second)} abcde",
    "{labels("A", first)} - {labels("A", second)} B",
  )
}

test "each set is cut into its cycles, whichever exercises they're of" (seed: u32) {
  var rng = random.new(seed), sets = List<Text>(), forms = List<Text>()
  exercises = [cycle[..rng.between(4, 10)], "MNOPQRSTUV"[..rng.between(4, 10)]]
  for at in 0..rng.between(2, 5) {
    (exercise, count) = (if at == 0 { 0 } else { rng.below(2) }, rng.between(1, 6))
    sets.push(List.filled(count, exercises[exercise]).join(" "))
    forms.push(labels(["A", "B"][exercise], count))
  }

  expect_form(sets.join(" {".".repeat(rng.between(3, 20))} "), forms.join(" - "))
}

test "cycles are cut to start where a rest ends" {
  recording = "fghij {cycles(3)} ..... {cycles(3)} ....."
  expect_form(recording, "A B B B - B B B -")
  expect analyzed(recording).excerpt() == span(5, 15)
}

test "a recording that starts in mid-cycle doesn't spoil the later sets, however short" {
  (piece, first, second) = (cycle[each(3..=8)..], each(2..=4), each(1..=4))
  expect_form(
    "{piece} {cycles(first)} ... {cycles(second)}",
    "A {labels("B", first)} - {labels("B", second)}",
  )
}

test "nor does one whose first set is a single cycle" {
  expect_form("fghij {cycle} ... {cycles(2)} ... {cycles(2)}", "A B - B B - B B")
}

test "a cycle that only meets the threshold isn't whole" {
  options = Options { ..usual, threshold: 0.7 }
  expect_form("j{cycles(3)} ... {cycles(3)}", "A A A - A A A", options)
  expect_form("ij {cycles(3)} ... {cycles(3)} abcdef", "A B B B - B B B C")
}

test "a wrong note just after a rest doesn't shift the cuts" {
  first = each("?bcdefghij", "a?cdefghij", "ab?defghij")
  expect_form("... {first} {cycles(2)}", "- A A A", Options { ..usual, threshold: 0.9 })
}

test "cycles aren't cut to start at a rest if that makes no room for more" {
  expect_form("... WXYZ {cycles(3)} ... 01234 {cycles(2)}", "- A B B B - C B B")
  expect_form("... XY {cycles(3)} ...", "- A B B B -", Options { ..usual, threshold: 1.0 })
}

test "a cycle that's interrupted by a rest is two pieces, whichever side has more cycles" {
  (first, second, at) = (each(1, 2, 8), each(4, 8), each(4..=6))
  expect_form(
    "{cycles(first)} {cycle[..at]} ... {cycle[at..]} {cycles(second)}",
    "{labels("A", first)} B - C {labels("A", second)}",
  )
}

test "a part that often comes back alone still divides the cycles" {
  both = "abcde fghij abcde fghij"
  expect_form("fghij {both} ... {both} ... fghij", "A B A B A - B A B A - A")
}

// Each cycle but the last has a pause after it, which is too short to be a rest.
fn with_pauses(count: Size) -> Text { List.filled(count, "abcdefgh").join("..") }

test "a set's last cycle is whole, though the pause after it is part of the rest" {
  (piece, count) = (each("defgh..", "efgh..", "fgh..", "gh.."), each(3..=5))
  expect analyzed("{piece}{with_pauses(count)}...{with_pauses(count)}...").form()
    == "A {labels("B", count)} - {labels("B", count)} -"
}

test "the piece that a recording starts with doesn't cost each set its last cycle" {
  found = analyzed("cdefgh..{with_pauses(3)}...{with_pauses(3)}...")
  expect found.form() == "A B B B - B B B -"
}

test "a first piece that's nearly whole is a cycle, and moves the cuts in as few sets as it can" {
  first = "cdefghija bcdefghija bcdefghija bcdefghij"
  expect_form("{first} ... {cycles(3)}", "A A A A - A A A")
  expect_form("{first} ... abcdefghija bcdefghija bcdefghij", "A A A A - A A A", Options {
    ..usual,
    threshold: 0.9,
  })
}

test "a rest at the start doesn't change how a song is cut" {
  (song, form) = each(
    ("lppodptrmjj theb lppodptrmjj dpbfjhnfi lppodptrmjj dpbfjhnfi dpbfjhnfi", "A B A C A C C"),
    ("baaioplghsbsrmhafcj ioilkca baa ioilkca", "A B C B"),
    ("ffbaa fbaca bbaadef", "A A B"),
  )

  expect_form(song, form)
  expect_form("... {song}", "- {form}")
}

test "a few frames of a cycle at either end don't part the cycles of a short set" {
  (recording, form, start) = each(
    ("hij {cycle} ... {cycles(2)}", "A B - B B", 3),
    ("{cycle} ... {cycles(2)} ... {cycle} ... {cycle} abc", "A - A A - A - A B", 0),
  )

  expect_form(recording, form)
  expect analyzed(recording).excerpt() == span(start, start + 10)
}

test "they join the cycle beside them if it then still matches the whole ones" {
  expect_form("j{cycle} ... {cycles(2)}", "A - A A")
  expect_form("{cycles(2)} ... {cycle}a", "A A - A")
}

// Whether a cycle with a piece beside it is still a repeat of a whole one.
fn still_matches(notes: Str, longer: Str) -> Bool {
  frames = "{notes}{longer}".bytes
  as_repeat(span(0, notes.size), span(notes.size, frames.size), frames, usual, same) is not none
}

test "any short sets are whole cycles, with a few frames of one at either end or both" (seed: u32) {
  var rng = random.new(seed)
  notes = "abcdefghijklmn"[..rng.between(8, 14)]
  (head, tail) = (notes[notes.size - rng.below(4)..], notes[..rng.below(4)])
  var counts = List.filled_by(rng.between(1, 3), _ => rng.between(1, 3)) + [2]
  rng.shuffle(edit counts)
  sets = counts.map(count => List.filled(count, notes).join(" ")).join(" ... ")
  is_head_apart = not still_matches(notes, "{head}{notes}")
  is_tail_apart = not still_matches(notes, "{notes}{tail}")
  (before, label) = if is_head_apart { ("A ", "B") } else { ("", "A") }
  after = if not is_tail_apart { "" } else if is_head_apart { " C" } else { " B" }
  recording = "{head}{" ".repeat(Int(is_head_apart))}{sets}{" ".repeat(Int(is_tail_apart))}{tail}"
  expect_form(recording, "{before}{counts.map(count => labels(label, count)).join(" - ")}{after}")
}
