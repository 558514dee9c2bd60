// Sets whose cycles change pace.
import math { tau }
import refrain { Options }
import ./model { expect_rules }
import ./recordings { expect_form }

const cycle = "abcdefghij"

fn stretched(notes: Str, length: Size) -> Text {
  List.filled_by(length, at => notes[notes.size * at / length]).utf8_lossy()
}

fn cosine(a: F64, b: F64) -> F64 { (a - b).cos() }

// A turn goes once round a circle, and its frames are angles. Expects the form, and that each
// section is one turn.
fn expect_turns(lengths: [Int], form: Str, threshold: F64 = 0.9) {
  frames = lengths.flat_map(length => List.filled_by(length, at => tau * F64(at) / F64(length)))
  options = Options { threshold, min_length: 20 }
  found = refrain.find(frames, options, cosine)
  expect_rules(found, frames, options, cosine)
  expect found.form() == form
  for at, section in found.sections { expect (section.span.start - lengths[..at].sum()).abs() <= 5 }
}

test "a set that slows down or speeds up is one family of whole cycles" {
  slowing = List.filled_by(9, at => 40 + 4 * at)
  expect_turns(each(slowing, slowing.reversed()), "A A A A A A A A A")
}

test "so is one with a rest after each cycle" {
  cycles = List.filled_by(9, at => stretched(cycle, 18 - at))
  expect_form(cycles.join(" ... "), "A - A - A - A - A - A - A - A - A")
}
