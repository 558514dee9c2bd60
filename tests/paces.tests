// Sets whose cycles change pace.
import math { tau }
import random
import refrain { Options }
import ./model { expect_rules }
import ./recordings { analyzed, expect_form }

const cycle = "abcdefghij"

fn stretched(notes: Str, length: Size) -> Text {
  List.filled_by(length, at => notes[notes.size * at / length]).utf8_lossy()
}

fn cosine(a: F64, b: F64) -> F64 { (a - b).cos() }

// A turn goes once round a circle, and its frames are angles. Expects the form, and that each
// section is one turn.
fn expect_turns(lengths: [Int], form: Str, threshold: F64 = 0.9) {
  frames = lengths.flat_map(length => List.filled_by(length, at => tau * F64(at) / F64(length)))
  options = Options { threshold, min_length: 20 }
  found = refrain.find(frames, options, cosine)
  expect_rules(found, frames, options, cosine)
  expect found.form() == form
  for at, section in found.sections { expect (section.span.start - lengths[..at].sum()).abs() <= 5 }
}

test "a set that slows down or speeds up is one family of whole cycles" {
  slowing = List.filled_by(9, at => 40 + 4 * at)
  expect_turns(each(slowing, slowing.reversed()), "A A A A A A A A A")
}

test "so is one with a rest after each cycle" {
  cycles = List.filled_by(9, at => stretched(cycle, 18 - at))
  expect_form(cycles.join(" ... "), "A - A - A - A - A - A - A - A - A")
}

// Lengths that rise, fall or come in any order, one of which is within 1.5 times all the others.
fn draw_lengths(shortest: Int, edit rng: random.Rng) -> List<Int> {
  middle = rng.between(shortest, shortest * 3 / 2)
  var lengths = List.filled_by(rng.between(2, 8), _ => rng.between(shortest, middle * 3 / 2))
  lengths.push(middle)
  lengths.sort()
  match rng.below(3) {
    0 => lengths.reverse()
    1 => rng.shuffle(edit lengths)
    else => {}
  }

  lengths
}

test "turns are one family whenever one of them could stand for all" {
  set_time_limit(120s)
  var rng = random.new(each(0..60))
  lengths = draw_lengths(rng.between(36, 44), edit rng)
  expect_turns(lengths, lengths.map(_ => "A").join(" "), [0.85, 0.9][rng.below(2)])
}

test "so are cycles of held notes, with rests between them" (seed: u32) {
  var rng = random.new(seed)
  notes = cycle[..rng.between(8, 10)]
  cycles = draw_lengths(notes.size, edit rng).map(length => stretched(notes, length))
  expect_form(cycles.join(" ... "), cycles.map(_ => "A").join(" - "))
}

// Here a cut may fall anywhere in a held note.
test "and without rests, in a set that slows down or speeds up" (seed: u32) {
  var rng = random.new(seed)
  notes = cycle[..rng.between(8, 10)]
  var cycles = draw_lengths(notes.size, edit rng).sorted().map(length => stretched(notes, length))
  if rng.chance(0.5) { cycles.reverse() }
  expect analyzed(cycles.join("")).form() == cycles.map(_ => "A").join(" ")
}

test "two speeds are a family of whole cycles each, whichever comes first" {
  (first, second) = each((70, 40), (40, 70))
  expect_turns(List.filled(5, first) + List.filled(5, second), "A A A A A B B B B B")
}

test "so are cycles whose notes are all doubled" {
  cycles = List.filled(4, cycle) + List.filled(4, stretched(cycle, 20))
  expect_form(cycles.join(" "), "A A A A B B B B")
}

// Two runs of two to seven cycles, whose lengths are further apart than `max_stretch` allows.
fn draw_speeds(quick: Int, slowest: Int, edit rng: random.Rng) -> List<List<Int>> {
  var lengths = [quick, rng.between(quick * 3 / 2 + 1, slowest)]
  rng.shuffle(edit lengths)
  lengths.map(length => List.filled(rng.between(2, 7), length))
}

test "turns at any two speeds are two families" {
  set_time_limit(120s)
  var rng = random.new(each(0..40))
  quick = rng.between(36, 50)
  runs = draw_speeds(quick, 3 * quick, edit rng)
  expect_turns(runs[0] + runs[1], (runs[0].map(_ => "A") + runs[1].map(_ => "B")).join(" "))
}

test "so are cycles of held notes, with or without a rest at the change" (seed: u32) {
  var rng = random.new(seed)
  notes = cycle[..rng.between(6, 10)]
  quick = notes.size + rng.below(4)
  runs = draw_speeds(quick, quick * 5 / 2, edit rng)
  sets = runs.map(run => run.map(length => stretched(notes, length)).join(" "))
  labels = [runs[0].map(_ => "A").join(" "), runs[1].map(_ => "B").join(" ")]
  (between, shown) = if rng.chance(0.5) { (" ... ", " - ") } else { (" ", " ") }
  expect_form(sets.join(between), labels.join(shown))
}
