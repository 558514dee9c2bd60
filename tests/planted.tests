// Plants a form in a sequence, and checks that it's recovered.
import random
import refrain { Options }
import ./model { expect_rules, same }
import ./songs { same_note }

// Whether two different parts only ever occur as a pair, which nothing could tell from one part.
fn is_ambiguous(form: [Int]) -> Bool {
  for i in 1..form.size {
    (a, b) = (form[i - 1], form[i])
    var together = 0
    for j in 1..form.size { together += Int(form[j - 1] == a and form[j] == b) }
    if a != b and together == form.count(x => x == a) and together == form.count(x => x == b) {
      return true
    }
  }

  false
}

// Every form of this many sections, with its labels in order of first appearance.
fn all_forms(sections: Int, labels: Int) -> List<List<Int>> {
  var forms: List<List<Int>> = [[]]
  for _ in 0..sections {
    forms = forms.flat_map(form => {
      List.filled_by(min((form.max() else -1) + 2, labels), label => form + [label])
    })
  }

  forms
}

test "every short form is recovered exactly" {
  set_time_limit(120s)
  parts = ["abcdefg", "WXYZ", "01234", "mnopqr"]
  options = Options { threshold: 0.8, min_length: 4 }
  for form in all_forms(each(1..=7), parts.size) {
    if is_ambiguous(form) { continue }
    text = form.map(label => parts[label]).join("")
    found = refrain.find(text.bytes, options, same)
    expect_rules(found, text.bytes, options, same)
    expect found.sections.map(section => text[section.span.start..section.span.end])
      == form.map(label => parts[label])
    expect found.sections.map(section => Int(section.label)) == form
  }
}

// Puts in up to `budget` wrong notes. Each run of them is too short to be a section, and has enough
// right notes for one on both sides.
fn with_flaws(
  take notes: List<Int>,
  budget: Int,
  min_length: Int,
  edit rng: random.Rng,
) -> List<Int> {
  var at = 0, left = budget
  loop {
    at += rng.between(min_length, 3 * min_length)
    length = rng.between(1, min_length - 1)
    if length > left or at + length + min_length > notes.size { return notes }
    for i in at..at + length { notes[i] = -1 - notes[i] }
    (at, left) = (at + length, left - length)
  }
}

test "a verse whose flaws are within the threshold is one section, wherever they are" (seed: u32) {
  var rng = random.new(seed)
  (tenths, min_length) = (rng.between(6, 9), rng.between(2, 8))
  verse = List.filled_by(rng.between(3, 10) * min_length, at => at)
  varied = with_flaws(verse, verse.size * (10 - tenths) / 10, min_length, edit rng)
  bridge = List.filled_by(rng.below(3) * min_length, at => 1000 + at)
  frames = if rng.chance(0.5) { verse + bridge + varied } else { varied + bridge + verse }
  options = Options { threshold: F64(tenths) / 10.0, min_length }
  found = refrain.find(frames, options, same_note)
  expect_rules(found, frames, options, same_note)
  expect found.form() == if bridge.is_empty() { "A A" } else { "A B A" }
  expect found.excerpt()?.length() == verse.size
}
