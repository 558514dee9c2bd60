// Plants a form in smooth, noisy vectors whose pace varies, as features from a recording would be.
import random
import refrain { Options }
import ./model { expect_rules }

const dimensions = 12
const frames_per_key = 4

fn normalized(vector: [F64]) -> List<F64> {
  length = dot(vector, vector).sqrt()
  vector.map(x => x / length)
}

fn dot(a: [F64], b: [F64]) -> F64 {
  var total = 0.0
  for i, x in a { total += x * b[i] }
  total
}

fn random_direction(edit rng: random.Rng) -> List<F64> {
  normalized(List.filled_by(dimensions, _ => rng.normal()))
}

// Glides through the keys, at a pace that's drawn for this performance and changes during it.
fn perform(keys: [List<F64>], edit rng: random.Rng) -> List<List<F64>> {
  length = keys.size * frames_per_key * rng.between(88, 115) / 100
  bend = (rng.float() - 0.5) * 0.3
  glide(keys, length, bend, edit rng)
}

fn glide(keys: [List<F64>], length: Size, bend: F64, edit rng: random.Rng) -> List<List<F64>> {
  List.filled_by(length, frame => {
    progress = (F64(frame) + 0.5) / F64(length)
    position = (progress + bend * progress * (1.0 - progress)) * F64(keys.size - 1)
    key = position.floor().to_int() else panic("the position is finite")
    blend = position - F64(key)
    noise = random_direction(edit rng)
    normalized(List.filled_by(dimensions, i => {
      keys[key][i] * (1.0 - blend) + keys[key + 1][i] * blend + 0.2 * noise[i]
    }))
  })
}

// Returns the frames, and where each section ends.
fn recording(form: Str, seed: Int) -> (List<List<F64>>, List<Int>) {
  var rng = random.new(seed), frames = List<List<F64>>(), ends = List<Int>()
  parts = List.filled_by(5, _ => {
    List.filled_by(rng.between(9, 16), _ => random_direction(edit rng))
  })

  for letter in form.bytes {
    frames.append(perform(parts[letter - 'A'], edit rng))
    ends.push(frames.size)
  }

  (frames, ends)
}

test "a form is recovered through noise and changes of pace" {
  set_time_limit(120s)
  form = each("ABACB", "ABCBCDCE", "AABA", "ABABCB", "AAAAAAAA", "ABCADC", "ABACABA")
  (frames, ends) = recording(form, each(0..4))
  options = Options { threshold: 0.75, min_length: 16 }
  found = refrain.find(frames, options, (a, b) => dot(a, b))
  expect_rules(found, frames, options, (a, b) => dot(a, b))
  expect found.form().replace(" ", "") == form
  for at, section in found.sections { expect (section.span.end - ends[at]).abs() <= 3 }
}

// The largest offset still leaves a float about four digits to tell the similarities apart.
test "the sections are the same on any scale of similarity" {
  set_time_limit(120s)
  (frames, _) = recording("ABACB", each(0..2))
  plain = refrain.find(frames, Options { threshold: 0.75, min_length: 16 }, (a, b) => dot(a, b))
  (offset, scale) = (each(-1e11, -0.75, 1e4, 1e9, 1e11), each(1e-200, 1.0, 1e200))
  options = Options { threshold: (0.75 + offset) * scale, min_length: 16 }
  found = refrain.find(frames, options, (a, b) => (dot(a, b) + offset) * scale)
  expect found.sections.map(each => (each.span, each.label))
    == plain.sections.map(each => (each.span, each.label))
}

test "noise doesn't lose a repeat whose pace is even, however tight the limit on pace" {
  set_time_limit(120s)
  var rng = random.new(each(0..40))
  keys = List.filled_by(8, _ => random_direction(edit rng))
  frames = List.filled_by(6, _ => glide(keys, 80, 0.0, edit rng)).join([])
  options = Options { threshold: 0.75, min_length: 40, max_stretch: each(1.0, 1.02) }
  found = refrain.find(frames, options, (a, b) => dot(a, b))
  expect found.families.any(family => family.repeats.size == 5)
}

test "a form is recovered where the threshold is near the largest float" {
  set_time_limit(120s)
  form = each("ABCADC", "ABACB")
  (frames, _) = recording(form, each(0..8))
  options = Options { threshold: 0.75e308, min_length: 16 }
  expect refrain.find(frames, options, (a, b) => dot(a, b) * 1e308).form().replace(" ", "") == form
}

// A silence has no direction, so its cosine is NaN.
fn cosine(a: [F64], b: [F64]) -> F64 { dot(a, b) / (dot(a, a) * dot(b, b)).sqrt() }

// Plays sets of one cycle, with a silence of 5 to 120 frames after each. The recording may start
// in the cycle before the first. Expects each cycle to be a section, and all to have one label.
fn expect_counted(counts: [Int], starts_midway: Bool, edit rng: random.Rng) {
  keys = List.filled_by(rng.between(5, 8), _ => random_direction(edit rng))
  var frames = List<List<F64>>(), middles = List<Int>()
  if starts_midway {
    cycle = perform(keys, edit rng)
    frames.extend(cycle[rng.between(1, cycle.size - 1)..])
  }

  for count in counts {
    for _ in 0..count {
      cycle = perform(keys, edit rng)
      middles.push(frames.size + cycle.size / 2)
      frames.append(cycle)
    }

    frames.grow_by(rng.between(5, 120), List.filled(dimensions, 0.0))
  }

  found = refrain.find_with_rests(
    frames,
    Options { threshold: 0.75, min_length: 2 * keys.size },
    (a, b) => cosine(a, b),
    frame => frame.all(x => x == 0.0),
    min_rest: 5,
  )

  heard = middles.filter_map(middle => found.sections.first_where(each => each.span.has(middle)))
  expect heard.all(section => section.label == heard[0].label)
  expect Set.of(heard.map(section => section.span)).size == middles.size

  // After the first set, there's nothing but cycles and rests.
  later = found.sections.filter(section => section.span.start >= heard[counts[0] - 1].span.end)
  expect later.size == counts[1..].sum() + counts.size
}

test "20 like cycles are counted, whatever the pauses between them" {
  set_time_limit(120s)
  var rng = random.new(each(0..100))
  expect_counted(List.filled(20, 1), false, edit rng)
}

test "the cycles of each set are counted, though the recording starts in mid-cycle" {
  set_time_limit(120s)
  var rng = random.new(each(0..60))
  counts = List.filled_by(3, _ => rng.between(2, 6))
  expect_counted(counts, true, edit rng)
}
