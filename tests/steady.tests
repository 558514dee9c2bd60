// Draws steady stretches, such as silences, among other passages.
import random
import refrain { Options }
import ./model { expect_rules, span }
import ./songs { draw_any_options, draw_song, draw_style, same_note }

fn expect_unsplit(frames: [Int], options: Options) {
  found = refrain.find(frames, options, same_note)
  expect_rules(found, frames, options, same_note)
  for at in 1..found.sections.size {
    both = frames[found.sections[at - 1].span.start..found.sections[at].span.end]
    expect both.any(chord => chord != both[0])
  }
}

test "a held chord is never more than one section" (seed: u32) {
  var rng = random.new(seed)
  style = draw_style(edit rng)
  var frames = draw_song(style, edit rng).frames
  for _ in 0..rng.between(1, 4) {
    (at, chord) = (rng.below(frames.size + 1), rng.below(style.chords))
    frames = frames[..at] + List.filled(rng.between(2, 30), chord) + frames[at..]
  }

  expect_unsplit(frames, draw_any_options(edit rng))
}

test "trimming a family doesn't split a held chord" {
  (song, threshold, min_length, max_stretch) = each(
    ("cccccffdhffccffdhffffccccccffffffffhfffffffffffffffcccccc", 0.7, 5, 1.5),
    ("ccbbaaddddaaddddbbaabbbbaaaaaaaacaabdaccbbaaddaabbabbbdddaaddddaab", 0.6, 3, 2.0),
    ("aabcccddaaddddbbcccbddbb", 0.9, 2, 2.0),
    ("bbcbabbdcbbbbda", 0.8, 2, 1.2),
  )

  expect_unsplit(song.bytes.map(chord => Int(chord)), Options {
    threshold,
    min_length,
    max_stretch,
  })
}

test "a steady passage isn't trimmed to match a shorter one" {
  frames = "aababbbbbabbbbbaaabbbaaabbb".bytes.map(chord => Int(chord))
  found = refrain.find(frames, Options { threshold: 0.9, min_length: 2 }, same_note)
  expect found.sections.any(section => section.span == span(4, 8))
}

fn closeness(a: F64, b: F64) -> F64 { -(a - b).abs() }

fn noise(count: Size, level: F64, edit rng: random.Rng) -> List<F64> {
  List.filled_by(count, _ => level * (rng.float() - 0.5))
}

test "a noisy silence isn't a run of repeats" (seed: u32) {
  var rng = random.new(seed)
  before = noise(rng.below(12), 6.0, edit rng)
  silence = noise(rng.between(4, 60), 1.0, edit rng)
  frames = before + silence + noise(rng.below(12), 6.0, edit rng)
  found =
    refrain.find(frames, Options { threshold: -1.0, min_length: rng.between(2, 8) }, closeness)
  labels = found.sections
    .filter(section => span(before.size, before.size + silence.size).contains(section.span))
    .map(section => section.label)
  expect Set.of(labels).size == labels.size
}

test "a silence after a fade doesn't repeat itself" {
  fade: List<F64> = [0.7, 0.98, 1.41]
  silence: List<F64> = [
    0.41, 0.48, 0.31, -0.01, -0.11, -0.49, -0.47, 0.46, -0.2, 0.49, -0.18, -0.42, 0.01,
  ]
  expect refrain.find(fade + silence, Options { threshold: -1.0, min_length: 3 }, closeness).form()
    == "A"
}

// Any two frames after the fade match. The silence starts high and ends low, so a hold that began
// in the fade often ends in it.
test "a silence that settles after a fade isn't cut into repeats" (seed: u32) {
  var rng = random.new(seed)
  fade = noise(rng.between(1, 4), 0.2, edit rng).map(level => level + 1.1)
  settling = noise(rng.between(2, 6), 0.2, edit rng).map(level => level + 0.4)
  frames = fade + settling + noise(rng.between(2, 8), 0.4, edit rng).map(level => level - 0.3)
  options = Options { threshold: -1.0, min_length: rng.between(2, 4) }
  expect refrain.find(frames, options, closeness).form() == "A"
}

test "a frame that only just misses doesn't make a silence repeat itself" {
  frames = List.filled(30, 0.0) + [1.1] + List.filled(30, 0.0)
  expect refrain.find(frames, Options { threshold: -1.0, min_length: 8 }, closeness).form() == "A"
}

// Unlike bounded noise, this has a frame that falls short every so often.
test "a silence with normal noise is one section" {
  set_time_limit(120s)
  var rng = random.new(each(0..60))
  frames = List.filled_by(600, _ => 0.28 * rng.normal())
  options = Options { threshold: -1.0, min_length: rng.between(4, 30) }
  expect refrain.find(frames, options, closeness).form() == "A"
}

// The threshold is halfway between a tick and the rest.
test "cycles that differ from silence by one tick are still cycles" (seed: u32) {
  var rng = random.new(seed)
  (period, count) = (rng.between(8, 40), rng.between(3, 8))
  var frames = noise(period * count, 0.1, edit rng)
  for at in 0..frames.size by period { frames[at] += 1.0 }
  found = refrain.find(frames, Options { threshold: -0.5, min_length: period / 2 }, closeness)
  expect found.families.any(family => family.repeats.size >= count - 2)
}

test "two silences share a label if their lengths are within max_stretch, and neither is cut" {
  (first, second, threshold) = (each(4..=12), each(4..=20), each(0.8, 1.0))
  frames = List.filled(first, 0) + [1, 2, 3, 4] + List.filled(second, 0)
  found = refrain.find(frames, Options { threshold, min_length: 4 }, same_note)
  for silence in [span(0, first), span(first + 4, frames.size)] {
    expect found.sections.any(section => section.span.contains(silence))
  }

  // Under a lower threshold, the shorter one may make up its length with notes that count as flaws.
  if 2 * max(first, second) <= 3 * min(first, second) {
    expect found.form() == "A B A"
  } else if threshold == 1.0 {
    expect found.form() == "A"
  }
}

// The best trail may take in too few frames of the shortest, but that's matched whole.
test "noisy silences share a label up to the very limit on pace" {
  set_time_limit(120s)
  for seed in 0..1000 {
    var rng = random.new(seed), frames = List<F64>()
    shortest = 2 * rng.between(3, 10)
    var lengths = [shortest, shortest * 3 / 2, rng.between(shortest, shortest * 3 / 2)]
    rng.shuffle(edit lengths)
    for at, length in lengths {
      frames.append(noise(length, 1.0, edit rng))
      frames.append(List.filled_by(4, i => F64(100 * at + 10 * (i + 1))))
    }

    options = Options { threshold: -1.0, min_length: 4 }
    expect refrain.find(frames, options, closeness).form() == "A B A C A D"
  }
}
