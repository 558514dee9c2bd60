// Draws recordings in which silences come back, and checks which passage is the excerpt.
import random
import refrain { Family, Options, Span }
import ./model { span }
import ./songs { draw_any_options, draw_song, draw_style, same_note }

// Whether one chord is held for a section's worth of frames, and fewer than that are left over.
pub fn is_steady(chords: [Int], min_length: Int) -> Bool {
  var longest = 0, held = 0
  for at, chord in chords {
    held = if chords.get(at - 1) == chord { held + 1 } else { 1 }
    longest = max(longest, held)
  }

  longest >= min_length and chords.size - longest < min_length
}

fn most_repeated(families: [Family]) -> Span? {
  families.max_by(family => family.repeats.sum(each => each.end - each.start))?.representative
}

test "the excerpt is the most repeated family that isn't steady, if there is one" (seed: u32) {
  var rng = random.new(seed)
  style = draw_style(edit rng)
  var frames = draw_song(style, edit rng).frames
  frames.truncate(rng.below(frames.size))
  (chord, length) = (rng.below(style.chords + 1), rng.between(2, 30))
  for _ in 0..rng.between(2, 5) {
    at = rng.below(frames.size + 1)
    frames = frames[..at] + List.filled(length + rng.below(3), chord) + frames[at..]
  }

  options = draw_any_options(edit rng)
  found = refrain.find(frames, options, same_note)
  repeated = found.families.filter(family => not family.repeats.is_empty())
  lively = repeated.filter(family => {
    not is_steady(
      frames[family.representative.start..family.representative.end],
      options.min_length,
    )
  })

  expect found.excerpt() == most_repeated(if lively.is_empty() { repeated } else { lively })
}

fn noise(count: Size, level: F64, spread: F64, edit rng: random.Rng) -> List<F64> {
  List.filled_by(count, _ => level + spread * (rng.float() - 0.5))
}

// Any two frames after the fade match. One that starts high and ends low is often two holds.
fn draw_silence(edit rng: random.Rng) -> List<F64> {
  if rng.chance(0.5) { return noise(rng.between(12, 40), 0.0, 1.0, edit rng) }
  noise(rng.between(1, 3), 1.1, 0.2, edit rng)
    + noise(rng.between(2, 6), 0.4, 0.2, edit rng)
    + noise(rng.between(8, 30), -0.3, 0.4, edit rng)
}

test "a noisy silence, even after a fade, is never the excerpt if a tune comes back" (seed: u32) {
  var rng = random.new(seed)
  (silence, tune) = (draw_silence(edit rng), List.filled_by(8, at => F64(10 + 5 * at)))
  frames = silence + tune + [100.0, 110.0, 120.0, 130.0] + tune + silence
  found = refrain.find(frames, Options { threshold: -1.0, min_length: 4 }, (a, b) => -(a - b).abs())

  // A silence may take in a note beside it, as a flaw.
  expect found.excerpt()?.is_near(span(silence.size, silence.size + tune.size), 1) == true
}
