// Silences with clicks in them, or a fade before them.
import random
import refrain { Options }
import ./model { span }
import ./recordings { analyzed, expect_form, usual }

const tunes = "MNOPQRSTUV 01234 MNOPQRSTUV"

fn silence(length: Size) -> Text { "a".repeat(length) }

test "two clicks don't cut a silence into repeats of itself" {
  recording = "{silence(10)}X{silence(30)}X{silence(100)} {tunes}"
  expect_form(recording, "A B C B")
  expect analyzed(recording).excerpt() == span(142, 152)
}

test "a click may still end a steady stretch" {
  expect analyzed("aaaaaaaaXaaaaaaaa").form() == "A A"
}

test "a fade doesn't make the silence after it repeat" {
  frames = [30, 19, 12, 9, 6, 3, 3, 2, 1, 1, 1, 0, -1, -1, 0, 0, 1, 1, 1, 1, 1, 0, 0, 0, 0, 0, 0]
  options = Options { threshold: -3.0, min_length: 4 }
  found = refrain.find(frames, options, (a, b) => -F64((a - b).abs()))
  expect found.form() == "A" and found.excerpt() is none
}

fn with_clicks(length: Size, count: Size, edit rng: random.Rng) -> Text {
  var frames = List.filled(length, u8('a'))
  for _ in 0..count { frames[rng.below(length)] = 'X' }
  frames.utf8_lossy()
}

test "a silence is only ever cut at a click, and never takes the place of a tune" {
  set_time_limit(120s)
  var rng = random.new(each(0..200))
  before = with_clicks(rng.between(60, 200), rng.between(1, 4), edit rng) + "aaaa"
  after = if rng.chance(0.3) { "aaaa" + with_clicks(100, rng.between(1, 2), edit rng) } else { "" }
  text = before + tunes.replace(" ", "") + after
  found = analyzed(text, Options { ..usual, threshold: [0.8, 0.8, 0.9, 1.0][rng.below(4)] })
  expect found.excerpt() == span(before.size, before.size + 10)
  for section in found.sections[1..] {
    cut = section.span.start
    expect not (text[..cut].ends_with("aaaa") and text[cut..].starts_with("aaaa"))
  }
}

// A recording that starts just after a tick has whole cycles that end in one.
test "cycles of one tick are cut at their ticks, though the recording starts between two" (
  seed: u32,
) {
  var rng = random.new(seed)
  (cycle, count) = ("X" + silence(rng.between(7, 40)), rng.between(3, 6))
  start = rng.between(2, cycle.size - 1)
  text = cycle[start..] + cycle.repeat(count)
  found = analyzed(text, Options { ..usual, threshold: 1.0 })
  expect found.sections.last_items(count).all(section => {
    section.span.length() == cycle.size and section.label == found.sections.last()?.label
  })
}

// Any two frames of the silence match.
test "no fade makes the silence after it repeat" {
  set_time_limit(120s)
  for seed in 0..5000 {
    var rng = random.new(seed)
    (level, decay) = (5.0 + 55.0 * rng.float(), 0.4 + 0.45 * rng.float())
    frames = List.filled_by(rng.between(15, 50), at => {
      level * decay.powi(at) + 3.0 * (rng.float() - 0.5)
    })

    options = Options { threshold: -3.0, min_length: rng.between(3, 6) }
    expect refrain.find(frames, options, (a, b) => -(a - b).abs()).form() == "A"
  }
}
