// Draws recordings with rests anywhere, and checks what has to hold for all of them.
import random
import refrain { Alignment, Family, Options, Pair, Section, Span, Structure }
import ./model { same, span }
import ./recordings { analyzed }
import ./songs { draw_any_options, draw_song, draw_style }

fn draw_cycles(edit rng: random.Rng) -> List<Int> {
  cycle = List.filled_by(rng.between(2, 14), _ => rng.below(10))
  List.filled_by(rng.below(100), at => cycle[at % cycle.size]).flat_map(note => {
    List.filled(1 + Int(rng.chance(0.1)), if rng.chance(0.03) { rng.below(10) } else { note })
  })
}

// A song or some cycles, with idle frames put in or put in place of a note. Many runs of them are
// shorter than a section.
pub fn draw_recording(edit rng: random.Rng) -> Text {
  notes = if rng.chance(0.5) {
    draw_cycles(edit rng)
  } else {
    draw_song(draw_style(edit rng), edit rng).frames
  }

  idle_note = rng.below(24)
  var frames = notes.map(note => if note == idle_note { u8('.') } else { u8(Int('a') + note) })
  for _ in 0..rng.below(9) {
    at = rng.below(frames.size + 1)
    frames = frames[..at] + List.filled(rng.between(1, 4), u8('.')) + frames[at..]
  }

  frames.utf8_lossy()
}

// The answer with every frame number from `from` on moved up.
fn moved(found: Structure, from: Int, count: Int) -> Structure {
  Structure {
    sections: found.sections.map(section => Section {
      span: moved_span(section.span, from, count),
      label: section.label,
      alignment: section.alignment.map(alignment => Alignment {
        pairs: alignment.pairs.map(pair => Pair {
          first: moved_frame(pair.first, from, count),
          second: moved_frame(pair.second, from, count),
        }),
        similarity: alignment.similarity,
      }),
    }),
    families: found.families.map(family => Family {
      representative: moved_span(family.representative, from, count),
      repeats: family.repeats.map(each => moved_span(each, from, count)),
    }),
    steady_labels: found.steady_labels,
  }
}

fn moved_frame(frame: Int, from: Int, count: Int) -> Int {
  if frame < from { frame } else { frame + count }
}

fn moved_span(frames: Span, from: Int, count: Int) -> Span {
  span(moved_frame(frames.start, from, count), moved_frame(frames.end, from, count))
}

fn expect_any_length(text: Str, options: Options, min_rest: Size, count: Size) {
  found = analyzed(text, options, min_rest)
  var longer = copy text, expected = copy found
  for rest in reverse found.sections.filter(section => section.is_rest()) {
    longer.insert(rest.span.end, ".".repeat(count))
    expected = moved(expected, rest.span.end, count)
  }

  expect analyzed(longer, options, min_rest) == expected
}

test "a longer rest only moves the frame numbers after it" (seed: u32) {
  set_time_limit(120s)
  var rng = random.new(seed)
  text = draw_recording(edit rng)
  expect_any_length(text, draw_any_options(edit rng), rng.between(1, 3), rng.between(1, 70))
}

// The streak comes nearer to the main diagonal than `min_length`, if the rest is short.
test "that holds where a cycle starts slowly, and the next one quickly" {
  (text, options) = ("abbccddefgh.abcdeeffggh", Options { threshold: 1.0, min_length: 11 })
  expect analyzed(text, options, min_rest: 1).form() == "A - A"
  expect_any_length(text, options, 1, each(1..12))
}

test "with no run of idle frames that's long enough, the answer is that of find" (seed: u32) {
  var rng = random.new(seed)
  (text, options) = (draw_recording(edit rng), draw_any_options(edit rng))
  expect analyzed(text, options, text.size + 1) == refrain.find(text.bytes, options, same)
}

// The rules alone would let the package find nothing. A steady section may be a piece of a hold.
test "no section is labeled as new if another has the same frames" (seed: u32) {
  set_time_limit(120s)
  var rng = random.new(seed)
  (text, options) = (draw_recording(edit rng), draw_any_options(edit rng))
  found = analyzed(text, options, rng.between(1, 3))
  work = found.sections.filter(each => not each.is_rest()).map(each => each.span)
  for family in found.families.filter(each => each.repeats.is_empty()) {
    own = text[family.representative.start..family.representative.end]
    if own.size < options.min_length or own.bytes.all(frame => frame == own[0]) { continue }
    expect work.count(other => text[other.start..other.end] == own) == 1
  }
}

fn expect_holds_unsplit(text: Str, options: Options, min_rest: Size) {
  sections = analyzed(text, options, min_rest).sections
  for at in 1..sections.size {
    both = text[sections[at - 1].span.start..sections[at].span.end]
    expect both.bytes.any(frame => frame != both[0])
  }
}

test "a held note after a rest isn't cut to look like a cycle" {
  expect_holds_unsplit(
    "aaaaaXaaaaa...aaaaaaaaaaaaaaaa",
    Options { threshold: 1.0, min_length: 4 },
    3,
  )
}

test "nor is one cut to make room for another cycle, with or without rests" {
  text = "aaaaaaaaaXaaaaaXaaaaaXaaaaaXaaaaaaa---aaaaaXYaaaaabbbbb"
  expect_holds_unsplit(
    each("", "...") + text + each("", "..."),
    Options { threshold: 0.9, min_length: 4 },
    3,
  )
}

test "a held note is never more than one section" (seed: u32) {
  set_time_limit(120s)
  var rng = random.new(seed), text = ""
  length = rng.between(3, 8)
  for _ in 0..rng.between(3, 14) {
    held = "a".repeat(if rng.chance(0.7) { length } else { rng.between(1, 30) })
    text.add(held + ["X", "Y", "XY", "...", "...", "bcdef", "bbbbb"][rng.below(7)])
  }

  options = draw_any_options(edit rng)
  expect_holds_unsplit(["", "...", "Q..."][rng.below(3)] + text, options, 3)
  expect_holds_unsplit(text.replace(".", "-"), options, 3)
}
