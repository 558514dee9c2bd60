// Checks that memory doesn't grow with the square of a passage's length.
import refrain { Options, Span }
import tasks

// A table for the longest passages here would need two or three times as much.
const limits = tasks.Limits { memory: 12 << 20 }

fn same_note(a: Int, b: Int) -> F64 {
  if a == b { 1.0 } else { 0.0 }
}

fn aligns_two_long_takes() -> Bool {
  length = 10_000
  frames = List.filled_by(2 * length, i => i % length)
  (first, second) = (Span { start: 0, end: length }, Span { start: length, end: 2 * length })
  refrain.align(frames, first, second, same_note)?.similarity == 1.0
}

fn finds_cycles(count: Size) -> Bool {
  frames = List.filled_by(15_000, i => i % (15_000 / count))
  found = refrain.find(frames, Options { threshold: 0.8, min_length: 20 }, same_note)
  found.sections.size == count and found.families.size == 1
}

fn main() -> u8 {
  for count in [1, 2, 40] {
    if not tasks.isolated(limits: limits, () => finds_cycles(count)) {
      Log.line("the form with {count} sections wasn't recovered")
      return 1
    }
  }

  if not tasks.isolated(limits: limits, () => aligns_two_long_takes()) {
    Log.line("the two takes weren't aligned")
    return 1
  }

  0
}
