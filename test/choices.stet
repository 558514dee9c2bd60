// Makes choices in long recordings through the built package. They should take a small part of the
// time that the search did.
import refrain { Options, Span }

const options = Options { threshold: 0.8, min_length: 20 }
const cycle_length = 50

fn same_note(a: Int, b: Int) -> F64 {
  if a == b { 1.0 } else { 0.0 }
}

fn cycles(count: Size) -> List<Int> {
  List.filled_by(count * cycle_length, at => at % cycle_length)
}

fn chooses_last_cycle_quickly(frames: [Int]) -> Bool {
  started = Clock.monotonic()
  found = refrain.find(frames, options, same_note)
  search_time = Clock.monotonic() - started

  // The best of a few tries leaves out the pauses of a busy machine.
  last = Span { start: frames.size - cycle_length, end: frames.size }
  for _ in 0..5 {
    before = Clock.monotonic()
    chosen = refrain.choose_representative(found, frames, options, same_note, last.start)
    if chosen.excerpt() != last { return false }
    if Clock.monotonic() - before < search_time / 10 { return true }
  }

  false
}

fn main() -> u8 {
  for frames in [cycles(240), List.filled(30_000, -1) + cycles(3)] {
    if not chooses_last_cycle_quickly(frames) {
      Log.line("the choice among {frames.size} frames was wrong or slow")
      return 1
    }
  }

  0
}
