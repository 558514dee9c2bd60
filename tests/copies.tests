// Draws recordings of a few parts with held notes, and looks for sections that are exact copies.
import random
import refrain { Options, Span }
import ./model { expect_rules }
import ./songs { draw_any_options, same_note }

fn draw_recording(edit rng: random.Rng) -> List<Int> {
  parts = List.filled_by(3, _ => {
    List
      .filled_by(rng.between(2, 4), _ => {
        if rng.chance(0.5) { List.filled(rng.between(2, 8), 0) } else { [rng.below(6)] }
      })
      .join([])
  })

  List.filled_by(rng.between(3, 8), _ => parts[rng.below(3)]).join([])
}

fn is_piece_of_hold(frames: [Int], span: Span) -> Bool {
  note = frames[span.start]
  frames[span.start..span.end].all(each => each == note)
    and (frames.get(span.start - 1) == note or frames.get(span.end) == note)
}

// The search seldom leaves a copy out, so each run draws many recordings.
test "no section is labeled as new if another has the same frames" (seed: u32) {
  set_time_limit(120s)
  var rng = random.new(seed)
  for _ in 0..50 {
    frames = draw_recording(edit rng)
    usual = Options { threshold: F64(rng.between(7, 9)) / 10.0, min_length: rng.between(3, 5) }
    options = if rng.chance(0.8) { usual } else { draw_any_options(edit rng) }
    found = refrain.find(frames, options, same_note)
    expect_rules(found, frames, options, same_note)
    spans = found.sections.map(each => each.span).filter(each => not is_piece_of_hold(frames, each))
    for family in found.families {
      own = family.representative
      if not family.repeats.is_empty() or own.end - own.start < options.min_length { continue }
      if is_piece_of_hold(frames, own) { continue }
      copies = spans.filter(other => frames[other.start..other.end] == frames[own.start..own.end])
      expect copies.all(other => other == own)
    }
  }
}
