// Draws recordings in which some performances share a few frames before or after them. The planted
// sections always meet the threshold, so nothing excuses another form.
import random
import refrain { Options, Section, Structure }
import ./model { expect_rules, span }
import ./songs { chorus, draw_form, same_note }

// Each part has notes of its own.
fn notes(part: Int, count: Int) -> List<Int> { List.filled_by(count, i => 100 * part + i) }

fn checked(frames: [Int], options: Options) -> Structure {
  found = refrain.find(frames, options, same_note)
  expect_rules(found, frames, options, same_note)
  found
}

fn draw_options(edit rng: random.Rng) -> Options {
  Options { threshold: [0.8, 0.85, 0.9, 1.0][rng.below(4)], min_length: rng.between(3, 8) }
}

test "a shared lead-in or tail never changes which parts of a song are labeled alike" (seed: u16) {
  var rng = random.new(seed)
  options = draw_options(edit rng)
  size = options.min_length
  form = draw_form(edit rng)
  (lead_in, tail) = (notes(8, rng.below(size)), notes(9, rng.below(size)))
  own = List.filled_by(5, part => notes(part, rng.between(2 * size, 3 * size)))
  parts = form.map(part => if part == chorus { own[part] } else { tail + own[part] + lead_in })
  found = checked(parts.join([]), options)

  var sections = List<Section>(), start = 0
  for part in parts {
    sections.push(try found.sections.first_where(each => each.span.end > start + part.size / 2))
    start += part.size
  }

  for later in 0..form.size {
    for earlier in 0..later {
      expect sections[earlier].span != sections[later].span
      expect (sections[earlier].label == sections[later].label) == (form[earlier] == form[later])
    }
  }
}

test "a chorus that comes back alone, even with a wrong note, leaves no stray sections" {
  set_time_limit(120s)
  form =
    each("A B A B C B B", "A B C B D B B B", "A B A C B B", "A A B A B C B B", "A B A B C B B D")
  (lead_in, tail) = (notes(8, each(0..4)), notes(9, each(0..3)))
  threshold = each(0.8, 0.9, 1.0)
  for flaw in -1..if threshold < 1.0 { 12 } else { 0 } {
    var parts = form.words().map(name => {
      own = notes(Int(name[0] - 'A'), 12)
      if name == "B" { own } else { tail + own + lead_in }
    })

    last = try form.words().list().find_last_where(name => name == "B")
    if flaw >= 0 { parts[last][flaw] = -1 }
    found = checked(parts.join([]), Options { threshold, min_length: 5 })
    expect found.form() == form
  }
}

test "cycles share a label whenever they can share their pauses" (seed: u16) {
  var rng = random.new(seed)
  options = draw_options(edit rng)
  cycle = notes(0, rng.between(options.min_length + 2, 4 * options.min_length))
  length = rng.below(options.min_length)
  pause = if rng.below(2) == 0 { List.filled(length, 100) } else { notes(1, length) }
  count = rng.between(3, 7)
  frames = List.filled(count, cycle).join(pause)
  found = checked(frames, options)

  // The second cycle takes half of each pause beside it, and the others are compared with it.
  period = cycle.size + length
  var ends = List.filled_by(count, at => min(at * period + cycle.size + length / 2, frames.size))
  ends[0] = period - length / 2
  spans = List.filled_by(count, at => span(ends.get(at - 1) else 0, ends[at]))
  can_share = spans.all(other => {
    if other == spans[1] { return true }
    fit = refrain.align(frames, spans[1], other, same_note) else return false
    fit.similarity >= options.threshold
  })

  if can_share {
    expect found.sections.map(section => Int(section.label)) == List.filled(count, 0)
  }
}
