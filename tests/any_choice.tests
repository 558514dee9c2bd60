// Draws recordings, and compares each choice in them with a plain statement of the rules.
import random
import refrain { BadChoice, Options, Section, Structure }
import ./excerpts { is_steady }
import ./model { as_repeat, expect_rules, rests_among, same }
import ./pauses { draw_recording }
import ./recordings { analyzed }
import ./songs { draw_any_options }

fn by_model(take found: Structure, text: Str, options: Options, frame: Int) -> Structure {
  if frame < 0 or frame >= text.size { fail BadChoice.no_such_frame }
  Section { span: chosen, label, .. } = found.sections.first_where(each => frame < each.span.end)
    else panic("the sections cover the frames")
  if label >= found.families.size { fail BadChoice.in_rest }

  found.families[label].representative = chosen
  found.families[label].repeats.clear()
  for edit section in found.sections {
    if section.label != label { continue }
    section.alignment = as_repeat(chosen, section.span, text.bytes, options, same)
    if section.span == chosen { continue }
    if section.alignment is none { fail BadChoice.not_a_repeat(section.span) }
    found.families[label].repeats.push(section.span)
  }

  found.steady_labels.clear()
  for at, family in found.families {
    notes = text.bytes[family.representative.start..family.representative.end]
    if is_steady(notes.map(note => Int(note)), options.min_length) { found.steady_labels.push(at) }
  }

  found
}

fn expect_choices(text: Str, options: Options, min_rest: Size, edit rng: random.Rng) {
  rests = rests_among(text.bytes.map(frame => frame == '.'), min_rest, options.min_length)
  var found = analyzed(text, options, min_rest), chosen_labels = List<Size>()
  for _ in 0..12 {
    frame = rng.between(-1, text.size)
    next = refrain.choose_representative(
      found,
      List.filled_by(text.size, at => at),
      options,
      (a, b) => {
        if a >= b or rests.any(rest => rest.has(a) or rest.has(b)) {
          panic("asked about {a} and {b}")
        }

        same(text[a], text[b])
      },
      frame,
    ) catch BadChoice(refusal) {
      expect by_model(found, text, options, frame) fails BadChoice(expected) and expected == refusal
      continue
    }

    expect next == by_model(found, text, options, frame)
    chosen_labels.extend(next.sections.filter(each => each.span.has(frame)).map(each => each.label))
    expect_rules(next, text.bytes, options, same, rests, chosen_labels)
    found = next
  }
}

test "each choice gives the model's answer or refusal, and keeps the rules" (seed: u32) {
  set_time_limit(120s)
  var rng = random.new(seed)
  (text, options) = (draw_recording(edit rng), draw_any_options(edit rng))
  expect_choices(text, options, [1, 2, 3, text.size + 1][rng.below(4)], edit rng)
}

// Some members of such a family are steady, and others have too many notes after the held one.
test "that holds where a held note is most of each performance" (seed: u32) {
  set_time_limit(120s)
  var rng = random.new(seed), text = ""
  options = draw_any_options(edit rng)
  for _ in 0..rng.between(2, 6) {
    text.add("a".repeat(rng.between(12, 16)))
    text.add("bcdefghijkl"[..options.min_length + rng.between(-1, 1)])
    text.add(["", "...", "MNOPQRSTUV"][rng.below(3)])
  }

  expect_choices(text, options, 3, edit rng)
}
