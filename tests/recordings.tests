// Runs recordings that are written as text. Each character is a frame, and dots are idle.
import refrain { Options, Structure }
import ./model { expect_rules, rests_among, same }

pub const usual = Options { threshold: 0.8, min_length: 4 }

// Finds the sections, and checks the rules. Spaces aren't frames. With positions as the frames, the
// similarity can tell if it's asked about a rest.
pub fn analyzed(recording: Str, options: Options = usual, min_rest: Size = 3) -> Structure {
  text = recording.replace(" ", "")
  rests = rests_among(text.bytes.map(frame => frame == '.'), min_rest, options.min_length)
  found = refrain.find_with_rests(
    List.filled_by(text.size, at => at),
    options,
    (a, b) => {
      if a >= b or rests.any(rest => rest.has(a) or rest.has(b)) {
        panic("asked about {a} and {b}")
      }

      same(text[a], text[b])
    },
    at => text[at] == '.',
    min_rest,
  )

  expect_rules(found, text.bytes, options, same, rests)
  found
}

// Expects the form, and that its sections are the words of the recording.
pub fn expect_form(recording: Str, form: Str, options: Options = usual, min_rest: Size = 3) {
  (text, found) = (recording.replace(" ", ""), analyzed(recording, options, min_rest))
  words = found.sections.map(section => text[section.span.start..section.span.end])
  expect (words.join(" "), found.form()) == ("{recording}", "{form}")
}
