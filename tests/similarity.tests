// What the package asks of the caller's similarity function, and what it does with a bad answer.
import random
import refrain { NotFinite, Options }
import ./songs { draw_any_options, draw_song, draw_style, same_note }

// With positions as the frames, a similarity function knows which two it's asked about.
fn positions(count: Size) -> List<Int> { List.filled_by(count, at => at) }

fn expect_earlier_first(seed: u32) {
  var rng = random.new(seed)
  notes = draw_song(draw_style(edit rng), edit rng).frames
  expect refrain.find(positions(notes.size), draw_any_options(edit rng), (a, b) => {
    if a < b { same_note(notes[a], notes[b]) } else { F64.nan() }
  }) succeeds
}

test "the earlier frame goes first, and no frame is compared with itself" (seed: u32) {
  expect_earlier_first(seed)
}

test "that holds where one side of a short run could reach into the other" {
  expect_earlier_first(2326035630)
}

test "a frame that can't be compared is reported, wherever it is" (seed: u32) {
  var rng = random.new(seed)
  notes = draw_song(draw_style(edit rng), edit rng).frames
  broken = [0, rng.below(notes.size), notes.size - 1][rng.below(3)]
  expect refrain.find(positions(notes.size), draw_any_options(edit rng), (a, b) => {
    if a == broken or b == broken { F64.nan() } else { same_note(notes[a], notes[b]) }
  }) fails NotFinite { earlier, later } and (earlier == broken or later == broken)
}

// Later steps of the search ask about pairs that the earlier ones didn't, so any could hide one.
test "one bad answer is reported if it's ever asked for" {
  set_time_limit(120s)
  text =
    each("abcxyMNOPQRabcxyMNOPQR012xyMNOPQRMNO?QR", "abcdef.abcdef.abbcdef.abcdef", "aaaaaabcaaaaa")
  frames = positions(text.size)
  options = Options { threshold: 0.8, min_length: 4 }
  for later in 0..text.size {
    for earlier in 0..later {
      bad = [F64.nan(), F64.infinity(), -F64.infinity()][(earlier + later) % 3]
      _ = refrain.find(frames, options, (a, b) => {
        if (a, b) == (earlier, later) { bad } else { same_note(text[a], text[b]) }
      }) catch reported {
        expect reported == NotFinite { earlier, later }
        continue
      }

      // A pure function can only show that it was asked by panicking.
      _ = refrain.find(frames, options, (a, b) => {
        if (a, b) == (earlier, later) { panic("it was asked, and the answer was ignored") }
        same_note(text[a], text[b])
      })
    }
  }
}

expect "{NotFinite { earlier: 2, later: 5 }}"
  == "the similarity of frames 2 and 5 isn't a finite number"
