// Cycles and verses, some of which have one wrong note.
import random
import refrain { Options }
import ./model { span }
import ./recordings { analyzed, expect_form, usual }

const cycle = "abcdefghij"

fn labels(count: Size) -> Text { List.filled(count, "A").join(" ") }

test "two wrong notes don't halve every cycle" {
  recording = "abc?efghij abcdef!hij" + " {cycle}".repeat(18)
  expect_form(recording, labels(20))
  expect analyzed(recording).excerpt() == span(20, 30)
}

test "nor do they lose one" {
  expect_form("abcd!fghij ab?defghij" + " {cycle}".repeat(6), labels(8))
}

test "nor do they divide the cycles of another set" {
  expect_form("abc?efghij abcdef!hij ... {cycle} {cycle}", "A A - A A")
}

test "wrong notes don't divide verses that lie apart" {
  song = "abcdefghij 012345 abc?efghij KLMNOP abc!efghij QRSTUV abcde#ghij"
  expect_form(song, "A B A C A D A")
  expect analyzed(song).excerpt() == span(0, 10)
}

test "a wrong note just before the end of the recording is part of the last verse" {
  options = Options { ..usual, threshold: 0.9 }
  expect_form("abcdefghijklmnopqrst abcdefghijklmnopqr?t", "A A", options)
}

test "a verse at either end of the recording is whole, though its only repeat lies apart" {
  expect_form("{cycle} 012345 abcdefgh?j", "A B A")
  expect_form("a?cdefghij 012345 {cycle}", "A B A")
}

fn with_wrong_note(notes: Str, at: Size, wrong: Str) -> Text {
  "{notes[..at]}{wrong}{notes[at + 1..]}"
}

// Ways to play some performances. Each has the text that follows a performance, and its label.
fn draw_setting(count: Size, edit rng: random.Rng) -> List<(Text, Text)> {
  match rng.below(3) {
    0 => List.filled(count, ("", ""))
    1 => List.filled_by(count, _ => if rng.chance(0.4) { (" ...", " -") } else { ("", "") })
    else => List.filled_by(count, at => {
      (
        " {"0123456789KLMNOPQRSTUVWXYZklmnopqrstuvwxyz"[5 * at..5 * at + 5]}",
        " {"BCDEFGHI"[at..at + 1]}",
      )
    })
  }
}

fn is_unspoiled(performances: [Text], setting: [(Text, Text)]) -> Bool {
  recording = List.filled_by(setting.size, at => performances[at] + setting[at].0).join(" ")
  (text, found) = (recording.replace(" ", ""), analyzed(recording))
  found.form() == setting.map(each => "A{each.1}").join(" ")
    and found.sections.map(each => text[each.span.start..each.span.end]).join(" ") == recording
}

test "one wrong note moves no cut, wherever it is" {
  set_time_limit(120s)
  var rng = random.new(each(0..20))
  count = rng.between(3, 8)
  setting = draw_setting(count, edit rng)
  for flawed in 0..count {
    for at in 0..cycle.size {
      var performances = List.filled(count, "{cycle}")
      performances[flawed] = with_wrong_note(cycle, at, "?")
      expect is_unspoiled(performances, setting)
    }
  }
}

// The search is greedy, so a few of these still go wrong. Lower the counts when it improves.
test "nor do many, in all but a few recordings" {
  set_time_limit(120s)
  var spoiled_sets = 0, spoiled_others = 0
  for seed in 0..500 {
    var rng = random.new(seed)
    var performances = List.filled_by(20, at => {
      wrong = "?!#$%&*+=<>@^_~|/:;,"[at..at + 1]
      if rng.chance(0.4) { with_wrong_note(cycle, rng.below(cycle.size), wrong) } else { "{cycle}" }
    })

    spoiled_sets += Int(not is_unspoiled(performances, List.filled(20, ("", ""))))
    count = rng.between(4, 8)
    performances[rng.below(count)] = cycle
    spoiled_others += Int(not is_unspoiled(performances, draw_setting(count, edit rng)))
  }

  expect spoiled_sets <= 1 and spoiled_others <= 1
}
