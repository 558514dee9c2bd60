// Choosing the section that stands for a family.
import refrain { BadChoice, Family, NotFinite, Options, Structure }
import sim
import tasks
import ./model { same, span }
import ./recordings { analyzed, usual }

// Makes each choice in the answer that the one before it gave.
fn after_choosing(recording: Str, choices: [Int], options: Options = usual) -> Structure {
  frames = recording.replace(" ", "")
  var found = analyzed(recording, options)
  for frame in choices {
    found = refrain.choose_representative(found, frames.bytes, options, same, frame)
  }

  found
}

fn first_pairs(found: Structure, section: Size, count: Size) -> List<(Int, Int)>? {
  alignment = try found.sections[section].alignment
  alignment.pairs.first_items(count).map(pair => (pair.first, pair.second))
}

const song = "abcdefghij VWXYZ abbcde?ghhij 01234 VWXYZ"

test "the section that holds the frame becomes its family's representative" {
  expect analyzed(song).excerpt() == span(0, 10)
  found = after_choosing(song, [20])
  expect found.form() == "A B A C B" and found.excerpt() == span(15, 27)
  expect found.families[0] == Family { representative: span(15, 27), repeats: [span(0, 10)] }
  expect found.sections[2].alignment is none
  expect first_pairs(found, 0, 3) == [(15, 0), (16, 1), (17, 1)]
  expect found.sections[0].alignment?.similarity == 20.0 / 22.0
  expect after_choosing(song, [each(15, 26)]) == found
}

test "a later choice keeps those for other families, and can undo one" {
  expect after_choosing(song, [20, 36]).families.map(family => family.representative)
    == [span(15, 27), span(32, 37), span(27, 32)]
  expect after_choosing(song, [20, 36, 0, 10]) == analyzed(song)
}

test "choosing a representative changes nothing, even one that never comes back" {
  expect after_choosing(song, [each(0, 29)]) == analyzed(song)
}

test "a frame outside the recording is refused" {
  frame = each(37, -1, Int.max_value(), Int.min_value())
  expect after_choosing(song, [frame]) fails BadChoice.no_such_frame
  expect after_choosing("", [0]) fails BadChoice.no_such_frame
}

const sets = "abcdefghij ... abcdefghij ..... abcde?ghij"

test "a choice reaches across rests, and doesn't ask about their frames" {
  found = after_choosing(sets, [28])
  expect found.form() == "A - A - A" and found.excerpt() == span(28, 38)
  expect found.families[0].repeats == [span(0, 10), span(13, 23)]
  expect found.sections.filter_map(section => section.alignment?.similarity) == [0.9, 0.9]
  expect found == refrain.choose_representative(
    analyzed(sets),
    sets.replace(" ", "").bytes,
    usual,
    (a, b) => if a == '.' or b == '.' { F64.nan() } else { same(a, b) },
    frame: 28,
  )
}

test "a frame in a rest is refused" {
  expect after_choosing(sets, [each(10, 11, 12)]) fails BadChoice.in_rest
}

test "the chosen frames are first in each pair, whether a repeat is earlier or later" {
  found = after_choosing("abcdefgh abcdefgh abcdefgh", [15])
  expect found.form() == "A A A" and found.excerpt() == span(8, 16)
  expect first_pairs(found, 0, 1) == [(8, 0)] and first_pairs(found, 2, 1) == [(8, 16)]
}

test "a choice can move the excerpt to another family" {
  recording = "abcdefgh MNOPQRSTU abccdeffgh 0123 MNOPQRSTU"
  expect analyzed(recording).form() == "A B A C B" and analyzed(recording).excerpt() == span(0, 8)
  found = after_choosing(recording, [17])
  expect found.families[0].representative == span(17, 27) and found.excerpt() == span(8, 17)
}

test "a family is steady or not by its new representative, and the excerpt follows" {
  (steady, lively) = ("aaaaaaaabcd", "aaaaaaabcde")
  recording = "{steady} ... MNOPQR ... {lively} ... MNOPQR ... zzzzz ... zzzzz"
  first = analyzed(recording)
  expect first.form() == "A - B - A - B - C - C"
  expect first.steady_labels == [0, 2] and first.excerpt() == span(14, 20)
  found = after_choosing(recording, [23])
  expect found.steady_labels == [2] and found.excerpt() == span(23, 34)
  expect after_choosing(recording, [23, 0]) == first
}

test "a choice doesn't go through a silence before it again, or what comes after" {
  text = "{"z".repeat(40)}abcdefghabcdefghMNOPQRSTMNOPQRST"
  found = refrain.choose_representative(
    analyzed(text),
    List.filled_by(text.size, at => at),
    usual,
    (a, b) => if b < 40 or b > 56 {
      panic("asked about {a} and {b}")
    } else {
      same(text[a], text[b])
    },
    frame: 50,
  )

  expect found.form() == "A B B C C" and found.excerpt() == span(48, 56)
}

test "a section is refused if another member would miss the threshold against it" {
  recording = "abcdefghij abcd?fghij abcde!g!ij"
  expect analyzed(recording).form() == "A A A"
  expect after_choosing(recording, [10]) fails BadChoice.not_a_repeat(member)
    and member == span(20, 30)
}

// In the second case, the two are too far apart in length to be lined up at all.
test "a section is refused if another member would be outside max_stretch" {
  (last, max_stretch) = each(("abbccdeffgghh", 1.5), ("aabbbccddeeffgghh", 2.0))
  (recording, options) = ("abcdefgh ... abbcdeffgh ... {last}", Options { ..usual, max_stretch })
  expect analyzed(recording, options).form() == "A - A - A"
  expect after_choosing(recording, [0], options) fails BadChoice.not_a_repeat(member)
    and member == span(24, 24 + last.size)
}

test "a similarity that isn't finite is reported" {
  found = analyzed("abcdefgh abcdefgh abcdefgh")
  expect refrain.choose_representative(
    found,
    List.filled_by(24, at => at),
    usual,
    (a, b) => if (a, b) == (9, 17) { F64.nan() } else { F64(Int(a % 8 == b % 8)) },
    frame: 8,
  ) fails NotFinite { earlier: 9, later: 17 }
}

test "frames that the answer doesn't cover exactly panic" {
  sim.allow_panics(1)
  (found, frames) = (analyzed("abcdabcd"), each("abcdabc", "abcdabcda"))
  expect tasks.isolated(
    () => refrain.choose_representative(found, frames.bytes, usual, same, frame: 0)
  ) fails
}

expect "{BadChoice.no_such_frame}" == "the chosen frame isn't in the recording"
expect "{BadChoice.in_rest}" == "the chosen frame is in a rest"

expect "{BadChoice.not_a_repeat(span(2, 5))}"
  == "frames 2..5 wouldn't be a repeat of the chosen section"
