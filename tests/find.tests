import random
import refrain { NotFinite, Options, Section }
import sim
import tasks
import ./model { expect_rules, same, span }

// Writes each section after its label, as in "A:abcd B:xy A:abcd".
fn outline(text: Str, min_length: Size = 4, threshold: F64 = 0.8) -> Text {
  options = Options { threshold, min_length }
  found = refrain.find(text.bytes, options, same)
  expect_rules(found, text.bytes, options, same)
  found.sections.map(each => "{each.name()}:{text[each.span.start..each.span.end]}").join(" ")
}

test "verses, refrains and a bridge" {
  found =
    refrain.find("abcdeVWXYZabcde01234VWXYZ".bytes, Options { threshold: 0.8, min_length: 4 }, same)
  expect found.form() == "A B A C B"
}

test "a sequence with no repeats is one section, or none if it's empty" {
  expect outline("") == ""
  expect outline("a") == "A:a"
  expect outline("abcdefghijkl") == "A:abcdefghijkl"
  expect outline("abcXYZWabc") == "A:abcXYZWabc"
  expect outline("abcdabcd", min_length: 1 << 56) == "A:abcdabcd"
}

test "varied repeats are labeled alike" {
  expect outline("abcdefgh0123abcXefgh4567abbcdeffgh")
    == "A:abcdefgh B:0123 A:abcXefgh C:4567 A:abbcdeffgh"
}

test "cycles in a row are separate sections" {
  expect outline("abcdeabcdeabbcdeabcde") == "A:abcde A:abcde A:abbcde A:abcde"
}

test "a verse is parted from a refrain that also comes back alone" {
  expect outline("abcdefghWXYZabcdefghWXYZ0123WXYZ")
    == "A:abcdefgh B:WXYZ A:abcdefgh B:WXYZ C:0123 B:WXYZ"
  expect outline("abcdefghWXYZabcdefghWXYZ") == "A:abcdefghWXYZ A:abcdefghWXYZ"
}

test "a cycle that's cut short doesn't split the others" {
  expect outline("abcdefgh".repeat(5) + "abcd") == "A:abcdefgh ".repeat(5) + "B:abcd"
}

// Expects the form, and that its sections are the words of the song.
fn expect_form(song: Str, form: Str, min_length: Size = 4, threshold: F64 = 0.8) {
  names = form.words().list()
  words = song.words().list()
  expect outline(words.join(""), min_length, threshold)
    == List.filled_by(words.size, at => "{names[at]}:{words[at]}").join(" ")
}

test "a wrong note doesn't cut a verse that's heard twice in two" {
  verse = "abcdefghijklmnopqrst"
  expect_form("{verse} 0123 abcdefg?ijklmnopqrst", "A B A", threshold: 0.9)
  expect_form("{verse} 0123 abcde??hijklmnopqrst", "A B A")
  expect excerpt_of("{verse}0123abcde??hijklmnopqrst") == "0..20 {verse}"
}

const long_verse = "abcdefghijklmnopqrst"

test "a wrong note near either end doesn't cut a verse short" {
  at = each(2..18)
  varied = "{long_verse[..at]}?{long_verse[at + 1..]}"
  expect_form("{long_verse} {varied}", "A A", min_length: 10, threshold: 0.9)
}

test "nor does it cut the excerpt short" {
  varied = each("abcdefghijklmnop?rst", "abc?efghijklmnopqrst")
  expect_form("{long_verse} 01234 {varied}", "A B A")
  expect excerpt_of("{long_verse}01234{varied}") == "0..20 {long_verse}"
}

test "a verse of held notes takes back its start from the section before it" {
  song = "WXYZ abcdefgh MNOPQRST ab?defgh MNOPQRST 01234567 MNOPQRST MNOPQRST"
  held = song.char_list().map(note => "{note}".repeat(4)).join("")
  expect_form(held, "A B C B C D C C", min_length: 16, threshold: 0.85)
}

test "a repeat doesn't reach a run that may be chance, or go under the threshold for one" {
  expect_form("abcdefghijkl 01xyz3456 abcdefghijkl 78xyz9+-*", "A B A C")
  expect_form("abcdefghijklmnop qrst01234 abcdefghijklmnop ?rst", "A B A C", threshold: 1.0)
}

test "a wrong note near the start doesn't shift the cuts between verses in a row" {
  song = "abc?efghijklmnopqrst {long_verse} {long_verse}"
  expect_form(song, "A A A", min_length: 10, threshold: 0.9)
}

test "wrong notes in the middle don't hide a verse, though neither half is a section's worth" {
  expect_form("{long_verse} abcdefghi?!lmnopqrst", "A A", min_length: 10, threshold: 0.9)
}

test "a repeat reaches past one flaw after another, and at both ends" {
  varied = each("ab?defghijklmnopq!st", "abcdefghijklmn?pq!st")
  expect_form("{long_verse} 0123456789 {varied}", "A B A", min_length: 10, threshold: 0.9)
}

test "a run may have a wrong note of its own, if it meets the threshold" {
  expect_form("{long_verse} 0123456789 abcdefghijklm?o!qrst", "A B A", min_length: 5)
  expect_form("abcdefghijklm nopqrst0123 abcdefghijklm ?o!qrst", "A B A C", 5, 0.85)
}

test "a repeat reaches past a wrong frame within a held note" {
  expect_form("abcdefghijklmmmmmm 01234 abcdefghijklmm?mmm", "A B A", threshold: 0.9)
  expect_form("abcdefghijklmmmnn 01234 abcdefghijklm?mnn", "A B A", threshold: 0.9)
  expect_form("abcdefghijklmmmn 01234 abcdefghijklm?mn", "A B A", threshold: 0.9)
}

test "a repeat doesn't reach into another repeated section" {
  expect_form("abcdefghijklm WXYZ abcdefghijkl? WXYZ 0123 WXYZ", "A B A B C B", threshold: 0.9)
}

test "a repeat stops short of a steady stretch that it would cut" {
  song = "{long_verse} ...01234 abcdefghijklmnop?rst {".".repeat(30)}"
  expect_form(song, "A B A C", min_length: 8, threshold: 0.9)
}

test "a repeat doesn't reach beyond max_stretch" {
  frames = "{long_verse}01234abcdefghijklmnopq?rst".bytes
  options = Options { threshold: 0.9, min_length: 4 }
  expect refrain.find(frames, options, same).form() == "A B A"
  expect refrain.find(frames, Options { ..options, max_stretch: 1.0 }, same).form() == "A B A C"
}

const double_chorus = "abcdefxy MNOPQRST abcdefxy MNOPQRST 012345xy MNOPQRST MNOPQRST"

test "a chorus that comes back without the others' lead-in keeps their label" {
  expect_form(double_chorus, "A B A B C B B", threshold: each(0.8, 1.0))
  expect excerpt_of(double_chorus.replace(" ", "")) == "8..16 MNOPQRST"
}

test "a chorus that comes back without the others' tail keeps their label" {
  song = "MNOPQRST xyabcdef MNOPQRST xyabcdef MNOPQRST xy012345 MNOPQRST"
  expect_form(song, "A B A B A C A")
  expect excerpt_of(song.replace(" ", "")) == "0..8 MNOPQRST"
}

test "a varied chorus needs no lead-in either" {
  song = "abcdefxy MNOPQRST abcdefxy MNOPQRST 012345xy MNOPQRST MNOP?RST"
  expect_form(song, "A B A B C B B", min_length: 5)
  found = refrain.find(song.replace(" ", "").bytes, Options { threshold: 0.8, min_length: 5 }, same)
  expect found.sections[6].alignment?.similarity == 0.875
}

test "a lead-in of held notes goes to the section before it" {
  held = double_chorus.char_list().map(note => "{note}".repeat(4)).join("")
  expect_form(held, "A B A B C B B", min_length: 16, threshold: 0.9)
}

test "a machine's last cycle needs no pause after it" {
  sections = outline("abcdefgh..abcdefgh..abcdefgh..abcdefgh")
  expect sections.replace(".", "") == "A:abcdefgh A:abcdefgh A:abcdefgh A:abcdefgh"
}

test "a chorus that never comes without its lead-in keeps it" {
  expect_form("abcdef xyMNOPQRST abcdef xyMNOPQRST 012345 xyMNOPQRST", "A B A B C B")
}

test "choruses without the lead-in aren't a family apart" {
  expect_form("{double_chorus} MNOPQRST", "A B A B C B B B", threshold: each(0.8, 1.0))
  expect_form(
    "abcdefxy MNOPQRST abcdefxy MNOPQRST 012345xy MNOPQRST MNOPQRST ghij MNOPQRST ghij",
    "A B A B C B B D B D",
  )
}

test "a lead-in doesn't keep a chorus joined to its many verses" {
  song = "abcdefxy MNOPQRST ".repeat(5) + "012345xy MNOPQRST MNOPQRST"
  expect_form(song, "A B ".repeat(5) + "C B B")
}

test "a chorus isn't divided at the wrong note of a return that lacks its lead-in" {
  last = each("M?OPQRST", "MN?PQRST", "MNO?QRST", "MNOP?RST", "MNOPQ?ST", "MNOPQR?T", "MNOPQRS?")
  expect_form("abcdefxy MNOPQRST abcdefxy MNOPQRST 012345xy MNOPQRST {last}", "A B A B C B B")
}

test "a bridge that's a little like the verse doesn't keep the chorus joined to the verse" {
  song = "ddlakhhllbde gfekcfbcfflil ddlakhhllbde gfekcfbcfflil ckfhaaldideh gfekcfbcfflil"
  expect_form(song, "A B A B C B", min_length: 6)
}

test "a chorus that's always played twice is still two sections" {
  song = "MNOPQRST MNOPQRST xabcdefg ".repeat(2) + "MNOPQRST MNOPQRST x0123456 MNOPQRST MNOPQRST"
  expect_form(song, "A A B A A B A A C A A", threshold: 1.0)
}

test "a return is parted from a verse that only matches once it has its margin" {
  song = "JKlmnopqrstI abcdefghijk abcdefghijk JKuvwxyz01I abcdefghijk JKlmnopqrstI abcdefghijk abcdefghijk JKABCDEFGHI"
  expect_form(song, "A B B C B A B B D", threshold: 0.85)
}

test "a member that only just matches doesn't stop the others from being trimmed" {
  song = "abcdefgh DEqrstuvwx CabcdefghDEyz012345CabcdefghDEijklmnopCabcdefghDEijklmnopCabcdefgh"
  sections = outline(song.replace(" ", ""), min_length: 3, threshold: 0.9)
  expect sections.starts_with("A:abcdefgh ") and sections.ends_with(" A:Cabcdefgh")
}

test "one chorus can lack the lead-in, and another the tail" {
  verse = "OPklmnopqrsLMN abcdefghij"
  song = "abcdefghij OPtuvwxyz01LMN abcdefghij {verse} OP23456789ABCLMN abcdefghij {verse}"
  expect_form(song, "A B A C A D A C A")
}

test "a lead-in and a tail together don't keep a chorus joined to its verse" {
  (chorus, verse) = ("abcdefgh", "PQijklmnopqrNO")
  song = "{chorus} {verse} {chorus} {chorus} PQstuvwxyz012NO "
    + "{chorus} {verse} ".repeat(2)
    + "{chorus} PQCDEFGHIJKLMNO"
  expect_form(song, "A B A A C A B A B A D", threshold: 0.85)
}

test "two choruses can share one lead-in" {
  song =
    "abcdefxy MNOPQRST ".repeat(2) + "abcdefxy GHIJKL ".repeat(2) + "012345xy MNOPQRST MNOPQRST"
  expect_form(song, "A B A B A C A C D B B", threshold: each(0.85, 1.0))
}

test "a chorus can end as its lead-in does" {
  song = "abcdefxT MNOPQRST abcdefxT MNOPQRST 012345xT MNOPQRST MNOPQRST"
  expect_form(song, "A B A B C B B", threshold: each(0.9, 1.0))
}

test "a chorus can start as its tail does" {
  song = "MNOPQRST MNOPQRST Myabcdef MNOPQRST Myabcdef MNOPQRST My012345"
  expect_form(song, "A A B A B A C", threshold: each(0.9, 1.0))
}

test "a return stays apart if no neighbor can take the frames that it lacks" {
  expect_form("abcdefgh.. abcdefgh.. abcdefgh.. abcdefgh", "A A A B", threshold: 1.0)
  expect_form("abcdefgh ".repeat(5) + "abcde", "A A A A A B")
}

test "a return that lacks a little doesn't let in one that lacks a section's worth" {
  verses = "ABCD EFGH IJKL MNOP QRST UVWX 0123 4567 89+-".words().list()
  song = verses.map(verse => "{verse}abc defghijkl").join(" ") + " <=>? defghijkl #$%&ghijkl"
  expect_form(song, "A B C B D B E B F B G B H B I B J B K B L", threshold: 1.0)
}

test "an exact copy of another section isn't labeled as new" {
  expect_form(".... ffffcg fffffffff ha ffffcg fffffffh ....", "A B B C B B A")
}

test "a few stray frames join a neighbor" {
  expect outline("abcdefghij-abcdefghij=abcdefghij+").split(' ').count() == 3
  expect outline("-abcdefghijWXYZabcdefghij") == "A:-abcdefghij B:WXYZ A:abcdefghij"
  expect outline("abcdefghaabcdefgh", threshold: 1.0) == "A:abcdefgh A:aabcdefgh"
}

test "stray frames go to the neighbor that they fit best, or are shared" {
  expect outline("abcdWXYZ0123abcdWWXYZ4567WXYZ", threshold: 0.7)
    == "A:abcd B:WXYZ C:0123 A:abcd B:WWXYZ D:4567 B:WXYZ"
  expect outline("abcdefgh0123abcdefgh-+abcdefgh", threshold: 0.9)
    == "A:abcdefgh B:0123 A:abcdefgh- A:+abcdefgh"
}

test "stray frames stay apart if they would take a neighbor under the threshold" {
  expect outline("abcdef-abcdef", threshold: 1.0) == "A:abcdef B:- A:abcdef"
}

test "a threshold of 1 asks for exact repeats" {
  expect outline("abcdefabXdefabcdef", threshold: 1.0) == "A:abcdef B:abXdef A:abcdef"
}

test "a difference of min_length frames ends a repeat, and a shorter one doesn't" {
  min_length = each(2..=6)
  options = Options { threshold: each(0.5, 0.8), min_length }
  (same_part, bridge) = (3 * min_length, List.filled_by(min_length, at => 200 + at))
  for difference in 1..=min_length + 1 {
    verse = List.filled_by(2 * same_part + difference, at => at)
    changed = verse.map(at => if same_part <= at < same_part + difference { 100 + at } else { at })
    frames = (verse + bridge + changed).map(note => u8(note))
    expect refrain.find(frames, options, same).form()
      == if difference < min_length { "A B A" } else { "A B C D A E C" }
  }
}

test "a steady stretch doesn't repeat itself, but can come back" {
  expect outline("aaaaaaaaaaaaaaaaaaaa") == "A:aaaaaaaaaaaaaaaaaaaa"
  expect outline("aaaaaaaaaaaaWXYZaaaaaaaaaaaaaaa") == "A:aaaaaaaaaaaa B:WXYZ A:aaaaaaaaaaaaaaa"
}

test "a slow drift doesn't repeat itself" {
  options = Options { threshold: -F64(each(1, 5, 12, 30)), min_length: each(1, 3, 8) }
  found = refrain.find(List.filled_by(90, i => F64(i)), options, (a, b) => -(a - b).abs())
  expect found.form() == "A"
}

test "the limit on pace is the caller's" {
  frames = "abcdefgh0123abbccddeeffggh".bytes
  options = Options { threshold: 1.0, min_length: 8 }
  expect refrain.find(frames, options, same).form() == "A"
  found = refrain.find(frames, Options { ..options, max_stretch: 2.0 }, same)
  expect found.families[0].repeats == [span(12, 26)]
}

test "a repeat may be 1.5 times as long unless the caller says otherwise, and no more" {
  expect outline("abcdefgh0123abbcddeffghh", min_length: 8, threshold: 1.0)
    == "A:abcdefgh B:0123 A:abbcddeffghh"
  expect outline("abcdefgh0123abbcddeeffggh", min_length: 8, threshold: 1.0)
    == "A:abcdefgh0123abbcddeeffggh"
}

test "a streak that bends too far doesn't hide an exact repeat" {
  options = Options { threshold: 1.0, min_length: 4, max_stretch: 1.0 }
  expect refrain.find("abcdefghijkl0123abcdefghijkkl".bytes, options, same).excerpt() == span(0, 11)

  // What follows the chorus comes back at half its pace, which is too slow.
  expect outline("WXYZabcdefghijkl0123WXYZaabbccddeeffgghhiijjkkll", threshold: 1.0)
    .starts_with("A:WXYZa B:bcdefghijkl0123 A:WXYZa")
}

test "options outside their ranges panic" {
  sim.allow_panics(1)
  (threshold, min_length, max_stretch) = each(
    (F64.nan(), 4, 1.5),
    (F64.infinity(), 4, 1.5),
    (0.8, 0, 1.5),
    (0.8, 4, 0.99),
    (0.8, 4, 2.01),
    (0.8, 4, F64.nan()),
  )
  expect tasks.isolated(() => Options { threshold, min_length, max_stretch }) fails
}

fn excerpt_of(text: Str) -> Text? {
  found = refrain.find(text.bytes, Options { threshold: 0.8, min_length: 4 }, same)
  found.excerpt().map(span => "{span} {text[span.start..span.end]}")
}

test excerpt_of {
  ""                                       => none
  "abcdefghijkl"                           => none
  "abcdefgWXYZabcdefgWXYZ0123WXYZ"         => "7..11 WXYZ"
  "abcdefghiWXYZabcdefghiWXYZ0123WXYZ"     => "0..9 abcdefghi"
  "abcdWXYZabcd0123WXYZ"                   => "0..4 abcd"
  "abcdeXghij0123abcdYfghij4567abcdefghij" => "28..38 abcdefghij"
}

test "the excerpt isn't a silence if something else comes back" {
  expect_form(".......... abcdefgh 0123 abcdefgh ..........", "A B C B A")
  expect excerpt_of("..........abcdefgh0123abcdefgh..........") == "10..18 abcdefgh"
  expect_form("x.......... abcdefgh 0123 abcdefgh ..........y", "A B C B A")
  expect excerpt_of("x..........abcdefgh0123abcdefgh..........y") == "11..19 abcdefgh"
}

test "the excerpt is a silence if nothing else comes back" {
  expect_form(".......... abcdefgh ..........", "A B A")
  expect excerpt_of("..........abcdefgh..........") == "0..10 .........."
}

test "a passage with a long pause in it can be the excerpt" {
  song = "abcdef.......... abcdef.......... MNOPQRST 0123 MNOPQRST"
  expect_form(song, "A A B C B")
  expect excerpt_of(song.replace(" ", "")) == "0..16 abcdef.........."
}

test "a family gathers round its middle, and likeness doesn't pass along a chain" {
  // Each version is within the threshold of the next, and of no other.
  frames = List.filled_by(40, i => (i % 8, i / 8))
  found = refrain.find(frames, Options { threshold: -1.0, min_length: 8 }, (a, b) => {
    -F64(100 * (a.0 - b.0).abs() + (a.1 - b.1).abs())
  })

  expect found.form() == "A A A B B" and found.excerpt() == span(8, 16)
}

test "a passage isn't divided just because its first version is an odd one" {
  // The outer versions agree only in their first halves, but both agree with the middle one.
  frames = List.filled_by(48, i => (i % 16, i / 16))
  found = refrain.find(frames, Options { threshold: -1.0, min_length: 6 }, (a, b) => {
    drift = if a.0 < 8 { 0.4 } else { 0.9 }
    -100.0 * F64((a.0 - b.0).abs()) - drift * F64((a.1 - b.1).abs())
  })

  expect found.form() == "A A A"
}

test "labels go on after Z" {
  names = [0, 25, 26, 27, 701, 702].map(
    label => Section { span: span(0, 1), label, alignment: none }.name()
  )
  expect names == ["A", "Z", "AA", "AB", "ZZ", "AAA"]
}

test "a similarity that isn't finite is reported" {
  frames = [1.0, 2.0, 3.0, F64.nan(), 5.0]
  expect refrain.find(
    frames,
    Options { threshold: 0.0, min_length: each(1, 9) },
    (a, b) => -(a - b).abs(),
  ) fails NotFinite { later: 3, .. }
}

type Letter = u8 where it < 3
type ShortLength = Size where 1 <= it <= 6

test "the rules hold for any letters" (letters: List<Letter>, min_length: ShortLength, tenths: u8) {
  options = Options { threshold: F64(tenths % 12) / 10.0, min_length }
  frames: List<u8> = letters.map(letter => u8(letter))
  expect_rules(refrain.find(frames, options, same), frames, options, same)
}

test "the rules hold for any table" (seed: u16, min_length: ShortLength) {
  var rng = random.new(seed)
  size = rng.below(60)
  table = List.filled_by(size * size, _ => rng.float())
  frames = List.filled_by(size, i => i)
  options = Options {
    threshold: 0.4 + rng.float() / 2.0,
    min_length,
    max_stretch: 1.0 + rng.float(),
  }

  found = refrain.find(frames, options, (a, b) => table[a * size + b])
  expect_rules(found, frames, options, (a, b) => table[a * size + b])
}

test "the largest floats can stand for always and never" {
  song = each(
    "abcde VWXYZ abcde 01234 VWXYZ",
    "abcdefgh 0123 abbcdeffgh 4567 abcdefgh",
    "abcde abcde abcde abcde",
  )
  text = song.replace(" ", "")
  options = Options { threshold: 0.5, min_length: 4 }
  (alike, unlike) = (each(1.0, F64.max_value()), each(0.0, -F64.max_value()))
  found = refrain.find(text.bytes, options, (a, b) => if a == b { alike } else { unlike })
  expect found.sections.map(section => text[section.span.start..section.span.end]).join(" ") == song
  expect found.form() == refrain.find(text.bytes, options, same).form()
}

test "the largest floats don't make cycles look steady" {
  frames = List.filled(3, [1, 1, 0, 0, 0, 0, 2, 2, 2, 2]).flat_map(cycle => copy cycle[..])
  level = each(1.0, F64.max_value())
  found = refrain.find(frames, Options { threshold: 0.0, min_length: 8 }, (a, b) => {
    if (a - b).abs() <= 1 { level } else { -level }
  })

  expect found.excerpt() is not none
}

test "similarities may lie close together, far from zero" {
  (alike, unlike, threshold) = each((1.0, 1.0 - 1e-9, 1.0 - 2e-10), (1e9 + 1.0, 1e9, 1e9 + 0.8))
  found = refrain.find(
    "abcdeVWXYZabcde01234VWXYZ".bytes,
    Options { threshold, min_length: 4 },
    (a, b) => {
      if a == b { alike } else { unlike }
    },
  )

  expect found.sections.map(section => Int(section.span.end)) == [5, 10, 15, 20, 25]
}

test "a repeat that's exactly at a threshold of zero counts" {
  frames = "abcdefghij0123abcdefghij4567abXdefgYij".bytes
  options = Options { threshold: 0.0, min_length: 4 }
  expect refrain.find(frames, options, (a, b) => if a == b { 1.0 } else { -4.0 }).form()
    == "A B A C A"
}

test "no finite similarity or threshold causes a panic" (
  drawn: [F64; 5],
  seed: u16,
  min_length: ShortLength,
) {
  levels =
    drawn.map(level => if level.is_finite() { level } else { F64.max_value() }) + [-F64.max_value()]
  var rng = random.new(seed)
  frames = List.filled_by(40, _ => rng.below(6))
  options = Options { threshold: levels[rng.below(6)], min_length }
  found = refrain.find(frames, options, (a, b) => levels[(a - b).abs()])
  for section in found.sections {
    if section.alignment is some(alignment) { expect alignment.similarity.is_finite() }
  }
}

// The rules alone would let the package find nothing.
test "no exact repeat is left among the sections that are said not to come back" (
  seed: u16,
  min_length: ShortLength,
) {
  // No letter follows itself, so there are no holds.
  var rng = random.new(seed), frames: List<u8> = [0]
  letters = rng.between(3, 6)
  for at in 0..rng.below(80) {
    frames.push(u8((frames[at] + rng.between(1, letters - 1)) % letters))
  }

  expect_none_overlooked(frames, Options { threshold: 1.0, min_length })
}

test "nor is one left among held notes, at any limit on pace" (seed: u32, min_length: ShortLength) {
  var rng = random.new(seed), frames = List<u8>()
  parts = List.filled_by(3, _ => List.filled_by(rng.between(2, 12), _ => u8(rng.below(8))))
  for _ in 0..rng.between(2, 5) {
    chance_to_hold = rng.float()
    for note in parts[rng.below(3)] { frames.grow_by(1 + Int(rng.chance(chance_to_hold)), note) }
  }

  max_stretch = [1.0, 1.1, 1.5, 2.0][rng.below(4)]
  expect_none_overlooked(frames, Options { threshold: 1.0, min_length, max_stretch })
}

// Whether the passage is a piece of a silence of six frames or more, but for a click of one or two.
fn is_silence_and_click(frames: [u8], start: Size, length: Size) -> Bool {
  any at in max(start - 5, 0)..min(start + length, frames.size - 5) {
    frames[at..at + 6].all(note => note == frames[at])
      and frames[start..start + length].count(note => note != frames[at]) <= 2
  }
}

// A piece of a hold isn't expected to match, since holds only match whole. So do silences with
// clicks.
fn expect_none_overlooked(frames: [u8], options: Options) {
  length = options.min_length
  var first_seen = Map<List<u8>, Int>()
  for family in refrain.find(frames, options, same).families {
    if not family.repeats.is_empty() { continue }
    for start in family.representative.start..=family.representative.end - length {
      is_held = frames[max(start - 1, 0)..start] == [frames[start]]
        or frames.get(start + length) == frames[start]
      passage = frames[start..start + length]
      if is_held and passage.all(note => note == passage[0]) { continue }
      if is_silence_and_click(frames, start, length) { continue }
      expect start - first_seen.get_or_insert(passage, start) < length
    }
  }
}
