// What a rest is in the answer, and what happens beside one.
import refrain { Family, NotFinite, Options, Pair, Section, Structure }
import sim
import tasks
import ./model { same, span }
import ./recordings { analyzed, expect_form, usual }

const four_cycles = "abcdefgh ... abcdefgh .............. abcdefgh ..... abcdefgh"

test "cycles share a label whatever rests lie between them" {
  expect_form(four_cycles, "A - A - A - A")
  found = analyzed(four_cycles)
  expect found.excerpt() == span(0, 8)
  expect found.sections[4].alignment?.pairs.first() == Pair { first: 0, second: 33 }
}

test "a set is cut into its cycles, and a rest uses up no letter" {
  set = "abcdefgh abcdefgh abcdefgh"
  recording = ".... {set} ......... MNOPQR MNOPQR ... {set} ......"
  expect_form(recording, "- A A A - B B - A A A -")
  expect analyzed(recording).excerpt() == span(4, 12)
}

test "a brief dip doesn't break a cycle, but parts with a rest between them are never joined" {
  expect_form("abcd..efgh ..... abcd..efgh", "A - A")
  expect_form("abcd .. efgh ..... abcd .. efgh", "A - B - A - B", min_rest: 2)
  expect_form("abcdefgh . ijklmnop 0123 abcdefgh . ijklmnop", "A - B C A - B", min_rest: 1)
}

test "a bump doesn't end a rest" {
  expect_form("abcdefgh ....XY..... abcdefgh", "A - A")
  expect_form("abcdefgh .... XYZ ..... abcdefgh", "A - B - A")
  expect_form("...... abcd ...... abcd ......", "- A - A -", min_rest: 6)
}

test "there's no excerpt if nothing but rests comes back" {
  (recording, form) = each(
    ("abcdefgh .... ijklmnop", "A - B"),
    (".......... abcdefgh ..........", "- A -"),
    ("...", "-"),
    ("..", "A"),
    ("", ""),
  )

  expect_form(recording, form)
  expect analyzed(recording).excerpt() is none
}

test "a few frames between a repeat and a rest join the repeat if they can" {
  expect_form("abcdefghij .... abcdefghijX ....", "A - A -")
  expect_form("abcdefghij .... Xabcdefghij", "A - A")
  exact = Options { ..usual, threshold: 1.0 }
  expect_form("abcdefghij .... abcdefghij X ....", "A - A B -", exact)
  expect_form("abcdefghij .... X abcdefghij", "A - B A", exact)
}

test "a repeat doesn't reach across a rest, as it would past a flaw" {
  expect_form("abcdefghijklm ?opq0123 abcdefghijklm . opq", "A B A - C", min_rest: 1)
}

test "a steady stretch ends at a rest, and can come back after it" {
  expect_form("aaaaaa . aaaaaa", "A - A", min_rest: 1)
  expect analyzed("aaaaaa . aaaaaa", min_rest: 1).steady_labels == [0]
}

test "a chorus needs no lead-in after a rest" {
  expect_form(
    "abcdefxy MNOPQRST abcdefxy MNOPQRST 012345xy MNOPQRST ... MNOPQRST",
    "A B A B C B - B",
  )
}

// As a cosine does, this gives NaN for silence.
fn with_nan_for_dots(text: Str) -> Structure {
  refrain.find_with_rests(
    text.bytes,
    usual,
    (a, b) => if a == '.' or b == '.' { F64.nan() } else { same(a, b) },
    frame => frame == '.',
    min_rest: 3,
  )
}

test "a similarity that isn't finite for a rest doesn't fail the call" {
  expect with_nan_for_dots(four_cycles.replace(" ", "")) == analyzed(four_cycles)
}

test "a rest may be a million frames long" {
  found = with_nan_for_dots("abcdefgh...abcdefgh{".".repeat(1_000_000)}abcdefgh.....abcdefgh")
  expect found.form() == "A - A - A - A" and found.excerpt() == span(0, 8)
}

test "idle frames outside a rest are compared, and named by their places in the recording" {
  expect with_nan_for_dots("..........abcd..efgh.....abcd..efgh") fails NotFinite { earlier, later }
    and [14, 15, 29, 30].any(frame => frame == earlier or frame == later)
}

test "a min_rest of 0 panics" {
  sim.allow_panics(1)
  min_rest = each(0..1)
  expect tasks.isolated(
    () => refrain.find_with_rests("a".bytes, usual, same, _ => true, min_rest)
  ) fails
}

test "patterns that were written before there were rests still build" {
  Options { threshold: _, min_length: _, max_stretch: _ } = usual
  Structure { sections, families, steady_labels: _ } = refrain.find("...".bytes, usual, same)
  Section { span: whole, label, alignment: _ } = sections[0]
  Family { representative, repeats: _ } = families[label]
  expect whole == representative
}
