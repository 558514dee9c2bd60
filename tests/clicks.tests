// Silences with clicks in them, or a fade before them.
import refrain { Options }
import ./model { span }
import ./recordings { analyzed, expect_form }

const tunes = "MNOPQRSTUV 01234 MNOPQRSTUV"

fn silence(length: Size) -> Text { "a".repeat(length) }

test "two clicks don't cut a silence into repeats of itself" {
  recording = "{silence(10)}X{silence(30)}X{silence(100)} {tunes}"
  expect_form(recording, "A B C B")
  expect analyzed(recording).excerpt() == span(142, 152)
}

test "a click may still end a steady stretch" {
  expect analyzed("aaaaaaaaXaaaaaaaa").form() == "A A"
}

test "a fade doesn't make the silence after it repeat" {
  frames = [30, 19, 12, 9, 6, 3, 3, 2, 1, 1, 1, 0, -1, -1, 0, 0, 1, 1, 1, 1, 1, 0, 0, 0, 0, 0, 0]
  options = Options { threshold: -3.0, min_length: 4 }
  found = refrain.find(frames, options, (a, b) => -F64((a - b).abs()))
  expect found.form() == "A" and found.excerpt() is none
}
