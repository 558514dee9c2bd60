// Sets of cycles, with rests between them.
import random
import refrain { Options }
import ./recordings { analyzed, expect_form, usual }

const cycle = "abcdefghij"

fn cycles(count: Size) -> Text { List.filled(count, cycle).join(" ") }

fn labels(name: Str, count: Size) -> Text { List.filled(count, name).join(" ") }

test "a recording that stops in mid-cycle doesn't cut the sets into half cycles" {
  (first, second) = (each(2..=6), each(3..=6))
  expect_form(
    "{cycles(first)} ... {cycles(second)} abcde",
    "{labels("A", first)} - {labels("A", second)} B",
  )
}

test "each set is cut into its cycles, whichever exercises they're of" (seed: u32) {
  var rng = random.new(seed), sets = List<Text>(), forms = List<Text>()
  exercises = [cycle[..rng.between(4, 10)], "MNOPQRSTUV"[..rng.between(4, 10)]]
  for at in 0..rng.between(2, 5) {
    (exercise, count) = (if at == 0 { 0 } else { rng.below(2) }, rng.between(1, 6))
    sets.push(List.filled(count, exercises[exercise]).join(" "))
    forms.push(labels(["A", "B"][exercise], count))
  }

  expect_form(sets.join(" {".".repeat(rng.between(3, 20))} "), forms.join(" - "))
}
