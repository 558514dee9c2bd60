// Runs long sequences through the built package: a song, many cycles, one passage played twice, and
// a song whose verses and bridges share a lead-in.
import random
import refrain { Options }

const size = 12_000

fn lengths_and_labels(frames: [Int]) -> List<(Int, Int)> {
  options = Options { threshold: 0.8, min_length: 20 }
  found = refrain.find(frames, options, (a, b) => if a == b { 1.0 } else { 0.0 })
  found.sections.map(section => (Int(section.span.length()), Int(section.label)))
}

// Plays parts of equal length in the order given, and checks that the same order comes back.
fn is_recovered(form: [Int]) -> Bool {
  length = size / form.size
  frames = form.flat_map(label => List.filled_by(length, i => label * length + i))
  lengths_and_labels(frames) == form.map(label => (length, label))
}

// The chorus is part 0, and comes after every other part. The song opens with it twice.
fn keeps_chorus_without_lead_in() -> Bool {
  var rng = random.new(2)
  form = [0] + List.filled_by(199, i => if i % 2 == 0 {
    0
  } else if i < 6 {
    1 + i / 2
  } else {
    rng.between(1, 3)
  })

  length = size / form.size
  frames = form.flat_map(label => List.filled_by(length, i => {
    if label > 0 and i >= length - 19 { -i } else { label * length + i }
  }))

  lengths_and_labels(frames) == form.map(label => (length, label))
}

fn main() -> u8 {
  var rng = random.new(1)
  song = List.filled_by(200, i => if i < 8 { i } else { rng.below(8) })
  for form in [song, List.filled(120, 0), List.filled(2, 0)] {
    if not is_recovered(form) {
      Log.line("the form with {form.size} sections wasn't recovered")
      return 1
    }
  }

  if not keeps_chorus_without_lead_in() {
    Log.line("the song with a shared lead-in wasn't recovered")
    return 1
  }

  0
}
