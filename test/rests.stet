// Runs long recordings with rests through the built package. A rest should cost next to nothing.
import refrain { Options, Structure }
import tasks

const cycle_length = 50
const idle = -1

fn analyzed(frames: [Int]) -> Structure {
  refrain.find_with_rests(
    frames,
    Options { threshold: 0.8, min_length: 20 },
    (a, b) => if a == idle or b == idle { F64.nan() } else { F64(Int(a == b)) },
    frame => frame == idle,
    min_rest: 5,
  )
}

// The recording starts halfway through a cycle.
fn recording(sets: Size, cycles: Size, rest: Size) -> List<Int> {
  var frames = List.filled_by(cycle_length / 2, at => cycle_length / 2 + at)
  for _ in 0..sets {
    frames.append(List.filled_by(cycles * cycle_length, at => at % cycle_length))
    frames.grow_by(rest, idle)
  }

  frames
}

fn main() -> u8 {
  // Each has about 12,000 frames of work, or 8 million of rest.
  for (sets, cycles, rest) in [(2, 120, 5), (24, 10, 100), (120, 2, 5), (4, 3, 2_000_000)] {
    frames = recording(sets, cycles, rest)

    // As in memory.stet. That leaves room for a byte for each frame of the long rests.
    limits = tasks.Limits { memory: 12 << 20 }
    form = tasks.isolated(limits: limits, () => analyzed(frames).form())
    if form != "A{"{" B".repeat(cycles)} -".repeat(sets)}" {
      Log.line("{sets} sets of {cycles} cycles came out as {form}")
      return 1
    }
  }

  0
}
