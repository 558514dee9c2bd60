// A rest is where the caller says that the recording is idle for long enough. The work between two
// rests, or between one and an end of the recording, is a bout.
import ./span { Span }

// Returns the rests in order. A bump that's too short to be a rest or a section doesn't end one.
pub fn find(
  size: Size,
  min_rest: Size,
  min_length: Size,
  is_idle: pure fn(Int) -> Bool,
) -> List<Span> {
  require min_rest >= 1, min_length >= 1

  var rests = List<Span>(), start = 0
  for frame in 0..size {
    if not is_idle(frame) {
      start = frame + 1
    } else if frame + 1 - start >= min_rest {
      run = Span { start, end: frame + 1 }
      if rests.last() is some(rest) and run.start - rest.end < min(min_rest, min_length) {
        rests[rests.size - 1] = rest.hull(run)
      } else {
        rests.push(run)
      }
    }
  }

  rests
}

// The idle frames that are in the bouts.
pub fn dips(bouts: [Span], is_idle: pure fn(Int) -> Bool) -> Set<Int> {
  var found = Set<Int>()
  for bout in bouts {
    for frame in bout.start..bout.end {
      if is_idle(frame) { found.add(frame) }
    }
  }

  found
}
