// A rest is where the caller says that the recording is idle for long enough. The work between two
// rests, or between one and an end of the recording, is a bout.
import ./span { Span }

// Returns the rests in order. A bump that's too short to be a rest or a section doesn't end one.
pub fn find(idle: [Bool], min_rest: Size, min_length: Size) -> List<Span> {
  require min_rest >= 1, min_length >= 1

  var rests = List<Span>(), start = 0
  for frame, is_idle in idle {
    if not is_idle {
      start = frame + 1
    } else if frame + 1 - start >= min_rest {
      run = Span { start, end: frame + 1 }
      if rests.last() is some(rest) and run.start - rest.end < min(min_rest, min_length) {
        rests[rests.size - 1] = rest.hull(run)
      } else {
        rests.push(run)
      }
    }
  }

  rests
}
