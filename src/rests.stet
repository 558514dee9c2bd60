// A rest is where the caller says that the recording is idle for long enough. The work between two
// rests, or between one and an end of the recording, is a bout.
import ./span { Span }

// Returns the rests in order. A bump that's too short to be a rest or a section doesn't end one.
pub fn find(idle: [Bool], min_rest: Size, min_length: Size) -> List<Span> {
  require min_rest >= 1, min_length >= 1

  claim are_rests(result, idle, min_rest, min_length)

  var rests = List<Span>(), start = 0
  for frame, is_idle in idle {
    invariant 0 <= start <= frame and is_idle_from(idle, start, frame - start)
    invariant start == 0 or not idle[start - 1]
    invariant every rest in rests { rest.start <= start and rest.end <= frame }

    // Whatever has been found so far is a true rest, even if it grows later.
    invariant every rest in rests { is_resting(rest, idle, min_rest, min_length) }

    if not is_idle {
      start = frame + 1
    } else if frame + 1 - start >= min_rest {
      run = Span { start, end: frame + 1 }
      if rests.last() is some(rest) and run.start - rest.end < min(min_rest, min_length) {
        rests[rests.size - 1] = rest.hull(run)
      } else {
        rests.push(run)
      }
    }
  }

  rests
}

// The spans are in order, and are exactly the rests. Any `min_rest` idle frames in a row are in
// one.
pub spec fn are_rests(rests: [Span], idle: [Bool], min_rest: Int, min_length: Int) -> Bool {
  are_apart(rests, min_rest, min_length)
    and (every rest in rests { is_resting(rest, idle, min_rest, min_length) })
    and every from in 0..idle.size - min_rest + 1 {
      if is_idle_from(idle, from, min_rest) {
        any rest in rests { rest.start <= from and from + min_rest <= rest.end }
      }
    }
}

pub proof fn each_starts_idle(rests: [Span], idle: [Bool], min_rest: Int, min_length: Int) {
  require min_rest >= 1, are_rests(rests, idle, min_rest, min_length)

  claim every rest in rests { rest.start < idle.size and idle[rest.start] }
}

// What lies between two rests is too long for a bump.
spec fn are_apart(rests: [Span], min_rest: Int, min_length: Int) -> Bool {
  every i in 1..rests.size {
    rests[i].start - rests[i - 1].end >= min_rest or rests[i].start - rests[i - 1].end >= min_length
  }
}

// The span starts and ends with enough idle frames for a rest. Within it, each such run but the
// last is followed by another, after no more than a bump.
spec fn is_resting(span: Span, idle: [Bool], min_rest: Int, min_length: Int) -> Bool {
  span.start + min_rest <= span.end
    and is_idle_from(idle, span.start, min_rest)
    and is_idle_from(idle, span.end - min_rest, min_rest)
    and every end in span.start + min_rest..span.end {
      if is_idle_from(idle, end - min_rest, min_rest) and not idle[end] {
        any next in end..span.end - min_rest + 1 {
          next - end < min_rest and next - end < min_length and is_idle_from(idle, next, min_rest)
        }
      }
    }
}

spec fn is_idle_from(idle: [Bool], start: Int, count: Int) -> Bool {
  0 <= start and start + count <= idle.size and every at in start..start + count { idle[at] }
}
