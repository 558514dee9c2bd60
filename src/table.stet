// The table that compares every frame with every other. It's never stored, since it would grow with
// the square of the sequence. The other modules read it through a closure named `compare`, which
// takes two positions in either order.

// The similarity function returned NaN or an infinity for the frames at these positions.
pub data NotFinite { earlier: Int, later: Int }

NotFinite is Shown {
  fn text(self) -> Text {
    "the similarity of frames {@earlier} and {@later} isn't a finite number"
  }
}

// The earlier frame always goes first, which makes the table symmetric even if `similarity` isn't.
pub fn cell<T: Any>(frames: [T], row: Int, column: Int, similarity: pure fn(T, T) -> F64) -> F64
    fails NotFinite {
  claim if succeeds { result.is_finite() }
  claim if succeeds {
    identical(result, similarity(frames[min(row, column)], frames[max(row, column)]))
  }

  claim if fails NotFinite { earlier, later } {
    earlier == min(row, column)
      and later == max(row, column)
      and not similarity(frames[earlier], frames[later]).is_finite()
  }

  (earlier, later) = (min(row, column), max(row, column))
  value = similarity(frames[earlier], frames[later])
  if not value.is_finite() { fail NotFinite { earlier, later } }
  value
}
