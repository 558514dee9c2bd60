import ./span { Span }

pub data Options {
  // How similar a repeat has to be, on the scale of the caller's similarity function.
  threshold: F64 where it.is_finite(),
  // The fewest frames that can count as a repeated section.
  min_length: Size where it >= 1,
  // How many times as long as the other either of two matching passages may be.
  max_stretch: F64 where 1.0 <= it <= 2.0 = 1.5,
}

pub fn Options.allows_pace(self, first: Span, second: Span) -> Bool {
  first.stretch_to(second) <= @max_stretch
}

// A looser likeness between passages that are shorter than this is too often chance.
pub fn Options.sure_length(self) -> Int { 3 * @min_length / 2 + 2 }
