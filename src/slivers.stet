// A repeat's ends are seldom exact, which leaves slivers: free pieces too short to be sections.
// Each one goes to a neighbor, so that it doesn't clutter the form.
import ./alignment
import ./centers
import ./holds { Holds }
import ./layout { Layout, Piece }
import ./options { Options }
import ./silences
import ./span { Span }
import ./table { NotFinite }

pub fn is_sliver(piece: Piece, options: Options) -> Bool {
  piece.is_free() and piece.span.length() < options.min_length
}

// A sliver stays where taking it in would put a neighbor's family outside the options.
pub fn absorb(
  edit layout: Layout,
  holds: Holds,
  options: Options,
  compare: pure fn(Int, Int) -> F64 fails NotFinite,
) {
  claim layout.size == old layout.size

  absorb_each(edit layout, holds, options, compare)

  // A center that's at the very limit on pace, or has taken in a sliver, leaves no room where
  // another member would. In a tie, the new one is a member that won't have to take in a sliver
  // itself.
  var is_moved = false
  for family in families_beside_slivers(layout, options) {
    settled_first =
      layout.members(family).sorted_by(each => is_beside_sliver(layout, each, options))
    members = centers.by_pace(settled_first, options)
    center = centers.first_of(members, options, compare) else panic("its own center will do")
    if center == layout.centers[family] { continue }
    layout.set_family(family, center, members.filter(member => member != center))
    is_moved = true
  }

  if is_moved { absorb_each(edit layout, holds, options, compare) }
}

fn is_beside_sliver(layout: Layout, span: Span, options: Options) -> Bool {
  layout.pieces.any(
    piece => is_sliver(piece, options)
      and (piece.span.end == span.start or piece.span.start == span.end)
  )
}

fn families_beside_slivers(layout: Layout, options: Options) -> List<Size> {
  var families = List<Size>()
  for at, piece in layout.pieces {
    if not is_sliver(piece, options) { continue }
    for next in [at - 1, at + 1] {
      if layout.pieces.get(next)?.family is some(family) { families.push_unique(family) }
    }
  }

  families
}

fn absorb_each(
  edit layout: Layout,
  holds: Holds,
  options: Options,
  compare: pure fn(Int, Int) -> F64 fails NotFinite,
) {
  claim layout.size == old layout.size

  // Going backward keeps the positions of the pieces that are still to be visited.
  for at in reverse 0..layout.pieces.size {
    if not is_sliver(layout.pieces[at], options) { continue }
    boundary = best_boundary(layout, at, options, compare) else continue
    if not breaks_a_silence(layout, at, boundary, holds, options, compare) {
      layout.dissolve(at, boundary)
    }
  }
}

// A silence that took in a click and the frames beyond it could become the excerpt.
fn breaks_a_silence(
  layout: Layout,
  at: Int,
  boundary: Size,
  holds: Holds,
  options: Options,
  compare: pure fn(Int, Int) -> F64 fails NotFinite,
) -> Bool {
  [at - 1, at + 1].filter(next => layout.can_grow(next)).any(next => {
    was = layout.pieces[next].span
    grown = Span { start: min(was.start, boundary), end: max(was.end, boundary) }
    holds.is_mostly_steady(was, options, compare)
      and silences.is_broken(grown, holds, options, compare)
  })
}

// Where the sliver's neighbors should meet. It's only shared if neither can take all of it.
pub fn best_boundary(
  layout: Layout,
  at: Int,
  options: Options,
  compare: pure fn(Int, Int) -> F64 fails NotFinite,
) -> Int? {
  sliver = layout.pieces[at].span
  has_before = layout.can_grow(at - 1)
  has_after = layout.can_grow(at + 1)
  var choices = List<(Int, F64)>()
  for (boundary, is_possible) in [(sliver.end, has_before), (sliver.start, has_after)] {
    if is_possible and worst_fit(layout, at, boundary, options, compare) is some(fit) {
      choices.push((boundary, fit))
    }
  }

  if choices.max_by(choice => choice.1) is some(choice) { return choice.0 }
  if not has_before or not has_after { return none }
  middle = sliver.start + sliver.length() / 2
  worst_fit(layout, at, middle, options, compare).map(_ => middle)
}

// Tries a boundary on a copy. Returns the lowest similarity that it would change, or none if some
// member would no longer be a repeat of its center.
fn worst_fit(
  layout: Layout,
  at: Int,
  boundary: Int,
  options: Options,
  compare: pure fn(Int, Int) -> F64 fails NotFinite,
) -> F64? {
  sliver = layout.pieces[at].span
  var trial = copy layout, worst = F64.infinity()
  trial.dissolve(at, boundary)
  for piece in trial.pieces {
    family = piece.family else continue
    center = trial.centers[family]
    if piece.span != center and (piece.span.overlaps(sliver) or center.overlaps(sliver)) {
      found = try alignment.as_repeats(center, piece.span, options, compare)
      worst = min(worst, found.similarity)
    }
  }

  worst
}
