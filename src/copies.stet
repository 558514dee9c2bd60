// The search is greedy, so it can leave a piece free although another is an exact copy of it. Each
// such piece takes its copy's family, or makes one with it. No piece's frames change.
import ./centers
import ./holds { Holds }
import ./layout { Layout, Piece }
import ./options { Options }
import ./span { Span }
import ./table { NotFinite }
import ./trail

pub fn gather(
  edit layout: Layout,
  holds: Holds,
  options: Options,
  compare: pure fn(Int, Int) -> F64 fails NotFinite,
) {
  claim layout.size == old layout.size

  for span in layout.free_regions(options.min_length) {
    // An earlier piece may have made a family with this one.
    if layout.piece_at(span.start).family is not none { continue }
    copies = layout.pieces.filter(
      piece => not piece.is_rest and are_copies(span, piece.span, holds, options, compare)
    )
    for piece in copies.sorted_by(each => each.family is none) {
      // Where the order of two frames matters, a copy of a member may not be a repeat of the rest.
      members = members_with(piece, layout) + [span]
      center = centers.first_of(members, options, compare) else continue
      repeats = members.filter(member => member != center)
      match piece.family {
        some(family) => layout.set_family(family, center, repeats)
        none => layout.add_family(center, repeats)
      }

      break
    }
  }
}

// The members of a piece's family, with the center first. A free piece is alone.
fn members_with(piece: Piece, layout: Layout) -> List<Span> {
  family = piece.family else return [piece.span]
  layout.members(family).sorted_by(member => member != layout.centers[family])
}

// A piece of a steady stretch is a copy of nothing.
fn are_copies(
  a: Span,
  b: Span,
  holds: Holds,
  options: Options,
  compare: pure fn(Int, Int) -> F64 fails NotFinite,
) -> Bool {
  if a == b or a.length() != b.length() { return false }
  if [a, b].any(span => holds.is_steady(span) and holds.widened(span) != span) { return false }
  trail.is_copy(a, b, options, compare) and not holds.carries_on(a, b, options.threshold, compare)
}
