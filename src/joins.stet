// A flaw can cut a streak in two, and each side of it then becomes a family. Parts that only ever
// occur together are one section, so those are joined again.
import ./alignment
import ./holds { Holds }
import ./layout { Layout }
import ./options { Options }
import ./repeats
import ./span { Span }
import ./table { NotFinite }

// Each member of one family, as far as the end of the member of `next` that follows it.
data Join { next: Size, wholes: List<Span> }

pub fn join_all(
  edit layout: Layout,
  holds: Holds,
  options: Options,
  compare: pure fn(Int, Int) -> F64 fails NotFinite,
) {
  claim layout.size == old layout.size

  // A part that has grown may carry a flaw that it couldn't before, so this goes round again.
  loop {
    count = layout.centers.size
    for family in reverse 0..count { join_to_next(edit layout, family, holds, options, compare) }
    if layout.centers.size == count { return }
  }
}

fn join_to_next(
  edit layout: Layout,
  family: Size,
  holds: Holds,
  options: Options,
  compare: pure fn(Int, Int) -> F64 fails NotFinite,
) {
  claim layout.size == old layout.size

  Join { next, wholes } = join_of(layout, family) else return
  center = wholes.first_where(whole => whole.contains(layout.centers[family]))
    else panic("a family's center is one of its members")

  // An alignment alone would carry on through a difference that's long enough to be a section.
  others = wholes.filter(whole => whole != center)
  found = repeats.find(center, others, holds, options, compare)
  if others.all(whole => {
    found.any(span => span.has(whole.middle()))
      and alignment.as_repeats(center, whole, options, compare) is not none
  }) {
    layout.remove_family(max(family, next))
    layout.set_family(min(family, next), center, others)
  }
}

// There's a join if the same family comes next after each member, and nowhere else. Free frames may
// lie between them, but a rest may not.
fn join_of(layout: Layout, family: Size) -> Join? {
  members = layout.pieces.filter(piece => not piece.is_free())
  var wholes = List<Span>(), followers = List<Size>()
  for at, member in members {
    if member.family != family { continue }
    after = try members.get(at + 1)
    wholes.push(member.span.hull(after.span))
    followers.push_unique(try after.family)
  }

  [next] = followers else return none
  if layout.members(next).size == wholes.size { Join { next, wholes } } else { none }
}
