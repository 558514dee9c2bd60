// Chooses the member that stands for a family.
import ./alignment
import ./options { Options }
import ./span { Span }
import ./table { NotFinite }

// How many of the other members are repeats of this one, and the sum of their similarities to it.
data Standing { span: Span, repeats: Int = 0, total: F64 = 0.0 }

// Returns the members with the most typical first. Ties keep their order.
pub fn ranked(
  members: [Span],
  options: Options,
  compare: pure fn(Int, Int) -> F64 fails NotFinite,
) -> List<Span> {
  claim if succeeds {
    every span in result { members.has(span) }
  }

  var standings = members.map(span => Standing { span })
  for later in 0..members.size {
    for earlier in 0..later {
      found = alignment.as_repeats(members[earlier], members[later], options, compare) else continue
      for at in [earlier, later] {
        standings[at].repeats += 1
        standings[at].total += found.similarity
      }
    }
  }

  standings.sorted_by(each => (-each.repeats, -each.total)).map(each => each.span)
}

// The first of the members that all of the others are repeats of.
pub fn first_of(
  members: [Span],
  options: Options,
  compare: pure fn(Int, Int) -> F64 fails NotFinite,
) -> Span? {
  members.first_where(center => members.all(member => {
    member == center or alignment.as_repeats(center, member, options, compare) is not none
  }))
}

// Goes by length alone. The member that's within `max_stretch` of the most others is first, and of
// those the one with the most room to spare.
pub fn by_pace(members: [Span], options: Options) -> List<Span> {
  keyed = members.map(center => {
    near = members.filter(member => options.allows_pace(center, member))
    (center, (-near.size, near.map(member => center.stretch_to(member)).max() else 1.0))
  })

  keyed.sorted_by(each => each.1).map(each => each.0)
}
