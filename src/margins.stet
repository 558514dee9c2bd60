// A family takes in all that its members share, so it may have margins: a lead-in or a tail that's
// too short to be a section. A return that lacks them isn't a repeat of the whole. So the family is
// trimmed to the core that does come back, if its neighbors can take the margins.
import ./alignment
import ./centers
import ./holds { Holds }
import ./layout { Layout, Piece }
import ./options { Options }
import ./paces
import ./repeats
import ./returns
import ./silences
import ./slivers
import ./span { Span, common, joined }
import ./table { NotFinite }

// A copy of the layout, in which one family is trimmed to a core.
type Trial {
  layout: Layout,
  family: Size,
  core: Span,
  // The other families that have lost frames, so that their members may no longer match.
  cut: List<Size> = [],
  holds: read Holds,
  options: Options,
}

// Trims the families from `first` on, wherever that gains one a member.
pub fn trim(
  edit layout: Layout,
  first: Size,
  holds: Holds,
  options: Options,
  compare: pure fn(Int, Int) -> F64 fails NotFinite,
) {
  claim layout.size == old layout.size

  var family = first
  while family < layout.centers.size {
    // Every core is measured against the first center, so that trims can't add up to a section.
    passage = layout.centers[family]
    var core = passage
    while best_trial(layout, family, passage, core, holds, options, compare) is some(trial) {
      (layout, core) = (trial.layout, trial.core)
    }

    family += 1
  }
}

// Tries the cores that come back, and prefers one whose returns leave no stray frames beside them.
// As in the search, a family comes before the later ones, so a return may lie in one of those.
fn best_trial(
  layout: Layout,
  family: Size,
  passage: Span,
  kept: Span,
  holds: Holds,
  options: Options,
  compare: pure fn(Int, Int) -> F64 fails NotFinite,
) -> Trial? {
  claim if succeeds and result is some(trial) { trial.layout.size == layout.size }

  regions = layout.regions(piece => piece.family is not some(other) or other > family)
  var cores = List<Span>(), places = List<Span>()
  var leads = returns.find(kept, regions, holds, options, compare)

  // A piece of a cycle at another speed can look like a return.
  if not leads.is_empty() {
    open = layout.regions(piece => piece.family is not some(other) or other >= family)
    all = paces.performances(kept, open, holds, options, compare)
    others = paces.at_other_speeds(kept, all, holds, options)
    leads.retain(
      lead => not lead.readings.any(each => others.any(other => other.has(each.span.middle())))
    )
  }

  // A trim for the piece of a cycle that a recording starts with could rule out one for later sets.
  if holds.has_rest_before_work() { leads.sort_by(each => each.region.start == 0) }
  for found in leads {
    readings = found.readings.filter(each => returns.is_core(each.core, passage, holds, options))
    places.extend(readings.map(each => each.span))

    // Noisy returns each give a slightly different core, and those would all fare alike.
    fresh = readings.filter(
      each => not cores.any(core => core.is_near(each.core, options.min_length / 8))
    )
    for reading in fresh { cores.push_unique(reading.core) }
  }

  // A member may lack the other margin, and have matched only because the whole was long enough.
  if cores.first() is some(best)
      and returns.part_in_all(kept, layout.members(family), options, compare)?.intersection(best)
        is some(core)
      and returns.is_core(core, passage, holds, options) {
    cores.push_unique(core)
  }

  var first: Trial? = none
  for core in cores {
    if not holds.is_steady(core) and silences.is_quiet(core, holds, options, compare) { continue }
    var trial = Trial { layout, family, core, holds, options }
    if not trial.take_returns(places, compare) { continue }
    trial.grow_neighbors(compare)
    if not trial.cut.all(other => trial.is_intact(other, compare)) { continue }
    trial.share_between_cycles(compare)
    strays = trial.absorb_slivers(layout, compare) else continue
    trial.restore_other_sets(layout, compare)
    if trial.splits_a_hold() { continue }
    if strays == 0 { return trial }
    if first is none { first = trial }
  }

  first
}

// Replaces the members with the core's repeats, if there are more of those. A later family is given
// up if that leaves it only one member.
fn Trial.take_returns(
  edit self,
  places: [Span],
  compare: pure fn(Int, Int) -> F64 fails NotFinite,
) -> Bool {
  claim @layout.size == old @layout.size

  regions = @layout.regions(piece => piece.family is not some(other) or other >= @family)
  found = @regathered(@family, @core, places, regions, compare) else return false
  taken = found + [@core]
  if taken.size <= @layout.members(@family).size { return false }

  // Going backward keeps the numbers of the families that are still to be visited.
  for other in reverse @rivals(@family, taken) {
    if @remainders(other, taken).size < 2 { @layout.remove_family(other) }
  }

  @cut_out(@family, @core, found)
  true
}

// Replaces a family's members, and cuts the new ones out of any other family's.
fn Trial.cut_out(edit self, family: Size, center: Span, found: [Span]) {
  claim @layout.size == old @layout.size

  taken = found + [center]
  for other in @rivals(family, taken) {
    remainders = @remainders(other, taken)
    kept = remainder_of(@layout.centers[other], taken, @options) else remainders[0]
    @layout.set_family(other, kept, remainders.filter(remainder => remainder != kept))
    @cut.push_unique(other)
  }

  @layout.set_family(family, center, found)
}

// The other families that have frames in any of the spans, in order.
fn Trial.rivals(self, family: Size, spans: [Span]) -> List<Size> {
  touched = @layout.pieces.filter(piece => spans.any(span => span.overlaps(piece.span)))
  Set.of(touched.filter_map(piece => piece.family)).filter(other => other != family).keys().sorted()
}

fn Trial.remainders(self, family: Size, taken: [Span]) -> List<Span> {
  @layout.members(family).filter_map(member => remainder_of(member, taken, @options))
}

// The longest part of a member that isn't taken, if that's enough for a section.
fn remainder_of(member: Span, taken: [Span], options: Options) -> Span? {
  member.without_all(taken)
    .filter(remainder => remainder.length() >= options.min_length)
    .max_by(remainder => remainder.length())
}

// One of a family's members, with the margin that's before or after it.
data Growth { family: Size, is_after: Bool, span: Span }

// Verses that end in the same lead-in may only match if they all take it at once. So each side of
// each neighboring family is grown as a whole, from its center if that's beside a margin.
fn Trial.grow_neighbors(edit self, compare: pure fn(Int, Int) -> F64 fails NotFinite) {
  claim @layout.size == old @layout.size

  var tried = Set<(Size, Bool)>()
  loop {
    Growth { family, is_after, span } = @growths()
        .filter(each => not tried.has((each.family, each.is_after)))
        .max_by(each => each.span.contains(@layout.centers[each.family]))
      else return

    tried.add((family, is_after))
    @grow(family, span, compare)
  }
}

// Regathers a family around a longer center, if it can be. It looks in the free frames first, but
// some of its members may lead into a later family that has taken the same lead-in.
fn Trial.grow(
  edit self,
  family: Size,
  center: Span,
  compare: pure fn(Int, Int) -> F64 fails NotFinite,
) {
  claim @layout.size == old @layout.size

  for can_cut in [false, true] {
    regions = @layout.regions(piece => {
      piece.family is not some(other) or other == family or (can_cut and other > @family)
    })

    found = @regathered(family, center, [], regions, compare) else continue
    taken = found + [center]
    if @rivals(family, taken)
        .all(other => @remainders(other, taken).size == @layout.members(other).size) {
      @cut_out(family, center, found)
    }

    return
  }
}

fn Trial.growths(self) -> List<Growth> {
  var growths = List<Growth>()
  for at, piece in @layout.pieces {
    family = piece.family else continue
    if family == @family { continue }
    for step in [-1, 1] {
      if @gap(at, step) is some(gap) {
        growths.push(Growth { family, is_after: step > 0, span: piece.span.hull(gap) })
      }
    }
  }

  growths
}

// Cycles each take half of the margins between them. One that has a half on both sides becomes the
// center, since it's the nearest to the first and the last.
fn Trial.share_between_cycles(edit self, compare: pure fn(Int, Int) -> F64 fails NotFinite) {
  claim @layout.size == old @layout.size

  cycles =
    List.filled_by(@layout.pieces.size, at => at).filter(at => @layout.pieces[at].family == @family)
  middle = cycles.find_where(at => [-1, 1].all(step => @gap(at, step) is not none)) else return
  members = cycles.map(at => {
    // An odd frame goes to the cycle that's further from the center.
    front = ((@gap(at, -1)?.length() else 0) + Int(at > cycles[middle])) / 2
    back = ((@gap(at, 1)?.length() else 0) + Int(at < cycles[middle])) / 2
    span = @layout.pieces[at].span
    Span { start: span.start - front, end: span.end + back }
  })

  center = members[middle]
  if @are_alike(center, members, compare) {
    @layout.set_family(@family, center, members.filter(each => each != center))
  }
}

// The sliver on one side of a piece, if a member of the trimmed family is beyond it.
fn Trial.gap(self, at: Int, step: Int) -> Span? {
  (next, beyond) = (try @layout.pieces.get(at + step), try @layout.pieces.get(at + 2 * step))
  if slivers.is_sliver(next, @options) and beyond.family == @family { next.span } else { none }
}

// Gives each sliver that the trial made to a neighbor, and returns how many stay apart. It's none
// if one of those has frames that were in a family, since that would only trade one fault for
// another.
fn Trial.absorb_slivers(
  edit self,
  before: Layout,
  compare: pure fn(Int, Int) -> F64 fails NotFinite,
) -> Int? {
  claim @layout.size == old @layout.size

  var strays = 0
  for at in reverse 0..@layout.pieces.size {
    piece = @layout.pieces[at]
    was = before.piece_at(piece.span.start)
    if not slivers.is_sliver(piece, @options) or piece == was { continue }
    if slivers.best_boundary(@layout, at, @options, compare) is some(boundary) {
      @layout.dissolve(at, boundary)
    } else if was.family is none and was.span.contains(piece.span) {
      strays += 1
    } else {
      return none
    }
  }

  strays
}

// Sharing the margins moves every cut. The sets that gained no cycle are cut as they were, if some
// member can then still stand for the family.
fn Trial.restore_other_sets(
  edit self,
  before: Layout,
  compare: pure fn(Int, Int) -> F64 fails NotFinite,
) {
  claim @layout.size == old @layout.size

  (earlier, trimmed) = (before.members(@family), @layout.members(@family))
  var members = List<Span>()
  for set in trimmed.chunks_by(member => @holds.bout_at(member.start)) {
    was = earlier.filter(member => @holds.bout_at(set[0].start).contains(member))
    members.extend(if was.size == set.size and joined(was) == joined(set) { was } else { set })
  }

  if members == trimmed { return }
  center = centers.first_of(members, @options, compare) else return
  @layout.set_family(@family, center, members.filter(member => member != center))
}

// The search gives a steady member all of its hold that's free, so a hold is never two sections. A
// trial can undo that, by cutting a member down to a piece of a hold or freeing the frames beside
// one.
fn Trial.splits_a_hold(self) -> Bool {
  any at in 1..@layout.pieces.size {
    (before, after) = (@layout.pieces[at - 1], @layout.pieces[at])
    @takes_part_of_hold(before, after) or @takes_part_of_hold(after, before)
  }
}

// Whether a steady member's hold goes on into a neighbor that's steady too, or that's free and so
// may be cut down until it is.
fn Trial.takes_part_of_hold(self, member: Piece, neighbor: Piece) -> Bool {
  if member.family is none { return false }
  hold = @holds.at(member.span.start)
  hold.contains(member.span)
    and hold.overlaps(neighbor.span)
    and (neighbor.family is none or hold.contains(neighbor.span))
}

// Finds a new center's repeats in the regions, around its family's members and some other places.
// Returns none if that would lose a member.
fn Trial.regathered(
  self,
  family: Size,
  center: Span,
  places: [Span],
  regions: [Span],
  compare: pure fn(Int, Int) -> F64 fails NotFinite,
) -> List<Span>? {
  members = @layout.members(family)
  windows = joined((members + places).map(span => @holds.around(span, @options.min_length)))
  var found = repeats.find(center, common(windows, regions), @holds, @options, compare)

  // A trail can miss a member that only just matches, so one that's lost is tried with its ends
  // moved as the center's were.
  was = @layout.piece_at(center.middle()).span
  for member in members {
    if member == was or found.any(span => member.has(span.middle())) { continue }
    (start, end) = (member.start + center.start - was.start, member.end + center.end - was.end)
    if start < 0 or end - start < @options.min_length { return none }
    moved = Span { start, end }
    is_open =
      regions.any(region => region.contains(moved)) and not found.any(span => span.overlaps(moved))
    if not is_open or not @are_alike(center, [moved], compare) { return none }
    found.push(moved)
  }

  found
}

fn Trial.is_intact(self, family: Size, compare: pure fn(Int, Int) -> F64 fails NotFinite) -> Bool {
  @are_alike(@layout.centers[family], @layout.members(family), compare)
}

fn Trial.are_alike(
  self,
  center: Span,
  members: [Span],
  compare: pure fn(Int, Int) -> F64 fails NotFinite,
) -> Bool {
  members.all(
    each => each == center or alignment.as_repeats(center, each, @options, compare) is not none
  )
}
