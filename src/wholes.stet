// A wrong note breaks the streaks, so the search may take a piece of a verse for all of it, or
// start the cycles at the note. Once the families are known, this tries moving each one's ends to
// other cuts nearby. It keeps a simpler layout, if its members are alike but for one wrong note
// each.
import ./alignment
import ./centers
import ./holds { Holds }
import ./layout { Layout }
import ./options { Options }
import ./reach { Edge, Side }
import ./repeats
import ./silences
import ./span { Span, joined }
import ./table { NotFinite }
import ./trail

// This many members are enough to outvote a wrong note, and looking at them all is slow.
const sample_size = 9

// A family that may be cut wrongly.
type Mending { layout: read Layout, members: List<Span>, holds: read Holds, options: Options }

// The passages that would replace its members. The center is one of them.
data Wholes { center: Span, all: List<Span> }

fn Wholes.repeats(self) -> List<Span> { @all.filter(whole => whole != @center) }

pub fn mend(
  edit layout: Layout,
  holds: Holds,
  options: Options,
  compare: pure fn(Int, Int) -> F64 fails NotFinite,
) {
  claim layout.size == old layout.size

  // No seed is used twice, so two families can't go on taking frames from each other.
  var family = 0, used = Set<Span>()
  while family < layout.centers.size {
    mending = Mending { layout, members: layout.members(family), holds, options }
    trials = mending.seeds(compare).filter(seed => not used.has(seed)).filter_map(seed => {
      (seed, try mending.recut(try mending.gathered(seed, compare), compare))
    })

    if trials.min_by(each => each.1.pieces.size) is some((seed, trial)) {
      // The new family is last, and the others have moved up past any that it replaced.
      family = max(family - (layout.centers.size - trial.centers.size), 0)
      layout = trial
      used.add(seed)
    } else {
      family += 1
    }
  }
}

// Starts from three members, since any one may have a wrong note just where it matters.
fn Mending.seeds(self, compare: pure fn(Int, Int) -> F64 fails NotFinite) -> List<Span> {
  var seeds = List<Span>()
  if not @members.any(member => @has_sudden_note(member, compare)) { return seeds }
  for at in [0, 1, @members.size - 1] {
    for passage in @passages_at(at) + [@with_shared_frames(@members[at], compare)] {
      if not seeds.has(passage) and @is_promising(passage, @members[at], compare) {
        seeds.push(passage)
      }
    }
  }

  if @earlier_cycle(compare) is some(cycle) { seeds.push_unique(cycle) }
  seeds
}

// Whether a note in or near the member is unlike the frames on both sides, as a wrong one would be.
// A smooth signal has none, and its seeds are many and slow to try.
fn Mending.has_sudden_note(
  self,
  member: Span,
  compare: pure fn(Int, Int) -> F64 fails NotFinite,
) -> Bool {
  bout = @holds.bout_at(member.start)
  @holds.pieces_of(@holds.around(member, member.length())).any(note => {
    [note.start, note.end].all(cut => {
      cut == bout.start or cut == bout.end or not trail.is_match(compare(cut - 1, cut), @options)
    })
  })
}

// If the members are cycles, their repetition may really be first seen before a wrong note. Returns
// the first cycle as it would then be cut.
fn Mending.earlier_cycle(self, compare: pure fn(Int, Int) -> F64 fails NotFinite) -> Span? {
  if not @are_in_a_row() { return none }
  (first, later) = (@members[0], @members[1..].first_items(2))
  room = min(first.start - @holds.bout_at(first.start).start, first.length() - 1)
  var shift = 0, wrong = Set<Span>()
  for back in 1..=room {
    frame = first.start - back
    if later.any(each => trail.is_match(compare(frame, each.start - back), @options)) {
      shift = back
    } else {
      wrong.add(@holds.at(frame))
      if wrong.size > 1 { break }
    }
  }

  if shift == 0 {
    none
  } else {
    Span { start: first.start - shift, end: later[0].start - shift }
  }
}

fn Mending.are_in_a_row(self) -> Bool {
  every at in 1..@members.size {
    @holds.are_in_a_row(@members[at - 1], @members[at], @options)
  }
}

// A member may take in up to two pieces on each side. Cycles may also all move, so that the first
// starts at an earlier cut, or the last ends at a later one.
fn Mending.passages_at(self, at: Int) -> List<Span> {
  (member, next) = (@members[at], @members[if at == 0 { 1 } else { at - 1 }])
  bout = @holds.bout_at(member.start)
  place = @layout.pieces.partition_point(piece => piece.span.end <= member.start)
  near = @layout.pieces[max(place - 2, 0)..min(place + 3, @layout.pieces.size)]
    .map(piece => piece.span)
    .filter(span => bout.contains(span))

  var passages = near
    .flat_map(first => near.map(last => first.hull(last)))
    .filter(passage => @members.filter(each => each.overlaps(passage)) == [member])

  if not bout.contains(next) { return passages }
  for period in [(next.start - member.start).abs(), (next.end - member.end).abs()] {
    for span in near {
      if at == 0 and 0 < member.start - span.start < period {
        passages.push(Span { start: span.start, end: span.start + period })
      } else if at == @members.size - 1 and 0 < span.end - member.end < period {
        passages.push(Span { start: span.end - period, end: span.end })
      }
    }
  }

  passages
}

// One performance with a wrong note near an end can stop a family short of frames that the others
// share. This takes in those that the member shares with at least two more, and with most.
fn Mending.with_shared_frames(
  self,
  member: Span,
  compare: pure fn(Int, Int) -> F64 fails NotFinite,
) -> Span {
  others = @members.filter(other => other != member).first_items(sample_size)
  beside = @layout.regions(piece => piece.family is none or piece.span == member)
  room = beside.first_where(region => region.contains(member)) else panic("the member is in one")
  var whole = member
  for side in Side.all {
    edge = Edge(member, side, room)
    edges = others.map(other => Edge(other, side, @holds.bout_at(other.start)))
    for at in 0..min(edge.room, @options.min_length - 1) {
      count = edges.count(other => {
        at < other.room
          and edge.frame(at) != other.frame(at)
          and trail.is_match(compare(edge.frame(at), other.frame(at)), @options)
      })

      if count < 2 or 2 * count < others.size { break }
      whole = whole.hull(edge.grown(at + 1))
    }
  }

  whole
}

// A quick test, that about half of the frames which a member would gain are beside the others too.
// A long hold would always pass, and is no sign of a wrong note.
fn Mending.is_promising(
  self,
  seed: Span,
  member: Span,
  compare: pure fn(Int, Int) -> F64 fails NotFinite,
) -> Bool {
  if seed.length() < @options.min_length or silences.is_quiet(seed, @holds, @options, compare) {
    return false
  }

  if seed == member {
    return @members.any(other => other.length() < member.length())
  }

  others = @members.filter(other => other != member).first_items(sample_size)
  seed.without(member).all(added => {
    if @holds.at(added.middle()).length() >= @options.min_length { return false }
    var matches = 0
    for other in others {
      offset = if added.start < member.start {
        other.start - member.start
      } else {
        other.end - member.end
      }

      bout = @holds.bout_at(other.start)
      for frame in max(added.start, bout.start - offset)..min(added.end, bout.end - offset) {
        matches += Int(trail.is_match(compare(frame, frame + offset), @options))
      }
    }

    2 * matches > others.size * (added.length() - @options.min_length)
  })
}

// The seed may have a wrong note itself, so its most typical performance becomes the center.
fn Mending.gathered(
  self,
  seed: Span,
  compare: pure fn(Int, Int) -> F64 fails NotFinite,
) -> Wholes? {
  sample = @members.first_items(sample_size)
  rough = @performances(seed, sample, compare)
  if 2 * rough.size <= sample.size { return none }
  center = centers.ranked(rough, @options, compare)[0]
  if rough.any(each => each != center and @notes_in(@wrong_frames(center, each, compare)) > 2) {
    return none
  }

  all = if center == seed and sample.size == @members.size {
    rough
  } else {
    @performances(center, @members, compare)
  }

  if all.size < @members.size { none } else { Wholes { center, all } }
}

// Finds a passage near some members, and returns it in order among its repeats. A trail scores a
// little better for leaving out a wrong first or last note than for taking it in, so those are
// put back.
fn Mending.performances(
  self,
  passage: Span,
  members: [Span],
  compare: pure fn(Int, Int) -> F64 fails NotFinite,
) -> List<Span> {
  windows = members.map(member => @holds.around(member, passage.length() + @options.min_length))
  regions = joined(windows + [passage])
  found = repeats.find(passage, regions, @holds, @options, compare)
  var all = (found + [passage]).sorted_by(span => span.start)
  for at in 0..all.size {
    (span, length) = (all[at], passage.length())
    if span.length() >= length { continue }
    region = regions.first_where(each => each.contains(span)) else panic("it was found in one")
    low = max(max(region.start, all.get(at - 1)?.end else 0), span.end - length)
    high = min(min(region.end, all.get(at + 1)?.start else region.end), span.start + length)
    for start in low..=high - length {
      whole = Span { start, end: start + length }
      if @is_even_repeat(passage, whole, compare) {
        all[at] = whole
        break
      }
    }
  }

  all
}

// Whether the two match frame for frame, but for a wrong note in each.
fn Mending.is_even_repeat(
  self,
  passage: Span,
  other: Span,
  compare: pure fn(Int, Int) -> F64 fails NotFinite,
) -> Bool {
  var wrong = Set<Span>()
  for i in 0..passage.length() {
    if trail.is_match(compare(passage.start + i, other.start + i), @options) { continue }
    wrong.add(@holds.at(other.start + i))
    if wrong.size > 2 { return false }
  }

  alignment.as_repeats(passage, other, @options, compare) is not none
}

// The frames of `other` that match none of their partners in the passage.
fn Mending.wrong_frames(
  self,
  passage: Span,
  other: Span,
  compare: pure fn(Int, Int) -> F64 fails NotFinite,
) -> List<Int> {
  found = alignment.best(passage, other, compare)
    else return List.filled_by(other.length(), at => other.start + at)
  found.pairs
    .chunks_by(pair => pair.second)
    .filter(
      pairs => not pairs.any(pair => trail.is_match(compare(pair.first, pair.second), @options))
    )
    .map(pairs => pairs[0].second)
}

// A held note counts once.
fn Mending.notes_in(self, frames: [Int]) -> Int {
  Set.of(frames.map(frame => @holds.at(frame))).size
}

// The layout with the wholes in place of the members, if that has fewer sections or more cycles.
fn Mending.recut(
  self,
  wholes: Wholes,
  compare: pure fn(Int, Int) -> F64 fails NotFinite,
) -> Layout? {
  claim if succeeds and result is some(trial) { trial.size == @layout.size }

  covered = joined(wholes.all)

  // Cycles that start earlier leave the end of the last one over.
  starts_earlier = @are_in_a_row() and wholes.all[0].start < @members[0].start
  kept = @members[..@members.size - Int(starts_earlier)]
  if not kept.all(member => covered.any(span => span.contains(member))) { return none }
  touched = @layout.pieces.filter(piece => covered.any(span => span.overlaps(piece.span)))
  var trial = copy @layout, most = 0

  // Going backward keeps the numbers of the families that are still to be visited.
  for family in reverse Set.of(touched.filter_map(piece => piece.family)).keys().sorted() {
    parts = @layout.members(family)
    left = parts.flat_map(part => part.without_all(covered))
    if left.is_empty() or parts == @members {
      // Two cycles in a row would always make fewer sections.
      if wholes.all.any(whole => parts.count(part => whole.contains(part)) > 1) { return none }
      most = max(most, parts.size)
      trial.remove_family(family)
    } else {
      center = try @center_of_remainders(parts, left, wholes, compare)
      trial.set_family(family, center, left.filter(each => each != center))
    }
  }

  trial.add_family(wholes.center, wholes.repeats())
  is_better = trial.pieces.size < @layout.pieces.size
    or wholes.all.size > most
    or (starts_earlier and @is_better_start(wholes, compare))
    or (wholes.all.size == @members.size and frames_in(wholes.all) > frames_in(@members))
  makes_cuts = touched.any(piece => not covered.any(span => span.contains(piece.span)))
  if is_better and @is_sure(wholes, makes_cuts, compare) { trial } else { none }
}

// A frame or two before the first cycle can match by chance. They count if they're the first of
// their bout, or if the last cycle lacked its end without them.
fn Mending.is_better_start(
  self,
  wholes: Wholes,
  compare: pure fn(Int, Int) -> F64 fails NotFinite,
) -> Bool {
  (first, last) = (wholes.all[0], @members[@members.size - 1])
  is_seen = wholes.all[1..].any(each => @shared_ends(first, each, compare).0)
  had_end = @members.any(each => each != last and @shared_ends(last, each, compare).1)
  is_seen and (first.start == @holds.bout_at(first.start).start or not had_end)
}

// Another family may give up some frames, if each of its members is still a section. It only does
// so for a run that's too long to be chance.
fn Mending.center_of_remainders(
  self,
  parts: [Span],
  left: [Span],
  wholes: Wholes,
  compare: pure fn(Int, Int) -> F64 fails NotFinite,
) -> Span? {
  if wholes.center.length() - @members[0].length() < @options.min_length - 1
      or parts.any(part => left.count(each => part.contains(each)) != 1)
      or left.any(
        each => each.length() < @options.min_length
          or silences.is_quiet(each, @holds, @options, compare)
      ) {
    return none
  }

  centers.first_of(left, @options, compare)
}

// Whether the wholes have at most one wrong note each, and at least one between them. Chance can do
// as much for short ones, so it takes three of those, and no cut that the search didn't make.
fn Mending.is_sure(
  self,
  wholes: Wholes,
  makes_cuts: Bool,
  compare: pure fn(Int, Int) -> F64 fails NotFinite,
) -> Bool {
  (center, others) = (wholes.center, wholes.repeats())
  is_short = center.length() < @options.sure_length()
  if is_short and (makes_cuts or others.size < 2) { return false }
  if makes_cuts {
    ends = others.map(other => @shared_ends(center, other, compare))
    if not ends.any(each => each.0) or not ends.any(each => each.1) { return false }
  }

  var has_wrong_note = false
  for other in others {
    (wrong, missing) =
      (@wrong_frames(center, other, compare), @wrong_frames(other, center, compare))
    if @notes_in(wrong) > 1 or @notes_in(missing) > 1 { return false }
    if wrong.is_empty() and missing.is_empty() { continue }
    if makes_cuts and other.length() != center.length() { return false }

    // If only part of a note is wrong, a smooth signal may just have been cut in the wrong place.
    if wrong.first() is some(frame)
        and wrong.size == @holds.at(frame).length()
        and not missing.is_empty() {
      has_wrong_note = true
    }
  }

  has_wrong_note
}

// Whether the first frames match, and whether the last do.
fn Mending.shared_ends(
  self,
  a: Span,
  b: Span,
  compare: pure fn(Int, Int) -> F64 fails NotFinite,
) -> (Bool, Bool) {
  (
    trail.is_match(compare(a.start, b.start), @options),
    trail.is_match(compare(a.end - 1, b.end - 1), @options),
  )
}

fn frames_in(spans: [Span]) -> Int { spans.sum(span => span.length()) }
