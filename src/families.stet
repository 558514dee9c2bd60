// Reconciles the streaks into families. The best supported passage goes first, and takes all of its
// repeats, so later ones only compete for the frames that are left.
part sets

import ./alignment
import ./centers
import ./flaws
import ./holds { Holds }
import ./joins
import ./layout { Layout }
import ./margins
import ./options { Options }
import ./paces
import ./repeats
import ./returns { Reading }
import ./silences
import ./span { Span, common }
import ./streaks { Pace, Passages }
import ./table { NotFinite }
import ./trail
import ./wholes

// What one family is chosen from. `idle` says of each frame whether it's idle.
type Search { free: List<Span>, holds: read Holds, idle: [Bool], options: Options }

// `other_speeds` has cycles that would be repeats too, but for `max_stretch`.
data Proposal { center: Span, repeats: List<Span>, other_speeds: List<Span> = [] }

fn Proposal.members(self) -> List<Span> { (@repeats + [@center]).sorted_by(span => span.start) }

fn Proposal.at_all_speeds(self) -> Proposal {
  Proposal { center: @center, repeats: @repeats + @other_speeds }
}

// Where a round's passages come from.
type Source = streaks(Pace) | flaws

// Cuts the families out of a new layout.
pub fn find(
  edit layout: Layout,
  holds: Holds,
  idle: [Bool],
  options: Options,
  compare: pure fn(Int, Int) -> F64 fails NotFinite,
) {
  claim layout.size == old layout.size

  var search = Search { free: layout.free_regions(options.min_length), holds, idle, options }

  // A strong streak can hide a weak one beside it, so what's left free is searched again.
  var source = Source.streaks(:varied)
  loop {
    count = layout.centers.size
    found = match source {
      :streaks(pace) => streaks.passages(search.free, pace, holds, options, compare)
      :flaws => Passages { all: flaws.hidden_passages(search.free, holds, options, compare) }
    }

    search.add_families(edit layout, found, compare)
    if layout.centers.size > count {
      margins.trim(edit layout, count, holds, options, compare)
      (search.free, source) = (layout.free_regions(options.min_length), :streaks(:varied))
    } else if source is :streaks(:varied) and not found.all.is_empty() {
      // A streak that bends too far to be a repeat can still hide an even one.
      source = :streaks(:even)
    } else if source is :streaks(_) {
      source = :flaws
    } else {
      joins.join_all(edit layout, holds, options, compare)
      flaws.reach_past(edit layout, holds, options, compare)
      wholes.mend(edit layout, holds, options, compare)
      return
    }
  }
}

// Makes a family of each passage that still has repeats among the free frames.
fn Search.add_families(
  edit self,
  edit layout: Layout,
  found: Passages,
  compare: pure fn(Int, Int) -> F64 fails NotFinite,
) {
  claim layout.size == old layout.size

  var tried = Set<Span>(), put_off = List<Span>()
  for passage in found.all {
    while @seeds_in(passage, compare).first_where(each => not tried.has(each)) is some(seed) {
      tried.add(seed)
      proposal = @family_of(seed, found, compare) else continue

      // A silence may make up its length with a note beside it, but not one that a tune needs.
      if silences.is_quiet(proposal.center, @holds, @options, compare)
          and proposal.members()
            .any(each => silences.cuts_a_sound(each, @holds, @options, compare)) {
        put_off.push(seed)
      } else {
        @add(edit layout, proposal, compare)
      }
    }
  }

  for seed in put_off {
    if not @free.any(region => region.contains(seed)) { continue }
    @add(edit layout, @family_of(seed, found, compare) else continue, compare)
  }
}

fn Search.family_of(
  self,
  seed: Span,
  found: Passages,
  compare: pure fn(Int, Int) -> F64 fails NotFinite,
) -> Proposal? {
  whole = @at_first_speed(seed, found, compare)
    else @recentered(@shifted(@propose(seed, compare), found.all, compare), compare)
  if whole.repeats.is_empty() { return none }
  if @holds.has_rest_before_work() {
    @cut_by_rests(whole, found, compare)
  } else {
    @narrowed(whole, found.all, compare)
  }
}

// A streak can't follow a change to over twice the pace, so the later cycles' streak starts at some
// point in the last of the earlier ones. Those go first, since they show where a cycle begins.
fn Search.at_first_speed(
  self,
  seed: Span,
  found: Passages,
  compare: pure fn(Int, Int) -> F64 fails NotFinite,
) -> Proposal? {
  if not found.periods.has(seed) { return none }
  period = try found.periods.first_where(each => each.end <= seed.start and @is_seed(each, compare))
  first = @recentered(@propose(period, compare), compare)
  if first.other_speeds.is_empty() { return none }
  if first.at_all_speeds().members().any(each => each.has(seed.end)) { first } else { none }
}

// The cycles at another speed come next, so that they're cut at the same point.
fn Search.add(
  edit self,
  edit layout: Layout,
  take proposal: Proposal,
  compare: pure fn(Int, Int) -> F64 fails NotFinite,
) {
  claim layout.size == old layout.size

  while not proposal.repeats.is_empty() {
    layout.add_family(proposal.center, proposal.repeats)
    @free = layout.free_regions(@options.min_length)
    if proposal.other_speeds.is_empty() { return }
    proposal = @gathered_by_pace(proposal.other_speeds, compare)
  }
}

// The free parts of a passage that are long enough to be sections. A piece of a silence stands for
// the whole of it.
fn Search.seeds_in(
  self,
  passage: Span,
  compare: pure fn(Int, Int) -> F64 fails NotFinite,
) -> List<Span> {
  var seeds = List<Span>()
  for region in @free {
    part = passage.intersection(region) else continue
    if part.length() < @options.min_length { continue }
    for seed in silences.seeds_for(part, @holds, @options, compare) {
      free = seed.intersection(region) else continue
      if free.length() >= @options.min_length { seeds.push_unique(free) }
    }
  }

  seeds
}

// Whether the span is free, could be a section, and isn't a piece of a silence.
fn Search.is_seed(self, span: Span, compare: pure fn(Int, Int) -> F64 fails NotFinite) -> Bool {
  @seeds_in(span, compare).first() == span
}

fn Search.apart_from(self, spans: [Span]) -> Search {
  Search { ..self, free: @free.flat_map(region => region.without_all(spans)) }
}

fn Search.propose(
  self,
  center: Span,
  compare: pure fn(Int, Int) -> F64 fails NotFinite,
) -> Proposal {
  Proposal { center, repeats: repeats.find(center, @free, @holds, @options, compare) }
}

// A flaw early in the first of some cycles hides where they start. Cutting them before it is better
// if that makes room for one more, unless they'd then be divided, as they often are after chance.
fn Search.shifted(
  self,
  take proposal: Proposal,
  passages: [Span],
  compare: pure fn(Int, Int) -> F64 fails NotFinite,
) -> Proposal {
  center = proposal.center
  next = proposal.repeats.first_where(span => span.start == center.end) else return proposal
  region = @free.first_where(each => each.contains(center)) else panic("a center's frames are free")
  earlier =
    flaws.earlier_cycle(center, next, region, @holds, @options, compare) else return proposal

  // A piece of a hold isn't a cycle.
  if not @is_seed(earlier, compare) { return proposal }
  other = @propose(earlier, compare)
  if other.repeats.size > proposal.repeats.size and @narrowed(other, passages, compare) == other {
    other
  } else {
    proposal
  }
}

// A verse and the refrain after it make one streak. They're told apart only because one of them
// also comes back alone, so such a part goes first, and what remains is left for a later family.
fn Search.narrowed(
  self,
  take proposal: Proposal,
  passages: [Span],
  compare: pure fn(Int, Int) -> F64 fails NotFinite,
) -> Proposal {
  var tried = List<Span>(), is_narrowed = false
  for passage in passages {
    inside = passage.intersection(proposal.center) else continue
    part = @seeds_in(inside, compare).first() else continue
    if not divides(part, proposal.center, @options.min_length) { continue }
    if tried.any(other => other.is_near(part, @options.min_length / 2)) { continue }
    narrower = @apart_from(proposal.other_speeds).propose(part, compare)
    if @is_commoner(narrower, proposal, compare) {
      (proposal, is_narrowed) = (narrower, true)
    } else if narrower.outside(proposal).is_empty() {
      // A part that also occurs elsewhere rules out nothing, since it may be commoner without its
      // lead-in.
      tried.push(part)
    }
  }

  if is_narrowed { @recentered(proposal, compare) } else { proposal }
}

// The repeats that aren't in any of another proposal's members.
fn Proposal.outside(self, other: Proposal) -> List<Span> {
  members = other.members()
  @repeats.filter(span => not members.any(member => member.has(span.middle())))
}

// Whether taking the part out of the whole leaves enough for another section.
fn divides(part: Span, whole: Span, min_length: Int) -> Bool {
  whole.contains(part) and whole.without(part).any(left => left.length() >= min_length)
}

// It takes a quarter more occurrences, so that a recording that stops partway through one cycle
// doesn't split all of its other cycles in two.
fn Search.is_commoner(
  self,
  part: Proposal,
  whole: Proposal,
  compare: pure fn(Int, Int) -> F64 fails NotFinite,
) -> Bool {
  is_quarter_more(part.repeats.size + 1, whole) and not @is_explained(part, whole, compare)
}

fn is_quarter_more(count: Int, whole: Proposal) -> Bool {
  4 * count >= 5 * (whole.repeats.size + 1)
}

// Whether the part is only commoner because of varied returns of the whole that lack its margins.
// Dividing the whole would then cut it at their flaws.
fn Search.is_explained(
  self,
  part: Proposal,
  whole: Proposal,
  compare: pure fn(Int, Int) -> F64 fails NotFinite,
) -> Bool {
  members = whole.members()
  extras = part.outside(whole)
  if is_quarter_more(part.repeats.size + 1 - extras.size, whole) { return false }
  extras.all(extra => {
    window = @holds.around(extra, whole.center.length())
    regions = common([window], @free).flat_map(region => region.without_all(members))
    returns.find(whole.center, regions, @holds, @options, compare).any(found => {
      reading =
        found.readings.first_where(each => found.region.contains(each.span)) else return false
      reading.span.has(extra.middle()) and @matches_outside(reading, part.center, compare)
    })
  })
}

// A long part can carry an unrelated remainder over the threshold, so that needs few flaws itself.
fn Search.matches_outside(
  self,
  reading: Reading,
  part: Span,
  compare: pure fn(Int, Int) -> F64 fails NotFinite,
) -> Bool {
  found = alignment.best(reading.core, reading.span, compare) else return false
  outside = found.pairs.filter(pair => not part.has(pair.first))
  flaws = outside.count(pair => not trail.is_match(compare(pair.first, pair.second), @options))
  2 * flaws <= min(outside.size, @options.min_length - 1)
}

// The first passage found may be an odd one, such as the slowest cycle. A more typical member can
// reach repeats that it couldn't.
fn Search.recentered(
  self,
  take proposal: Proposal,
  compare: pure fn(Int, Int) -> F64 fails NotFinite,
) -> Proposal {
  loop {
    // This comes first, since a member that `max_stretch` has cut short could pass for typical.
    if @at_middle_pace(proposal, compare) is some(paced) { proposal = paced }
    typical = centers.ranked(proposal.repeats, @options, compare).first() else return proposal
    other = @apart_from(proposal.other_speeds).propose(typical, compare)
    if other.repeats.size <= proposal.repeats.size { return proposal }
    proposal = Proposal { ..other, other_speeds: proposal.other_speeds }
  }
}

// Where some performances are too slow or too quick for the center, one at a pace between them may
// be able to stand for those too.
fn Search.at_middle_pace(
  self,
  proposal: Proposal,
  compare: pure fn(Int, Int) -> F64 fails NotFinite,
) -> Proposal? {
  is_short = 2 * proposal.center.length() < @options.sure_length() + @options.min_length
  if proposal.repeats.is_empty() or (is_short and @two_in_a_row(proposal.members()) is none) {
    return none
  }

  rough = paces.performances(proposal.center, @free, @holds, @options, compare)
  missed = rough.filter(each => not @options.allows_pace(each, proposal.center))
  if missed.is_empty() { return none }

  // Their ends are surer when they're found from the middle.
  middle = centers.by_pace(rough, @options)[0]
  all = paces.performances(middle, @free, @holds, @options, compare)

  // A short passage is often found at another pace by chance, but not four times in a row.
  is_set = all.size >= 4
    and every at in 1..all.size { @holds.have_no_work_between(all[at - 1], all[at]) }
  if not is_set and centers.by_pace(all, @options)[0].length() < @options.sure_length() {
    return none
  }

  // Chance can lead from one passage to another that only overlaps it.
  start = proposal.center.start
  if not all.any(each => (each.start - start).abs() <= @options.min_length / 4) { return none }
  paced = @gathered_by_pace(all, compare)
  taken = paced.at_all_speeds().members()
  is_gained = missed.all(span => taken.any(each => each.has(span.middle())))
  if is_gained and not paced.repeats.is_empty() and paced.extent() >= proposal.extent() {
    paced
  } else {
    none
  }
}

// Makes a family of the performances at the middle pace, and sets aside those at other speeds.
fn Search.gathered_by_pace(
  self,
  all: [Span],
  compare: pure fn(Int, Int) -> F64 fails NotFinite,
) -> Proposal {
  center = centers.by_pace(all, @options)[0]
  other_speeds = paces.at_other_speeds(center, all, @holds, @options)
  found = all.filter(
    each => not other_speeds.has(each)
      and alignment.as_repeats(center, each, @options, compare) is not none
  )
  Proposal { center, repeats: found, other_speeds }
}

// How many performances it has, and then how many frames.
fn Proposal.extent(self) -> (Int, Int) {
  all = @at_all_speeds().members()
  (all.size, all.sum(each => each.length()))
}
