// Cuts sets into their cycles. Those could be cut at any point, but a rest shows where they begin.
part of families

// Decides where a passage that comes back is cut, in a recording that has work after a rest.
fn Search.cut_by_rests(
  self,
  take whole: Proposal,
  found: Passages,
  compare: pure fn(Int, Int) -> F64 fails NotFinite,
) -> Proposal {
  if @without_end_pieces(whole, found, compare) is some(trimmed) { whole = trimmed }
  var cycles = (@cycles_in(whole, found, compare) else @started_at_rest(whole, compare))
    else return @narrowed(whole, found.all, compare)
  while @cycles_in(cycles, found, compare) is some(shorter) { cycles = shorter }
  part = @narrowed(cycles, found.all, compare)
  if part != cycles and @is_only_begun_midway(cycles, found.all, compare) { cycles } else { part }
}

// The few frames of a cycle that a recording starts or stops with also lie beside a cycle within a
// set. So a cycle and a bit comes back, and its streak may be the strongest.
fn Search.without_end_pieces(
  self,
  whole: Proposal,
  found: Passages,
  compare: pure fn(Int, Int) -> F64 fails NotFinite,
) -> Proposal? {
  members = whole.members()
  (is_at_start, is_at_end) = (members[0].start == 0, members[members.size - 1].end == @idle.size)
  if not is_at_start and not is_at_end { return none }
  cycles = try @shorter_cycles(whole, 1, found, compare)
  all = cycles.members()
  (head, tail) = (all[0].start, @idle.size - all[all.size - 1].end)
  leaves_piece = (is_at_start and 0 < head < @options.min_length)
    or (is_at_end and 0 < tail < @options.min_length)
  is_a_bit_shorter = whole.center.length() - cycles.center.length() < 2 * @options.min_length
  if leaves_piece and is_a_bit_shorter and all.size >= members.size { cycles } else { none }
}

// Two sets make one long streak, which is stronger than any within a set. Narrowing it part by part
// could skip their cycle, and end with a piece of one.
fn Search.cycles_in(
  self,
  whole: Proposal,
  found: Passages,
  compare: pure fn(Int, Int) -> F64 fails NotFinite,
) -> Proposal? {
  cycles = try @shorter_cycles(whole, @options.min_length, found, compare)
  if @is_commoner(cycles.at_all_speeds(), whole.at_all_speeds(), compare) { cycles } else { none }
}

// The best supported cycles within the members that are at least so much shorter than the center.
fn Search.shorter_cycles(
  self,
  whole: Proposal,
  by: Int,
  found: Passages,
  compare: pure fn(Int, Int) -> F64 fails NotFinite,
) -> Proposal? {
  if @holds.bout_count() < 2 { return none }
  members = whole.members()
  period = try found.periods.first_where(each => {
    each.length() + by <= whole.center.length()
      and members.any(member => member.has(each.middle()))
      and @is_seed(each, compare)
  })

  first = @recentered(@shifted(@propose(period, compare), found.all, compare), compare)
  @started_at_rest(first, compare)
}

// Tries starting the cycles where each bout does, and keeps the cut with the most whole ones. It's
// none if no two follow each other directly.
fn Search.started_at_rest(
  self,
  proposal: Proposal,
  compare: pure fn(Int, Int) -> F64 fails NotFinite,
) -> Proposal? {
  two = try @two_in_a_row(proposal.members())
  given = @whole_cycles(proposal, compare)
  var best = copy proposal, most = copy given
  for region in @free {
    if region.start != @holds.bout_at(region.start).start { continue }
    if starts_with_one(region, given) or starts_with_one(region, most) { continue }
    if starts_with_one(region, proposal.other_speeds) { continue }
    opening = @opening(region, given, proposal.center, compare)
    if not @is_same_cycle(opening, proposal.center, two, compare) { continue }
    other = @propose(opening, compare)
    if @two_in_a_row(other.members()) is none { continue }
    cycles = @whole_cycles(other, compare)

    // Within one bout, the streak has already shown where the repetition is first seen.
    is_tied = cycles.size == most.size and not region.contains(best.center)
    if cycles.size > most.size or (is_tied and @is_seen_earlier(cycles, most, compare)) {
      (best, most) = (other, cycles)
    }
  }

  if best == proposal { best } else { @recentered(best, compare) }
}

fn starts_with_one(region: Span, cycles: [Span]) -> Bool {
  cycles.any(cycle => cycle.start == region.start)
}

fn Search.two_in_a_row(self, cycles: [Span]) -> Span? {
  for at in 1..cycles.size {
    (cycle, next) = (cycles[at - 1], cycles[at])
    if @holds.are_in_a_row(cycle, next, @options) { return cycle.hull(next) }
  }

  none
}

// The cycle that would start a region. What lies before the region's first cycle comes back at the
// end of that one, so the opening ends there.
fn Search.opening(
  self,
  region: Span,
  cycles: [Span],
  center: Span,
  compare: pure fn(Int, Int) -> F64 fails NotFinite,
) -> Span {
  start = region.start
  if cycles.first_where(each => region.contains(each)) is some(first)
      and first.start - start < first.length() {
    head = Span { start, end: first.start }
    again = repeats.find(head, [first], @holds, @options, compare)
      .last_where(each => first.end - each.end < @options.min_length)
    return Span { start, end: again?.start else (first.end - head.length()) }
  }

  // A recording may stop just after the next cycle has begun.
  end = min(start + center.length(), region.end)
  begins_again = end < region.end == @idle.size and trail.is_match(compare(start, end), @options)
  if @options.allows_pace(region, center) and not begins_again {
    region
  } else {
    Span { start, end }
  }
}

// Two cycles in a row have all of one that's cut at any other point.
fn Search.is_same_cycle(
  self,
  opening: Span,
  center: Span,
  two: Span,
  compare: pure fn(Int, Int) -> F64 fails NotFinite,
) -> Bool {
  @is_seed(opening, compare)
    and @options.allows_pace(opening, center)
    and (opening.overlaps(two)
      or not repeats.find(opening, [two], @holds, @options, compare).is_empty())
}

// A cycle can meet the threshold although its bout lacks the first or last few frames of it.
fn Search.whole_cycles(
  self,
  proposal: Proposal,
  compare: pure fn(Int, Int) -> F64 fails NotFinite,
) -> List<Span> {
  center = @without_pause(proposal.center)
  cycles = if center == proposal.center {
    proposal.members()
  } else {
    @propose(center, compare).members()
  }

  cycles.filter(cycle => {
    if cycle == center { return true }
    bout = @holds.bout_at(cycle.start)
    if cycle.start == bout.start and @depth_of(cycle.start, center.start, 1, compare) > 0 {
      return false
    }

    if cycle.end < bout.end { return true }

    // If the center runs on into its own first note, that belongs to the next cycle.
    lacking = @depth_of(cycle.end - 1, center.end - 1, -1, compare)
    lacking == 0 or trail.is_match(compare(center.start, center.end - lacking), @options)
  })
}

// A set's last cycle is whole without the pause that ends the others, which is part of the rest.
fn Search.without_pause(self, cycle: Span) -> Span {
  var end = cycle.end
  while end - cycle.start > @options.min_length and @idle[end - 1] { end -= 1 }
  Span { start: cycle.start, end }
}

// How many steps in from one end of the center a frame first matches. It's 0 for a flaw too, which
// matches nothing there.
fn Search.depth_of(
  self,
  frame: Int,
  end: Int,
  step: Int,
  compare: pure fn(Int, Int) -> F64 fails NotFinite,
) -> Int {
  for depth in 0..@options.min_length {
    if trail.is_match(compare(end + step * depth, frame), @options) { return depth }
  }

  0
}

// Whether the cycles start before the others do, and are already repeating there.
fn Search.is_seen_earlier(
  self,
  cycles: [Span],
  others: [Span],
  compare: pure fn(Int, Int) -> F64 fails NotFinite,
) -> Bool {
  [first, second, ..] = cycles else return false
  if first.start >= others[0].start { return false }
  length = min(others[0].start - first.start, min(first.length(), second.length()))
  heads = [first, second].map(cycle => Span { start: cycle.start, end: cycle.start + length })
  alignment.as_repeats(heads[0], heads[1], @options, compare) is not none
}

// Whether the cycles would stay whole, but for a piece of one that the recording starts with.
fn Search.is_only_begun_midway(
  self,
  cycles: Proposal,
  passages: [Span],
  compare: pure fn(Int, Int) -> F64 fails NotFinite,
) -> Bool {
  first = cycles.members()[0]
  if not (0 < first.start < first.length()) or @holds.bout_at(first.start).start > 0 {
    return false
  }

  piece = Span { start: 0, end: first.start }
  @apart_from([piece]).narrowed(cycles, passages, compare) == cycles
}
