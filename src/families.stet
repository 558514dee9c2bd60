// Reconciles the streaks into families. The best supported passage goes first, and takes all of its
// repeats, so later ones only compete for the frames that are left.
import ./centers
import ./holds { Holds }
import ./layout { Layout }
import ./options { Options }
import ./repeats
import ./span { Span }
import ./streaks
import ./table { NotFinite }

// What one family is chosen from.
type Search { free: List<Span>, holds: Holds, options: Options }

data Proposal { center: Span, repeats: List<Span> }

pub fn find(
  size: Size,
  options: Options,
  compare: pure fn(Int, Int) -> F64 fails NotFinite,
) -> Layout {
  claim if succeeds { result.size == size }

  var layout = Layout.new(size)
  var search = Search {
    free: layout.free_regions(options.min_length),
    holds: holds.find(size, options.threshold, compare),
    options,
  }

  // A strong streak can hide a weak one beside it, so what's left free is searched again.
  loop {
    count = layout.centers.size
    passages = streaks.passages(search.free, search.holds, options, compare)
    var tried = Set<Span>()
    for passage in passages {
      while search.seeds_in(passage).first_where(each => not tried.has(each)) is some(seed) {
        tried.add(seed)
        whole = search.recentered(search.propose(seed, compare), compare)
        if whole.repeats.is_empty() { continue }
        proposal = search.narrowed(whole, passages, compare)
        layout.add_family(proposal.center, proposal.repeats)
        search.free = layout.free_regions(options.min_length)
      }
    }

    if layout.centers.size == count { return layout }
  }
}

// The free parts of a passage that are long enough to be sections. A piece of a hold stands for the
// whole of it.
fn Search.seeds_in(self, passage: Span) -> List<Span> {
  @free.filter_map(region => {
    part = try passage.intersection(region)
    if part.length() < @options.min_length { return none }
    if @holds.is_steady(part) { @holds.widened(part).intersection(region) } else { part }
  })
}

fn Search.propose(
  self,
  center: Span,
  compare: pure fn(Int, Int) -> F64 fails NotFinite,
) -> Proposal {
  Proposal { center, repeats: repeats.find(center, @free, @holds, @options, compare) }
}

// A verse and the refrain after it make one streak. They're told apart only because one of them
// also comes back alone, so such a part goes first, and the rest is left for a later family.
fn Search.narrowed(
  self,
  take proposal: Proposal,
  passages: [Span],
  compare: pure fn(Int, Int) -> F64 fails NotFinite,
) -> Proposal {
  var tried = List<Span>(), is_narrowed = false
  for passage in passages {
    inside = passage.intersection(proposal.center) else continue
    part = @seeds_in(inside).first() else continue
    if not divides(part, proposal.center, @options.min_length) { continue }
    if tried.any(other => is_near(other, part, @options.min_length / 2)) { continue }
    narrower = @propose(part, compare)
    if is_commoner(narrower, proposal) {
      (proposal, is_narrowed) = (narrower, true)
    } else {
      tried.push(part)
    }
  }

  if is_narrowed { @recentered(proposal, compare) } else { proposal }
}

// Whether taking the part out of the whole leaves enough for another section.
fn divides(part: Span, whole: Span, min_length: Int) -> Bool {
  whole.contains(part) and whole.without(part).any(rest => rest.length() >= min_length)
}

fn is_near(a: Span, b: Span, tolerance: Int) -> Bool {
  (a.start - b.start).abs() <= tolerance and (a.end - b.end).abs() <= tolerance
}

// It takes a quarter more occurrences, so that a recording that stops partway through one cycle
// doesn't split all of its other cycles in two.
fn is_commoner(part: Proposal, whole: Proposal) -> Bool {
  4 * (part.repeats.size + 1) >= 5 * (whole.repeats.size + 1)
}

// The first passage found may be an odd one, such as the slowest cycle. A more typical member can
// reach repeats that it couldn't.
fn Search.recentered(
  self,
  take proposal: Proposal,
  compare: pure fn(Int, Int) -> F64 fails NotFinite,
) -> Proposal {
  loop {
    typical = centers.ranked(proposal.repeats, @options, compare).first() else return proposal
    other = @propose(typical, compare)
    if other.repeats.size <= proposal.repeats.size { return proposal }
    proposal = other
  }
}
