// A streak ends where its score is highest, which can be just before a flaw. So a repeat reaches
// past a flaw at its start or end, and takes in the run beyond it.
import ./alignment
import ./centers
import ./holds { Holds }
import ./layout { Layout }
import ./options { Options }
import ./reach { Edge, Reach, Side }
import ./runs
import ./silences
import ./span { Span }
import ./table { NotFinite }

// Grows every family as far as it reaches. Only free frames are taken, so this comes last.
pub fn reach_past(
  edit layout: Layout,
  holds: Holds,
  options: Options,
  compare: pure fn(Int, Int) -> F64 fails NotFinite,
) {
  claim layout.size == old layout.size

  max_flaw = options.min_length - 1
  for family in 0..layout.centers.size {
    for side in Side.all {
      while grown(edges_of(layout, family, side), max_flaw, holds, options, compare)
          is some(members) {
        // A click parts two silences, so it isn't a flaw in one.
        if members.any(
          member => silences.is_quiet(member, holds, options, compare)
            and silences.is_broken(member, holds, options, compare)
        ) {
          break
        }

        layout.set_family(family, members[0], members[1..])
      }
    }
  }
}

// Returns the repeated passages that a flaw divides into two runs, neither long enough to be a
// streak. The longest are first.
pub fn hidden_passages(
  regions: [Span],
  holds: Holds,
  options: Options,
  compare: pure fn(Int, Int) -> F64 fails NotFinite,
) -> List<Span> {
  shortest = options.sure_length()

  // Each run is twice as long as the flaw, so the longer is at least two fifths of the passage.
  long_run = (2 * shortest).ceil_div(5)
  var passages = List<Span>()
  for at, rows in regions {
    for columns in regions[at..] {
      for (earlier, later) in runs.between(rows, columns, long_run, holds, options, compare) {
        // The two may be in one region, and can't grow into each other.
        first = Span { start: rows.start, end: min(rows.end, later.start) }
        second = Span { start: max(columns.start, earlier.end), end: columns.end }
        for side in Side.all {
          edges = [Edge(earlier, side, first), Edge(later, side, second)]
          found = grown(edges, earlier.length() / 2, holds, options, compare) else continue
          if found.all(each => each.length() >= shortest) { passages.extend(found) }
        }
      }
    }
  }

  passages.sorted_by(passage => -passage.length())
}

// A cycle that directly repeats may really start before a flaw. It then ends that much earlier too.
pub fn earlier_cycle(
  cycle: Span,
  next: Span,
  region: Span,
  holds: Holds,
  options: Options,
  compare: pure fn(Int, Int) -> F64 fails NotFinite,
) -> Span? {
  (first, second) = (Edge(cycle, :before, region), Edge(next, :before, cycle))
  reaches = reach.find(first, second, options.min_length - 1, holds, options, compare)
  best = try reaches.filter(each => each.has_flaw()).max_by(each => each.run.score)
  earlier = Span { start: cycle.start - best.rows, end: next.start - best.columns }
  if earlier.length() >= options.min_length { earlier } else { none }
}

// The center's edge is first.
fn edges_of(layout: Layout, family: Size, side: Side) -> List<Edge> {
  var edges = List<Edge>()
  for at, piece in layout.pieces {
    if piece.family != family { continue }
    next = layout.pieces.get(if side is :before { at - 1 } else { at + 1 })
    region = if next is some(free) and free.is_free() { free.span } else { piece.span }
    edges.push(Edge(piece.span, side, region))
  }

  edges.sorted_by(edge => edge.passage != layout.centers[family])
}

// The members with one more flaw and run, if they can all take those. A center is first, both in
// the edges and in the result.
fn grown(
  edges: [Edge],
  max_flaw: Size,
  holds: Holds,
  options: Options,
  compare: pure fn(Int, Int) -> F64 fails NotFinite,
) -> List<Span>? {
  if edges.any(edge => edge.room == 0) { return none }
  (center, others) = (edges[0], edges[1..])

  // A choice has a reach for each repeat, and those agree on how many frames the center takes.
  var choices = Map<Int, List<Reach>>()
  for at, other in others {
    for found in reach.find(center, other, max_flaw, holds, options, compare) {
      choices.get_or_insert(found.rows, []).push(found)
    }

    choices.retain((_, choice) => choice.size == at + 1)
    if choices.is_empty() { return none }
  }

  var untried = choices.values().filter(choice => choice.any(each => each.has_flaw()))
  while untried.max_by(choice => choice.sum(each => each.run.score)) is some(best) {
    if confirmed(best, center, others, options, compare) is some(members) { return members }

    // Aligning whole members is slow, so a choice that's nowhere better than this one isn't tried.
    untried = untried.filter(choice => any at, each in choice { each.may_beat(best[at]) })
  }

  none
}

// A trail only estimates an alignment, so this aligns the runs and then the whole members.
fn confirmed(
  choice: [Reach],
  center: Edge,
  others: [Edge],
  options: Options,
  compare: pure fn(Int, Int) -> F64 fails NotFinite,
) -> List<Span>? {
  var members: List<Span> = [center.grown(choice[0].rows)]
  for at, other in others {
    Reach { run, rows, columns } = choice[at]
    runs = (center.frames(run.start_row, rows), other.frames(run.start_column, columns))
    if (try alignment.best(runs.0, runs.1, compare)).similarity < options.threshold { return none }
    members.push(other.grown(columns))
  }

  first = try centers.first_of(members, options, compare)
  members.sorted_by(member => member != first)
}
