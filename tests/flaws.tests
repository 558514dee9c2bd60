// Draws a verse that's heard a few times, once with a short flaw.
import random
import refrain { Options, Span }
import ./model { expect_rules, span }
import ./songs { same_note }

// A verse, and the performance of it that has the flaw.
data Verses { plain: List<Int>, flawed: List<Int> }

type Flaw = wrong | added | missing

fn notes(part: Int, count: Int) -> List<Int> { List.filled_by(count, i => 1000 * part + i) }

// The flaw lies between two runs, and either of them may be first.
fn draw_verses(runs: (Int, Int), flaw: Flaw, length: Int, edit rng: random.Rng) -> Verses {
  (before, after) = if rng.chance(0.5) { runs } else { (runs.1, runs.0) }
  Verses {
    plain: notes(0, before) + notes(1, if flaw is :added { 0 } else { length }) + notes(2, after),
    flawed: notes(0, before)
      + notes(3, if flaw is :missing { 0 } else { length })
      + notes(2, after),
  }
}

fn held(part: [Int], frames: Int) -> List<Int> { part.flat_map(note => List.filled(frames, note)) }

// The sections that come back, with their labels counted from the first of them.
fn repeated(frames: [Int], options: Options) -> List<(Span, Int)> {
  found = refrain.find(frames, options, same_note)
  expect_rules(found, frames, options, same_note)
  sections = found.sections.filter(each => not found.families[each.label].repeats.is_empty())
  sections.map(each => (each.span, each.label - sections[0].label))
}

// Plays the performances with or without other parts around them, and expects each to be a section
// with the same label. The first two meet the threshold, and often only just.
fn expect_whole(performances: [List<Int>], min_notes: Int, edit rng: random.Rng) {
  hold = rng.between(1, 3)
  var frames = List<Int>(), spans = List<Span>()
  for at in 0..=performances.size {
    frames.append(held(notes(4 + at, rng.below(3) * min_notes), hold))
    performance = performances.get(at) else break
    spans.push(span(frames.size, frames.size + performance.size * hold))
    frames.append(held(performance, hold))
  }

  fit = refrain.align(frames, spans[0], spans[1], same_note) else panic("they're about as long")
  threshold = fit.similarity - [0.0, 0.01, 0.05][rng.below(3)]
  expect repeated(frames, Options { threshold, min_length: min_notes * hold })
    == spans.map(each => (each, 0))
}

fn expect_pair_whole(verses: Verses, min_notes: Int, edit rng: random.Rng) {
  var performances = [verses.plain, verses.flawed]
  rng.shuffle(edit performances)
  expect_whole(performances, min_notes, edit rng)
}

test "a verse is whole if the run beyond its wrong notes is twice as long" (seed: u32) {
  var rng = random.new(seed)
  min_notes = rng.between(2, 10)
  length = rng.between(1, min_notes - 1)
  run = 2 * length + rng.below(3) * rng.below(min_notes)
  runs = (max(run, min_notes) + rng.below(2 * min_notes), run)
  expect_pair_whole(draw_verses(runs, :wrong, length, edit rng), min_notes, edit rng)
}

test "so is one with notes added or missing near an end" (seed: u32) {
  var rng = random.new(seed)
  min_notes = rng.between(3, 12)
  length = rng.between(1, (min_notes - 1) / 2)
  runs = (rng.between(min_notes, 3 * min_notes), rng.between(2 * length, min_notes - 1))
  flaw: Flaw = if rng.chance(0.5) { :added } else { :missing }
  expect_pair_whole(draw_verses(runs, flaw, length, edit rng), min_notes, edit rng)
}

// The verse is nearly twice min_length or more, as README.md advises.
test "so is one that has less than a section's worth on both sides of its flaw" (seed: u32) {
  var rng = random.new(seed)
  min_notes = rng.between(7, 24)
  runs = (min_notes - rng.between(1, 2), min_notes - rng.between(1, min_notes / 4))
  least = max(3 * min_notes / 2 + 3 - runs.0 - runs.1, 1)
  length = rng.between(least, min(runs.0, runs.1) / 2)
  expect_pair_whole(draw_verses(runs, :wrong, length, edit rng), min_notes, edit rng)
}

// Even with no flaw, the search may leave out one frame at either end of the slower performance.
test "so is one that's also sung at another pace" (seed: u32) {
  var rng = random.new(seed)
  verses = draw_verses((rng.between(12, 20), rng.between(2, 9)), :wrong, 1, edit rng)
  (fast, slow) = (held(verses.plain, 3), held(verses.flawed, 4))
  frames = if rng.chance(0.5) { fast + notes(4, 30) + slow } else { slow + notes(4, 30) + fast }
  found = repeated(frames, Options { threshold: 0.9, min_length: 30 })
  expect found.map(each => each.1) == [0, 0]
  lengths = found.map(each => each.0.length()).sorted()
  expect lengths[0] == fast.size and slow.size - 2 <= lengths[1] <= slow.size
}

test "verses in a row are cut where they start, whichever of them has the wrong notes" (seed: u32) {
  var rng = random.new(seed)
  min_length = rng.between(2, 10)
  length = rng.between(1, min_length - 1)
  run = 2 * length + rng.below(min_length)
  verses =
    draw_verses((max(run, min_length) + rng.below(min_length), run), :wrong, length, edit rng)

  // The search may match two verses with two others, and then divide them at the flaw. It does so
  // where there are four, or where the plain ones have a section's worth from the flaw on.
  count = if length + run < min_length { [3, 5, 6][rng.below(3)] } else { 3 }
  var performances = List.filled(count, verses.plain)
  performances[rng.below(count)] = verses.flawed
  (intro, size) = (notes(4, rng.below(3) * min_length), verses.plain.size)
  threshold = F64(size - length) / F64(size) - [0.0, 0.01, 0.05][rng.below(3)]
  starts = List.filled_by(count, at => intro.size + at * size)
  expect repeated(intro + performances.join([]), Options { threshold, min_length })
    == starts.map(start => (span(start, start + size), 0))
}

// The parts beside the verse are too long to be slivers, which a section could take in anyway. At a
// lower threshold, a streak could cross the flaw by itself.
test "a run that's any shorter is left out" (seed: u32) {
  var rng = random.new(seed)
  min_length = rng.between(2, 10)
  length = rng.between(1, min_length - 1)
  (main, run) = (rng.between(6, 9) * min_length, rng.below(min(2 * length, min_length)))
  verses = draw_verses((main, run), :wrong, length, edit rng)
  frames = notes(4, min_length)
    + verses.plain
    + notes(5, min_length)
    + verses.flawed
    + notes(6, min_length)
  expect repeated(frames, Options { threshold: 0.85, min_length }).map(each => Int(each.0.length()))
    == [main, main]
}
