// Finds the verses and refrains of one long sequence, from its similarity to itself.

pub module

import ./src/alignment
import ./src/choices
import ./src/copies
import ./src/families
import ./src/holds
import ./src/layout { Layout }
import ./src/options
import ./src/rests
import ./src/scoring
import ./src/slivers
import ./src/span
import ./src/structure
import ./src/table

pub type Alignment = alignment.Alignment
pub type BadChoice = choices.BadChoice
pub type Family = structure.Family
pub type NotFinite = table.NotFinite
pub type Options = options.Options
pub type Pair = alignment.Pair
pub type Section = structure.Section
pub type Span = span.Span
pub type Structure = structure.Structure

// Divides the frames into sections, and gives the same label to those that repeat each other.
// `similarity` is higher for frames that are more alike, and is always given the earlier one first.
pub fn find<T: Any>(frames: [T], options: Options, similarity: pure fn(T, T) -> F64) -> Structure
    fails NotFinite {
  claim if succeeds {
    every section in result.sections { not section.is_rest() }
  }

  claim if succeeds { structure.covers(result.sections, frames.size) }
  claim if succeeds {
    every section in result.sections { structure.belongs(section, result.families, options) }
  }

  claim if succeeds { structure.lists_members(result.families, result.sections) }
  claim if succeeds { structure.is_labeled_in_order(result.sections) }
  claim if succeeds {
    every section in result.sections {
      if section.alignment is some(found) {
        scoring.is_true_mean(
          found,
          result.families[section.label].representative,
          section.span,
          frames,
          similarity,
        )
      }
    }
  }

  claim if succeeds and result.excerpt() returns some(excerpt) {
    structure.comes_back(excerpt, result)
  }

  find_with_rests(frames, options, similarity, _ => false, min_rest: 1)
}

// The same, but a run of at least `min_rest` idle frames is a rest. Each rest is a section that
// belongs to no family, and `similarity` is never asked about its frames.
pub fn find_with_rests<T: Any>(
  frames: [T],
  options: Options,
  similarity: pure fn(T, T) -> F64,
  is_idle: pure fn(T) -> Bool,
  min_rest: Size,
) -> Structure fails NotFinite {
  require min_rest >= 1

  claim if succeeds {
    rests.are_rests(
      structure.rests_among(result.sections),
      frames.map(is_idle),
      min_rest,
      options.min_length,
    )
  }

  claim if succeeds {
    every section in result.sections {
      if section.is_rest() { is_idle(frames[section.span.start]) }
    }
  } by {
    rests.each_starts_idle(
      structure.rests_among(result.sections),
      frames.map(is_idle),
      min_rest,
      options.min_length,
    )
  }

  claim if succeeds { structure.covers(result.sections, frames.size) }
  claim if succeeds {
    every section in result.sections { structure.belongs(section, result.families, options) }
  }

  claim if succeeds { structure.lists_members(result.families, result.sections) }
  claim if succeeds { structure.is_labeled_in_order(result.sections) }
  claim if succeeds {
    every section in result.sections {
      if section.alignment is some(found) {
        scoring.is_true_mean(
          found,
          result.families[section.label].representative,
          section.span,
          frames,
          similarity,
        )
      }
    }
  } by {
    structure.spans_are_inside(result, frames.size)
    representative = result.families[section.label].representative
    if section.alignment is some(found) {
      scoring.table_gives_true_mean(found, representative, section.span, frames, similarity)
    }
  }

  claim if succeeds and result.excerpt() returns some(excerpt) {
    structure.comes_back(excerpt, result)
  } by {
    structure.excerpt_comes_back(result, options)
  }

  idle = frames.map(is_idle)
  analyze(idle, min_rest, options, (row, column) => table.cell(frames, row, column, similarity))
}

fn analyze(
  idle: [Bool],
  min_rest: Size,
  options: Options,
  compare: pure fn(Int, Int) -> F64 fails NotFinite,
) -> Structure {
  claim if succeeds {
    rests.are_rests(structure.rests_among(result.sections), idle, min_rest, options.min_length)
  }

  claim if succeeds { structure.covers(result.sections, idle.size) }
  claim if succeeds {
    every section in result.sections { structure.belongs(section, result.families, options) }
  }

  claim if succeeds { structure.lists_members(result.families, result.sections) }
  claim if succeeds { structure.is_labeled_in_order(result.sections) }
  claim if succeeds {
    structure.are_scored(result.sections, result.families, compare)
  }

  resting = rests.find(idle, min_rest, options.min_length)
  var layout = Layout.new(idle.size, resting)
  steady = holds.find(layout.free_regions(1), options.threshold, compare)
  families.find(edit layout, steady, idle, options, compare)
  slivers.absorb(edit layout, steady, options, compare)
  copies.gather(edit layout, steady, options, compare)
  found = structure.of(layout, steady, options, compare)
  if structure.rests_among(found.sections) != resting { panic("the search leaves the rests alone") }
  found
}

// Returns a new answer, in which the section that holds `frame` is its family's representative.
// The frames, options and similarity have to be the ones that gave `found`.
pub fn choose_representative<T: Any>(
  found: Structure,
  frames: [T],
  options: Options,
  similarity: pure fn(T, T) -> F64,
  frame: Int,
) -> Structure fails BadChoice | NotFinite {
  require frames.size == (found.sections.last()?.span.end else 0)

  claim if succeeds { choices.is_chosen(result, found, frame) }
  claim if succeeds and is_sound(found, frames, options, similarity) {
    is_sound(result, frames, options, similarity)
  } by {
    structure.spans_are_inside(result, frames.size)
    prove every at, section in result.sections {
      if section.alignment is some(lined_up) {
        scoring.is_true_mean(
          lined_up,
          result.families[section.label].representative,
          section.span,
          frames,
          similarity,
        )
      }
    } by {
      representative = result.families[section.label].representative
      if section.alignment is some(lined_up)
          and scoring.is_scored(
            lined_up,
            representative,
            section.span,
            (row, column) => table.cell(frames, row, column, similarity),
          ) {
        scoring.table_gives_true_mean(lined_up, representative, section.span, frames, similarity)
      }
    }
  }

  claim if succeeds
      and is_sound(found, frames, options, similarity)
      and result.excerpt() returns some(excerpt) {
    structure.comes_back(excerpt, result)
  } by {
    structure.excerpt_comes_back(result, options)
  }

  claim if fails BadChoice(refusal) { choices.is_reason(refusal, found, frame) }

  choices.choose(
    found,
    frame,
    options,
    (row, column) => table.cell(frames, row, column, similarity),
  )
}

// What `find` and `find_with_rests` claim of their answers' families and alignments.
spec fn is_sound<T: Any>(
  found: Structure,
  frames: [T],
  options: Options,
  similarity: pure fn(T, T) -> F64,
) -> Bool {
  structure.covers(found.sections, frames.size)
    and (every section in found.sections { structure.belongs(section, found.families, options) })
    and structure.lists_members(found.families, found.sections)
    and structure.is_labeled_in_order(found.sections)
    and every section in found.sections {
      if section.alignment is some(lined_up) {
        scoring.is_true_mean(
          lined_up,
          found.families[section.label].representative,
          section.span,
          frames,
          similarity,
        )
      }
    }
}

// Lines up any two passages as well as they can be, however alike they are. There's no alignment if
// they overlap, or if one is more than twice as long as the other.
pub fn align<T: Any>(
  frames: [T],
  first: Span,
  second: Span,
  similarity: pure fn(T, T) -> F64,
) -> Alignment? fails NotFinite {
  require first.end <= frames.size, second.end <= frames.size

  claim if succeeds { (result is not none) == alignment.can_align(first, second) }
  claim if succeeds and result is some(found) { alignment.is_path(found.pairs, first, second) }
  claim if succeeds and result is some(found) {
    scoring.is_true_mean(found, first, second, frames, similarity)
  }

  alignment.best(first, second, (row, column) => table.cell(frames, row, column, similarity))
}
