// The answer that callers get, and how it's put together from a layout.
import ./alignment { Alignment }
import ./centers
import ./holds { Holds }
import ./layout { Layout }
import ./options { Options }
import ./scoring
import ./span { Span }
import ./table { NotFinite }

// No family has this label. A new field would break callers' patterns on a Section.
const rest_label = 1 << 56

pub data Section {
  span: Span,
  // The position of its family in Structure.families. A rest has none, so test `is_rest` first.
  label: Size,
  // Each pair has a frame of the family's representative first, and one of this section second.
  // It's none for the representative itself, and for a rest.
  alignment: Alignment?,
}

pub fn Section.is_rest(self) -> Bool { @label == rest_label }

// The sections that share a label. A section that never comes back is a family with no repeats.
pub data Family { representative: Span, repeats: List<Span> }

pub data Structure {
  sections: List<Section>,
  // In the order that they first appear.
  families: List<Family>,
  // The families whose representative is a steady stretch, such as a silence, and little else.
  steady_labels: List<Size> = [],
}

// The sections' labels, as in "A B A C B" or "A A - A A".
pub fn Structure.form(self) -> Text { @sections.map(section => section.name()).join(" ") }

// The passage that best represents the whole, which is the representative whose repeats cover the
// most frames. A steady family is only chosen if no other comes back. A tie goes to the family that
// appears first. It's none if nothing comes back.
pub fn Structure.excerpt(self) -> Span? {
  claim (result is none) == @families.all(family => family.repeats.is_empty())
  claim if result is some(excerpt) {
    any label, chosen in @families {
      chosen.representative == excerpt
        and is_candidate(self, label)
        and every at, other in @families {
          if is_candidate(self, at) {
            covered(other) <= covered(chosen) and (at >= label or covered(other) < covered(chosen))
          }
        }
    }
  }

  // Nobody gets a silent preview if something else comes back.
  claim every at, other in @families {
    if not other.repeats.is_empty() and not @steady_labels.has(at) {
      any label, chosen in @families {
        result == chosen.representative and not @steady_labels.has(label)
      }
    }
  }

  labels = List.filled_by(@families.size, label => label)
  best = try labels.max_by(label => {
    frames = @families[label].repeated_frames()
    (frames > 0 and not @steady_labels.has(label), frames)
  })

  if @families[best].repeats.is_empty() { none } else { @families[best].representative }
}

// The family comes back, and either it isn't steady or all that come back are.
spec fn is_candidate(found: Structure, label: Int) -> Bool {
  0 <= label < found.families.size
    and not found.families[label].repeats.is_empty()
    and (not found.steady_labels.has(label) or every at, other in found.families {
      other.repeats.is_empty() or found.steady_labels.has(at)
    })
}

spec fn covered(family: Family) -> Int { family.repeats.sum(span => span.end - span.start) }

// The representative isn't counted, or any long passage would do well by standing for itself.
fn Family.repeated_frames(self) -> Int {
  claim result == covered(self)

  @repeats.sum(span => span.length())
}

// The label as letters, or a dash for a rest. After Z come AA, AB and so on.
pub fn Section.name(self) -> Text {
  if @is_rest() { return "-" }
  var name = "", number = @label + 1
  while number > 0 {
    name = "{Char(u8(Int('A') + (number - 1) % 26))}{name}"
    number = (number - 1) / 26
  }

  name
}

pub fn rests_among(sections: [Section]) -> List<Span> {
  claim every section in sections {
    if section.is_rest() { result.has(section.span) }
  }

  sections.filter(section => section.is_rest()).map(section => section.span)
}

pub fn of(
  layout: Layout,
  holds: Holds,
  options: Options,
  compare: pure fn(Int, Int) -> F64 fails NotFinite,
) -> Structure {
  claim if succeeds { covers(result.sections, layout.size) }
  claim if succeeds {
    every section in result.sections { belongs(section, result.families, options) }
  }

  claim if succeeds { lists_members(result.families, result.sections) }
  claim if succeeds { is_labeled_in_order(result.sections) }
  claim if succeeds { are_scored(result.sections, result.families, compare) }

  representatives = representatives_of(layout, options, compare)
  var sections = List<Section>(), families = List<Family>(), labels = Map<Span, Size>()
  for at, piece in layout.pieces {
    invariant sections.size == at and every i in 0..at { sections[i].span == layout.pieces[i].span }
    invariant every span, label in labels {
      label < families.size and families[label].representative == span
    }

    invariant families.size <= at
    invariant every i in 0..at {
      if layout.pieces[i].is_rest {
        sections[i].label == rest_label and sections[i].alignment is none
      } else {
        labels.get(representatives[i]) == sections[i].label
      }
    }

    invariant every label in 0..families.size {
      any i in 0..at { sections[i].label == label }
    }

    invariant every label, family in families {
      family.repeats == others(sections, label, family.representative)
    }

    invariant is_labeled_in_order(sections)

    (span, representative) = (piece.span, representatives[at])
    if piece.is_rest {
      sections.push(Section { span, label: rest_label, alignment: none })
      continue
    }

    prove every section in sections { section.label != families.size }
    prove others(sections, families.size, representative).is_empty()
    label = labels.get_or_insert(representative, families.size)
    if label == families.size { families.push(Family { representative, repeats: [] }) }
    if span == families[label].representative {
      sections.push(Section { span, label, alignment: none })
      continue
    }

    found = alignment.as_repeats(families[label].representative, span, options, compare)
      else panic("a family's members are repeats of its representative")

    families[label].repeats.push(span)
    sections.push(Section { span, label, alignment: found })
  }

  prove every label, family in families {
    any section in sections {
      section.label == label and section.span == family.representative
    }
  } by {
    if sections.find_where(section => section.label == label) is some(member) {
      prove representatives[member] == family.representative
    }
  }

  Structure { sections, families, steady_labels: steady_labels(families, holds, options, compare) }
}

fn steady_labels(
  families: [Family],
  holds: Holds,
  options: Options,
  compare: pure fn(Int, Int) -> F64 fails NotFinite,
) -> List<Size> {
  var labels = List<Size>()
  for label, family in families {
    if holds.is_mostly_steady(family.representative, options, compare) { labels.push(label) }
  }

  labels
}

// Returns each piece's representative. A free piece or a rest is its own.
fn representatives_of(
  layout: Layout,
  options: Options,
  compare: pure fn(Int, Int) -> F64 fails NotFinite,
) -> List<Span> {
  claim if succeeds {
    result.size == layout.pieces.size and every i, span in result {
      layout.pieces[i].is_rest or any at, piece in layout.pieces {
        piece.span == span and not piece.is_rest and result[at] == span
      }
    }
  }

  // All of a family's other members are repeats of its center, so the one ranked first has that
  // too.
  var typical = List<Span>()
  for family in 0..layout.centers.size {
    invariant typical.size == family and every other, span in typical {
      any piece in layout.pieces { piece.span == span and piece.family == other }
    }

    typical.push(centers.ranked(layout.members(family), options, compare)[0])
  }

  layout.pieces.map(piece => if piece.family is some(family) {
    typical[family]
  } else {
    piece.span
  })
}

// The first section starts at 0, each other starts where the one before it ends, and the last ends
// with the sequence. No span is empty.
pub spec fn covers(sections: [Section], size: Int) -> Bool {
  if sections.is_empty() { return size == 0 }
  sections[0].span.start == 0
    and sections[sections.size - 1].span.end == size
    and every i in 1..sections.size { sections[i - 1].span.end == sections[i].span.start }
}

// The section is its label's representative, or lies apart from it and is a repeat of it. Or it's a
// rest, which has no family and no alignment.
pub spec fn belongs(section: Section, families: [Family], options: Options) -> Bool {
  if section.is_rest() {
    return section.label >= families.size and section.alignment is none
  }

  if section.label >= families.size { return false }
  (span, representative) = (section.span, families[section.label].representative)
  found = section.alignment else return span == representative
  (own, other) = (span.end - span.start, representative.end - representative.start)
  (longer, shorter) = if own > other { (own, other) } else { (other, own) }
  (span.end <= representative.start or representative.end <= span.start)
    and found.similarity >= options.threshold
    and F64(longer) / F64(shorter) <= options.max_stretch
    and alignment.is_path(found.pairs, representative, span)
}

// Each alignment's similarity is the mean of what `compare` says of its pairs.
pub spec fn are_scored(
  sections: [Section],
  families: [Family],
  compare: pure fn(Int, Int) -> F64 fails NotFinite,
) -> Bool {
  every section in sections {
    if section.alignment is some(found) {
      section.label < families.size
        and scoring.is_scored(found, families[section.label].representative, section.span, compare)
    }
  }
}

// Each family's representative is a section with its label, and its repeats are all of the others
// that have that label, in order.
pub spec fn lists_members(families: [Family], sections: [Section]) -> Bool {
  every label, family in families {
    family.repeats == others(sections, label, family.representative) and any section in sections {
      section.label == label and section.span == family.representative
    }
  }
}

pub spec fn others(sections: [Section], label: Int, representative: Span) -> [Span] {
  sections
    .filter(each => each.label == label and each.span != representative)
    .map(each => each.span)
}

// A label is only used once the one before it has been.
pub spec fn is_labeled_in_order(sections: [Section]) -> Bool {
  every at, section in sections {
    section.is_rest()
      or section.label == 0
      or any i in 0..at { sections[i].label == section.label - 1 }
  }
}

// The passage is a section other than a rest, and one that shares none of its frames has the same
// label.
pub spec fn comes_back(passage: Span, found: Structure) -> Bool {
  any section in found.sections {
    section.span == passage and not section.is_rest() and any other in found.sections {
      other.label == section.label
        and (other.span.end <= passage.start or passage.end <= other.span.start)
    }
  }
}

pub proof fn excerpt_comes_back(found: Structure, options: Options) {
  require lists_members(found.families, found.sections)
  require every section in found.sections { belongs(section, found.families, options) }

  claim if found.excerpt() returns some(excerpt) { comes_back(excerpt, found) }
}

pub proof fn spans_are_inside(found: Structure, size: Int) {
  require covers(found.sections, size), lists_members(found.families, found.sections)

  claim every section in found.sections { section.span.end <= size }
  claim every family in found.families { family.representative.end <= size }
}

pub proof fn others_ignore_alignments(
  a: [Section],
  b: [Section],
  label: Int,
  representative: Span,
) {
  require a.size == b.size
  require every at in 0..a.size { a[at].span == b[at].span and a[at].label == b[at].label }

  claim others(a, label, representative) == others(b, label, representative)

  if not a.is_empty() {
    others_ignore_alignments(a[..a.size - 1], b[..b.size - 1], label, representative)
  }
}
