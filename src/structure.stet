// The answer that callers get, and how it's put together from a layout.
import ./alignment { Alignment }
import ./centers
import ./layout { Layout }
import ./options { Options }
import ./span { Span }
import ./table { NotFinite }

pub data Section {
  span: Span,
  // The position of its family in Structure.families.
  label: Size,
  // Each pair has a frame of the family's representative first, and one of this section second.
  // It's none for the representative itself.
  alignment: Alignment?,
}

// The sections that share a label. A section that never comes back is a family with no repeats.
pub data Family { representative: Span, repeats: List<Span> }

// The families are in the order that they first appear.
pub data Structure { sections: List<Section>, families: List<Family> }

// The sections' labels, as in "A B A C B".
pub fn Structure.form(self) -> Text { @sections.map(section => section.name()).join(" ") }

// The passage that best represents the whole, which is the representative whose repeats cover the
// most frames. A tie goes to the family that appears first. It's none if nothing comes back.
pub fn Structure.excerpt(self) -> Span? {
  claim (result is none) == @families.all(family => family.repeats.is_empty())
  claim if result is some(excerpt) {
    any chosen in @families {
      chosen.representative == excerpt
        and not chosen.repeats.is_empty()
        and every other in @families { covered(other) <= covered(chosen) }
    }
  }

  best = try @families.max_by(family => family.repeated_frames())
  if best.repeats.is_empty() { none } else { best.representative }
}

spec fn covered(family: Family) -> Int { family.repeats.sum(span => span.end - span.start) }

// The representative isn't counted, or any long passage would do well by standing for itself.
fn Family.repeated_frames(self) -> Int {
  claim result == covered(self)

  @repeats.sum(span => span.length())
}

// The label as letters. After Z come AA, AB and so on.
pub fn Section.name(self) -> Text {
  var name = "", rest = @label + 1
  while rest > 0 {
    name = "{Char(u8(Int('A') + (rest - 1) % 26))}{name}"
    rest = (rest - 1) / 26
  }

  name
}

pub fn of(
  layout: Layout,
  options: Options,
  compare: pure fn(Int, Int) -> F64 fails NotFinite,
) -> Structure {
  claim if succeeds { covers(result.sections, layout.size) }
  claim if succeeds {
    every section in result.sections { belongs(section, result.families, options) }
  }

  // All of a family's other members are repeats of its center, so the one ranked first has that
  // too.
  representatives = List.filled_by(layout.centers.size, family => {
    centers.ranked(layout.members(family), options, compare)[0]
  })

  var sections = List<Section>(), families = List<Family>(), labels = Map<Span, Size>()
  for at, piece in layout.pieces {
    invariant sections.size == at and every i in 0..at { sections[i].span == layout.pieces[i].span }

    span = piece.span
    representative = if piece.family is some(family) { representatives[family] } else { span }
    label = labels.get_or_insert(representative, families.size)
    if label == families.size { families.push(Family { representative, repeats: [] }) }
    if span == families[label].representative {
      sections.push(Section { span, label, alignment: none })
      continue
    }

    found = alignment.as_repeats(families[label].representative, span, options, compare)
      else panic("a family's members are repeats of its representative")

    families[label].repeats.push(span)
    sections.push(Section { span, label, alignment: found })
  }

  Structure { sections, families }
}

// The first section starts at 0, each other starts where the one before it ends, and the last ends
// with the sequence. No span is empty.
pub spec fn covers(sections: [Section], size: Int) -> Bool {
  if sections.is_empty() { return size == 0 }
  sections[0].span.start == 0
    and sections[sections.size - 1].span.end == size
    and every i in 1..sections.size { sections[i - 1].span.end == sections[i].span.start }
}

// The section is its label's representative, or lies apart from it and is a repeat of it.
pub spec fn belongs(section: Section, families: [Family], options: Options) -> Bool {
  if section.label >= families.size { return false }
  (span, representative) = (section.span, families[section.label].representative)
  found = section.alignment else return span == representative
  (own, other) = (span.end - span.start, representative.end - representative.start)
  (longer, shorter) = if own > other { (own, other) } else { (other, own) }
  (span.end <= representative.start or representative.end <= span.start)
    and found.similarity >= options.threshold
    and F64(longer) / F64(shorter) <= options.max_stretch
}
