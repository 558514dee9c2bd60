// The answer that callers get, and how it's put together from a layout.
import ./alignment { Alignment }
import ./layout { Layout }
import ./options { Options }
import ./span { Span }
import ./table { NotFinite }

pub data Section {
  span: Span,
  // The position of its family in Structure.families.
  label: Size,
  // Each pair has a frame of the family's representative first, and one of this section second.
  // It's none for the representative itself.
  alignment: Alignment?,
}

// The sections that share a label. A section that never comes back is a family with no repeats.
pub data Family { representative: Span, repeats: List<Span> }

// The families are in the order that they first appear.
pub data Structure { sections: List<Section>, families: List<Family> }

// The sections' labels, as in "A B A C B".
pub fn Structure.form(self) -> Text { @sections.map(section => section.name()).join(" ") }

// The label as letters. After Z come AA, AB and so on.
pub fn Section.name(self) -> Text {
  var name = "", rest = @label + 1
  while rest > 0 {
    name = "{Char(u8(Int('A') + (rest - 1) % 26))}{name}"
    rest = (rest - 1) / 26
  }

  name
}

pub fn of(
  layout: Layout,
  options: Options,
  compare: pure fn(Int, Int) -> F64 fails NotFinite,
) -> Structure {
  var sections = List<Section>(), families = List<Family>(), labels = Map<Span, Size>()
  for piece in layout.pieces {
    span = piece.span
    representative = if piece.family is some(family) { layout.centers[family] } else { span }
    label = labels.get_or_insert(representative, families.size)
    if label == families.size { families.push(Family { representative, repeats: [] }) }
    if span == families[label].representative {
      sections.push(Section { span, label, alignment: none })
      continue
    }

    found = alignment.as_repeats(families[label].representative, span, options, compare)
      else panic("a family's members are repeats of its center")

    families[label].repeats.push(span)
    sections.push(Section { span, label, alignment: found })
  }

  Structure { sections, families }
}
