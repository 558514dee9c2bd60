// Makes a section that the caller chooses its family's representative.
import ./alignment
import ./holds
import ./options { Options }
import ./span { Span, joined }
import ./structure { Family, Section, Structure }
import ./table { NotFinite }

// Why a choice was refused. `not_a_repeat` has the first member of the family that would be outside
// the threshold or `max_stretch` against the chosen section.
pub type BadChoice = no_such_frame | in_rest | not_a_repeat(Span)

BadChoice is Shown {
  fn text(self) -> Text {
    match self {
      :no_such_frame => "the chosen frame isn't in the recording"
      :in_rest => "the chosen frame is in a rest"
      :not_a_repeat(member) => "frames {member} wouldn't be a repeat of the chosen section"
    }
  }
}

pub fn choose(
  found: Structure,
  frame: Int,
  options: Options,
  compare: pure fn(Int, Int) -> F64 fails NotFinite,
) -> Structure {
  chosen =
    found.sections.first_where(section => section.span.has(frame)) else fail BadChoice.no_such_frame
  if chosen.is_rest() { fail BadChoice.in_rest }
  if chosen.alignment is none { return found }

  sections = found.sections.map(section => lined_up(section, chosen, options, compare))
  repeats = sections
    .filter(section => section.label == chosen.label and section.span != chosen.span)
    .map(section => section.span)

  var families = copy found.families
  families[chosen.label] = Family { representative: chosen.span, repeats }

  var steady_labels = found.steady_labels.filter(label => label != chosen.label)
  if holds.is_mostly_steady_in(bout_with(chosen.span, found), chosen.span, options, compare) {
    steady_labels.push(chosen.label)
    steady_labels.sort()
  }

  Structure { sections, families, steady_labels }
}

// All of the frames between the rests on either side of a section.
fn bout_with(section: Span, found: Structure) -> Span {
  work = found.sections.filter(each => not each.is_rest()).map(each => each.span)
  joined(work).first_where(bout => bout.contains(section)) else panic("a rest can't be chosen")
}

// The section as it is once the chosen one stands for its own family. Two repeats of the old
// representative needn't be repeats of each other, and only repeats may share a label.
fn lined_up(
  section: Section,
  chosen: Section,
  options: Options,
  compare: pure fn(Int, Int) -> F64 fails NotFinite,
) -> Section {
  (span, label) = (section.span, section.label)
  if label != chosen.label { return section }
  if span == chosen.span { return Section { span, label, alignment: none } }
  found =
    alignment.as_repeats(chosen.span, span, options, compare) else fail BadChoice.not_a_repeat(span)

  Section { span, label, alignment: found }
}
