// Makes a section that the caller chooses its family's representative.
import ./alignment
import ./holds
import ./options { Options }
import ./scoring
import ./span { Span, joined }
import ./structure { Family, Section, Structure }
import ./table { NotFinite }

// Why a choice was refused. `not_a_repeat` has the first member of the family that would be outside
// the threshold or `max_stretch` against the chosen section.
pub type BadChoice = no_such_frame | in_rest | not_a_repeat(Span)

BadChoice is Shown {
  fn text(self) -> Text {
    match self {
      :no_such_frame => "the chosen frame isn't in the recording"
      :in_rest => "the chosen frame is in a rest"
      :not_a_repeat(member) => "frames {member} wouldn't be a repeat of the chosen section"
    }
  }
}

pub fn choose(
  found: Structure,
  frame: Int,
  options: Options,
  compare: pure fn(Int, Int) -> F64 fails NotFinite,
) -> Structure {
  spec is_sound = structure.covers(found.sections, found.sections.last()?.span.end else 0)
    and structure.lists_members(found.families, found.sections)
    and every section in found.sections { structure.belongs(section, found.families, options) }

  claim if succeeds { is_chosen(result, found, frame) }
  claim if succeeds and is_sound { structure.lists_members(result.families, result.sections) }
  claim if succeeds and is_sound {
    every section in result.sections { structure.belongs(section, result.families, options) }
  }

  claim if succeeds and is_sound {
    every at, section in result.sections {
      if section.alignment is some(lined_up) {
        representative = result.families[section.label].representative
        scoring.is_scored(lined_up, representative, section.span, compare)
          or (identical(section, found.sections[at])
            and representative == found.families[section.label].representative)
      }
    }
  }

  claim if fails BadChoice(refusal) { is_reason(refusal, found, frame) }

  chosen =
    found.sections.first_where(section => section.span.has(frame)) else fail BadChoice.no_such_frame
  if chosen.is_rest() { fail BadChoice.in_rest }
  if chosen.alignment is none { return found }

  sections = lined_up(found.sections, chosen, options, compare)
  repeats = sections
    .filter(section => section.label == chosen.label and section.span != chosen.span)
    .map(section => section.span)

  var families = copy found.families
  families[chosen.label] = Family { representative: chosen.span, repeats }
  proof if is_sound {
    prove every label, family in families {
      family.repeats == structure.others(sections, label, family.representative)
    } by {
      structure.others_ignore_alignments(sections, found.sections, label, family.representative)
    }

    prove structure.lists_members(families, sections)
    prove every at, section in sections { structure.belongs(section, families, options) } by {
      still_belongs(section, found.sections[at], chosen, families, found.families, options, compare)
    }
  }

  var steady_labels = found.steady_labels.filter(label => label != chosen.label)
  if holds.is_mostly_steady_in(bout_with(chosen.span, found), chosen.span, options, compare) {
    steady_labels.push(chosen.label)
    steady_labels.sort()
  }

  Structure { sections, families, steady_labels }
}

// All of the frames between the rests on either side of a section.
fn bout_with(section: Span, found: Structure) -> Span {
  work = found.sections.filter(each => not each.is_rest()).map(each => each.span)
  joined(work).first_where(bout => bout.contains(section)) else panic("a rest can't be chosen")
}

// The sections as they are once the chosen one stands for its own family. Two repeats of the old
// representative needn't be repeats of each other, and only repeats may share a label.
fn lined_up(
  sections: [Section],
  chosen: Section,
  options: Options,
  compare: pure fn(Int, Int) -> F64 fails NotFinite,
) -> List<Section> {
  claim if succeeds {
    result.size == sections.size and every at, section in result {
      is_lined_up(section, sections[at], chosen, options, compare)
    }
  }

  claim if fails BadChoice(refusal) {
    refusal is :not_a_repeat(member) and any other in sections {
      other.span == member and other.label == chosen.label and member != chosen.span
    }
  }

  var changed = List<Section>()
  for section in sections {
    (span, label) = (section.span, section.label)
    if label != chosen.label {
      changed.push(section)
    } else if span == chosen.span {
      changed.push(Section { span, label, alignment: none })
    } else {
      found = alignment.as_repeats(chosen.span, span, options, compare)
        else fail BadChoice.not_a_repeat(span)

      changed.push(Section { span, label, alignment: found })
    }
  }

  changed
}

spec fn is_lined_up(
  after: Section,
  before: Section,
  chosen: Section,
  options: Options,
  compare: pure fn(Int, Int) -> F64 fails NotFinite,
) -> Bool {
  if after.span != before.span or after.label != before.label { return false }
  if after.label != chosen.label { return identical(after, before) }
  found = after.alignment else return after.span == chosen.span
  not chosen.span.overlaps(after.span)
    and options.allows_pace(chosen.span, after.span)
    and found.similarity >= options.threshold
    and alignment.is_path(found.pairs, chosen.span, after.span)
    and scoring.is_scored(found, chosen.span, after.span, compare)
}

proof fn still_belongs(
  after: Section,
  before: Section,
  chosen: Section,
  families: [Family],
  old_families: [Family],
  options: Options,
  compare: pure fn(Int, Int) -> F64 fails NotFinite,
) {
  require is_lined_up(after, before, chosen, options, compare)
  require structure.belongs(before, old_families, options)
  require families.size == old_families.size, chosen.label < families.size, not chosen.is_rest()
  require every label, family in families {
    family.representative
      == if label == chosen.label { chosen.span } else { old_families[label].representative }
  }

  claim structure.belongs(after, families, options) by { cases after.label == chosen.label }
}

// The section that holds the frame has no alignment. No cut or label has changed, and nor has
// anything about another family. If that section was a representative already, nothing has.
pub spec fn is_chosen(after: Structure, before: Structure, frame: Int) -> Bool {
  after.sections.size == before.sections.size
    and after.families.size == before.families.size
    and any place, chosen in before.sections {
      chosen.span.has(frame)
        and not chosen.is_rest()
        and after.sections[place].alignment is none
        and (chosen.alignment is not none or identical(after, before))
        and (every at, section in before.sections {
          after.sections[at].span == section.span
            and after.sections[at].label == section.label
            and (section.label == chosen.label or identical(after.sections[at], section))
        })
        and every label, family in before.families {
          if label != chosen.label {
            after.families[label] == family
              and after.steady_labels.has(label) == before.steady_labels.has(label)
          }
        }
    }
}

// The refusal is true of the frame. That the member which it names isn't a repeat is only tested.
pub spec fn is_reason(refusal: BadChoice, found: Structure, frame: Int) -> Bool {
  match refusal {
    :no_such_frame => every section in found.sections { not section.span.has(frame) }
    :in_rest => any section in found.sections { section.span.has(frame) and section.is_rest() }
    :not_a_repeat(member) => any chosen in found.sections {
      chosen.span.has(frame) and chosen.alignment is not none and any other in found.sections {
        other.span == member and other.label == chosen.label and member != chosen.span
      }
    }
  }
}
