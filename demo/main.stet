// Finds the form of a tune whose repeats are ornamented, and sung at different paces.
import refrain { Options }

// Each frame is one beat's pitch, as a MIDI note number.
const tune: List<Int> = [
  60, 62, 64, 60, 65, 64, 62, 55, 57, 59, 60, 55,  // The verse.
  72, 67, 76, 74, 72, 69, 77, 79,  // The refrain.
  60, 62, 64, 61, 65, 64, 64, 62, 55, 57, 57, 59, 60, 55,  // The verse, slower and with a new note.
  48, 53, 50, 45, 52, 47,  // A bridge.
  72, 67, 76, 75, 72, 69, 77, 77, 79,  // The refrain, with a new note and a held one.
]

// The same note scores 1, a semitone away scores 0.5, and any other scores 0.
fn closeness(a: Int, b: Int) -> F64 { max(1.0 - F64((a - b).abs()) / 2.0, 0.0) }

fn main() {
  song = refrain.find(tune, Options { threshold: 0.8, min_length: 6 }, closeness)
  Console.print("Form: {song.form()}")
  for section in song.sections {
    family = song.families[section.label]
    role = if section.alignment is some(alignment) {
      "repeats {family.representative}, with similarity {alignment.similarity.to_fixed(2)}"
    } else if family.repeats.is_empty() {
      "is heard once"
    } else {
      "is the representative"
    }

    Console.print("  {section.name()} {section.span} {role}")
  }

  excerpt = song.excerpt() else return
  Console.print("Excerpt: {tune[excerpt.start..excerpt.end]}")
}
