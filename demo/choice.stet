// Chooses which verse stands for the others. README.md has the same example.
import refrain { BadChoice, Options }

fn same_letter(a: u8, b: u8) -> F64 {
  if a == b { 1.0 } else { 0.0 }
}

fn main() {
  text = "abcdefghij" + "VWXYZ" + "abbcde?ghhij" + "01234" + "VWXYZ"
  options = Options { threshold: 0.8, min_length: 4 }
  song = refrain.find(text.bytes, options, same_letter)

  // Frame 20 is in the second verse, and frame 37 is past the end.
  for frame in [20, 37] {
    chosen = refrain.choose_representative(
      song, text.bytes, options, same_letter, frame,
    ) catch BadChoice(refusal) {
      Console.print("{refusal}")  // the chosen frame isn't in the recording
      continue
    }

    if chosen.excerpt() is some(excerpt) {
      Console.print(text[excerpt.start..excerpt.end])  // abbcde?ghhij
    }
  }
}
