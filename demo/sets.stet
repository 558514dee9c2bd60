// Counts the cycles in each set of an exercise session. README.md has the same example.
import refrain { Options }

fn same_letter(a: u8, b: u8) -> F64 {
  if a == b { 1.0 } else { 0.0 }
}

fn main() {
  // Dots are idle. The recording starts in mid-cycle.
  text = "fghij" + "abcdefghij".repeat(3) + "....." + "abcdefghij".repeat(4) + "........"
  options = Options { threshold: 0.8, min_length: 4 }
  session = refrain.find_with_rests(text.bytes, options, same_letter, a => a == '.', min_rest: 3)
  Console.print(session.form())  // A B B B - B B B B -

  // The excerpt is the typical cycle.
  cycle = session.excerpt() else return
  for set in session.sections.split_where(section => section.is_rest()) {
    count = set.count(section => session.families[section.label].representative == cycle)
    if count > 0 { Console.print("{count} cycles") }  // 3 cycles, and then 4 cycles
  }
}
