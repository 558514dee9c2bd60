// Plants a form in a sequence, and checks that it's recovered.
import refrain { Options }
import ./model { expect_rules, same }

// Whether two different parts only ever occur as a pair, which nothing could tell from one part.
fn is_ambiguous(form: [Int]) -> Bool {
  for i in 1..form.size {
    (a, b) = (form[i - 1], form[i])
    var together = 0
    for j in 1..form.size { together += Int(form[j - 1] == a and form[j] == b) }
    if a != b and together == form.count(x => x == a) and together == form.count(x => x == b) {
      return true
    }
  }

  false
}

// Every form of this many sections, with its labels in order of first appearance.
fn all_forms(sections: Int, labels: Int) -> List<List<Int>> {
  var forms: List<List<Int>> = [[]]
  for _ in 0..sections {
    forms = forms.flat_map(form => {
      List.filled_by(min((form.max() else -1) + 2, labels), label => form + [label])
    })
  }

  forms
}

test "every short form is recovered exactly" {
  set_time_limit(120s)
  parts = ["abcdefg", "WXYZ", "01234", "mnopqr"]
  options = Options { threshold: 0.8, min_length: 4 }
  for form in all_forms(each(1..=7), parts.size) {
    if is_ambiguous(form) { continue }
    text = form.map(label => parts[label]).join("")
    found = refrain.find(text.bytes, options, same)
    expect_rules(found, text.bytes, options, same)
    expect found.sections.map(section => text[section.span.start..section.span.end])
      == form.map(label => parts[label])
    expect found.sections.map(section => Int(section.label)) == form
  }
}
