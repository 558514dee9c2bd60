// Draws songs for the other tests.
import random
import refrain { Options }

pub fn same_note(a: Int, b: Int) -> F64 {
  if a == b { 1.0 } else { 0.0 }
}

pub const chorus = 0
const verse = 1

// Verses and one-off parts, with one to three choruses between them and maybe at either end.
pub fn draw_form(edit rng: random.Rng) -> List<Int> {
  var others: List<Int> = [verse, verse, 2], form = List.filled(rng.below(3), chorus)
  if rng.below(2) == 0 { others.push(each_of([verse, 3], edit rng)) }
  rng.shuffle(edit others)
  for other in others {
    form.push(other)
    form.append(List.filled(each_of([1, 1, 1, 2, 3], edit rng), chorus))
  }

  if rng.below(3) == 0 { form.push(4) }
  form
}

fn each_of(choices: [Int], edit rng: random.Rng) -> Int { choices[rng.below(choices.size)] }

// How a song is made. All of its parts draw on the same few chords, so they're alike by chance.
pub data Style {
  chords: Int,
  frames_per_bar: Int = 1,
  // How many bars the other parts all share, just before a chorus and just after one.
  lead_in: Int = 0,
  tail: Int = 0,
  // Whether the last chorus has a chord drawn afresh.
  is_varied: Bool = false,
}

// `form` has the part that each section performs, and `middles` has a frame in the middle of it.
pub data Song { frames: List<Int>, form: List<Int>, middles: List<Int> }

// Each part has 8 to 12 bars of its own.
pub fn draw_song(style: Style, edit rng: random.Rng) -> Song {
  form = draw_form(edit rng)
  lead_in = draw_chords(style.lead_in, style, edit rng)
  tail = draw_chords(style.tail, style, edit rng)
  own = List.filled_by(5, _ => draw_chords(rng.between(8, 12), style, edit rng))
  var frames = List<Int>(), middles = List<Int>()
  for at, part in form {
    var bars = if part == chorus { copy own[part] } else { tail + own[part] + lead_in }
    if style.is_varied and at == form.find_last_where(each => each == chorus) {
      bars[rng.below(bars.size)] = rng.below(style.chords)
    }

    middles.push(frames.size + bars.size * style.frames_per_bar / 2)
    for chord in bars { frames.grow_by(style.frames_per_bar, chord) }
  }

  Song { frames, form, middles }
}

fn draw_chords(count: Int, style: Style, edit rng: random.Rng) -> List<Int> {
  List.filled_by(count, _ => rng.below(style.chords))
}

pub fn draw_style(edit rng: random.Rng) -> Style {
  Style {
    chords: rng.between(2, 12),
    frames_per_bar: rng.between(1, 2),
    lead_in: rng.below(4),
    tail: rng.below(4),
    is_varied: rng.chance(0.5),
  }
}

// These needn't suit the song.
pub fn draw_any_options(edit rng: random.Rng) -> Options {
  Options {
    threshold: F64(rng.between(5, 10)) / 10.0,
    min_length: rng.between(1, 10),
    max_stretch: [1.0, 1.2, 1.5, 2.0][rng.below(4)],
  }
}
