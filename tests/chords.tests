// Songs whose parts share a few chords. Chance likenesses make some of these come out wrong, so the
// tests count the faults in a fixed set of songs, and fail if a change makes more of any kind.
import random
import refrain { Options, Section }
import ./model { expect_rules }
import ./songs { Song, Style, chorus, draw_any_options, draw_song, draw_style, same_note }

const songs_per_style = 300

// How many songs have each kind of fault. Too few sections show as merged parts, and too many as
// strays, so no lazy answer does well.
data Faults {
  // The chorus's performances don't all have one label.
  chorus_apart: Int,
  verse_apart: Int,
  // Two performances are one section, or different parts have one label.
  merged: Int,
  // Some section is the middle of no performance.
  strays: Int,
}

fn Faults.new(chorus_apart: Int, verse_apart: Int, merged: Int, strays: Int) -> Faults {
  Faults { chorus_apart, verse_apart, merged, strays }
}

fn Faults.add(edit self, song: Song, sections: [Section]) {
  heard = song.middles.map(middle => {
    sections.first_where(each => each.span.end > middle) else panic("the sections cover the song")
  })

  var is_chorus_apart = false, is_verse_apart = false, is_merged = false
  for later, part in song.form {
    for earlier in 0..later {
      is_alike = heard[earlier].label == heard[later].label
      if heard[earlier].span == heard[later].span or (is_alike and song.form[earlier] != part) {
        is_merged = true
      } else if not is_alike and song.form[earlier] == part {
        if part == chorus { is_chorus_apart = true } else { is_verse_apart = true }
      }
    }
  }

  @chorus_apart += Int(is_chorus_apart)
  @verse_apart += Int(is_verse_apart)
  @merged += Int(is_merged)
  @strays += Int(sections.any(section => not heard.any(each => each.span == section.span)))
}

fn faults_in(style: Style, threshold: F64 = 0.8, min_bars: Size = 4) -> Faults {
  var faults = Faults(0, 0, 0, 0)
  options = Options { threshold, min_length: min_bars * style.frames_per_bar }
  for seed in 0..songs_per_style {
    var rng = random.new(seed)
    song = draw_song(style, edit rng)
    faults.add(song, refrain.find(song.frames, options, same_note).sections)
  }

  faults
}

// Each style, with the counts that the search gets now. Lower a count when the search improves.
const limits: List<(Style, Faults)> = [
  (Style { chords: 12 }, Faults(0, 0, 3, 10)),
  (Style { chords: 12, lead_in: 2 }, Faults(1, 1, 3, 18)),
  (Style { chords: 12, tail: 2 }, Faults(1, 0, 2, 23)),
  (Style { chords: 12, lead_in: 1, tail: 1 }, Faults(2, 0, 0, 14)),
  (Style { chords: 12, lead_in: 2, is_varied: true }, Faults(3, 1, 3, 30)),
  (Style { chords: 6 }, Faults(11, 2, 51, 105)),
  (Style { chords: 6, lead_in: 2 }, Faults(12, 0, 41, 156)),
  (Style { chords: 6, tail: 2 }, Faults(17, 2, 48, 163)),
  (Style { chords: 6, lead_in: 1, tail: 1 }, Faults(16, 0, 44, 142)),
  (Style { chords: 6, lead_in: 2, is_varied: true }, Faults(21, 1, 42, 167)),
  (Style { chords: 6, frames_per_bar: 2, lead_in: 2 }, Faults(18, 1, 49, 185)),
  (Style { chords: 4, lead_in: 2 }, Faults(39, 7, 141, 275)),
]

test "songs whose parts share chords come out no worse than they did" {
  set_time_limit(120s)
  (style, limit) = limits[each(0..limits.size)]
  faults = faults_in(style)
  expect faults.chorus_apart <= limit.chorus_apart
  expect faults.verse_apart <= limit.verse_apart
  expect faults.merged <= limit.merged
  expect faults.strays <= limit.strays
}

test "stricter options, as README.md advises, clear up most songs of six chords" {
  set_time_limit(120s)
  faults = faults_in(Style { chords: 6 }, threshold: 0.9, min_bars: 6)
  expect faults.chorus_apart + faults.verse_apart <= 8 and faults.merged <= 6 and faults.strays <= 7
}

// The major and minor triads on six roots, each a fifth above the last.
fn triad(chord: Int) -> [Int; 3] {
  root = chord / 2 * 7
  [root % 12, (root + 3 + chord % 2) % 12, (root + 7) % 12]
}

// This is the cosine of two frames that have a 1 for each note of their chord.
fn shared_notes(a: Int, b: Int) -> F64 { F64(triad(a).count(note => triad(b).has(note))) / 3.0 }

test "README.md's threshold for chords gets nearly every song right, though they share notes" {
  set_time_limit(120s)
  var right = 0
  for seed in 0..songs_per_style {
    var rng = random.new(seed), faults = Faults(0, 0, 0, 0)
    song = draw_song(Style { chords: 12 }, edit rng)
    found = refrain.find(song.frames, Options { threshold: 0.9, min_length: 4 }, shared_notes)
    faults.add(song, found.sections)
    right += Int(faults == Faults(0, 0, 0, 0))
  }

  expect right >= 289
}

test "the rules hold for any song of a few chords" (seed: u32) {
  var rng = random.new(seed)
  song = draw_song(draw_style(edit rng), edit rng)
  options = draw_any_options(edit rng)
  expect_rules(refrain.find(song.frames, options, same_note), song.frames, options, same_note)
}
