# refrain

Finds the verses and refrains of one long sequence, such as a song, an exercise session or a
machine's cycles. You pass frames of any type, and a function that says how alike two of them are.
You get back a form such as A B A C B, the alignment between repeats, and the excerpt that best
represents the whole.

Add it with `stet add PATH_TO_THIS_FOLDER local/refrain`, and then:

```stet
import local/refrain { Options }

fn same_letter(a: u8, b: u8) -> F64 { if a == b { 1.0 } else { 0.0 } }

fn main() {
  // The second verse is slower than the first, and has a wrong letter.
  text = "abcdefghij" + "VWXYZ" + "abbcde?ghhij" + "01234" + "VWXYZ"
  song = refrain.find(text.bytes, Options { threshold: 0.8, min_length: 4 }, same_letter)
  Console.print(song.form())  // A B A C B

  if song.excerpt() is some(excerpt) {
    Console.print(text[excerpt.start..excerpt.end])  // abcdefghij
  }

  if song.sections[2].alignment is some(alignment) {
    Console.print("{alignment.pairs.first_items(3).map(pair => (pair.first, pair.second))}")
    // [(0, 15), (1, 16), (1, 17)]
  }
}
```

demo/main.stet does the same for a tune. Build it with `stet build demo/main.stet -o tmp/demo`.

## Using it

`find(frames, options, similarity)` returns a `Structure`. The similarity can be on any scale where
higher is more alike, such as a cosine or a negated distance. If it returns NaN or an infinity, the
call fails with `NotFinite`, which names the two frames.

| Option | What it means | How to choose it |
|-|-|-|
| `threshold` | The lowest mean similarity that counts as a repeat | Just under what matching frames score, about a sixth of the way down to what unrelated ones do. For frames of chords and a cosine, start at 0.9 |
| `min_length` | The fewest frames in a repeated section | About half of the shortest section that you expect, but try 50 to 100 first if that's more. Too few, and chance likenesses become sections. Hundreds can make the search take minutes |
| `max_stretch` | How many times as long as its representative a repeat may be, or the reverse | From 1 to 2. The default is 1.5 |

Halfway down is much too low. An alignment picks the pairs that match best, so unrelated passages
score higher than unrelated frames do. Where frames often match by chance, as in a song of a few
chords, raise `min_length` too.

| In a `Structure` | What it holds |
|-|-|
| `form()` | The labels as text. Each section that never comes back has a letter of its own, and a rest is `-` |
| `sections` | In order, each with its `span` of frames, its `label`, and its `alignment` to the label's representative, which is none for the representative itself |
| `families[label]` | The `representative`, which is the member that's closest to the others unless you chose one, and its `repeats` |
| `steady_labels` | The families that are steady, as a silence is. The representative has one steady stretch of at least `min_length` frames, and fewer than `min_length` other frames |
| `excerpt()` | The representative whose repeats cover the most frames, or none if nothing comes back. It's only a steady family's if no other comes back |

An alignment lists the `pairs` of frames that correspond. Its `similarity` is the mean, over the
frames of both passages, of each frame's similarity to its partners. To line up two repeats with each
other, or any two passages, call `align(frames, first, second, similarity)`.

### Choosing a representative

If you know which performance should stand for its family, name any one of its frames in
`choose_representative(answer, frames, options, similarity, frame)`. This is demo/choice.stet:

```stet
import local/refrain { BadChoice, Options }

fn same_letter(a: u8, b: u8) -> F64 {
  if a == b { 1.0 } else { 0.0 }
}

fn main() {
  text = "abcdefghij" + "VWXYZ" + "abbcde?ghhij" + "01234" + "VWXYZ"
  options = Options { threshold: 0.8, min_length: 4 }
  song = refrain.find(text.bytes, options, same_letter)

  // Frame 20 is in the second verse, and frame 37 is past the end.
  for frame in [20, 37] {
    chosen = refrain.choose_representative(
      song, text.bytes, options, same_letter, frame,
    ) catch BadChoice(refusal) {
      Console.print("{refusal}")  // the chosen frame isn't in the recording
      continue
    }

    if chosen.excerpt() is some(excerpt) {
      Console.print(text[excerpt.start..excerpt.end])  // abbcde?ghhij
    }
  }
}
```

You get a new answer with the same cuts and labels, in which that family's other members are lined
up against the chosen section. Other families are as they were, and so is the answer that you passed.
`steady_labels` and `excerpt()` go by the new representative, so the excerpt may move to another
family. Choosing a section that's already a representative changes nothing. You can choose again in
the new answer, for the same family or another.

The answer may be from `find` or `find_with_rests`. Pass the frames, options and similarity that gave
it. The wrong number of frames panics, and other differences aren't noticed, so a choice at a lower
threshold can give repeats that the search's would refuse. The call can fail with `NotFinite`, as
`find` can, or with a `BadChoice`:

| `BadChoice` | When |
|-|-|
| `no_such_frame` | The frame is negative, or past the end |
| `in_rest` | The frame is in a rest |
| `not_a_repeat(member)` | That member of the family would be outside the threshold or `max_stretch` against the chosen section. Two repeats of one passage needn't be repeats of each other |

A choice doesn't search again. It lines up one family, and looks back through the recording to tell
whether the chosen section is steady, usually at two comparisons a frame. In a song of 100,000
frames that took 13 ms, and lining up two passages of 30,000 took 2 seconds. It can be as slow as the
search where the section begins in a long silence or fades in from one, since that silence is then
compared with itself. After 200,000 frames of silence, that took 35 seconds.

### Rests, and counting cycles

Machines idle between cycles, and people rest between sets. If you can tell which frames are idle,
call `find_with_rests(frames, options, similarity, is_idle, min_rest)`. This is demo/sets.stet:

```stet
import local/refrain { Options }

fn same_letter(a: u8, b: u8) -> F64 {
  if a == b { 1.0 } else { 0.0 }
}

fn main() {
  // Dots are idle. The recording starts in mid-cycle.
  text = "fghij" + "abcdefghij".repeat(3) + "....." + "abcdefghij".repeat(4) + "........"
  options = Options { threshold: 0.8, min_length: 4 }
  session = refrain.find_with_rests(text.bytes, options, same_letter, a => a == '.', min_rest: 3)
  Console.print(session.form())  // A B B B - B B B B -

  // The excerpt is the typical cycle.
  cycle = session.excerpt() else return
  for set in session.sections.split_where(section => section.is_rest()) {
    count = set.count(section => session.families[section.label].representative == cycle)
    if count > 0 { Console.print("{count} cycles") }  // 3 cycles, and then 4 cycles
  }
}
```

A run of at least `min_rest` idle frames is a rest. **Set `min_rest` longer than any pause within a
cycle,** since a cycle that's interrupted by a rest is two pieces. It has to be at least 1. Shorter
runs are ordinary frames, so the similarity is asked about them, and has to be finite. Two rests are
one, with the frames between them, if those are fewer than both `min_rest` and `min_length`.

Each rest is one section, whose `is_rest()` is true. It has no alignment and no family, so test that
before you look up `families[section.label]`, which would panic. The similarity is never asked about
a rest's frames, and how long a rest lasts changes nothing but the frame numbers after it. Those are
always positions in the recording that you passed.

No other section reaches into a rest or across one. Fewer than `min_length` frames between a repeat
and a rest join the repeat if it then still meets the threshold and `max_stretch`, and are otherwise
a section of their own. The same goes for a few frames of a cycle at either end of the recording.

Cycles that follow each other directly are cut to start where a rest ends, if that makes room for
more whole cycles. So a recording that starts in mid-cycle needn't spoil the later sets. There are
limits:
- Some set of that cycle has to begin just where a rest ends, and some set needs two whole cycles in
  a row. In a tie, the cycles are cut where their repetition is first seen. That can happen if there
  are only two sets, and the recording both starts and stops in mid-cycle.
- A piece that lacks fewer than `min_length` frames may count as a cycle, as a chorus without its
  lead-in does. The cuts in its set then move by a few frames, and so do those in the other sets if
  they couldn't otherwise share its label.
- A part that occurs a quarter more often than the whole cycle still divides it. That can happen if
  many cycles are interrupted, or there are only a few and the recording stops in mid-cycle. Sets of
  four that each end in half a cycle are counted in halves.
- The piece that a recording starts with doesn't count toward that quarter, but only if there's work
  after a rest. It can still count if it follows an opening rest, or the recording also stops in
  mid-cycle.
- Pieces at both ends of the recording can pass for a repeat, if together they're `min_length` frames.
  That spoils about 1 in 200 recordings of short sets with a few such frames.
- A lead-in after each rest can cost a set of two a cycle. `XY abcdefghij ... XY abcdefghij abcdefghij`
  is A - A B.
- A pause between cycles that's too short for a rest is ordinary frames. It's a section or a part of
  one, and a set's last cycle may be labeled apart for lacking it. So keep `min_rest` under those.
- The cut is worked out from the first cycle after a rest, so noise there can hide it. Of 200 drawn
  recordings of two or three short sets, with wrong notes and an uneven pace, 5 were miscounted.

Without rests, a repeat may take in the start of a long silence and leave the remainder as a section.

### Changes of pace

A set that slows down or speeds up is one family of whole cycles, if one of them is within the
threshold and `max_stretch` of all the others. Where the speed changes by more than that, each speed
that lasts two cycles or more is a family of its own. So five cycles of 70 frames and then five of 40
are A A A A A B B B B B. A cut may fall a few frames from where a cycle starts, or within a held
note. There are limits:
- Very short cycles are only helped in a set of four or more. NOTES.md has the length.
- The cuts can be wrong where a lone cycle is over twice as quick as its neighbor, or the speed jumps
  about that far more than once, or drifts over a fourfold range.
- Wrong notes in a set that changes pace spoil about 1 in 20.

### Wrong notes

A performance with one wrong note that still meets the threshold is whole, and doesn't change how the
others are cut. There are limits:
- With only two performances, a wrong note among the first or last two may be left out, along with
  what's beyond it, if unrelated frames come next. One matching note there may be chance.
- A wrong first note in the first cycle after an introduction can move every cut by a note.
- Many flawed performances can still mislead the search. With a wrong note in 3 or 4 of every 10,
  about 1 in 500 drawn recordings of cycles is miscut, and 1 in 100 songs. It's commoner where one
  wrong note only just meets the threshold.

### A flaw near either end

A verse that's sung twice with a wrong note is one section both times. A family takes in a flaw of
fewer than `min_length` frames at its start or end, and the matching run beyond it, when all of this
holds in each performance:
- The run is at least twice as long as the flaw, and meets the threshold by itself.
- None of those frames is in another repeated section, and no steady stretch would be cut.
- The whole section still meets the threshold and `max_stretch` against its representative.

A shorter run may be chance, so the repeat may end at the flaw. Of `abcdefghijkl01xyz` and
`abcdefghijkl78xyz`, it needn't take in `xyz`. There are other limits:
- With fewer than `min_length` frames on both sides of its flaw, a verse needs an even pace, and at
  least 1.5 times `min_length` frames, plus two.
- A verse can still be divided at its flaw, where the search has made the frames beyond it part of
  another repeated section. That happens to some that are sung in two pairs, and to some with notes
  added or missing far from either end.
- Two rare kinds of run are taken for chance. NOTES.md has them.

### A shared lead-in or tail

A chorus keeps its label where it comes back without a few frames that its other performances share
at their start or end. Those frames go to the neighboring sections, so this is A B A B C B B:

    abcdefxy MNOPQRST abcdefxy MNOPQRST 012345xy MNOPQRST MNOPQRST

The same goes for a varied return that meets the threshold, and for a last cycle with no pause after
it. A chorus that never comes without its lead-in keeps it. There are two limits:
- The return has to lack fewer than `min_length` frames at that end. A cycle that's cut short by
  that many or more isn't a reason to trim the others.
- The neighbors have to be able to take the frames within the threshold and `max_stretch`. If they
  can't, the family stays whole and the return is labeled as new, which avoids a stray section beside
  every member. So `abcdefgh..abcdefgh..abcdefgh` is A A A at a threshold of 0.8, but A A B at 1.

## How it works

Any rests are set aside first, and the search keeps to the bouts of work between them.

It looks for diagonal streaks in the table that compares every frame with every other, letting them
bend where the pace changes. The passage with the strongest streak then takes all of its repeats as
a family, unless a part of it also comes back alone, which goes first. If some of its performances
are too slow or too quick for it, one of middle pace takes its place. That goes on among the frames
that are left. A family is then trimmed if that gains it a return, and families that only ever occur
together are joined. Each family then reaches past the flaws at its ends, and is cut again if a wrong
note misled it. Last, a section that's left over takes the label of any exact copy of it, unless one
is only a piece of a steady stretch.

The search is greedy, so it can miss or break up a repeat that only just meets the threshold, or
that's tangled with chance likenesses. Two identical sections that are each in a family with repeats
may stay apart. A part has to be a quarter commoner than the whole to go first, so after five verses
that each have a chorus, one more chorus is labeled as new. NOTES.md has the finer rules.

Time grows with the square of the length. With a cheap similarity function, 5,000 frames usually take
a second or two. 20,000 usually take 1 to 5 seconds if they're like a song, and 10 to 25 if much of
the table matches. A song of 100,000 took about 35 seconds and 20 MB, and one passage of 30,000
played twice took 29 MB. The table isn't stored, so some pairs of frames are compared more than
once. Frames in a rest don't count toward that length, and each only costs a call of `is_idle`
and a byte. Two kinds of input are known to take far longer:
- A large `min_length`, where frames often match by chance. 5,000 drawn numbers took 20 seconds at 500,
  and half a second at 50. 20,000 gave no answer in 25 minutes at 2,000.
- Several kinds of cycle with uneven silences between them. 5,000 frames can take 5 to 40 seconds
  with `find`, and are quick with `find_with_rests`.

## What's proved

The proofs are checked for frames of Int, with any options and any similarity function. They're about
calls that return, and don't say that a call ends, or that it doesn't panic or fail.

**No proof says that any repeat is found, or that a cut is in the right place.** An answer that only
cut the recording at its rests would satisfy them all.

For `find` and `find_with_rests`:
- The sections, rests included, cover the frames exactly, in order, with no gap, overlap or empty
  section.
- A rest has no alignment, is in no family, uses up no label and isn't the excerpt. `find` returns
  no rests.
- Your idle frames are grouped into rests exactly as described above.
- A family lists exactly the sections with its label, and its representative is one of them. Labels
  go by first appearance. Writing them as letters, in `form()`, is only tested.
- The excerpt is a section that comes back elsewhere, and there's one whenever any section does.
- The excerpt is the representative whose repeats cover the most frames, and the first in a tie. A
  family in `steady_labels` only counts if no other comes back. Telling which families are steady is
  only tested.

For `choose_representative`, given an answer with the frames, options and similarity that gave it:
- The section that holds the frame is its family's representative, and has no alignment. If it was
  the representative already, the answer is the same.
- No cut or label changes, and nothing about another family does. The answer that you passed is left
  as it was.
- Each repeat is lined up against the representative that its family now has.
- Everything in the list above is true of the new answer too, so you can choose again.
- A choice is only refused with `no_such_frame` or `in_rest` if that's true of the frame.
  `not_a_repeat` names another member of the family, but it's only tested that this member really
  isn't a repeat.

For every alignment, whichever call gave it:
- The two passages don't overlap. `align` returns none just if they do, or if one is more than twice
  as long as the other.
- The pairs run from both passages' first frames to their last, skip no frame, never go back, and
  never run at more than twice the pace.
- Your function gave each pair a finite score, and `similarity` is the mean of those over the frames
  of both passages. That's the mean as floats work it out, and its rounding error isn't bounded, except
  that it always lies between the lowest score and the highest.

**Checked on every call,** and it's proved that no answer is returned that breaks these:
- Each repeat is within the threshold and `max_stretch` of its representative. A search that broke
  this would panic, and a choice that would break it is refused.
- Each rest is one section, and none of its frames is in another. A search that broke this would panic.

Options, spans and a `min_rest` that are out of range panic too.

**Only tested,** and within the limits that are given above:
- No other alignment scores higher. The tests compare it with every possible path between short
  passages, and scale longer ones up to the largest floats.
- A representative that you didn't choose is the most typical of its family, a repeated section has
  at least `min_length` frames, and neighbors that never come back are one section unless a rest parts
  them.
- A choice is carried out whenever it can be, tells whether the chosen section is steady as `find`
  would, and asks about no frame of a rest. The tests compare drawn choices with a plain model, and
  time two in long recordings.
- How long a rest lasts changes nothing but frame numbers, the similarity is never asked about a
  frame of a rest, and 8 million such frames fit in 12 MB.
- Sets are cut into their cycles, which start where a rest ends. The tests count 20 noisy cycles with
  pauses of 5 to 120 frames in 100 recordings, and the sets of 60 that start in mid-cycle.
- A few frames of a cycle at either end don't part the cycles of a short set. The tests draw sets of
  one to three cycles, with up to three such frames at each end.
- A set that slows down or speeds up is one family of whole cycles, and two speeds are two families.
  The tests draw smooth cycles and cycles of held notes, with and without rests.
- One wrong note moves no cut. The tests put one at each place in drawn sets and songs, and count the
  faults in 1,000 recordings that have many.
- The repeats are found. The tests recover every form of up to seven sections and four labels whose
  parts can be told apart, forms under noise and changes of pace, and sequences of 12,000 frames.
- A verse stays one section if its flaws are short, and at least `min_length` frames from its ends
  and from each other.
- A verse is whole if the run beyond its flaw is twice as long. The tests draw wrong notes,
  changes of pace and verses in a row, and added or missing notes near an end.
- A silence isn't the excerpt if something else comes back, even with some noise, a few clicks or
  after a fade. Clicks that come back in exactly the same pattern are cycles, and can be the excerpt.
- No section is labeled as new if another is an exact copy, unless one is a rest or a piece of a
  steady stretch, or they're shorter than `min_length`.
- At a threshold of 1, no exact repeat is left among the sections that never come back, at any
  `max_stretch`. A piece of a steady stretch doesn't count, with or without a click.
- The scale of the similarity doesn't matter, and memory doesn't grow as the table does.
- A return that lacks a short lead-in or tail gets its family's label. The tests draw songs and
  cycles that share such frames, and put a wrong note at each place in the return.
- Songs whose parts share a few chords come out no worse than they do now, which isn't always right.
  tests/chords.tests counts the faults in 3,600 such songs, with parts of 8 to 12 chords and a
  `min_length` of 4 chords:

  | Chords in use | A chorus is labeled apart | Parts are merged or mistaken | There's a stray section |
  |-|-|-|-|
  | 12 | up to 1 in 100 | up to 1 in 100 | 3 to 10 in 100 |
  | 6 | 4 to 7 | 14 to 17 | 35 to 62 |
  | 4 | 13 | 47 | 92 |

  Those are at a threshold of 0.8. At 0.9 and a `min_length` of 6, plain songs of 6 chords have each
  fault in up to 3 of 100. With 12 triads that are compared by the notes they share, 289 songs of 300
  have no fault at 0.9.

- An unbroken steady stretch is never cut into two steady sections, and its pieces are never repeats of
  each other. A click or strong noise can end one, and the stretches on either side may then be
  repeats. NOTES.md has the limit.
- A slow drift with no noise isn't a repeat of itself. With light noise it can be: that happened to 16
  of 200 climbs whose noise had a deviation of a quarter of the threshold's distance.
- Your function always gets the earlier frame first, and never a frame and itself.
- Any answer of your function that isn't finite is reported, and no finite one causes a panic. The
  tests spoil each pair of frames in turn. A pair that's never compared can't be reported.
