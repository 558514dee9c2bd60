# Reviews

## 2027-01-09, at 4a677c4

Each character is a frame, and `a(20)` is 20 `a`s. Equal frames score 1, and others 0. Spaces aren't
frames. Unless a case says otherwise, the threshold is 0.8 and `min_length` is 4. A case with dots
calls `find_with_rests`, with dots idle and a `min_rest` of 3.

### What was tried
- 400,000 drawn recordings with held notes, flaws, rests and varied options, choosing every section
  of each. No panic, short repeat, missed exact copy or two neighboring sections of one held note
  turned up, and a longer rest changed only frame numbers. No bug was found in choosing.
- Cycles, sets and songs built from a known answer, with wrong notes, changes of pace, a piece of a
  cycle at either end, and clicks in a silence. Changes of pace alone always came out right.
- 26 kinds of recording at 5,000 and 20,000 frames, which took at most 2 and 30 seconds. Empty input,
  and options at their limits.

### Bugs, worst first
1. **Two clicks cut a silence into repeats of itself, and it becomes the excerpt.**
   - Input: `a(10) X a(30) X a(100) MNOPQRSTUV 01234 MNOPQRSTUV`.
   - Right: no cut inside an unbroken run of `a`, and `MNOPQRSTUV` twice. Rule 9 says that a steady
     stretch is one passage and never a run of repeats. NOTES.md lets a click end one, but these cuts
     are 10 frames or more from any click. With `a(300)` for the silence, the excerpt is the tune.
   - Got: A A B A C D C, cut as `a(10)Xa(20) | a(10)Xa(20) | a(50) | a(30)M | NOPQRSTUV | 01234M |
     NOPQRSTUV`. The run of 100 is in three sections, two of them labeled as repeats. The tune has
     lost its first note, and the excerpt is frames 0 to 30, which are silence and a click.
   - With two clicks drawn in 300 frames of silence, 267 of 300 recordings were cut at least 5 frames
     deep in a run, and 132 had their excerpt in the silence.

2. **Two wrong notes can halve every cycle of a recording, or lose one.**
   - Input: `abc?efghij abcdef!hij`, and then `abcdefghij` 18 times.
   - Right: 20 As, with a whole cycle as the excerpt. Each flawed cycle scores 0.9, and has three
     matching frames beyond its one wrong note (rule 11). No part is a quarter commoner than the whole.
   - Got: 40 sections, A B A C A B A B and so on, cut as `abcdef | ghij`. The excerpt is `abcdef`. It's
     the same with 2 or 98 clean cycles. README.md allows a verse to be divided at a flaw in two named
     cases, but neither is this, and here the clean cycles are divided too.
   - `abcd!fghij ab?defghij`, and then 6 clean cycles, should be 8 As. It's `abcd!`, 7 cycles that
     start at `f`, and `fghij`, though NOTES.md has the cut move before a flaw to make room for one more.
   - `abc?efghij abcdef!hij ... abcdefghij abcdefghij` should be A A - A A, and is A B C B - C B C B.
   - Verses that lie apart suffer too. `abcdefghij 012345 abc?efghij KLMNOP abc!efghij QRSTUV abcde#ghij`
     should be A B A C A D A. It's A B C B D B E A B, and the excerpt is `efghij`.
   - Of 1,000 recordings of 20 such cycles, each with a 4 in 10 chance of one wrong note, 121 were
     miscounted or had only part of a cycle as the excerpt. With cycles of 20 frames, 4 were.

3. **The piece of a cycle that a recording starts with still divides the cycles, if it also stops in
   mid-cycle.**
   - Input: `efghijkl`, `abcdefghijkl` 4 times, `...`, `abcdefghijkl` 4 times, and `abcdefgh`.
   - Right: whole cycles, wherever they're cut to start. By rule 16 the first piece doesn't count, so
     `efgh` occurs 9 times to the cycle's 8, which isn't a quarter more. Without the first piece, the
     answer is A A A A - A A A A B.
   - Got: A B A B A B A B A C - D A B A B A B A B A, where A is `efgh` and B is `ijklabcd`. No section is
     a cycle, and the excerpt is `ijklabcd`.

4. **A few frames of a cycle at either end make a short set's identical cycles come out unlike.**
   - Input: `hij abcdefghij ... abcdefghij abcdefghij`.
   - Right: A B - B B, by rule 16, as it is when the first piece is `ghij`. README.md's conditions are
     met, since a set begins where a rest ends and has two whole cycles in a row.
   - Got: A - B A, cut as `hijabcdefghij | ... | abcdefg | hijabcdefghij`. README.md's way of counting
     gives 1 cycle in the second set, and the excerpt is a cycle and a bit.
   - At the other end, `abcdefghij ... abcdefghij abcdefghij ... abcdefghij ... abcdefghij abc` has five
     identical cycles, which should share a label. It's A - B C - A - B, where B is `abcdefghijabc` and
     C is `defghij`. B is the excerpt, so the sets of 1, 2, 1 and 1 are counted as 0, 1, 0 and 1.

### Known gaps, for the owner to decide
README.md or NOTES.md names each of these, and each could hurt a user.
- **A choice can be as slow as the search.** After 200,000 frames of silence come three cycles of 50,
  and the first begins with the silence's last frame. At a `min_length` of 20, the search took 30
  seconds, and choosing that cycle took 35. The ticket says that a choice is quick.
- **Rule 16 needs work after a rest.** `fghij`, 4 times `abcdefghij`, and `.....` comes out as nine half
  cycles. The ticket's wording has no such condition. A piece just after an opening rest counts
  too, which no page says: `..... fghij abcdefghij abcdefghij ... abcdefghij abcdefghij` is all
  half cycles.
- **A choice can be refused for a section that the user trusts.** In `abcdefghij abcd?fghij abcde!g!ij`,
  only the first can be chosen. That's the open question in NOTES.md.
- **A choice doesn't notice other options than those that gave the answer.** Choosing frame 10 there
  with a threshold of 0.5 returns A A A with a similarity of 0.7, under the search's 0.8.

## 2027-01-09, a second review, at a8433a4

The code is as it was for the review above, and its bugs aren't listed again. Letters are written as
they are there. A *turn* of n frames goes once round a circle, so its frame i is (sin, cos) of 2πi/n.
Turns are compared by their cosine, at a threshold of 0.9 and a `min_length` of 20. Plain numbers are
compared by their negated distance. `max_stretch` is 1.5 unless a case says otherwise.

### What was tried
- Frames that are numbers or vectors: sine, triangle, saw and square waves, noisy chords, fades and
  drifts. Sets that slow down, speed up or change speed.
- Over 30,000 exact songs of 4 to 60 parts, with held notes, parts of very unequal length and varied
  options. Sets with frames before or after them, and cycles that are mirrored or repeat within
  themselves. These were nearly all right, and the gaps below have the main exceptions.
- The time for 2,500 drawn recordings of 3,000 frames, with a `min_length` of 2 to 560, and then longer
  ones like the slowest. Nothing panicked.
- Two alignments of over 2,048 frames a side, which matched a separate, plain implementation.

### Bugs, worst first
1. **A change of speed beyond `max_stretch` cuts identical cycles into pieces.**
   - Input: 5 turns of 70 frames, and then 5 of 40.
   - Right: A A A A A B B B B B. Each half alone is A A A A A, and no part of a turn occurs more often
     than the turns do.
   - Got: 20 sections, A B A B A B A B A B A C A D A E A F A G. No section is a turn, and the excerpt is
     frames 349 to 370, about half of one. C to G are all the same part of the same turn, and each is
     said never to come back.
   - In letters, `abcdefghij` 4 times and then `aabbccddeeffgghhiijj` 4 times is A A A A A B A B A B A B,
     with each slow cycle cut as `abbccddeeffgghh | iijja`. With the slow ones first, or a rest between
     the two speeds, it's A A A A B B B B as it should be.
   - Of 96 recordings of turns at two speeds more than 1.5 times apart, 81 had the wrong number of
     sections. Of 388 within that, none did.

2. **A set that steadily slows down or speeds up is cut wrongly or loses a cycle, though one family
   could hold it all.**
   - Input: turns of 40, 44, 48 and so on up to 72 frames, as when someone tires.
   - Right: nine As, each a whole turn. They have no noise, and all are within `max_stretch` of the
     turn of 56.
   - Got: A A A A A A A B A C A D. The last three turns are cut off at 60 frames, and their last 4, 8
     and 12 frames are new sections. The representative has 60 frames, so those could join their turns
     within `max_stretch`. NOTES.md only lets them stay apart if they couldn't.
   - The same turns from 72 down to 40 are A A A A A A A A B, so the count is 8.
   - Rests don't prevent it. Stretch `abcdefghij` to 18, 17 and so on down to 10 frames, with frame i of
     n being letter 10i/n, rounded down, and put `...` between them. That's seven As and two Bs. In the
     opposite order it's nine As.
   - At a threshold of 0.85, all of 100 drawn sets that slowed from 40 frames to 70 had stray sections,
     and 41 of 100 that sped up from 70 to 40 were miscounted.

3. **README.md's advice on `min_length` can make a search take minutes, where it says seconds.**
   - Input: A B A C B, where each part is 4,000 numbers drawn evenly from -1 to 1, and the repeats are
     exact. The threshold is -0.15, and `min_length` is 2,000, which is half a part as advised.
   - Right: 20,000 frames take at most 25 seconds, by README.md. At a `min_length` of 50, this input
     gives the right answer in 6 seconds.
   - Got: no answer after 25 minutes, when it was stopped.
   - With parts of 1,000 and a `min_length` of 500, it took 31 seconds, against "a second or two at
     most" for 5,000 frames. At a `min_length` of 50 that took half a second, for the same answer. With
     parts of 2,000, it was 92 seconds against 2. A song of noisy chords wasn't slowed like this.

4. **Cycles with silences of uneven length between them can take ten times as long as README.md says.**
   - Input: `find` on 20 cycles of 40 frames, at a `min_length` of 20. Three kinds of cycle take turns,
     and share no frame. Counting from 0, cycle j is followed by 20 + (37j mod 380) frames of silence.
     That's 4,810 frames in all.
   - Right: a second or two at most. With only one kind of cycle, it takes 1 second.
   - Got: 15 to 21 seconds, with other runs on the machine. Of 72 such recordings with drawn pauses,
     the worst took 33, and most took about 1. It's commoner at a `max_stretch` of 1 or 1.1, where two
     ran for over 40. `find_with_rests` is quick here.

5. **A slow drift with light noise is a run of repeats of itself.**
   - Input: 2 2 4 6 8 9 7 12 11 13 11 13 14 19 18 15 16 18 21 21 23 22 23 26, at a threshold of -10 and a
     `min_length` of 6. Frame i is within 3 of i + 3, so it's a steady climb.
   - Right: one section and no excerpt. README.md says that a slow drift isn't a repeat of itself, and
     only excepts a click or strong noise. The climb alone is one section, and so is the noise alone.
   - Got: A A, with frames 0 to 12 as the excerpt.
   - A climb from 0 to 1 over 1,000 frames, at a threshold of -0.1 and a `min_length` of 50, had repeats
     in 43 of 200 draws with normal noise of deviation 0.02, and in 149 at 0.025. The same noise with no
     climb had none. Where a tune came back after such a climb, the tune was still the excerpt.

### Known gaps, for the owner to decide
README.md or NOTES.md names each of these, and each could hurt a user.
- **With five verses, an exact chorus is called new.** `abcdefgh MNOPQRST` 4 times and one more
  `MNOPQRST` is A B A B A B A B B. With 5 times it's A A A A A B, since 6 isn't a quarter more than 5.
  The last chorus never comes back, by that answer, and the excerpt is a verse and a chorus together.
  The same happens to a song that opens with its chorus.
- **Sets that each end in a failed attempt are counted in half cycles.** Take three sets, each of which
  is `abcdefghij` 4 times, `abcde` and `...`. Each is A B A B A B A B A, the excerpt is `abcde`, and
  README.md's way of counting gives 5 cycles a set.
- **A lead-in after a rest can cost a short set a cycle.** `XY abcdefghij ... XY abcdefghij abcdefghij`
  is A - A B, since no neighbor can take `XY`. Sets of three cycles or more were counted correctly.
