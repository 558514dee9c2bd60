# Reviews

## 2027-01-09, at 4a677c4

Each character is a frame, and `a(20)` is 20 `a`s. Equal frames score 1, and others 0. Spaces aren't
frames. Unless a case says otherwise, the threshold is 0.8 and `min_length` is 4. A case with dots
calls `find_with_rests`, with dots idle and a `min_rest` of 3.

### What was tried
- 400,000 drawn recordings with held notes, flaws, rests and varied options, choosing every section
  of each. No panic, short repeat, missed exact copy or two neighboring sections of one held note
  turned up, and a longer rest changed only frame numbers. No bug was found in choosing.
- Cycles, sets and songs built from a known answer, with wrong notes, changes of pace, a piece of a
  cycle at either end, and clicks in a silence. Changes of pace alone always came out right.
- 26 kinds of recording at 5,000 and 20,000 frames, which took at most 2 and 30 seconds. Empty input,
  and options at their limits.

### Bugs, worst first
1. **Two clicks cut a silence into repeats of itself, and it becomes the excerpt.**
   - Input: `a(10) X a(30) X a(100) MNOPQRSTUV 01234 MNOPQRSTUV`.
   - Right: no cut inside an unbroken run of `a`, and `MNOPQRSTUV` twice. Rule 9 says that a steady
     stretch is one passage and never a run of repeats. NOTES.md lets a click end one, but these cuts
     are 10 frames or more from any click. With `a(300)` for the silence, the excerpt is the tune.
   - Got: A A B A C D C, cut as `a(10)Xa(20) | a(10)Xa(20) | a(50) | a(30)M | NOPQRSTUV | 01234M |
     NOPQRSTUV`. The run of 100 is in three sections, two of them labeled as repeats. The tune has
     lost its first note, and the excerpt is frames 0 to 30, which are silence and a click.
   - With two clicks drawn in 300 frames of silence, 267 of 300 recordings were cut at least 5 frames
     deep in a run, and 132 had their excerpt in the silence.

2. **Two wrong notes can halve every cycle of a recording, or lose one.**
   - Input: `abc?efghij abcdef!hij`, and then `abcdefghij` 18 times.
   - Right: 20 As, with a whole cycle as the excerpt. Each flawed cycle scores 0.9, and has three
     matching frames beyond its one wrong note (rule 11). No part is a quarter commoner than the whole.
   - Got: 40 sections, A B A C A B A B and so on, cut as `abcdef | ghij`. The excerpt is `abcdef`. It's
     the same with 2 or 98 clean cycles. README.md allows a verse to be divided at a flaw in two named
     cases, but neither is this, and here the clean cycles are divided too.
   - `abcd!fghij ab?defghij`, and then 6 clean cycles, should be 8 As. It's `abcd!`, 7 cycles that
     start at `f`, and `fghij`, though NOTES.md has the cut move before a flaw to make room for one more.
   - `abc?efghij abcdef!hij ... abcdefghij abcdefghij` should be A A - A A, and is A B C B - C B C B.
   - Verses that lie apart suffer too. `abcdefghij 012345 abc?efghij KLMNOP abc!efghij QRSTUV abcde#ghij`
     should be A B A C A D A. It's A B C B D B E A B, and the excerpt is `efghij`.
   - Of 1,000 recordings of 20 such cycles, each with a 4 in 10 chance of one wrong note, 121 were
     miscounted or had only part of a cycle as the excerpt. With cycles of 20 frames, 4 were.

3. **The piece of a cycle that a recording starts with still divides the cycles, if it also stops in
   mid-cycle.**
   - Input: `efghijkl`, `abcdefghijkl` 4 times, `...`, `abcdefghijkl` 4 times, and `abcdefgh`.
   - Right: whole cycles, wherever they're cut to start. By rule 16 the first piece doesn't count, so
     `efgh` occurs 9 times to the cycle's 8, which isn't a quarter more. Without the first piece, the
     answer is A A A A - A A A A B.
   - Got: A B A B A B A B A C - D A B A B A B A B A, where A is `efgh` and B is `ijklabcd`. No section is
     a cycle, and the excerpt is `ijklabcd`.

4. **A few frames of a cycle at either end make a short set's identical cycles come out unlike.**
   - Input: `hij abcdefghij ... abcdefghij abcdefghij`.
   - Right: A B - B B, by rule 16, as it is when the first piece is `ghij`. README.md's conditions are
     met, since a set begins where a rest ends and has two whole cycles in a row.
   - Got: A - B A, cut as `hijabcdefghij | ... | abcdefg | hijabcdefghij`. README.md's way of counting
     gives 1 cycle in the second set, and the excerpt is a cycle and a bit.
   - At the other end, `abcdefghij ... abcdefghij abcdefghij ... abcdefghij ... abcdefghij abc` has five
     identical cycles, which should share a label. It's A - B C - A - B, where B is `abcdefghijabc` and
     C is `defghij`. B is the excerpt, so the sets of 1, 2, 1 and 1 are counted as 0, 1, 0 and 1.

### Known gaps, for the owner to decide
README.md or NOTES.md names each of these, and each could hurt a user.
- **A choice can be as slow as the search.** After 200,000 frames of silence come three cycles of 50,
  and the first begins with the silence's last frame. At a `min_length` of 20, the search took 30
  seconds, and choosing that cycle took 35. The ticket says that a choice is quick.
- **Rule 16 needs work after a rest.** `fghij`, 4 times `abcdefghij`, and `.....` comes out as nine half
  cycles. The ticket's wording has no such condition. A piece just after an opening rest counts
  too, which no page says: `..... fghij abcdefghij abcdefghij ... abcdefghij abcdefghij` is all
  half cycles.
- **A choice can be refused for a section that the user trusts.** In `abcdefghij abcd?fghij abcde!g!ij`,
  only the first can be chosen. That's the open question in NOTES.md.
- **A choice doesn't notice other options than those that gave the answer.** Choosing frame 10 there
  with a threshold of 0.5 returns A A A with a similarity of 0.7, under the search's 0.8.
