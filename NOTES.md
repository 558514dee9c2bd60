# Notes

## Open questions
None.

## Rules that must always hold
1. Every frame is in exactly one section, and the sections are in order. Each rest is one section,
   and no frame of a rest is in any other.
2. A passage is never a repeat of itself, or of one that overlaps it.
3. Sections share a label only if each meets the threshold against that label's representative.
4. An alignment pairs every frame of both passages, never goes backward, and keeps to the limits on
   pace.
5. The excerpt is a passage that really comes back, and is only steady, as a silence is, if all that
   comes back is. No other family that could be chosen has repeats that cover more frames.
6. A similarity that isn't a finite number is reported, and never turned into a form. It's never
   asked about a frame of a rest.
7. How alike two sections are is the mean over the frames of both, along their best alignment, so a
   few frames may fall short.
8. One section may take 1.5 times as long as another, which the caller can change, and may briefly
   run at up to twice its pace.
9. A steady stretch, such as a silence, is one passage. The pieces of an unbroken one are never
   repeats of each other, whatever clicks lie beside it.
10. A chorus isn't called new just because its other performances share a short lead-in or tail.
    README.md gives the limit on this.
11. A verse with one short flaw is found whole, if what lies beyond the flaw matches for twice as
    long. README.md gives the limits on this.
12. A section of at least `min_length` frames isn't labeled as never coming back if another has
    exactly the same frames, unless one is a rest or only a piece of a steady stretch, or rule 3
    forbids it.
13. A rest is a whole run of at least `min_rest` idle frames. Two are one, with the frames between
    them, if those are fewer than both `min_rest` and `min_length`. Nothing else is part of a rest.
14. A rest has no letter and no alignment, is no repeat of anything, and is never the excerpt.
15. How long a rest lasts changes nothing else. Adding idle frames to the end of one only moves the
    frame numbers after it, which are always positions in the recording as it was passed.
16. The piece of a cycle that a recording starts with doesn't count toward dividing the cycles, if
    they follow each other directly and there's work after a rest. So
    `fghij abcdefghij abcdefghij ... abcdefghij abcdefghij` is A B B - B B. A song that's refrain,
    verse, refrain, verse, refrain, and then after a rest two more of each, is cut the same way.
17. Choosing a representative moves no cut, changes no label and no other family, and leaves the
    answer that was passed as it was.
18. Every alignment in an answer, with its similarity, is true of the representative that its family
    has in that answer.

## Other rules
- The similarity function gets the earlier frame first, and is never asked about a frame and itself.
  So a representative isn't tested against itself.
- A difference of `min_length` frames in a row ends a repeat, even if the mean would still pass.
  That's the mean of its lengths in the two passages. So an ending that differs for up to a third
  longer can still pass as a flaw, by being lined up with fewer frames.
- A flaw may be wrong, added or missing notes. The run beyond it starts and ends with frames that
  match, and may have flaws of its own. A repeat may reach past one flaw after another.
- Two kinds of run beyond a flaw are taken for chance, in spite of rule 11. One changes pace just
  after notes were added or left out. The other is only long enough with the remainder of a note
  that's held right through the flaw, as `cd` is in `cccd` against `cacd`, and follows a passage of
  less than 1.5 times `min_length`.
- A verse with fewer than `min_length` frames on both sides of its flaw has to be half as long again
  as `min_length`, plus two frames. So at a `min_length` of 4, `abcdefg` and `abc?efg` aren't repeats.
- A performance with one wrong note that meets the threshold is whole, and doesn't move the others'
  cuts. A held note counts as one. README.md gives the limits on this.
- A return that only lacks its first or last note takes the frame beside it as a wrong one, if it
  has two other performances, and that frame is in no other repeat.
- Parts that only ever occur together are one section, so verse, refrain, verse, refrain is A A.
  That holds with a flaw between them too, if the whole still meets the threshold, but never with a
  rest between them. A cycle that's interrupted by a rest is two pieces.
- A passage is divided where a part of it occurs at least a quarter more often than the whole, if
  that leaves at least `min_length` frames. It isn't divided just because of varied returns that
  lack its lead-in or tail.
- A return may lack frames at both ends, fewer than `min_length` at each, so long as more than half of
  the passage comes back.
- A family keeps its lead-in or tail if every return meets the threshold against the whole anyway.
- A return that lacks a lead-in or tail is taken out of a weaker family, if that one's members still
  match without it. A family that's left with one member is given up.
- Fewer than `min_length` unrelated frames beside such a return may stay a section of their own, as
  they may beside any repeat.
- Cycles that follow each other directly are cut at the point where their repetition is first seen.
  That may be before a flaw, if it makes room for one more cycle. It's also before one wrong note if
  their bout starts there, or if the last cycle would otherwise lack its end. Cycles shorter than
  `min_length` are grouped. They're cut to start where a rest ends instead, if that makes room for
  more whole cycles. One that lacks a few frames at an end of its bout isn't whole, even if it meets
  the threshold, unless it only lacks idle frames at its end. A tie goes to the cut at which the
  repetition is seen first.
- A set that slows down or speeds up is one family of whole cycles, if one of them is within the
  threshold and `max_stretch` of all the others. That one has to be half as long again as
  `min_length`, plus two frames, unless there are four with nothing but rests between them.
- Two or more cycles in a row that are too slow or too quick for a family, by up to four times its
  pace, are a family of their own, and are cut at the same point. They have to differ from it by more
  than two frames.
- Fewer than `min_length` frames of a cycle at either end of the recording don't part the cycles. They
  join the one beside them if it then still matches the whole ones, and are otherwise a section.
- Cycles share a label whatever rests lie between them, and a set is cut into its cycles.
- A click or strong noise may end a steady stretch, so `aaaaaaaaXaaaaaaaa` is A A. Under a negated
  distance and a threshold of -1, 300 frames of normal noise come apart 1 time in 100 at a deviation
  of 0.3, about 35 times at 0.4, and nearly always at 0.5.
- A silence with clicks in it is matched as a steady stretch is, and never cut between them. That's
  a passage that would be a repeat of plain silence, or that's less than a fifth clicks of one or two
  frames. Cycles that are only a tick are therefore cut at their ticks.
- Silences on both sides of a click are two passages, unless the same pattern comes back frame for
  frame. Such a pattern isn't steady, so it can be the excerpt.
- A lone frame doesn't end a steady stretch if it falls short of the threshold by less than half of
  what the next frame passes it by.
- A steady stretch isn't a repeat of the passage just before it, such as a fade, if on average it's
  like that passage's last frame.
- A steady stretch matches only other whole steady stretches, within `max_stretch` of its length. As
  in any repeat, a few frames may be flaws, and they count toward the length.
- A silence may make up its length with notes beside it that no tune needs. So at a threshold of 0.8,
  `aaaabcdeaaaaaaa` is A B A, with `aaaab` as the first A, though 7 is more than 1.5 times 4.
- Where a trim gains one set a cycle, the other sets keep their cuts if rule 3 allows it.
- A family isn't trimmed if that would split a steady stretch, and one isn't split to make room for
  another cycle.
- Frames are only known by their similarity, so an exact copy is a section of the same length whose
  every frame meets the threshold against its counterpart.
- Neighboring passages that never come back are one section, unless a rest parts them.
- Fewer than `min_length` frames beside a repeat join a neighboring section, but never a rest. They
  stay a section of their own if that would take a family outside the threshold or `max_stretch`, or
  if they hold a click that would stop a silence from being steady.
- Labels go by first appearance, and AA follows Z. A tie for representative or excerpt goes to the
  one that appears first.
- A family is steady or not by the representative that it has now, so a choice can change that.
- A choice is refused if another member isn't a repeat of the chosen section, as the owner has
  decided. So is one whose frame is negative. If several members aren't repeats, the refusal names
  the first.
- In a streak or a steady stretch, a similarity counts as at most about 1e280 from the threshold.
  Members whose similarities add up to more than the largest float are tied for representative.
- An empty sequence has no sections.
- Options outside their ranges, a `min_rest` of 0, spans past the end of the frames, and a choice
  with more or fewer frames than its answer covers are the caller's bug, and panic.
