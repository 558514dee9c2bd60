# Notes

## Open questions
- **How alike are two sections?** SPEC.md gives a threshold but only a similarity for frames. Here it
  is the mean over the frames of both sections, along their best alignment, so a few frames may
  fall short.
- **How much is a modest change of pace?** Here one section may take 1.5 times as long as the other,
  which the caller can change, and may briefly run at up to twice its pace.
- **Is a steady stretch, such as a silence, a run of repeats?** Here it is one passage, since cutting
  it up would make it a repeat of itself.

## Rules that must always hold
1. Every frame is in exactly one section, and the sections are in order.
2. A passage is never a repeat of itself, or of one that overlaps it.
3. Sections share a label only if each meets the threshold against that label's representative.
4. An alignment pairs every frame of both passages, never goes backward, and keeps to the limits on
   pace.
5. The excerpt is a passage that really comes back, and no other family's repeats cover more frames.
6. A similarity that isn't a finite number is reported, and never turned into a form.
