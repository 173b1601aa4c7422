# Notes

## Open questions about the spec

SPEC.md is a short brief, so these were decided here. The owner may want them otherwise.

- **Should the samples' overall level be kept?** It is, so a plate of nothing but active compounds
  keeps them all. But a well that reads as no effect can then be doubtful: if 5 of 10 sample columns
  read as full effect, all 80 samples score 50. A bias in the controls' own columns moves every
  score, too. The alternative, as in a B-score, is to subtract that level. Then an inactive sample
  would score about 0 on such plates, but so would every sample on a plate that's all active.
- **What is "the agreed test"?** The Z′ factor of the controls as they were read, against a minimum
  that the client states before the plate begins. The client also states how many controls of each
  kind must be usable, and whether full effect reads higher or lower. Z′ alone would pass a plate
  that was loaded backwards, and then call every inactive compound promising.
- **When is a plate complete?** When the client says so. A well can be excluded after its reading
  has arrived, and a missing reading never arrives, so counting readings can't tell.
- **Do the controls take part in the median polish?** No. They usually fill columns of their own,
  and subtracting such a column's median would erase the very effect that they define.
- **Does a rejected plate get scores?** Yes, where its controls give a scale at all, since they help
  to find what went wrong. None of its wells is promising.
- **Can leaving a well out change other scores?** Its absence can, since each median is taken over
  the wells that remain. "Never influence" is taken to mean that the others are scored as if the
  well weren't on the plate.
- **Should a polish that hasn't settled be flagged?** It isn't. Of made-up 96-well plates with a
  noise of 10 points and 5% of samples missing, 2% reach the limit of 100 rounds. Going on would move
  a score by over a point on 1 plate in 400, by as much as 7, and change the promising wells on 1 in
  6,000. On smaller or sparser plates it can be over 20 points. The settled scores are no nearer to
  the planted effects, so the limit stays. A flag would be a new field in the `PLATE` line.

## Rules that must always hold

1. A plate whose controls fail the agreed test never yields a promising result.
2. Missing or excluded wells never influence another well's score.
3. Every well in the layout is reported exactly once per plate, under its original position.
4. On a plate that passes, every usable sample whose score reaches the agreed minimum is promising if
   its uncorrected score does too, and otherwise doubtful. No other well is either.
5. A plate is judged by the layout and the test that were agreed when it began, and by its own
   readings alone.
6. A reading is never silently dropped or replaced, and nor is an exclusion.
7. A well's score is made from its own reading, and a missing or excluded well has none.
8. A valid command is taken, and nothing is carried out after a refused line.
9. No well is promising unless its own reading, against that plate's controls and before any
   correction, reaches the agreed minimum.
10. A `PLATE` line's counts of promising and doubtful wells match its `WELL` lines.

## Other rules

- Blank lines are ignored, but count toward the line number in an error. A line may end in CR LF.
- Commands and well names are in capitals. A lower-case row is refused, since some instruments use
  `a` to mean the row after `Z`.
- A plate's name may be used again. Each `END` gets its own report, and nothing is merged.
- `READ A1 NA` counts as that well's one reading. Excluding a well twice is harmless.
- An `X` well may be read, since instruments read every well. It's reported as `excluded`.
- A well that's both excluded and missing is reported as `excluded`.
- If a plate fails in several ways, the reason is the first of `too_few_controls`,
  `poor_separation` and `reversed_controls`.
- A plate with good controls and no usable samples is accepted, with nothing promising.
- The arithmetic is in 64-bit floats, so a Z′ that equals the minimum on paper may fall a last digit
  to either side of it. The verdict follows the Z′ that's reported.
- The polish takes rows first. It stops when no median is as large as 0.0001 points, or after 100
  rounds.
