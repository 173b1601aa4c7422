# Notes

## Rules that must always hold

1. A plate whose controls fail the agreed test never yields a promising result.
2. Missing or excluded wells never influence another well's score. Those of a reference don't
   influence any score on a later plate, either.
3. Every well in the layout is reported exactly once per plate, under its original position.
4. A well is promising only if its own reading, against that plate's controls and before any
   correction, reaches the agreed minimum. On a plate that passes, every usable sample whose score
   reaches the minimum is promising if that's so, and otherwise doubtful. No other well is either,
   and the counts on the `PLATE` line match the `WELL` lines.
5. A well's score is made from its own reading, and a missing or excluded well has none.
6. A reading is never silently dropped or replaced, and nor is an exclusion. An empty cell between
   tabs never moves a reading to another well.
7. A valid command is taken, and nothing is carried out after a refused line.
8. A plate is judged by the layout, the test and the choice of `BIAS` that were agreed when it began.
   Its verdict and Z′ come from its own controls alone. All that it ever takes from another plate is
   the reference's bias, under `BIAS reference`.
9. A connection starts with `BIAS own`, under which the `PLATE` line that `END` gives ends at its
   counts. A `REFERENCE` gets the report that `PLATE` would under `own`, whichever choice is in force.
10. Under `BIAS none` or `BIAS reference`, what one sample of a `PLATE` reads never changes another
    well's score or status.
11. Only a connection's own latest reference corrects a new plate, and only as it was last amended,
    as if those wells had been excluded before its `END`. There's none if that one is rejected, or
    has no row or column with three usable samples. A `LAYOUT` of another size discards it, and so
    does a `CRITERIA` that changes `full_effect`, `min_controls` or `min_z_prime`. No `AMEND` brings
    it back, though a plate that it had already corrected still loses its bias when that's amended.
12. An amended report is whole, and takes the place of the plate's earlier one. It's just what `END`
    would have given had those wells been excluded before it, whatever `LAYOUT`, `CRITERIA` or `BIAS`
    has been sent since. It alone has `amended=`, which counts that plate's `AMEND`s from 1.
13. With no noise or actives, a lone biased row is leveled and no other sample moves, whatever the
    gaps. It needs three or more usable samples, under half of the plate's, and two other rows with
    at least one. Likewise a column.

## Other rules

- Blank lines are ignored, but count toward the line number in an error. A line may end in CR LF.
- Commands and well names are in capitals. A lower-case row is refused, since some instruments use
  `a` to mean the row after `Z`.
- A plate's name may be used again. Each `END` gets its own report, and nothing is merged.
- A line that's both malformed and out of place is refused as malformed, as `BIAS rows` is within a
  plate. A well that some layout could have, but this one doesn't, is noticed last.
- `PLATE` is refused for the first of `plate_open`, `no_layout`, `no_criteria` and `no_reference`.
- A `READ` with an empty cell, whose well's name is malformed too, gets `no_such_well`.
- `READ A1 NA` counts as that well's one reading. Excluding a well twice is harmless.
- An `X` well may be read, since instruments read every well. It's reported as `excluded`, and so is
  a well that's both excluded and missing.
- Criteria are compared as numbers, so `0.50` for `0.5`, or `-0` for `0`, keeps the reference.
- If a plate fails in several ways, the reason is the first of `too_few_controls`,
  `poor_separation` and `reversed_controls`.
- A rejected plate still gets scores, if its controls give a scale, to help find what went wrong.
  They follow the choice of `BIAS`, as an accepted plate's do.
- A plate with good controls and no usable samples is accepted, with nothing promising.
- The arithmetic is in 64-bit floats, so a Z′ that equals the minimum on paper may fall a last digit
  to either side of it. The verdict follows the Z′ that's reported.
- The polish takes rows first. It has settled when no median is as large as 0.0001 points. One that
  hasn't settled after its 100 rounds isn't flagged.
