# Notes

## Open questions about the spec

There are none.

## Rules that must always hold

1. A plate whose controls fail the agreed test never yields a promising result.
2. Missing or excluded wells never influence another well's score. A reference's influence no score
   on a later plate, either.
3. Every well in the layout is reported exactly once per plate, under its original position. An
   amended report is whole, and takes the place of the plate's earlier one.
4. On a plate that passes, every usable sample whose score reaches the agreed minimum is promising if
   its uncorrected score does too, and otherwise doubtful. No other well is either.
5. A plate is judged by the layout, the test and the choice of `BIAS` that were agreed when it began.
   Its verdict and Z′ come from its own controls alone. All that it ever takes from another plate is
   the reference's bias, under `BIAS reference`.
6. A reading is never silently dropped or replaced, and nor is an exclusion.
7. A well's score is made from its own reading, and a missing or excluded well has none.
8. A valid command is taken, and nothing is carried out after a refused line.
9. No well is promising unless its own reading, against that plate's controls and before any
   correction, reaches the agreed minimum.
10. A `PLATE` line's counts of promising and doubtful wells match its `WELL` lines.
11. Under `BIAS none` or `BIAS reference`, what one sample of a `PLATE` reads never changes another
    well's score or status.
12. A rejected, replaced or discarded reference corrects no plate, save in the amended report of one
    that it had already corrected. One that was sent on another connection corrects none at all. A
    `LAYOUT` of another size discards it, and so does a `CRITERIA` that changes `full_effect`,
    `min_controls` or `min_z_prime`.
13. A `REFERENCE` gets the report that `PLATE` would under `BIAS own`, whichever choice is in force.
14. A client that sends neither `BIAS` nor `REFERENCE` gets `own`, where the `PLATE` line that
    `END` gives ends at its counts.
15. Apart from its `amended=` field, an amended report is just what `END` would have given had those
    wells been excluded before it, whatever `LAYOUT`, `CRITERIA` or `BIAS` has been sent since.
16. Only a report from `AMEND` has `amended=`, which counts that plate's `AMEND`s from 1. A client
    that never sends `AMEND` gets the replies that it would if there were no such command, as quickly.
17. Amending a reference leaves later plates the reference that they'd have had if those wells had
    been excluded before its `END`. So it never brings back one that was discarded.
18. An empty cell between tabs never moves a reading to another well.
19. With no noise or actives, a lone biased row is leveled and no other sample moves, whatever the
    gaps. It needs three or more usable samples, under half of the plate's, and two other rows with
    at least one. Likewise a column.
20. Counting the lines that have one or two usable samples changes neither the bias that's found,
    nor how quickly, on a plate that has no such line.
21. A reference on which no row and no column has three usable samples, as sent or as amended, leaves
    the connection with no reference, as a rejected one does.

## Other rules

- Blank lines are ignored, but count toward the line number in an error. A line may end in CR LF.
- Commands and well names are in capitals. A lower-case row is refused, since some instruments use
  `a` to mean the row after `Z`.
- A plate's name may be used again. Each `END` gets its own report, and nothing is merged.
- A malformed `BIAS` line is `bad_command` even within a plate.
- `PLATE` is refused for the first of `plate_open`, `no_layout`, `no_criteria` and `no_reference`.
- An `AMEND` with no wells, or with a word that can't name one, gets that error before `plate_open`
  or `no_plate`. A well that's just off the plate is noticed after them.
- Criteria are compared as numbers, so `0.50` for `0.5`, or `-0` for `0`, keeps the reference.
- A rejected plate's scores follow the choice of `BIAS`, as an accepted plate's do.
- A `READ` with an empty cell, whose well's name is malformed too, gets `no_such_well`.
- `READ A1 NA` counts as that well's one reading. Excluding a well twice is harmless.
- An `X` well may be read, since instruments read every well. It's reported as `excluded`.
- A well that's both excluded and missing is reported as `excluded`.
- If a plate fails in several ways, the reason is the first of `too_few_controls`,
  `poor_separation` and `reversed_controls`.
- A rejected plate still gets scores, if its controls give a scale, to help find what went wrong.
- A plate with good controls and no usable samples is accepted, with nothing promising.
- The arithmetic is in 64-bit floats, so a Z′ that equals the minimum on paper may fall a last digit
  to either side of it. The verdict follows the Z′ that's reported.
- The other wells are scored as if a missing or excluded well weren't on the plate. Its absence can
  still change their scores, since each median is taken over the wells that remain.
- The controls take no part in the polish, which would take their effect for bias.
- The samples' overall level is kept, so a plate of nothing but active compounds keeps them all. A
  bias in the controls' own columns moves every score, corrected or not.
- The polish takes rows first. It stops when no median is as large as 0.0001 points, or after 100
  rounds. One that hasn't settled by then isn't flagged.
