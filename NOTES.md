# Notes

## Open questions about the spec

SPEC.md is a short brief, so these were decided here. The owner may want them otherwise.

- **What is "the agreed test"?** The Z′ factor of the controls as they were read, against a minimum
  that the client states before the plate begins. The client also states how many controls of each
  kind must be usable, and whether full effect reads higher or lower. Z′ alone would pass a plate
  that was loaded backwards, and then call every inactive compound promising.
- **When is a plate complete?** When the client says so. A well can be excluded after its reading
  has arrived, and a missing reading never arrives, so counting readings can't tell.
- **Do the controls take part in the median polish?** No. They usually fill columns of their own,
  and subtracting such a column's median would erase the very effect that they define.
- **Does a rejected plate get scores?** Yes, where its controls give a scale at all, since they help
  to find what went wrong. None of its wells is promising.
- **Can leaving a well out change other scores?** Its absence can, since each median is taken over
  the wells that remain. "Never influence" is taken to mean that the others are scored as if the
  well weren't on the plate.

## Rules that must always hold

1. A plate whose controls fail the agreed test never yields a promising result.
2. Missing or excluded wells never influence another well's score.
3. Every well in the layout is reported exactly once per plate, under its original position.
4. On a plate that passes, a well is promising exactly when it's a usable sample whose score reaches
   the agreed minimum.
5. A plate is judged by the layout and the test that were agreed when it began, and by its own
   readings alone.
6. A reading is never silently dropped or replaced.
