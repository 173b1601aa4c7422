# Reviews

## 2027-01-08, at 45a993e

### Bug: on a partly filled plate, a row's bias is left in, or half is moved to an unbiased row

Eighteen compounds fill a plate column by column. There's no noise, and every sample is read. Row A
reads 40 too low, the other seven rows have no bias, and B3 is a real active of 60.

    LAYOUT NSSSF NSSSF NSSXF NSSXF NSSXF NSSXF NSSXF NSSXF
    CRITERIA full_effect=higher min_controls=3 min_z_prime=0.5 min_score=50
    PLATE p
    READ A1 0 -40 -40 -40 100
    READ B1 0   0  60   0 100
    READ C1 0   0   0   0 100
    READ D1 0   0   0   0 100
    READ E1 0   0   0   0 100
    READ F1 0   0   0   0 100
    READ G1 0   0   0   0 100
    READ H1 0   0   0   0 100
    END

**The right answer** is `promising=1`, with B3 at 60.00 and every other sample at 0.00. SPEC.md says
that row bias is removed, and README.md that a sample loses the amount by which its row differs from
the median row. Row B is level with six of the other seven. The program gives just that answer with
a nineteenth compound, inactive, in C4.

**The program** loses the active, with no warning:

    PLATE p accepted reason=none z_prime=1 wells=40 promising=0 doubtful=0
    WELL A2 sample -40 -20.00 both inactive
    WELL B2 sample 0 -20.00 both inactive
    WELL B3 sample 60 40.00 both inactive
    WELL C2 sample 0 0.00 column_only inactive

It does the same on a 96-well layout, after `AMEND C4` on the plate of nineteen, and under
`BIAS reference` with a solvent plate of this layout and bias. Two more forms:

- **False hits.** Make row B `NSSXF`, and have row A's samples read 60 and all others 0. All should
  score 0.00, as they do with nineteen compounds. It gives `promising=3` and
  `WELL A2 sample 60 60.00 both promising`, so it says that the row's bias was removed, and none was.
- **Columns.** On `LAYOUT NSSSSSSSSSSF NSSSSSSSSSSF NSSXXXXXXXXF`, have column 2 read -40, A3 read 60
  and all other samples 0. A3 should be 60.00 and promising. It's `40.00 both inactive`.

README.md's warnings don't cover this. One line in eight or ten is off, and not half of them. And
its "many gaps" can "occasionally leave" bias behind, where this gives bias to a line that had none.

### Gaps, for the owner to decide

README.md or NOTES.md allows each of these, and each was seen. The first five use four rows of
`NSSSSF`, with N at 0, F at 100, `min_controls=2` and `min_score=50`, unless they say otherwise.

1. **`AMEND` can make meaningless controls pass.** With both kinds reading 0, 0, 100, 100 down the
   plate, `AMEND C1 D1 A6 B6` gets `accepted`, `z_prime=1` and a promising well. Only `amended=1` and
   the excluded wells show it. Should there be a limit on amending controls, beyond `min_controls`?
2. **A contaminated reference hides later actives.** If its row A reads 90, it's accepted, and a
   later unbiased plate's A2, reading 100, is `10.00 both inactive`. Should a well that only the
   correction pushed below the minimum be marked, as one that it lifted is?
3. **A reference whose samples are all `NA` is used.** A later plate says `bias=reference`, and its
   row that's biased by 60 gives four promising wells, each `uncorrected`. Should it be rejected?
4. **Bias in a column of controls makes hits.** With N reading 25 too low, a sample of 40 is
   `52.00 both promising`. The owner has settled that the samples' level is kept.
5. **Under `own`, a mostly active line is lost.** A row of 100, 100, 100, 0 is all inactive, and so
   is a dose series of 90, 55, 40, 0. The owner knows, and `BIAS` is the way round it.
6. **Missing wells can leave bias behind, unflagged.** Of 1,000 noiseless 96-well plates with up to 20
   points of bias in each line, none kept any with 20% of samples missing. With 30% missing, 2 had
   scores over 5 points apart, and with 50%, 41 did, by up to 43.
7. **An error can cost a slow reader its earlier reports.** Send 20 plates of 384 wells and a bad
   line, wait 4 seconds, send one more line, and only then read. Eight reports arrive, and then a
   reset with no `ERROR`. That's about 300 KB unread, and README.md speaks of a few megabytes and a
   minute. It's how the server library closes, and a client that read while it sent lost nothing.

### What else was tried, with no bug found

- 1,500 random sessions of every command, eight at a time, against a model written for this review.
  Some 33,000 reports agreed, including plates amended after a new `LAYOUT`, `CRITERIA` or `BIAS`,
  and references that were amended, rejected or discarded. That model polishes as the program does,
  so planted bias was the check on the polish. With no well missing, it was removed to within 0.01.
- Odd numbers, well names and plate names, Unicode spaces, a byte-order mark, CR LF, no final newline,
  a score and a Z′ at their minimums, and lines of 16,384 and 16,385 bytes.
- The largest plate with the widest scores, 500 `AMEND`s of a largest plate, and 20 million blank lines.
- A stranger's `AMEND`, HTTP and random bytes, a second server on the port, a stalled line, an error
  in a long stream, a shutdown with a plate open, a restart, and a kill under the example client.

## 2027-01-08, at 97a6438, where the review above didn't look

**No new bug was found.** The code hasn't changed since that review, so its bug is still open.

### More gaps, for the owner to decide

Each was seen, with `full_effect=higher min_controls=2 min_z_prime=0.5 min_score=50`. The first two
use four rows of `NSSSSF`.

8. **An empty cell moves readings to the wrong wells, and can make a false hit.** A row pasted from
   a spreadsheet has two tabs where a well has no value, and they count as one. With `→` for a tab,
   `READ B1→0→0→→0→0→100` puts the control's 100 in B5. The plate is accepted, with
   `WELL B5 sample 100 100.00 both promising`, and the only sign is that B6 is `missing` and B3 isn't.
   The protocol asks for `NA` there, and allows a short `READ`. Should an empty cell be refused?
9. **Two gaps are enough to lose a small plate's actives,** where README.md speaks of "many". Here
   column 2 reads 60 too high, and C4 and D5 are real actives of 60:

       PLATE p
       READ A1 0 NA 0  0  0 100
       READ B1 0 60 0  0  0 100
       READ C1 0 60 0 60  0 100
       READ D1 0 60 0  0 60 100
       END
       AMEND B3

   `END` rightly finds both. After the `AMEND`, both are `45.00 both inactive`, and so is A3, which
   read 0. It isn't counted as a bug, since a plain median polish that takes rows first settles in
   the same place, and it's rare: with noise of sd 2, 7 such plates in 1,000 didn't report two hits.
   Should a well that read as a hit be marked when it isn't one, as gap 2 also asks?
10. **One active row can move every other row's score.** On six rows of `NSSSSSSF`, rows A and F
    read 30 too high, row C is all actives of 100, and D4 reads 40. Every inactive sample is raised
    by 15, and D4 is `55.00 both doubtful`. README.md warns of half the rows reading as active, and
    biased rows count toward that half.
11. **A client is dropped with about 450 KB unread,** where README.md says "a few megabytes". Send
    30 plates of 384 wells, with no bad line, and wait 90 seconds before reading. Eight reports
    arrive, and then a reset. With 25 plates, all arrive. A client that steadily read a long backlog
    at 2 KB a second was dropped too, and one at 5 KB wasn't. It's the server library's time limit.
12. **A shutdown in a long stream often gives no `ERROR stopping`,** even to a client that's reading.
    Eleven of twelve got none. Each ended on a whole report, and example/send.py exited with 1. It's
    how the server library stops.

### What else was tried, with no bug found

- **Planted bias together with planted actives,** on over 200,000 plates: one line, both edges, a
  gradient and stripes. On full plates of 24 to 384 wells with no noise, and under half of each line
  active, every score was right to within a point, even beside readings of 5e29. Plates of 48 and 96
  wells were as good with up to three gaps. An L-shaped layout and a checkerboard sometimes kept
  bias, as in gap 6.
- **The time limits, on the real clock.** An open plate and an ended one both survived 58 minutes of
  silence, and `ERROR idle` came at the hour. Blank lines kept a plate past it. A line that arrived in
  pieces over 270 seconds was taken, and one that stalled was dropped at 60.
- **Load.** 2,000 plates open at once, 300 clients streaming the largest plates, 270,000 reports with
  memory under 4 MB, floods of `LAYOUT` and `EXCLUDE`, and 100 clients on 64 file descriptors.
- **Input.** A session cut at every byte, the same session twice, one inside another's open plate,
  and the server's replies sent back to it. Also IPv6, port 0 and a port that's out of range.
