# Assay plates made comparable

This is a TCP server that scores the readings from laboratory plates, so that one plate can be
compared with another. You send it a plate's layout and its readings. It sends back a score for each
well, names the promising wells, and says whether the plate can be trusted.

Drug researchers test compounds in plastic plates that hold a grid of tiny wells. A well with a
compound to test is a **sample**, and it's **active** if that compound has an effect. Every plate
reads a little differently, so each also has **controls**, which are wells whose result is known
beforehand. Some are made to show no effect, and others the full effect. The server scores each
sample on a scale from 0, for the first kind, to 100, for the second. If the two kinds don't read
clearly apart, it rejects the plate.

A whole row or column can also read too high or too low, as when a plate's edge dries out. That's
called **bias**. The server finds it by **median polish**: it subtracts each row's median from that
row, then each column's median from that column, and repeats until nothing changes. It can take the
bias from a reference plate instead, or leave it in. The readings can't always tell bias from a real
effect, so read [the limits of the method](#the-limits-of-the-method) before you rely on a report.

The server saves nothing and has no sign-in, and its connections share nothing. It's meant for a
trusted network, where one address may hold every connection.

## Running it

Build the server and start it:

    stet build
    tmp/main --listen 127.0.0.1:7400

Then, in another terminal:

    python3 example/send.py 127.0.0.1 7400 < example/plate.txt

That sends the plate below. Each of its four rows has a no-effect control (`N`), four samples (`S`)
and a full-effect control (`F`). An effect lowers the reading, and row A reads far too low.

    LAYOUT NSSSSF NSSSSF NSSSSF NSSSSF
    CRITERIA full_effect=lower min_controls=3 min_z_prime=0.5 min_score=50
    PLATE kinase-7
    READ A1 1010  420  390  410  400 100
    READ B1  990 1010  990 1000   NA 110
    READ C1 1000  990  280 1010 1000  90
    READ D1 1000 1000 1010    3  990 100
    EXCLUDE D4
    END

The reply finds that only C3 is active. A2 read almost as low, but that was its row's bias. Most of
the wells are left out here:

    OK rows=4 columns=6 sample=16 no_effect=4 full_effect=4 unused=0
    OK
    PLATE kinase-7 accepted reason=none z_prime=0.9455668946048182 wells=24 promising=1 doubtful=0
    WELL A1 no_effect 1010 -1.11 uncorrected control
    WELL A2 sample 420 -0.56 both inactive
    WELL B5 sample NA NA NA missing
    WELL C3 sample 280 78.33 both promising
    WELL D4 sample 3 NA NA excluded
    END kinase-7

## The protocol

### Commands

A command is one line of UTF-8, of at most 16,384 bytes. Send `LAYOUT` and `CRITERIA`, and then any
number of plates, one at a time. Either can be sent again between plates.

| Command | Meaning | Reply |
|-|-|-|
| `LAYOUT row…` | A word for each row, and a letter for each well: `S` sample, `N` no-effect control, `F` full-effect control, `X` unused. Up to 64 rows of 96, with at least two `N` and two `F`. | `OK`, with counts |
| `CRITERIA …` | The agreed test, with all four of `full_effect` (`higher` or `lower` than no effect), `min_controls` (2 or more, of each kind), `min_z_prime` (0 to 1, for how clearly the controls must separate) and `min_score` (for a sample to be promising). | `OK` |
| `BIAS own`, `BIAS none` or `BIAS reference` | Chooses the bias that later plates lose (see below). It can be sent at any time outside a plate. | `OK` |
| `PLATE name` | Begins a plate. | none |
| `REFERENCE name` | Begins a reference plate, which is read and ended like any other. | none |
| `READ well value…` | Reads that well, and further values go to the wells on its right. A value is `NA`, 0, or from 1e-30 to 1e30 of either sign. Wells come in any order, each at most once. | none |
| `EXCLUDE well…` | Leaves wells out of this plate, before or after they're read. | none |
| `END` | Completes the plate. Any well that wasn't read is missing. | the report |
| `AMEND well…` | Leaves wells out of the plate that this connection ended last (see below). It's sent outside a plate. | the report, afresh |

Rows are `A` to `Z` and then `AA` onward. `B07` means `B7`, and is reported as `B7`.

Words are separated by spaces or tabs, so a row can be pasted from a spreadsheet. Write `NA` for an
empty cell. In a `READ`, between the well's name and the last value, every tab must come straight
after a word, or the line is refused as `bad_reading`. With spaces alone, a value that's left out
can't be noticed, and each later reading goes to the well on its left.

### Reports

A report is a `PLATE` line, a `WELL` line for each well in row order, and an `END` line.

    PLATE name accepted|rejected reason=… z_prime=… wells=… promising=… doubtful=…
    WELL position role reading score correction status
    END name

- **reason** is `none`, `too_few_controls`, `poor_separation` or `reversed_controls`.
- **promising** and **doubtful** count the wells with each status. Both are 0 on a rejected plate.
- Under `BIAS none` the `PLATE` line then ends with `bias=none`, and under `BIAS reference` with
  `bias=reference reference=NAME`, even if the plate is rejected. A reference's own line has neither.
- A report from `AMEND` has `amended=N` at the very end of its `PLATE` line. One from `END` doesn't.
- **correction** is the bias that was removed: `both`, `row_only`, `column_only` or `uncorrected`.
- **status** is `promising`, `doubtful` (only the correction lifted it to the minimum), `inactive`,
  `unreliable` (a sample on a rejected plate), `control`, `missing` or `excluded`.
- A value that doesn't exist is `NA`.

### Errors

Any error closes the connection, so that no plate is scored from input that was only partly
understood. Reports that arrived whole before it stand. Connect again, and resend from the layout on,
with any `BIAS` and reference.

A line that's refused gets `ERROR`, a code, the line's number and an explanation, as in
`ERROR no_plate line 1: send PLATE first`.

| Code | What was wrong |
|-|-|
| `bad_command` | The command is unknown, has the wrong words after it, or isn't UTF-8. |
| `bad_shape` | The layout doesn't have 1 to 64 rows, all with the same 1 to 96 wells. |
| `bad_role` | The layout has a letter other than `S`, `N`, `F` or `X`. |
| `too_few_controls` | The layout has fewer than two `N` wells, or fewer than two `F` wells. |
| `bad_criteria` | A setting is missing, repeated, unknown or out of range. |
| `bad_name` | The plate's name has a character that's unsafe to print, such as a control character. |
| `bad_reading` | A value isn't `NA` or a number in range, or tabs leave a cell empty. |
| `no_such_well` | A well's name is malformed or off the plate, or a `READ` runs past the end of its row. |
| `already_read` | A well was read twice on one plate. |
| `no_layout` | A plate began before any `LAYOUT`. |
| `no_criteria` | A plate began before any `CRITERIA`. |
| `no_reference` | `PLATE` was sent under `BIAS reference`, and the connection has no reference. |
| `no_plate` | `READ`, `EXCLUDE` or `END` was sent outside a plate, or `AMEND` before any had ended. |
| `plate_open` | A command other than `READ`, `EXCLUDE` or `END` was sent within a plate. |
| `too_long` | The line has more than 16,384 bytes. |
| `unfinished` | The input ended in the middle of a line or a plate. |

Three more errors aren't about a line, so they have just a code and an explanation.

| Code | What happened |
|-|-|
| `idle` | Nothing arrived for an hour, or for a minute within a line. |
| `full` | The server has no room for another client, so try again later. |
| `stopping` | The server is shutting down. A client that's in a long stream may not be told. |

### Reading the replies

A report is whole only once its `END` line has arrived. If the server is killed, or gives up on
a client that's behind with its reading, a reply can stop anywhere, with no `ERROR` line.
example/send.py exits with 0 only if every reply came back whole.

Read the replies while you send, as example/send.py does. No amount of unread replies is sure to
be kept. Once the network's buffers are full, a client is made to wait, and if it doesn't make room
it's dropped after a minute, or within four seconds of a shutdown. It can then lose reports that
were already sent. And a client that sends on after an error, without reading, can lose earlier
reports and the `ERROR` line.

## The method

Only **usable** wells take part: those that were read, and are neither excluded nor unused.

1. **The test.** Z′ ("Z prime") measures how clearly the two kinds of control separate, and is 1 at
   best. It's 1 − 3 × (sd of N + sd of F) / |mean of F − mean of N|, where sd is the sample standard
   deviation of the readings as they came. A plate is accepted if it has enough controls, Z′ is at
   least the minimum, and full effect lies on the agreed side.
2. **The scale.** A well scores 0 at the median of N, and 100 at the median of F. If there's no such
   scale, the plate is rejected and has no scores.
3. **The bias.** Row and column medians are subtracted from the samples until they settle, or for
   100 rounds (Tukey's median polish). Each sample's score then loses the amount by which its row
   and its column differ from the median row and column. Controls take no part in this, and aren't
   corrected. That's `BIAS own`, and the next section has the other choices.
4. **The result.** A sample's *uncorrected score* is its own reading on the scale, before any bias is
   removed. Both scores are rounded to two places. A sample on an accepted plate is **promising** if
   both are at least the minimum, and **doubtful** if its score is but its uncorrected score isn't.
   If its score is below the minimum it's **inactive**, whatever its uncorrected score.

### Short rows and columns

A row with only one or two usable samples is **short**. It isn't corrected, since one active compound
would look just like bias. But it still counts when the median row is found. With the server running:

    python3 example/send.py 127.0.0.1 7400 < example/short_rows.txt

That sends a plate whose rows C and D are short. Row A reads 40 too low, and C3 is active.

    LAYOUT NSSSF NSSSF NSSXF NSSXF
    CRITERIA full_effect=higher min_controls=2 min_z_prime=0.5 min_score=50
    PLATE short
    READ A1 0 -40 -40 -40 100
    READ B1 0   0   0   0 100
    READ C1 0   0  60  NA 100
    READ D1 0   0   0  NA 100
    END

The plate's **level** is the median of all its samples, which here is 0. A short row is made up to
three values with that level, and stands at their median:

| Row | Its values | It stands at |
|-|-|-|
| A | −40, −40 and −40 | −40 |
| B | 0, 0 and 0 | 0 |
| C | 0, 60 and the level, 0 | 0 |
| D | 0, 0 and the level, 0 | 0 |

So the one active well doesn't make row C look biased. The median row stands at 0, and row A is
raised by 40. If only rows A and B had counted, they would have met at −20. Most of the wells are
left out here:

    OK rows=4 columns=5 sample=10 no_effect=4 full_effect=4 unused=2
    OK
    PLATE short accepted reason=none z_prime=1 wells=20 promising=1 doubtful=0
    WELL A2 sample -40 0.00 both inactive
    WELL B2 sample 0 0.00 both inactive
    WELL C3 sample 60 60.00 column_only promising
    END short

Two more parts of the rule make no difference to this plate. A short row's values are its samples'
scores, less what the polish took from their columns. And the median row is never put above both the
level and every longer row, nor below them all. Short columns are treated in the same way.

So with no noise or actives, a lone biased row is leveled and no other sample moves, whatever the
gaps. It needs three usable samples or more, under half of the plate's, and two other rows that have
at least one. The same goes for a column.

## Choosing the bias

| Choice | What a sample loses | When to use it |
|-|-|-|
| `BIAS own` | The bias that its own plate's polish finds. Every connection starts with this. | For a screen, where most samples in each row and column are inactive. |
| `BIAS reference` | The bias that the reference's polish found for its row and column. | For retests, dose series and other plates full of actives, if you've run a plate of solvent in the same way. |
| `BIAS none` | Nothing. Its score is its uncorrected score, so it's never doubtful. | For such plates if you have no reference, or know that there's little bias. |

Under every choice, a plate's verdict, Z′ and scale come from its own controls.

A reference is a plate whose sample wells hold only solvent, with no compound in it, so that any
difference between its rows or columns is bias. Its report is what `PLATE` would give under `own`,
and sending it doesn't change the choice. Its bias is kept in score points, unrounded, and without
its overall level. A row or a column is corrected just when it had three usable samples or more on
the reference, however few it has on the later plate.

A reference is kept if it's accepted, and some row or column of it has three usable samples or more.
Otherwise it gets its report as usual, and leaves the connection with no reference.

A reference that's kept serves any number of plates on its connection, until one of these is sent:

- Another reference, or an `AMEND` of this one. That replaces it, or leaves none if it isn't kept.
- A `LAYOUT` with a different number of rows or columns. Its letters don't matter.
- A `CRITERIA` that changes `full_effect`, `min_controls` or `min_z_prime`.

A discarded reference never comes back, though a plate that it had already corrected still loses its
bias if it's amended. Under `BIAS reference` with no reference, `PLATE` is refused as `no_reference`.

With the server running:

    python3 example/send.py 127.0.0.1 7400 < example/reference.txt

That sends a reference whose row A reads 20 too high and whose column 3 reads 10 too low, and then a
dose series with the same bias:

    LAYOUT NSSSSF NSSSSF NSSSSF NSSSSF
    CRITERIA full_effect=higher min_controls=2 min_z_prime=0.5 min_score=50
    BIAS reference
    REFERENCE solvent
    READ A1 0  20  10 20 20 100
    READ B1 0   0 -10  0  0 100
    READ C1 0   0 -10  0  0 100
    READ D1 0   0 -10  0  0 100
    END
    PLATE doses
    READ A1 0 110  65 60 20 100
    READ B1 0  90  45 40  0 100
    READ C1 0  90  45 40  0 100
    READ D1 0  90  45 40  0 100
    END

Every row of the series scores 90, 55, 40 and 0, where under `own` every sample would score 42.50.
Most of the wells are left out here:

    OK rows=4 columns=6 sample=16 no_effect=4 full_effect=4 unused=0
    OK
    OK
    PLATE solvent accepted reason=none z_prime=1 wells=24 promising=0 doubtful=0
    WELL A2 sample 20 0.00 both inactive
    END solvent
    PLATE doses accepted reason=none z_prime=1 wells=24 promising=5 doubtful=3 bias=reference reference=solvent
    WELL A2 sample 110 90.00 both promising
    WELL A3 sample 65 55.00 both promising
    WELL A4 sample 60 40.00 both inactive
    WELL A5 sample 20 0.00 both inactive
    WELL B3 sample 45 55.00 both doubtful
    END doses

## Leaving out a well after the report

`AMEND` excludes wells from the plate that this connection ended last, and gets that plate's whole
report again. It takes the place of the earlier one. Apart from `amended=N`, which counts that
plate's `AMEND`s from 1, it's just what `END` would have given had those wells been excluded before.

With the server running:

    python3 example/send.py 127.0.0.1 7400 < example/amend.txt

That sends a plate whose control A1 was misdispensed, and then leaves that well out:

    LAYOUT NSSSSF NSSSSF NSSSSF NSSSSF
    CRITERIA full_effect=higher min_controls=3 min_z_prime=0.5 min_score=50
    PLATE p
    READ A1 100 0  0 0 0 100
    READ B1   0 0  0 0 0 100
    READ C1   0 0 80 0 0 100
    READ D1   0 0  0 0 0 100
    END
    AMEND A1

The plate is rejected, and then accepted. Most of the wells are left out here:

    OK rows=4 columns=6 sample=16 no_effect=4 full_effect=4 unused=0
    OK
    PLATE p rejected reason=poor_separation z_prime=-1 wells=24 promising=0 doubtful=0
    WELL A1 no_effect 100 100.00 uncorrected control
    WELL C3 sample 80 80.00 both unreliable
    END p
    PLATE p accepted reason=none z_prime=1 wells=24 promising=1 doubtful=0 amended=1
    WELL A1 no_effect 100 NA NA excluded
    WELL C3 sample 80 80.00 both promising
    END p

- Exclusions add up, with those that were sent before `END`, and none can be taken back. Naming a
  well that's already excluded is harmless, and still gets a report.
- Leaving out a sample can change the other samples' scores (see [Gaps](#gaps)), so compare the
  amended report with the earlier one.
- The plate keeps the layout, criteria and source of bias that it began with, whatever has been sent
  since. Wells are named as in `EXCLUDE`, on that layout.
- `AMEND` is refused as `plate_open` within a plate, and as `no_plate` if none has ended.
- A reference can be amended too, and later plates go by its latest report: they lose the bias that
  was found without those wells, and have no reference if it's now rejected, or has no line left
  with three usable samples. One that a `LAYOUT` or `CRITERIA` has discarded still gets its report,
  but stays discarded.

The plate is lost with its connection, so after any error, or an hour of silence, it has to be sent
again. To read the report before you type an `AMEND`, keep the client's input open:

    cat example/plate.txt - | python3 example/send.py 127.0.0.1 7400

## The limits of the method

The readings alone can't always tell bias from a real effect. In this section, a **line** is a row or
a column.

### Many active samples

Median polish supposes that most samples in each line are inactive. For a plate where that isn't so,
use `BIAS reference` or `BIAS none`.

- If half or more of a line's samples are active, as in a series of doses, their effect is taken for
  bias. So a line that's mostly active can come out inactive.
- If half or more of the rows or columns read as active, the others are raised toward them, so a well
  that read as no effect can score 100. With only two columns of samples, one is enough. Such a well
  is doubtful, and it's for you to decide whether to retest it.
- A real active in a line that's biased toward no effect can come out doubtful too.

### Too few samples to tell which lines are biased

The report flags none of these.

- If a plate has only a biased row and one other, the two can meet halfway, so that both are off by
  half of the bias. The same goes for a column.
- If biased lines hold half of the samples or more, their bias can be taken for the samples' level,
  and kept.
- A short line whose two samples are both active counts as a biased one.

### Gaps

A gap is a sample that's missing or excluded, so an `AMEND` can cause either of these. The report
flags neither.

- On a small plate, two gaps are enough to lose its actives. On four rows of `NSSSSF`, let column 2
  read 60 too high, and C4 and D5 be actives of 60. With A2 missing, both are found. With B3 left out
  as well, both score 45.00 and are inactive.
- With many gaps, the polish can occasionally leave 20 points of bias or more behind.

### References

- Later plates are supposed to have the reference's bias, and nothing checks that. If theirs is
  different, they lose bias that they don't have and keep what they do, and the report doesn't flag it.
- If a reference covers only some lines, a later plate keeps the bias of the others, which can make
  false hits. It still says `bias=reference`, so each well's correction field is the only sign.

### Controls

- The samples' overall level is kept, so a plate of nothing but active compounds keeps them all. For
  the same reason, a bias in the controls' own columns moves every score, corrected or not.
- Excluded controls don't count in the test, so an `AMEND` can make a rejected plate pass.

## What's proved, and what's tested

A rule that's proved has been checked by Stet's compiler for every possible input. One that's tested
has only been tried on some. These two commands check everything in this section:

    stet prove --thorough
    stet test --thorough --scripts

### The three main rules are proved

1. **A plate whose controls fail the agreed test never yields a promising result.** A plate is
   accepted exactly when its usable controls pass that test, and one that fails has no promising or
   doubtful well.
2. **Missing or excluded wells never influence another well's score.** They have no score of their
   own. The verdict, Z′, the other wells' results and a reference's bias are all worked out as if
   those wells weren't on the plate. So leaving a well out can change them, but what it read can't.
3. **Every well in the layout is reported exactly once per plate, under its original position,** and
   with its own role and reading.

### What the proofs leave out

It isn't proved that the polish finds the right bias, on a plate or on a reference. That's only
tested. The proved rules hold whatever it finds, so a well that's reported as corrected may still be
biased, and a real active may come out inactive.

The proofs follow a line from when it's read to when its reply is handed to the connection. They
don't show that the work finishes or that the reply arrives, and they suppose that Stet's libraries
do what they claim. src/grammar.stet is the protocol that they go by.

### Also proved

These rules are about scores and statuses:

- A plate's Z′ and its reason follow the method above, in 64-bit floats.
- A usable well has a score exactly when the controls give a scale. The score is its own reading on
  that scale, less the bias that was found for its own row and column if it's a sample, rounded to
  two places.
- No well is promising unless its uncorrected score reaches the minimum, whatever bias is found. On
  an accepted plate, each usable sample whose score reaches the minimum is promising if its
  uncorrected score does too, and otherwise doubtful. No other well is either. Each other status is
  given just when the protocol says.
- A sample's row or column is reported as corrected exactly when it had three usable samples or more
  on the plate that was polished: its own under `own`, and the reference under `reference`.
- The median of any list of numbers is halfway between its middle values.

These are about the choice of bias:

- A connection starts with `own` and no reference. A `PLATE` follows the choice of `BIAS`, and a
  `REFERENCE` is reported as a plate is under `own`.
- A connection keeps only its latest reference, as last amended, and exactly when that passed its
  test and has a row or a column with three usable samples or more. A change to the layout's size or
  to the controls' test discards it.
- Under `BIAS reference`, a plate loses the bias of the reference that was kept when it began.
- Under `none` or `reference`, what one sample of a `PLATE` reads never changes another well's score
  or status. Under `none`, each score is the uncorrected one, and no well is doubtful.

These are about what each command does:

- `LAYOUT`, `CRITERIA` and `BIAS` put in force what was sent, and each letter gives the role of the
  well in its place. A well's name means that well and no other.
- A plate begins empty, and its layout, criteria and source of bias can't change while it's open.
  `END` reports the open plate and closes it.
- A `READ` that's taken puts each value in its own well, and is refused if any of those wells has
  been read. An `EXCLUDE` that's taken leaves out every well that it names, and changes no reading.
  Neither touches another well, and no other command changes an open plate's wells.
- An `AMEND` that's taken does to the plate that ended last just what `EXCLUDE` would have, and its
  report is just what `END` would then have given, apart from `amended=`, which counts that plate's
  `AMEND`s. No other command changes that plate.

And these are about the connection:

- A line is taken exactly when it fits the limit on size, and is a well-formed command that's allowed
  at that point. So a `READ` is refused if tabs leave an empty cell between its well's name and its
  last value.
- A connection carries out each line once and in order. After a refused line it carries out nothing,
  and gives no more reports.
- Unless the connection fails, each reply is sent once, and an error is sent for a refused line, or
  for input that ends with a plate open.
- The text of a reply gives just what was worked out: the `PLATE` line's name, verdict, reason, Z′,
  counts and ending, with any `amended=`, every field of each `WELL` line, and the counts after
  `LAYOUT`.
- This program's own code can't crash on an index or a whole number that's out of range, short of a
  count that passes 2^63.

### Checked at run time

Each usable sample on an accepted plate has a score, which is to say that controls that pass give a
scale. If they didn't, that connection would end with no report.

### Only tested

- **The size of the bias.** test/compare.py compares some 1,500 made-up plates with the plain model in
  test/model.py, under all three choices, and amends a third of them. Other tests plant a bias, or
  check that a polish that settles leaves every row and column level. Plates with gaps are drawn at
  random, to check that a lone biased line is leveled, and that a few actives move no other sample.
- **That rounding does no harm.** Z′ is compared with whole-number arithmetic. Controls that are a
  last digit apart are tried for a scale that runs the agreed way.
- **How words are written.** That covers the names of roles, statuses and corrections, that a column
  has no leading zero, that a written reading reads back as the same number, and that a written
  score agrees with its well's status.
- **Which error a refused line gets,** and its line number.
- **The connection itself:** cutting the stream into lines, the limits on time and on the number of
  clients, shutdown, and that clients don't affect each other's reports. test/load.py streams the
  largest plates from 16 clients at once. A plate of 6,144 wells takes about 15 ms, and so
  does each `AMEND` of it.
- **The example client.** test/client.py gives it replies that are cut short, and runs the examples
  on this page.
