# Assay plates made comparable

A TCP server that turns streamed plate readings into scores against each plate's own controls. It
rejects a plate whose controls don't separate, removes row and column bias by median polish, and
names the promising wells. It saves nothing and has no sign-in, and connections share nothing.
It's meant for a trusted network, where one address may hold every connection.

## Running it

    stet build
    tmp/main --listen 127.0.0.1:7400

Then, in another terminal:

    python3 example/send.py 127.0.0.1 7400 < example/plate.txt

That sends this plate, whose row A reads far too low:

    LAYOUT NSSSSF NSSSSF NSSSSF NSSSSF
    CRITERIA full_effect=lower min_controls=3 min_z_prime=0.5 min_score=50
    PLATE kinase-7
    READ A1 1010  420  390  410  400 100
    READ B1  990 1010  990 1000   NA 110
    READ C1 1000  990  280 1010 1000  90
    READ D1 1000 1000 1010    3  990 100
    EXCLUDE D4
    END

The reply, with most of its wells left out here, finds that only C3 is active:

    OK rows=4 columns=6 sample=16 no_effect=4 full_effect=4 unused=0
    OK
    PLATE kinase-7 accepted reason=none z_prime=0.9455668946048182 wells=24 promising=1 doubtful=0
    WELL A1 no_effect 1010 -1.11 uncorrected control
    WELL A2 sample 420 -0.56 both inactive
    WELL B5 sample NA NA NA missing
    WELL C3 sample 280 78.33 both promising
    WELL D4 sample 3 NA NA excluded
    END kinase-7

## The protocol

A command is one line of UTF-8, of at most 16,384 bytes. Send `LAYOUT` and `CRITERIA`, and then any
number of plates, one at a time. Either can be sent again between plates.

| Command | Meaning | Reply |
|-|-|-|
| `LAYOUT row…` | A word for each row, and a letter for each well: `S` sample, `N` no-effect control, `F` full-effect control, `X` unused. Up to 64 rows of 96, with at least two `N` and two `F`. | `OK`, with counts |
| `CRITERIA …` | The agreed test, with all four of `full_effect` (`higher` or `lower` than no effect), `min_controls` (2 or more, of each kind), `min_z_prime` (0 to 1) and `min_score`. | `OK` |
| `PLATE name` | Begins a plate. | none |
| `READ well value…` | Reads that well, and further values go to the wells on its right. A value is `NA`, 0, or from 1e-30 to 1e30 of either sign. Wells come in any order, each at most once. | none |
| `EXCLUDE well…` | Leaves wells out of this plate, before or after they're read. | none |
| `END` | Completes the plate. Any well that wasn't read is missing. | the report |

Rows are `A` to `Z` and then `AA` onward. `B07` means `B7`, and is reported as `B7`.

A report is a `PLATE` line, a `WELL` line for each well in row order, and an `END` line.

    PLATE name accepted|rejected reason=… z_prime=… wells=… promising=… doubtful=…
    WELL position role reading score correction status
    END name

- **reason** is `none`, `too_few_controls`, `poor_separation` or `reversed_controls`.
- **promising** and **doubtful** count the wells with each status. Both are 0 on a rejected plate.
- **correction** is the bias that was removed: `both`, `row_only`, `column_only` or `uncorrected`.
- **status** is `promising`, `doubtful` (only the correction lifted it to the minimum), `inactive`,
  `unreliable` (a sample on a rejected plate), `control`, `missing` or `excluded`.
- A value that doesn't exist is `NA`.

**Any error closes the connection,** so that no plate is scored from input that was only partly
understood. The last line is `ERROR code` and an explanation, which gives the number of a refused
line. Reports that came before it stand. Connect again, and resend from the layout on. The server
also hangs up after an hour of silence, or a minute of it within a line, and when it shuts down.

**A report is whole only once its `END` line has arrived.** If the server is killed, or gives up on
a client that's behind with its reading, a reply can stop anywhere, with no `ERROR` line.
example/send.py exits with 0 only if every reply came back whole.

Read the replies while you send, as example/send.py does. A client that leaves a few megabytes
unread is made to wait, and is dropped after a minute, or within four seconds of a shutdown.

## The method

Only usable wells take part: those that were read, and are neither excluded nor unused.

1. **The test.** Z′ is 1 − 3 × (sd of N + sd of F) / |mean of F − mean of N|, on the readings as
   they came, with sample standard deviations. A plate is accepted if it has enough controls, Z′ is
   at least the minimum, and full effect lies on the agreed side.
2. **The scale.** A well scores 0 at the median of N, and 100 at the median of F. If there's no such
   scale, the plate is rejected and has no scores.
3. **The bias.** Row and column medians are subtracted from the samples until they settle, or for
   100 rounds (Tukey's median polish). Each sample's score then loses the amount by which its row
   and its column differ from the median row and column. Controls aren't corrected, and nor is a row
   or a column with fewer than three usable samples.
4. **The result.** A sample's *uncorrected score* is its own reading on the scale, before any bias is
   removed. Both scores are rounded to two places. A sample on an accepted plate is **promising** if
   both are at least the minimum, and **doubtful** if its score is but its uncorrected score isn't.
   If its score is below the minimum it's **inactive**, whatever its uncorrected score.

Median polish supposes that most samples in each row and column are inactive. If half or more are
active, as in a dose series, their effect is taken for bias. If half or more of the rows or columns
read as active, the others are raised toward them, so a well that read as no effect can score 100.
With only two columns of samples, one is enough. Such a well is doubtful, and it's for you to decide
whether to retest it.

The readings can't tell a biased line from a line of active compounds, so the rule has two limits:

- **A real active in a line that's biased toward no effect can come out doubtful.**
- **A line that's mostly active can still come out inactive.**

And on a plate with many gaps, the polish can occasionally leave 20 points of bias or more behind.
The report doesn't flag that.

## What's proved, and what's tested

The proofs follow a line from when it's read to when its reply is handed to the connection. They
cover every call that finishes, and suppose that Stet's libraries do what they claim.
src/grammar.stet is the protocol that they go by.

### Proved

What's sent:

- A line is taken exactly when it fits the limit on size, and is a well-formed command that's allowed
  at that point.
- `LAYOUT` and `CRITERIA` put in force what was sent, and each letter gives the role of the well in
  its place. A well's name means that well and no other.
- A `READ` that's taken puts each value in its own well, and is refused if any of those wells has
  been read. An `EXCLUDE` that's taken leaves out every well that it names, and changes no reading.
  Neither touches another well, and no other command changes an open plate's wells.
- A plate begins empty, and its layout and criteria can't change while it's open. `END` reports the
  open plate and closes it.
- A connection carries out each line once and in order, and none after a refused one. A refused line
  may have been partly recorded, but that plate is never reported. Unless a read or a write fails,
  each reply is sent once, and a refused line gets an error. So does input that ends with a plate
  open.

What's reported:

- A plate is accepted exactly when its usable controls pass the agreed test, and a plate that fails
  has no promising or doubtful well. Its Z′ and its reason follow the method above, in 64-bit floats.
  The claims have their own copy of the formula, which shares only the library's sum with the code.
- No well is promising unless its uncorrected score reaches the minimum, whatever bias is found.
- On an accepted plate, each usable sample whose score reaches the minimum is promising if its
  uncorrected score does too, and otherwise doubtful. No other well is either. Each other status is
  given just when the protocol says.
- Missing and excluded wells have no score, and influence nothing. Two plates with the same usable
  wells and criteria get the same verdict and Z′, and the same result for each of those wells.
- A usable well has a score exactly when the controls give a scale. The score is its own reading on
  that scale, less the bias that was found for its own row and column if it's a sample, rounded to
  two places. Just the rows and columns with three usable samples or more are corrected. **How much
  bias they have is only tested.**
- The median of any list of numbers is halfway between its middle values.
- A report has every well of the layout exactly once, with its own position, role and reading.
- The text of a reply gives just what was worked out: the `PLATE` line's name, verdict, reason, Z′
  and counts, every field of each `WELL` line, and the counts after `LAYOUT`.

No index, conversion or sum of whole numbers in this program's code can panic, short of a count
that passes 2^63.

### Checked at run time

Each usable sample on an accepted plate has a score, which is to say that controls that pass give a
scale. If they didn't, that connection would end with no report.

### Only tested

- **The size of the bias.** test/reference.py compares some 400 made-up plates with a plain model.
  Other tests plant a bias, or check that a polish that settles leaves every row and column level.
- **That rounding does no harm.** Z′ is compared with whole-number arithmetic. Controls that are a
  last digit apart are tried for a scale that runs the agreed way.
- **How words are written.** That covers the names of roles, statuses and corrections, that a column
  has no leading zero, that a written reading reads back as the same number, and that a written
  score agrees with its well's status.
- **Which error a refused line gets,** and its line number.
- **The connection itself:** cutting the stream into lines, the limits on time and on the number of
  clients, shutdown, and that clients don't affect each other's reports. test/load.py streams the
  largest plates from 16 clients at once. A plate of 6,144 wells takes about 15 ms.
- **The example client.** test/client.py gives it replies that are cut short.
