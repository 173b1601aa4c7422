// How lines are read, and how one is refused.
import server/scenarios
import ../commands { criteria, four_rows, plate }
import ../main { with_server }
import ./client { agree, refusal_for, report_for, send }

with scenarios

test "a layout is acknowledged with its counts" {
  with_server(() => {
    expect send("a", "\nLAYOUT NSSF  NSXF\r\n")
      == "OK rows=2 columns=4 sample=3 no_effect=2 full_effect=2 unused=1\n"
  })
}

test "the replies are the same wherever the stream is split" (cut: u8) {
  lines =
    "LAYOUT NSF NSF\r\n{criteria()}PLATE p\nREAD A1 0 75 100\r\nREAD B1 0 80 100\nEXCLUDE B2\nEND\n"
  at = Int(cut) % lines.size
  with_server(() => {
    whole = send("a", lines)
    expect whole.contains("WELL A2 sample 75 75.00 uncorrected promising\n")
    expect send("b", lines[..at]) + send("b", lines[at..]) == whole
  })
}

test "a line may fill the limit, but not pass it" {
  with_server(() => {
    expect send("a", "{"LAYOUT NF NF".pad_end(16_384)}\n").starts_with("OK ")
    expect refusal_for("a", "{"LAYOUT NF NF".pad_end(16_385)}\n")
      == "ERROR too_long line 2: a line has at most 16384 bytes"
  })
}

test "a refused line is named, and nothing after it is carried out" {
  with_server(() => {
    expect refusal_for("a", "\nLAYOUT NSF NQF\nLAYOUT NF NF\n")
      == "ERROR bad_role line 2: a layout's wells are S, N, F or X"
  })
}

test "a malformed line is refused ahead of one that's out of place" {
  with_server(() => {
    expect refusal_for("a", "AMEND A96\n") == "ERROR no_plate line 1: send PLATE first"
    expect refusal_for("b", "AMEND A97\n")
      == "ERROR no_such_well line 1: that well isn't in the layout"
    expect refusal_for("c", "READ A1\t\t0\n")
      == "ERROR bad_reading line 1: a reading is NA, 0, or a number from 1e-30 to 1e30 "
        + "of either sign; write NA for an empty cell"

    for client in ["d", "e"] { agree(client, four_rows + criteria()) }
    expect refusal_for("d", "PLATE p\nBIAS rows\n")
      == "ERROR bad_command line 4: unknown command, or the wrong number of words"
    expect refusal_for("e", "PLATE p\nBIAS none\n")
      == "ERROR plate_open line 4: send END for the open plate first"
  })
}

test "the explanations are sent whole" {
  with_server(() => {
    expect refusal_for("a", "LAYOUT NF NSF\n")
      == "ERROR bad_shape line 1: a layout has 1 to 64 rows, all with the same 1 to 96 wells"
    expect refusal_for("b", "LAYOUT NSF\n")
      == "ERROR too_few_controls line 1: a layout needs at least two N wells and two F wells"

    agree("c", "{four_rows}{criteria()}BIAS reference\n")
    expect refusal_for("c", "PLATE p\n")
      == "ERROR no_reference line 4: BIAS reference needs an accepted REFERENCE for this layout "
        + "and test, with three usable samples in some row or column"
  })
}

test "a mistyped exclusion means no report, and earlier plates still get theirs" {
  with_server(() => {
    agree("a", "LAYOUT NF NF\n{criteria()}")
    expect send("a", "PLATE p\nEND\nPLATE q\nEXCLUDE A1 1B\nEND\n").lines()[5..]
      == ["END p", "ERROR no_such_well line 6: that well isn't in the layout"]
  })
}

test "a line that's refused partway through gives no report of what it did record" {
  with_server(() => {
    _ = send("a", "LAYOUT NSF NSF\n{criteria()}PLATE p\nREAD A1 0 90 100\nREAD B3 100\n")
    expect refusal_for("a", "READ B1 0 90 100\nEND\n")
      == "ERROR already_read line 6: a well is read once for each plate"
  })
}

test "a row with an empty cell is refused, and the client is told to write NA" {
  line = each(
    "READ B1\t0\t0\t\t0\t0\t100",
    "READ B1\t0\t0\t \t0\t0\t100",
    "READ B1\t\t0\t0\t0\t0\t100",
    "READ B1 \t0\t0\t0\t0\t100",
  )
  with_server(() => {
    agree("a", four_rows + criteria())
    refusal = refusal_for("a", plate("0 0 0 0 0 100", before_end: "{line}\n"))
    expect refusal.starts_with("ERROR bad_reading line 5: ")
    expect refusal.ends_with("write NA for an empty cell")
  })
}

test "tabs and spaces that leave no cell empty between readings are taken" {
  (line, counts, b3, missing) = each(
    ("READ B1\t0\t0\tNA\t0\t0\t100", "promising=0", "NA NA NA missing", "B3"),
    ("READ\t\tB1 0\t  0\t 80   0\t0\t100\t\t", "promising=1", "80 80.00 both promising", ""),
    ("READ B1\t0\t0\t80\t\t\t", "promising=1", "80 80.00 column_only promising", "B4 B5 B6"),
  )
  later_rows = "{line}\nREAD C1 0 0 0 0 0 100\nREAD D1 0 0 0 0 0 100\n"
  with_server(() => {
    agree("a", four_rows + criteria())
    report = report_for("a", plate("0 0 0 0 0 100", before_end: later_rows))
    expect report.plate_line.ends_with(" {counts} doubtful=0")
    expect report.has("WELL B3 sample {b3}")
    expect report.wells_that_are("missing") == missing
  })
}

test "a list of wells may have any number of tabs" {
  commands = plate("0 0 0 0 0 100\n".repeat(4), before_end: "EXCLUDE\t\tD2\t\tD3\n")
  with_server(() => {
    agree("a", four_rows + criteria())
    expect report_for("a", commands).wells_that_are("excluded") == "D2 D3"
    expect report_for("a", "AMEND\t\tA2 \tA3\n").wells_that_are("excluded") == "A2 A3 D2 D3"
  })
}
