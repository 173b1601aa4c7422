// How the polish treats a plate that's partly filled, or has gaps.
import server/scenarios
import ../commands { criteria, four_rows, plate, reference }
import ../main { with_server }
import ./client { agree, report_for }

with scenarios

// The layout of eight rows that those compounds fill, a column at a time.
fn partly_filled(compounds: Int) -> Text {
  "LAYOUT {"NSSSF ".repeat(compounds - 16)}{"NSSXF ".repeat(24 - compounds)}\n"
}

const quiet_row = "0 0 0 0 100\n"

// Row A reads 40 too low, and B3 is active.
const one_active: Text = "0 -40 -40 -40 100\n0 0 60 0 100\n" + quiet_row.repeat(6)
const active_b3 = "WELL B3 sample 60 60.00 both promising"

test "a partly filled plate loses its one row's bias, and keeps its active" {
  with_server(() => {
    agree("a", partly_filled(18) + criteria())
    report = report_for("a", plate(one_active))
    expect report.plate_line
      == "PLATE p accepted reason=none z_prime=1 wells=40 promising=1 doubtful=0"
    expect report.nonzero_samples() == [active_b3]
    expect report.has("WELL A4 sample -40 0.00 row_only inactive")
    expect report.has("WELL C2 sample 0 0.00 column_only inactive")
  })
}

test "an amendment that leaves a row with two samples moves no score" {
  with_server(() => {
    agree("a", partly_filled(19) + criteria())
    expect report_for("a", plate(one_active)).nonzero_samples() == [active_b3]
    expect report_for("a", "AMEND C4\n").nonzero_samples() == [active_b3]
  })
}

test "a partly filled reference passes on just its one row's bias" {
  with_server(() => {
    agree("a", "BIAS reference\n{partly_filled(18)}{criteria()}")
    expect report_for("a", reference("0 -40 -40 -40 100\n" + quiet_row.repeat(7))).sample_scores()
      == "0.00 ".repeat(18).trim()

    agree("a", partly_filled(18) + criteria())
    report = report_for("a", plate(one_active))
    expect report.plate_line.ends_with(" promising=1 doubtful=0 bias=reference reference=r")
    expect report.nonzero_samples() == [active_b3]
  })
}

test "the only row that can be corrected is leveled with the others" {
  with_server(() => {
    agree("a", partly_filled(17) + criteria())
    report = report_for("a", plate("0 60 60 60 100\n" + quiet_row.repeat(7)))
    expect report.plate_line.ends_with(" promising=0 doubtful=0")
    expect report.nonzero_samples() == []
    expect report.has("WELL A2 sample 60 0.00 both inactive")
  })
}

test "a plate that's filled a row at a time loses its one column's bias" {
  grid = """
    0 -40 60 0 0 0 0 0 0 0 0 100
    0 -40  0 0 0 0 0 0 0 0 0 100
    0 -40  0 0 0 0 0 0 0 0 0 100
    """
  with_server(() => {
    agree("a", "LAYOUT NSSSSSSSSSSF NSSSSSSSSSSF NSSXXXXXXXXF\n{criteria()}")
    report = report_for("a", plate(grid))
    expect report.nonzero_samples() == ["WELL A3 sample 60 60.00 both promising"]
    expect report.has("WELL C2 sample -40 0.00 column_only inactive")
  })
}

test "a low short row doesn't move the only other row" {
  grid = """
    0   0   0 0 0 0 100
    0 -80 -80 0 0 0 100
    """
  with_server(() => {
    agree("a", "LAYOUT NSSSSSF NSSXXXF\n{criteria()}")
    report = report_for("a", plate(grid))
    for column in 2..=6 {
      expect report.has("WELL A{column} sample 0 0.00 row_only inactive")
    }

    expect report.has("WELL B2 sample -80 -80.00 uncorrected inactive")
  })
}

test "a low short column doesn't move the only other column" {
  with_server(() => {
    agree("a", "LAYOUT NSSF NSSF NSXF NSXF NSXF\n{criteria()}")
    report = report_for("a", plate("0 0 -80 100\n".repeat(2) + "0 0 0 100\n".repeat(3)))
    for row in "A B C D E".words() {
      expect report.has("WELL {row}2 sample 0 0.00 column_only inactive")
    }

    expect report.has("WELL A3 sample -80 -80.00 uncorrected inactive")
  })
}

// README.md gives this as a limit of the polish.
test "a second gap can lose both of a small plate's actives" {
  grid = """
    0 NA 0  0  0 100
    0 60 0  0  0 100
    0 60 0 60  0 100
    0 60 0  0 60 100
    """
  with_server(() => {
    agree("a", four_rows + criteria())
    expect report_for("a", plate(grid)).plate_line.ends_with(" promising=2 doubtful=0")

    amended = report_for("a", "AMEND B3\n")
    expect amended.plate_line.ends_with(" promising=0 doubtful=0 amended=1")
    expect amended.has("WELL C4 sample 60 45.00 both inactive")
    expect amended.has("WELL D5 sample 60 45.00 both inactive")
  })
}
