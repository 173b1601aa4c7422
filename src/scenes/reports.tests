// What a report says of a plate and of each well.
import server/scenarios
import ../commands { criteria, plate }
import ../main { with_server }
import ./client { agree, report_for, send }

with scenarios

test "every well is reported once, in the layout's order, however its reading came" {
  with_server(() => {
    agree("a", "LAYOUT NSSF NSXF\n{criteria()}")
    expect send("a", "PLATE p1\nREAD B03 7 200\nEXCLUDE A2\nREAD A1 1e1 55.5 NA -2") == ""
    expect send("a", "00\nREAD B2 0\nEND\n").lines() == [
      "PLATE p1 rejected reason=too_few_controls z_prime=NA wells=8 promising=0 doubtful=0",
      "WELL A1 no_effect 10 0.00 uncorrected control",
      "WELL A2 sample 55.5 NA NA excluded",
      "WELL A3 sample NA NA NA missing",
      "WELL A4 full_effect -200 2100.00 uncorrected control",
      "WELL B1 no_effect NA NA NA missing",
      "WELL B2 sample 0 100.00 uncorrected unreliable",
      "WELL B3 unused 7 NA NA excluded",
      "WELL B4 full_effect 200 -1900.00 uncorrected control",
      "END p1",
    ]
  })
}

test "each plate gets a verdict on its own usable controls" {
  with_server(() => {
    expect send("a", criteria()) == "OK\n"
    agree("a", "LAYOUT NNNNFFF\n")
    expect report_for("a", plate("5 10 15 900 125 130 135", before_end: "EXCLUDE A4\n")).plate_line
      == "PLATE p accepted reason=none z_prime=0.75 wells=7 promising=0 doubtful=0"
    expect report_for("a", plate("5 10 15 NA 45 50 55", name: "q")).plate_line
      == "PLATE q rejected reason=poor_separation z_prime=0.25 wells=7 promising=0 doubtful=0"
    expect report_for("a", plate("125 130 135 NA 5 10 15", name: "r")).plate_line
      == "PLATE r rejected reason=reversed_controls z_prime=0.75 wells=7 promising=0 doubtful=0"
  })
}

test "an accepted plate names its promising wells" {
  with_server(() => {
    agree("a", "LAYOUT NSF NSF\n{criteria()}")
    expect send("a", plate("20 170 220\n20 19.999 220")).lines() == [
      "PLATE p accepted reason=none z_prime=1 wells=6 promising=1 doubtful=0",
      "WELL A1 no_effect 20 0.00 uncorrected control",
      "WELL A2 sample 170 75.00 uncorrected promising",
      "WELL A3 full_effect 220 100.00 uncorrected control",
      "WELL B1 no_effect 20 0.00 uncorrected control",
      "WELL B2 sample 19.999 0.00 uncorrected inactive",
      "WELL B3 full_effect 220 100.00 uncorrected control",
      "END p",
    ]
  })
}

const ninety_six_wells: Text = "LAYOUT {"NSSSSSSSSSSF ".repeat(8)}\n"

// Rows of that layout, whose first few samples read as full effect.
const six_active = "0 100 100 100 100 100 100 0 0 0 0 100\n"
const five_active = "0 100 100 100 100 100 0 0 0 0 0 100\n"
const four_active = "0 100 100 100 100 0 0 0 0 0 0 100\n"
const none_active = "0 0 0 0 0 0 0 0 0 0 0 100\n"

test "doubtful wells are counted apart from promising ones" {
  (row, actives, counts, active, inactive) = each(
    (six_active, 6, "promising=48 doubtful=32", "100.00 both promising", "100.00 both doubtful"),
    (five_active, 5, "promising=40 doubtful=40", "50.00 both promising", "50.00 both doubtful"),
    (four_active, 4, "promising=0 doubtful=0", "0.00 both inactive", "0.00 both inactive"),
  )
  with_server(() => {
    agree("a", ninety_six_wells + criteria())
    report = report_for("a", plate(row.repeat(8)))
    expect report.plate_line == "PLATE p accepted reason=none z_prime=1 wells=96 {counts}"
    for column in 2..=11 {
      expected = if column <= actives + 1 { "100 {active}" } else { "0 {inactive}" }
      expect report.wells[column - 1] == "WELL A{column} sample {expected}"
    }
  })
}

test "a missing or excluded well isn't doubtful" {
  grid = six_active + "0 100 100 100 100 100 100 NA 0 0 0 100\n" + six_active.repeat(6)
  with_server(() => {
    agree("a", ninety_six_wells + criteria())
    report = report_for("a", plate(grid, before_end: "EXCLUDE A8\n"))
    expect report.plate_line.ends_with(" promising=48 doubtful=30")
    expect report.wells[7] == "WELL A8 sample 0 NA NA excluded"
    expect report.wells[19] == "WELL B8 sample NA NA NA missing"
  })
}

test "a rejected plate has nothing doubtful" {
  with_server(() => {
    agree("a", ninety_six_wells + criteria(full_effect: "lower"))
    report = report_for("a", plate(five_active.repeat(8)))
    expect report.plate_line
      == "PLATE p rejected reason=reversed_controls z_prime=1 wells=96 promising=0 doubtful=0"
    expect report.wells.count(line => line.ends_with(" unreliable")) == 80
  })
}

test "the counts follow the scores as they're rounded" {
  grid = "0 49.996 49.99 20 19.99 -30 -30 -30 -30 -30 -30 100\n" + none_active.repeat(7)
  with_server(() => {
    agree("a", ninety_six_wells + criteria())
    expect report_for("a", plate(grid)).plate_line.ends_with(" promising=1 doubtful=2")
  })
}

test "one active column of two makes the other doubtful" {
  with_server(() => {
    agree("a", "LAYOUT NSSF NSSF NSSF\n{criteria()}")
    report = report_for("a", plate("0 100 0 100\n".repeat(3)))
    expect report.plate_line.ends_with(" promising=3 doubtful=3")
    expect report.wells[1] == "WELL A2 sample 100 50.00 column_only promising"
    expect report.wells[2] == "WELL A3 sample 0 50.00 column_only doubtful"
  })
}
