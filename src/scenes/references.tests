// When a connection keeps a reference, and when it loses it.
import tasks
import server/scenarios
import ../commands { criteria, four_rows, plate, reference }
import ../main { with_server }
import ./client { agree, refusal_for, report_for }
import ./grids { dose_series, misdispensed_solvent, solvent, spoiled_solvent }

with scenarios

const under_reference: Text = "{four_rows}{criteria()}BIAS reference\n"

fn lacks_reference(connection: Str) -> Bool {
  refusal_for(connection, plate(dose_series)).starts_with("ERROR no_reference line ")
}

test "a new reference replaces the last, and a rejected one leaves none" {
  with_server(() => {
    agree("a", under_reference)
    _ = report_for("a", reference(solvent))
    _ = report_for("a", plate(dose_series))
    _ = report_for("a", reference("0 7 7 7 7 100\n".repeat(4), name: "r2"))
    report = report_for("a", plate(dose_series))
    expect report.plate_line.ends_with(" promising=6 doubtful=0 bias=reference reference=r2")
    expect report.has("WELL A4 sample 60 60.00 both promising")

    rejected = report_for("a", reference(misdispensed_solvent, name: "r3"))
    expect rejected.plate_line.starts_with("PLATE r3 rejected reason=poor_separation ")
    expect lacks_reference("a")
  })
}

test "a reference with no usable samples gets its report, and leaves none" {
  follows_another = each(false, true)
  with_server(() => {
    agree("a", under_reference)
    if follows_another { _ = report_for("a", reference(solvent)) }
    expect report_for("a", reference("0 NA NA NA NA 100\n".repeat(4))).plate_line
      == "PLATE r accepted reason=none z_prime=1 wells=24 promising=0 doubtful=0"
    expect lacks_reference("a")
  })
}

const three_samples = """
  0  0  0  0 NA 100
  0 NA NA NA NA 100
  0 NA NA NA NA 100
  0 NA NA NA NA 100
  """

test "a reference that measured one row is kept, and corrects just that row" {
  with_server(() => {
    agree("a", under_reference)
    _ = report_for("a", reference(three_samples))
    report = report_for("a", plate("0 0 0 0 0 100\n".repeat(4)))
    expect report.has("WELL A2 sample 0 0.00 row_only inactive")
    expect report.has("WELL B2 sample 0 0.00 uncorrected inactive")
  })
}

test "a reference that measured one column is kept, and corrects just that column" {
  one_column = """
    0 30  0 NA NA 100
    0 30 NA  0 NA 100
    0 30 NA NA  0 100
    0 NA  0  0 NA 100
    """
  one_active = """
    0 30 0 0 0 100
    0 90 0 0 0 100
    0 30 0 0 0 100
    0 30 0 0 0 100
    """
  with_server(() => {
    agree("a", under_reference)
    _ = report_for("a", reference(one_column))
    report = report_for("a", plate(one_active))
    expect report.plate_line.ends_with(" promising=1 doubtful=0 bias=reference reference=r")
    expect report.has("WELL B2 sample 90 60.00 column_only promising")
    expect report.has("WELL D2 sample 30 0.00 column_only inactive")
    expect report.has("WELL A3 sample 0 0.00 uncorrected inactive")
  })
}

test "new letters or a new minimum score keep the reference, but a new test doesn't" {
  same_test = "CRITERIA min_score=60 min_z_prime=0.50 min_controls=2 full_effect=higher\n"
  new_test =
    each(criteria(min_z_prime: "0.6"), criteria(min_controls: 3), criteria(full_effect: "lower"))
  with_server(() => {
    agree("a", under_reference)
    _ = report_for("a", reference(solvent))
    _ = report_for("a", plate(dose_series))
    agree("a", "LAYOUT NSSSSF NSSSSF NSSSSF NXXXXF\n{same_test}")
    report = report_for("a", plate(dose_series))
    expect report.plate_line.ends_with(" promising=3 doubtful=0 bias=reference reference=r")

    agree("a", new_test + criteria())
    expect lacks_reference("a")
  })
}

test "a layout of another size discards the reference for good" {
  other_size = each("NSSSSF ".repeat(3), "NSSSSSF ".repeat(4), "NSSF ".repeat(6))
  with_server(() => {
    agree("a", under_reference)
    _ = report_for("a", reference(solvent))
    _ = report_for("a", plate(dose_series))
    agree("a", "LAYOUT {other_size}\n{four_rows}")
    expect lacks_reference("a")
  })
}

test "another connection's reference is no use" {
  with_server(() => {
    agree("a", under_reference)
    _ = report_for("a", reference(solvent))
    agree("b", under_reference)
    expect lacks_reference("b")
    expect report_for("a", plate(dose_series)).plate_line.ends_with(" reference=r")
  })
}

test "clients that send a reference of the same name at once each use their own" {
  with_server(() => {
    reports = simulate(only: [], () => tasks.map_index(3, i => {
      client = "client-{i}"
      row_a = "0 {"{10 * i} ".repeat(4)}100\n"
      agree(client, under_reference)
      _ = report_for(client, reference(row_a + "0 0 0 0 0 100\n".repeat(3)))
      report_for(client, plate(dose_series))
    }))

    expect reports.map(report => report.wells[3]) == [
      "WELL A4 sample 60 60.00 both promising",
      "WELL A4 sample 60 50.00 both promising",
      "WELL A4 sample 60 40.00 both inactive",
    ]
  })
}

test "a well that's amended out of a reference has no part in later plates" {
  with_server(() => {
    agree("a", under_reference)
    _ = report_for("a", reference(spoiled_solvent))
    expect report_for("a", "AMEND A4\n").plate_line.ends_with(" doubtful=0 amended=1")

    report = report_for("a", plate(dose_series))
    expect report.plate_line.ends_with(" bias=reference reference=r")
    expect report.has("WELL A3 sample 65 75.00 column_only promising")
  })
}

test "a reference that's amended into passing is used" {
  with_server(() => {
    agree("a", under_reference)
    rejected = report_for("a", reference(misdispensed_solvent))
    expect rejected.plate_line.starts_with("PLATE r rejected ")
    expect report_for("a", "AMEND A1\n").plate_line.starts_with("PLATE r accepted ")
    expect report_for("a", plate(dose_series)).sample_scores()
      == "90.00 55.00 40.00 0.00 ".repeat(4).trim()
  })
}

test "a reference that's amended into failing leaves none" {
  with_server(() => {
    agree("a", under_reference)
    _ = report_for("a", reference(solvent))
    amended = report_for("a", "AMEND A1 B1 C1\n")
    expect amended.plate_line.starts_with("PLATE r rejected reason=too_few_controls ")
    expect lacks_reference("a")
  })
}

test "a reference that's amended until it measures no line leaves none" {
  with_server(() => {
    agree("a", under_reference)
    _ = report_for("a", reference(three_samples))
    expect report_for("a", "AMEND A4\n").plate_line
      == "PLATE r accepted reason=none z_prime=1 wells=24 promising=0 doubtful=0 amended=1"
    expect lacks_reference("a")
  })
}

test "an amended reference keeps its own minimum score, and later plates follow it" {
  one_active = """
    0 20 20 20 20 100
    0  0  0  0  0 100
    0  0 60  0  0 100
    0  0  0  0  0 100
    """
  with_server(() => {
    agree("a", four_rows + criteria())
    _ = report_for("a", reference(one_active))
    agree("a", "BIAS none\n{criteria(min_score: 70)}")
    expect report_for("a", "AMEND A4 A5\n").plate_line
      == "PLATE r accepted reason=none z_prime=1 wells=24 promising=1 doubtful=0 amended=1"

    agree("a", "BIAS reference\n")
    report = report_for("a", plate("0 65 0 0 0 100\n" + "0 0 0 0 0 100\n".repeat(3)))
    expect report.has("WELL A2 sample 65 65.00 column_only inactive")
  })
}

test "amending a discarded reference gives its report, but doesn't bring it back" {
  change = each("LAYOUT NF NF\n", criteria(min_z_prime: "0.6"))
  with_server(() => {
    agree("a", under_reference)
    _ = report_for("a", reference(each(solvent, misdispensed_solvent)))
    agree("a", change + each("", four_rows + criteria()))
    expect report_for("a", "AMEND A1\n").plate_line.starts_with("PLATE r accepted ")
    agree("a", four_rows + criteria())
    expect lacks_reference("a")
  })
}

test "a discarded reference corrects just the amended report of a plate that it had corrected" {
  change = each("LAYOUT NF NF\n{four_rows}", criteria(min_z_prime: "0.6"))
  with_server(() => {
    agree("a", under_reference)
    _ = report_for("a", reference(solvent))
    series = report_for("a", plate(dose_series))
    agree("a", change)
    amended = report_for("a", "AMEND A1\n")
    expect amended.plate_line.ends_with(" bias=reference reference=r amended=1")
    expect amended.sample_scores() == series.sample_scores()
    expect lacks_reference("a")
  })
}

test "amending a plate leaves the reference alone" {
  with_server(() => {
    agree("a", under_reference)
    _ = report_for("a", reference(solvent))
    series = report_for("a", plate(dose_series))
    expect report_for("a", "AMEND A1 B1 C1\n").plate_line.starts_with("PLATE p rejected ")
    expect report_for("a", plate(dose_series)) == series
  })
}

test "amending a plate under own leaves an earlier reference alone" {
  quiet_rows = "0 0 0 0 0 100\n".repeat(3)
  with_server(() => {
    agree("a", four_rows + criteria())
    _ = report_for("a", reference("0 20 20 20 20 100\n" + quiet_rows))
    _ = report_for("a", plate("0 40 40 40 40 100\n" + quiet_rows))
    expect report_for("a", "AMEND A4 A5\n").plate_line
      == "PLATE p accepted reason=none z_prime=1 wells=24 promising=0 doubtful=0 amended=1"

    agree("a", "BIAS reference\n")
    report = report_for("a", plate("0 80 0 0 0 100\n" + quiet_rows, name: "q"))
    expect report.has("WELL A2 sample 80 60.00 both promising")
  })
}
