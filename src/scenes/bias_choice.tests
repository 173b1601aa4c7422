// What a plate loses under each choice of BIAS.
import server/scenarios
import ../commands { criteria, four_rows, plate, reference }
import ../main { with_server }
import ./client { agree, report_for, send }
import ./grids { dose_series, reversed_series, solvent, spoiled_solvent }

with scenarios

test "BIAS none leaves a dose series as it read, until BIAS own" {
  with_server(() => {
    agree("a", four_rows + criteria())
    polished = report_for("a", plate(dose_series))
    expect polished.plate_line.ends_with(" promising=0 doubtful=0")
    expect polished.sample_scores() == "42.50 ".repeat(16).trim()

    expect send("a", "BIAS none\n") == "OK\n"
    as_read = report_for("a", plate(dose_series))
    expect as_read.plate_line
      == "PLATE p accepted reason=none z_prime=1 wells=24 promising=6 doubtful=0 bias=none"
    expect as_read.has("WELL A4 sample 60 60.00 uncorrected promising")
    expect as_read.sample_scores()
      == "110.00 65.00 60.00 20.00" + " 90.00 45.00 40.00 0.00".repeat(3)
    expect report_for("a", plate(dose_series)) == as_read

    expect send("a", "BIAS own\n") == "OK\n"
    expect report_for("a", plate(dose_series)) == polished
  })
}

test "BIAS may come before the layout, and a rejected plate names it too" {
  with_server(() => {
    agree("a", "BIAS none\n{four_rows}{criteria()}")
    expect report_for("a", plate(reversed_series)).plate_line
      == "PLATE p rejected reason=reversed_controls z_prime=1 wells=24 promising=0 doubtful=0 bias=none"
    expect report_for("a", "PLATE q\nEND\n").plate_line.ends_with(" doubtful=0 bias=none")
  })
}

test "a reference is reported as a plate under own, and leaves the choice alone" {
  (choice, ending) = each(
    ("own", " doubtful=0"),
    ("none", " bias=none"),
    ("reference", " bias=reference reference=r"),
  )
  with_server(() => {
    agree("a", four_rows + criteria())
    as_plate = report_for("a", plate(solvent, name: "r"))
    agree("a", "BIAS {choice}\n")
    expect report_for("a", reference(solvent)) == as_plate
    expect report_for("a", reference(solvent)) == as_plate
    expect report_for("a", plate(dose_series)).plate_line.ends_with(ending)

    agree("a", "BIAS reference\n")
    expect report_for("a", plate(dose_series)).plate_line.ends_with(" bias=reference reference=r")
  })
}

test "a dose series loses the reference's bias, and keeps its effect" {
  with_server(() => {
    agree("a", "{four_rows}{criteria()}BIAS reference\n")
    measured = report_for("a", reference(solvent))
    expect measured.plate_line
      == "PLATE r accepted reason=none z_prime=1 wells=24 promising=0 doubtful=0"
    expect measured.sample_scores() == "0.00 ".repeat(16).trim()

    series = report_for("a", plate(dose_series))
    expect series.plate_line
      == "PLATE p accepted reason=none z_prime=1 wells=24 "
        + "promising=5 doubtful=3 bias=reference reference=r"
    expect series.sample_scores() == "90.00 55.00 40.00 0.00 ".repeat(4).trim()
    expect series.has("WELL A3 sample 65 55.00 both promising")
    expect series.has("WELL A4 sample 60 40.00 both inactive")
    expect series.has("WELL B3 sample 45 55.00 both doubtful")
  })
}

test "one reference serves many plates, each on its own scale and with its own verdict" {
  one_sample = """
    1000 NA 2300 NA NA 3000
    1000 NA   NA NA NA 3000
    1000 NA   NA NA NA 3000
    1000 NA   NA NA NA 3000
    """
  with_server(() => {
    agree("a", "{four_rows}{criteria()}BIAS reference\n")
    _ = report_for("a", reference(solvent))
    series = report_for("a", plate(dose_series))

    lone = report_for("a", plate(one_sample, name: "q"))
    expect lone.has("WELL A3 sample 2300 55.00 both promising")
    expect lone.has("WELL A1 no_effect 1000 0.00 uncorrected control")

    rejected = report_for("a", plate(reversed_series)).plate_line
    expect rejected.starts_with("PLATE p rejected reason=reversed_controls ")
    expect rejected.ends_with(" promising=0 doubtful=0 bias=reference reference=r")
    expect report_for("a", plate(dose_series)) == series
  })
}

test "a rejected plate still loses the reference's bias" {
  one_control = """
    NA 90 0 0 0 100
    NA  0 0 0 0 100
    NA  0 0 0 0 100
     0  0 0 0 0 100
    """
  with_server(() => {
    agree("a", "{four_rows}{criteria()}BIAS reference\n")
    _ = report_for("a", reference("0 20 20 20 20 100\n" + "0 0 0 0 0 100\n".repeat(3)))
    report = report_for("a", plate(one_control))
    expect report.plate_line
      == "PLATE p rejected reason=too_few_controls z_prime=NA wells=24 "
        + "promising=0 doubtful=0 bias=reference reference=r"
    expect report.has("WELL A2 sample 90 70.00 both unreliable")
    expect report.has("WELL A3 sample 0 -20.00 both unreliable")
  })
}

test "a row with too few usable samples on the reference isn't corrected" {
  with_server(() => {
    agree("a", "{four_rows}{criteria()}BIAS reference\n")
    _ = report_for("a", reference(spoiled_solvent, before_end: "EXCLUDE A4\n"))
    report = report_for("a", plate(dose_series))
    expect report.plate_line.contains(" promising=6 doubtful=3 ")
    expect report.has("WELL A3 sample 65 75.00 column_only promising")
    expect report.has("WELL A4 sample 60 60.00 column_only promising")
    expect report.has("WELL B3 sample 45 55.00 both doubtful")
  })
}
