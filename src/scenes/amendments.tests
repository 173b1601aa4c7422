// What AMEND does to a plate. references.tests has what it does to a reference.
import tasks
import server/scenarios
import ../commands { criteria, four_rows, plate, reference }
import ../main { with_server }
import ./client { agree, refusal_for, report_for, send }
import ./grids { dose_series, solvent }

with scenarios

const three_controls: Text = four_rows + criteria(min_controls: 3)

// A1 is a no-effect control that reads as full effect, and C3 is active.
const misdispensed = """
  100 0  0 0 0 100
    0 0  0 0 0 100
    0 0 80 0 0 100
    0 0  0 0 0 100
  """

test "leaving out a misdispensed control saves its plate" {
  with_server(() => {
    agree("a", three_controls)
    expect report_for("a", plate(misdispensed)).plate_line
      == "PLATE p rejected reason=poor_separation z_prime=-1 wells=24 promising=0 doubtful=0"

    amended = report_for("a", "AMEND A1\n")
    expect amended.plate_line
      == "PLATE p accepted reason=none z_prime=1 wells=24 promising=1 doubtful=0 amended=1"
    expect amended.wells.size == 24
    expect amended.has("WELL A1 no_effect 100 NA NA excluded")
    expect amended.has("WELL C3 sample 80 80.00 both promising")
  })
}

test "leaving out too many controls rejects a plate that had passed" {
  with_server(() => {
    _ = send("a", "{three_controls}{plate(misdispensed)}AMEND A1\n")
    amended = report_for("a", "AMEND B1\n")
    expect amended.plate_line
      == "PLATE p rejected reason=too_few_controls z_prime=1 wells=24 promising=0 doubtful=0 amended=2"
    expect amended.has("WELL C3 sample 80 80.00 both unreliable")
  })
}

test "amendments add up, and each is counted even if it changes nothing" {
  with_server(() => {
    _ = send("a", "{three_controls}{plate(misdispensed)}AMEND A1\n")
    second = report_for("a", "AMEND C03\n")
    expect second.plate_line.ends_with(" promising=0 doubtful=0 amended=2")
    expect second.has("WELL A1 no_effect 100 NA NA excluded")
    expect second.has("WELL C3 sample 80 NA NA excluded")

    third = report_for("a", "AMEND A1 A1\n")
    expect third.plate_line == second.plate_line.trim_suffix("amended=2") + "amended=3"
    expect third.wells == second.wells
  })
}

test "an amendment adds to the exclusions before END, and may name a missing well" {
  grid = """
    100 0  0 0 0 100
      0 0  0 0 0 100
      0 0 80 0 0 100
      0 0  0 0
    """
  with_server(() => {
    agree("a", three_controls)
    _ = report_for("a", plate(grid, before_end: "READ D6 100\nEXCLUDE A2\n"))
    amended = report_for("a", "AMEND A1 A3 D5\n")
    expect amended.plate_line.ends_with(" promising=1 doubtful=0 amended=1")
    expect amended.has("WELL A2 sample 0 NA NA excluded")
    expect amended.has("WELL D5 sample NA NA NA excluded")
    expect amended.has("WELL A4 sample 0 0.00 column_only inactive")
  })
}

test "the next plate has none of the last one's amendments, and counts its own" {
  two_actives = """
    0  0  0 0 0 100
    0 70  0 0 0 100
    0  0 80 0 0 100
    0  0  0 0 0 100
    """
  control = "WELL A1 no_effect 0 0.00 uncorrected control"
  with_server(() => {
    _ = send("a", "{three_controls}{plate(misdispensed)}AMEND A1\n")
    ended = report_for("a", plate(two_actives, name: "q"))
    expect ended.plate_line.ends_with(" promising=2 doubtful=0") and ended.has(control)

    amended = report_for("a", "AMEND B2\n")
    expect amended.plate_line
      == "PLATE q accepted reason=none z_prime=1 wells=24 promising=1 doubtful=0 amended=1"
    expect amended.has(control)
  })
}

test "the count of amendments comes after the choice of bias" {
  with_server(() => {
    _ = send("a", "{three_controls}BIAS none\n{plate(misdispensed)}")
    amended = report_for("a", "AMEND A1\n")
    expect amended.plate_line.ends_with(" promising=1 doubtful=0 bias=none amended=1")
    expect amended.has("WELL C3 sample 80 80.00 uncorrected promising")

    agree("b", "{four_rows}{criteria()}BIAS reference\n")
    _ = send("b", reference(solvent) + plate(dose_series))
    corrected = report_for("b", "AMEND B3\n").plate_line
    expect corrected.ends_with(" promising=5 doubtful=2 bias=reference reference=r amended=1")
  })
}

test "a refused amendment gets no report, and closes the connection" {
  (lines, code) = each(
    ("AMEND", "bad_command"),
    ("AMEND A1 E1", "no_such_well"),
    ("PLATE q\nAMEND A1", "plate_open"),
  )
  with_server(() => {
    agree("a", three_controls)
    _ = report_for("a", plate(misdispensed))
    expect refusal_for("a", "{lines}\nAMEND A1\n").starts_with("ERROR {code} ")
  })
}

test "another connection's plate can't be amended" {
  with_server(() => {
    agree("a", three_controls)
    _ = report_for("a", plate(misdispensed))
    expect refusal_for("b", "AMEND A1\n") == "ERROR no_plate line 1: send PLATE first"
  })
}

test "clients that amend a plate of the same name at once each amend their own" {
  with_server(() => {
    reports = simulate(only: [], () => tasks.map_index(3, i => {
      client = "client-{i}"
      agree(client, three_controls)
      _ = report_for(client, plate(misdispensed))
      for _ in 0..i { _ = report_for(client, "AMEND A1\n") }
      report_for(client, "AMEND D{i + 2}\n")
    }))

    for i, report in reports {
      expect report.plate_line.ends_with(" amended={i + 1}")
      expect report.wells_that_are("excluded") == ["D2", "A1 D3", "A1 D4"][i]
    }
  })
}
