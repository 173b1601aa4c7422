import ./layout

const usual = Criteria { full_effect: :higher, min_controls: 2, min_z_prime: 0.5, min_score: 50.0 }

// Assesses a plate with one word of roles and one line of readings for each row.
fn assess_grid(roles: Str, readings: Str, criteria: Criteria = usual) -> Report {
  var plate = Plate("p", layout.parse(roles.words().list()), criteria, :own)
  for row, line in readings.lines() {
    for column, word in line.words().list() {
      plate.record(Position { row, column }, word.to_float().map(value => Reading(value)))
    }
  }

  assess(plate)
}

fn Report.scores(self) -> Text {
  @wells.map(well => well.score.map(score => "{score.percent}") else "NA").join(" ")
}

fn Report.named(self, wanted: Status) -> Text {
  @wells.filter(well => well.status == wanted).map(well => well.position.name()).join(" ")
}

test "a score is the percent of the way from no effect to full effect" {
  report = assess_grid("NNSSFF", "198 202 150 700 599 601")
  expect report.scores() == "-0.5 0.5 -12.5 125 99.75 100.25"
  expect report.named(:promising) == "A4"
  expect report.named(:inactive) == "A3"
}

test "that holds when the effect lowers the signal" {
  report =
    assess_grid("NNSSFF", "600 600 300 650 200 200", Criteria { ..usual, full_effect: :lower })
  expect report.scores() == "0 0 75 -12.5 100 100"
  expect report.named(:promising) == "A3"
}

test "the minimum applies to the score as it's reported" {
  report = assess_grid("NNSSFF", "0 0 49.996 49.994 100 100")
  expect report.scores() == "0 0 50 49.99 100 100"
  expect report.named(:promising) == "A3"
}

test "a rejected plate has scores, but nothing promising" {
  report = assess_grid("NNSFF", each("-40 40 99 100 100", "100 100 1 0 0", "0 NA 99 100 100"))
  expect report.verdict is not :accepted
  expect report.wells[2].score?.percent == 99.0
  expect report.named(:unreliable) == "A3"
}

test "controls that give no scale give no scores" {
  report = assess_grid("NNSFF", each("5 5 9 5 5", "NA NA 9 5 5", "5 5 9", ""))
  expect report.scores() == "NA NA NA NA NA"
}

test "the widest reading on the narrowest scale still has a score" {
  report =
    assess_grid("NNSSFF", "1e-30 1e-30 1e30 -1e30 1.0000000000000003e-30 1.0000000000000003e-30")
  expect report.wells.all(well => well.score is some(score) and score.percent.abs() < 1e80)
  expect report.named(:promising) == "A3"
}

test "bias makes no well promising, and an active well that it hides is doubtful" {
  // Row A reads 60 too high and column 3 reads 40 too low. Only C3 is active, at 70.
  readings = """
    0 60 20 60 60 100
    0 0 -40 0 0 100
    0 0 30 0 0 100
    0 0 -40 0 0 100
    """
  report = assess_grid("NSSSSF ".repeat(4), readings)
  expect report.named(:promising) == ""
  expect report.named(:doubtful) == "C3"
  expect report.scores() == "0 0 0 0 0 100 0 0 0 0 0 100 0 0 70 0 0 100 0 0 0 0 0 100"
}

// An 8 by 12 plate with a column of each control, and a window of 100 that starts at 1000.
const standard_roles: Text = "NSSSSSSSSSSF ".repeat(8)

fn standard_readings(reading: fn(Int, Int) -> Int) -> Text {
  List
    .filled_by(8, row => {
      List.filled_by(12, column => "{1000 + reading(row, column) + column / 11 * 100}").join(" ")
    })
    .join("\n")
}

type RowBias = Int where -4 <= it <= 4  // The controls share this, and still have to pass.

test "whatever the bias, the one active well is the one that's found" (
  row_bias: [RowBias; 8],
  column_bias: [i8; 4],
  place: u8,
) {
  active = Position { row: place % 8, column: Int(place) / 8 % 10 + 1 }
  readings = standard_readings((row, column) => {
    effect = if (Position { row, column }) == active { 70 } else { 0 }
    effect + row_bias[row] + if 1 <= column <= 4 { Int(column_bias[column - 1]) } else { 0 }
  })

  report = assess_grid(standard_roles, readings)
  reading = report.wells[active.row * 12 + active.column].reading else panic("it was read")
  ordered = row_bias.sorted()
  no_effect = 1000.0 + F64(ordered[3] + ordered[4]) / 2.0
  expect (report.named(:promising), report.named(:doubtful))
    == if reading - no_effect >= 50.0 { (active.name(), "") } else { ("", active.name()) }
  for well in report.wells.filter(well => well.role is :sample) {
    expect well.score?.percent == if well.position == active { 70.0 } else { 0.0 }
  }
}

test "nothing is promising if the two kinds of control overlap" (
  no_effect: [i8; 4],
  full_effect: [i8; 4],
) {
  all = no_effect.map(value => Int(value)) + full_effect.map(value => Int(value)) + [10_000]
  lenient = Criteria { ..usual, min_z_prime: 0.0 }
  report = assess_grid("NNNNFFFFS", all.map(value => "{value}").join(" "), lenient)
  if no_effect.any(low => full_effect.any(high => low >= high)) {
    expect report.named(:promising) == ""
  }
}

test "a plate that's accepted has a score for each usable well" (readings: [Reading?; 12]) {
  lenient = Criteria { ..usual, min_z_prime: 0.0, full_effect: each(quality.Direction.all) }
  words = readings.map(reading => reading.map(value => "{value}") else "NA")
  report =
    assess_grid("NNFF SSSS SSSS", words.chunks(4).map(row => row.join(" ")).join("\n"), lenient)
  if report.verdict is :accepted {
    for well in report.wells.filter(well => well.reading is not none) {
      expect well.score is some(score) and score.percent.abs() < 1e80
    }
  }
}

test "a well that's left out is excluded even if it wasn't read, and has no score" {
  var plate = Plate("p", layout.parse(["NNFFXXSSSS"]), usual, :own)
  plate.record_from(Position { row: 0, column: 0 }, [
    0.0,
    0.0,
    9.0,
    9.0,
    9.0,
    none,
    9.0,
    none,
    none,
  ])
  plate.exclude_all([Position { row: 0, column: 6 }, Position { row: 0, column: 7 }])
  report = assess(plate)
  expect report.named(:control) == "A1 A2 A3 A4"
  expect report.named(:excluded) == "A5 A6 A7 A8"
  expect report.named(:missing) == "A9 A10"
  expect report.scores() == "0 0 100 100 NA NA NA NA NA NA"
}

test "a sample loses the bias of its own row or column, and a control loses none" {
  // Row B reads 20 too high and column 3 reads 10 too low. D3 and B5 are each alone in a line.
  readings = """
    0 0 -10 0 NA 100
    0 20 10 20 75 100
    0 0 -10 0 NA 100
    0 NA 55 NA NA 100
    """
  report = assess_grid("NSSSSF ".repeat(4), readings)
  expect report.wells[10].score
    == Score { percent: 55.0, uncorrected_percent: 75.0, correction: :row_only }
  expect report.wells[20].score
    == Score { percent: 65.0, uncorrected_percent: 55.0, correction: :column_only }
  expect report.wells[6].score
    == Score { percent: 0.0, uncorrected_percent: 0.0, correction: :uncorrected }
  expect report.named(:promising) == "B5 D3"
}

test "a well that read as no effect isn't promising, though most of its plate is active" {
  readings = standard_readings((_, column) => if 1 <= column <= 6 { 100 } else { 0 })
  report = assess_grid(standard_roles, readings)
  expect report.wells.count(well => well.status is :promising) == 48
  for well in report.wells {
    expect (well.status is :promising) == (1 <= well.position.column <= 6)
  }
}

type SampleEffect = Int where -20 <= it <= 120

test "whatever the other samples read, one that showed too little effect isn't promising" (
  effects: [SampleEffect?; 16],
) {
  (full_effect, gain) = each((quality.Direction.higher, 3), (quality.Direction.lower, -3))
  words = effects.map(effect => effect.map(percent => "{1000 + gain * percent}") else "NA")
  readings = words.chunks(4).map(row => "1000 {row.join(" ")} {1000 + gain * 100}").join("\n")
  report = assess_grid("NSSSSF ".repeat(4), readings, Criteria { ..usual, full_effect })
  expect report.verdict is :accepted
  for index, well in report.wells.filter(well => well.role is :sample) {
    if well.status is :promising { expect effects[index] is some(percent) and percent >= 50 }
  }
}

test "every sample is moved to the median column's level, even one that read as no effect" {
  (high_columns, level) = each((4, 0.0), (5, 50.0), (6, 100.0))
  readings = standard_readings((_, column) => if 1 <= column <= high_columns { 100 } else { 0 })
  for well in assess_grid(standard_roles, readings).wells.filter(well => well.role is :sample) {
    expect well.score?.percent == level
    expect (well.status is :inactive) == (high_columns < 5)
    expect (well.status is :promising) == (high_columns >= 5 and well.reading == 1100.0)
    expect (well.status is :doubtful) == (high_columns >= 5 and well.reading == 1000.0)
  }
}

test "the minimum applies to both scores once they're rounded" {
  // Row A is taken to read 30 too low.
  readings = "0 49.996 49.99 20 19.99 -30 -30 -30 -30 -30 -30 100\n"
    + "0 0 0 0 0 0 0 0 0 0 0 100\n".repeat(7)
  report = assess_grid(standard_roles, readings)
  expect report.scores().starts_with("0 80 79.99 50 49.99 0 ")
  expect report.named(:promising) == "A2"
  expect report.named(:doubtful) == "A3 A4"
  expect report.wells[4].status is :inactive
}

test "a bias in a column of controls moves every sample's score" {
  readings = standard_readings((_, column) => if column == 0 { -25 } else { 0 })
  for well in assess_grid(standard_roles, readings).wells.filter(well => well.role is :sample) {
    expect well.score?.percent == 20.0
  }
}
