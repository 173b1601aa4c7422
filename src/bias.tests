import random

// Corrects a grid of scores, in which a dot is a gap.
fn corrected(grid: [Str], round_limit: Int = max_rounds) -> List<(F64, Correction)> {
  var samples = List<Sample>()
  for row, line in grid {
    for column, word in line.words().list() {
      if word.to_float() is some(score) {
        samples.push(Sample { position: Position { row, column }, score })
      }
    }
  }

  found = estimate(samples, round_limit)
  samples.map(sample => found.remove_from(sample))
}

fn scores(grid: [Str]) -> Text {
  corrected(grid).map(each => "{each.0.round_to(2)}").join(" ")
}

expect scores([]) == ""

// This is the table of deaths in the help for R's medpolish, whose overall level is 8.
test "a textbook table is left with its level and its residuals" {
  expect scores(["14 15 14", "7 4 7", "8 2 10", "15 9 10", "0 2 0"])
    == "8 10 8 8 6 8 8 3 10 13 8 8 8 11 8"
}

test "a bright row and a dim column are leveled, and an active well keeps its effect" {
  expect scores(["60 60 40 60", "0 0 50 0", "0 0 -20 0", "0 0 -20 0"])
    == "0 0 0 0 0 0 70 0 0 0 0 0 0 0 0 0"
}

test "a gap isn't taken for a score of 0" {
  expect scores(["90 90 90 . . . .", "30 30 30 30 30 30 30", "30 30 30 30 30 30 30"])
    == List.filled(17, "30").join(" ")
}

test "an active well that's alone in its row or its column keeps its effect" {
  expect corrected(["0 0 0", "0 0 0", "0 0 0", "80"])[9] == (80.0, :column_only)
  expect corrected(["0 0 0 80", "0 0 0", "0 0 0"])[3] == (80.0, :row_only)
  expect corrected(["80"]) == [(80.0, :uncorrected)]
}

test "a well doesn't become active because its only neighbor is low" {
  expect scores(["0 0 0", "0 0 0", "0 0 0", "0 -120"]) == "0 0 0 0 0 0 0 0 0 0 -120"
}

test "a short row of active wells doesn't move the only other row" {
  expect scores(["0 0 0 0", "80"]) == "0 0 0 0 80"
  expect scores(["0 0 0 0 0", "80 80"]) == "0 0 0 0 0 80 80"
}

test "actives in most of the short rows don't hide a long row's bias" {
  expect scores(["40 40 40", "0 0", "0 0", "0 0", "0 0", "80 0", "0 80", "80 0", "0 80", "80 0"])
    == "0 0 0 0 0 0 0 0 0 0 0 80 0 0 80 80 0 0 80 80 0"
}

test "a short column counts where it stands, though a biased row and column move the plate's level" {
  expect scores(["-80 -40 -40", "-40 0 0", "-40 0", "-40 0", "-40 0", "-40 0", "-40 0", "-40 0"])
    == "0 ".repeat(18).trim()
}

test "with only one other row, a biased row keeps half of its bias" {
  expect scores(["60 60 60", ". . . 0 0 0 0"]) == "30 ".repeat(7).trim()
}

test "a short row of two actives counts as a biased one" {
  expect scores(["40 40 40", "0 0 0", "0 0 0", ". . . 80 80"]) == "20 ".repeat(9) + "80 80"
}

test "a biased row that has most of the samples is taken for the plate's level" {
  expect scores(["60 60 60 60", "0", ". 0"]) == "60 60 60 60 0 0"
}

test "an absurd score doesn't spread" {
  expect scores(["1e60 5 5", "5 5 5", "5 5 5"]) == "1e+60 5 5 5 5 5 5 5 5"
}

// Corrects a full grid of four rows and five columns, whose scores are listed row by row.
fn corrected_grid(before: [Int], round_limit: Int = max_rounds) -> List<F64> {
  grid = before.chunks(5).map(row => row.map(score => "{score}").join(" "))
  corrected(grid.map(line => line[..]), round_limit).map(each => each.0)
}

// Whether the medians of such a grid's rows and columns agree, to the places that are reported.
fn is_level(grid: [F64]) -> Bool {
  rows = grid.chunks(5).map(row => stats.median(row))
  columns = List.filled_by(5, column => stats.median(grid.chunks(5).map(row => row[column])))
  (rows + columns).all(level => (level - rows[0]).abs() < 0.005)
}

test "however noisy the samples, a polish that settles leaves no line above another" (
  noise: [i8; 20],
) {
  expect is_level(corrected_grid(noise.map(score => Int(score)), round_limit: 100_000))
}

// This one creeps by a quarter of a point in each round, and settles in round 109.
test "a polish that hasn't settled stops after 100 rounds" {
  slow = [-18, 0, 8, 0, 41, -49, 9, -23, -92, 10, 37, 55, 0, -13, 37, -59, 0, 0, -69, 0]
  expect corrected_grid(slow) == corrected_grid(slow, round_limit: 100)
  expect not is_level(corrected_grid(slow))
  expect is_level(corrected_grid(slow, round_limit: 109))
}

test "however noisy the samples, the rows' bias doesn't change how they compare" (
  noise: [i8; 20],
  row_bias: [i16; 4],
) {
  plain = corrected_grid(noise.map(score => Int(score)))
  biased = corrected_grid(List.filled_by(20, at => Int(noise[at]) + row_bias[at / 5]))
  for at in 0..20 {
    expect ((biased[at] - biased[0]) - (plain[at] - plain[0])).abs() < 0.005
  }
}

test "with gaps, a score can be far from where more rounds would take it" {
  grid = ["6 95 7 24 111", "-28 67 45 2 .", "-20 14 2 . 13", ". 32 3 13 13"]
  expect corrected(grid)[9].0.round_to(2) == 25.89
  expect corrected(grid, round_limit: 1000)[9].0.round_to(2) == 52.5
}

// Only the columns are biased, but the gaps put the rows' medians on either side of the step.
test "with gaps, a polish can settle and leave bias behind" {
  grid = [
    ". 0 0 40 40 40",
    "0 . 0 40 40 40",
    "0 0 . 40 40 40",
    "0 0 0 . 40 40",
    "0 0 0 40 . 40",
    "0 0 0 40 40 .",
  ]
  expect scores(grid) == ("-20 -20 20 20 20 ".repeat(3) + "20 20 20 60 60 ".repeat(3)).trim()
}

// The usable wells of some plates of up to 8 by 10 samples, from nearly empty to full. Each row has
// its own share of gaps, so that long rows and short ones are mixed.
fn plates_with_gaps(edit rng: random.Rng) -> List<List<Position>> {
  List.filled_by(20, _ => {
    var wells = List<Position>()
    columns = 1 + rng.below(10)
    for row in 0..1 + rng.below(8) {
      share = [0.15, 0.3, 0.6, 1.0][rng.below(4)]
      for column in 0..columns {
        if rng.float() < share { wells.push(Position { row, column }) }
      }
    }

    wells
  })
}

// Corrects samples that score as given. Rows are taken for columns if it's turned.
fn scores_at(wells: [Position], is_turned: Bool, score_of: fn(Position) -> Int) -> List<F64> {
  samples = wells.map(well => Sample {
    position: if is_turned { Position { row: well.column, column: well.row } } else { well },
    score: F64(score_of(well)),
  })

  found = estimate(samples)
  samples.map(sample => found.remove_from(sample).0)
}

test "whatever the gaps, a lone biased line is leveled and no other sample moves" (
  seed: u32,
  level: i8,
  bias: i8,
) {
  is_turned = each(false, true)
  var rng = random.new(seed)
  for wells in plates_with_gaps(edit rng) {
    rows = Set.of(wells.map(well => well.row))
    for biased in rows {
      size = wells.count(well => well.row == biased)
      if size < 3 or 2 * size >= wells.size or rows.size < 3 { continue }
      expect scores_at(wells, is_turned, well => Int(level) + Int(well.row == biased) * bias)
        == wells.map(_ => F64(level))
    }
  }
}

test "whatever the gaps, a few active wells on a plate with no bias move no sample" (
  seed: u32,
  level: i8,
) {
  is_turned = each(false, true)
  var rng = random.new(seed)
  for wells in plates_with_gaps(edit rng) {
    // They're under half of the plate, and of each line that has three samples or more.
    var effects = Map<Position, Int>()
    for well in wells {
      row = wells.filter(other => other.row == well.row)
      column = wells.filter(other => other.column == well.column)
      has_room = 2 * (effects.size + 1) < wells.size and [row, column].all(line => {
        line.size < 3 or 2 * (line.count(other => effects.has(other)) + 1) < line.size
      })

      if has_room and rng.below(2) == 0 { effects[well] = rng.below(200) - 50 }
    }

    expect scores_at(wells, is_turned, well => Int(level) + (effects.get(well) else 0))
      == wells.map(well => F64(Int(level) + (effects.get(well) else 0)))
  }
}
