// Corrects a grid of scores, in which a dot is a gap.
fn corrected(grid: [Str]) -> List<(F64, Correction)> {
  var samples = List<Sample>()
  for row, line in grid {
    for column, word in line.words().list() {
      if word.to_float() is some(score) {
        samples.push(Sample { position: Position { row, column }, score })
      }
    }
  }

  found = estimate(samples)
  samples.map(sample => found.remove_from(sample))
}

fn scores(grid: [Str]) -> Text {
  corrected(grid).map(each => "{each.0.round_to(2)}").join(" ")
}

expect scores([]) == ""

// This is the table of deaths in the help for R's medpolish, whose overall level is 8.
test "a textbook table is left with its level and its residuals" {
  expect scores(["14 15 14", "7 4 7", "8 2 10", "15 9 10", "0 2 0"])
    == "8 10 8 8 6 8 8 3 10 13 8 8 8 11 8"
}

test "a bright row and a dim column are leveled, and an active well keeps its effect" {
  expect scores(["60 60 40 60", "0 0 50 0", "0 0 -20 0", "0 0 -20 0"])
    == "0 0 0 0 0 0 70 0 0 0 0 0 0 0 0 0"
}

test "a gap isn't taken for a score of 0" {
  expect scores(["90 90 90 . . . .", "30 30 30 30 30 30 30", "30 30 30 30 30 30 30"])
    == List.filled(17, "30").join(" ")
}

test "an active well that's alone in its row or its column keeps its effect" {
  expect corrected(["0 0 0", "0 0 0", "0 0 0", "80"])[9] == (80.0, :column_only)
  expect corrected(["0 0 0 80", "0 0 0", "0 0 0"])[3] == (80.0, :row_only)
  expect corrected(["80"]) == [(80.0, :uncorrected)]
}

test "a well doesn't become active because its only neighbor is low" {
  expect scores(["0 0 0", "0 0 0", "0 0 0", "0 -120"]) == "0 0 0 0 0 0 0 0 0 0 -120"
}

test "an absurd score doesn't spread" {
  expect scores(["1e60 5 5", "5 5 5", "5 5 5"]) == "1e+60 5 5 5 5 5 5 5 5"
}
