import ./layout
import ./plate { Plate }
import ./position { Position }
import ./quality { Criteria }
import ./report

// Returns the words of the line for a lone sample, on a scale that runs from 0 to 100.
fn sample_words(reading: plate.Reading, min_score: F64) -> List<Text> {
  criteria = Criteria { full_effect: :higher, min_controls: 2, min_z_prime: 0.5, min_score }
  var lone = Plate("p", layout.parse(["SNNFF"]), criteria, :own)
  lone.record_from(Position { row: 0, column: 0 }, [reading, 0.0, 0.0, 100.0, 100.0])
  text(:report(report.assess(lone), 0)).lines()[1].words().map(word => Text(word))
}

test "a reading is reported as the very number that was sent" (reading: plate.Reading) {
  expect sample_words(reading, 50.0)[3].to_float() == F64(reading)
}

test "a client that compares the written score with the minimum finds the same wells" (
  thousandths: i32,
) {
  reading = F64(thousandths) / 1000.0
  min_score = F64(Int(thousandths) / 10 + each(-1, 0, 1)) / 100.0
  words = sample_words(reading, min_score)
  score = words[4].to_float() else panic("the sample has no score")
  expect (score - reading).abs() < 0.00501
  expect words[6] == if score >= min_score { "promising" } else { "inactive" }
}
