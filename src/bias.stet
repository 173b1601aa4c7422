// The bias of a plate's rows and columns: finding it by Tukey's median polish, and removing it.
// A plate may instead lose the bias of a reference, or none, so those choices are here too.
import ./position { Position }
import ./stats

// With fewer samples than this, a median can't tell one active compound from a biased line. It
// would erase that compound's effect, or hand half of it to its neighbor.
const fewest_samples = 3

// The polish ends when no median is as much as a hundredth of a score's last digit. Medians of an
// even number of values may only ever approach 0, so the rounds are limited too.
const settled_below = 0.0001
const max_rounds = 100

// Residuals and effects are measured from the plate's level, which is the median of its samples.
const at_plate_level = 0.0

pub data Sample { position: Position, score: F64 }

// How far each row and column scores above a typical one. Those with too few samples aren't listed.
pub data Bias { rows: Map<Int, F64>, columns: Map<Int, F64> }

// The bias that was found on a reference plate, for later plates to lose.
pub data Reference { name: Text, bias: Bias }

// Where the bias that a plate's samples lose comes from: their own polish, nowhere, or a reference.
pub type BiasSource = own | left_in | reference(Reference)

// Which of a well's biases were found and removed.
pub type Correction = both | row_only | column_only | uncorrected

// A row or a column, with its samples' indexes and the total that has been subtracted from each.
data Line { number: Int, members: List<Int>, effect: F64 = at_plate_level }

// A plate's rows, or its columns. The short ones have too few samples to be polished or corrected.
data Lines { long: List<Line>, short: List<Line> }

pub fn Bias.empty() -> Bias { Bias { rows: Map(), columns: Map() } }

// This is false of a plate that's level, whose lines are listed with a bias of 0.
pub fn Bias.measured_no_line(self) -> Bool { @rows.is_empty() and @columns.is_empty() }

pub fn estimate(samples: [Sample], round_limit: Int = max_rounds) -> Bias {
  // Just the rows and columns that have three samples or more are corrected.
  claim every row: Int {
    result.rows.has(row) == (samples.count(sample => sample.position.row == row) >= 3)
  }

  claim every column: Int {
    result.columns.has(column) == (samples.count(sample => sample.position.column == column) >= 3)
  }

  if samples.is_empty() { return Bias.empty() }

  // Taking out the plate's level first puts the samples of a short line among all the others.
  level = stats.median(samples.map(sample => sample.score))
  var residuals = samples.map(sample => sample.score - level)
  var rows = sort_into_lines(samples, sample => sample.position.row)
  var columns = sort_into_lines(samples, sample => sample.position.column)
  spec first_rows = rows.long
  spec first_columns = columns.long
  for _ in 0..round_limit {
    invariant are_same_lines(rows.long, first_rows) and are_same_lines(columns.long, first_columns)

    row_change = subtract_medians(edit rows.long, edit residuals)
    column_change = subtract_medians(edit columns.long, edit residuals)
    if max(row_change, column_change) < settled_below { break }
  }

  Bias { rows: bias_of(rows, residuals), columns: bias_of(columns, residuals) }
}

fn sort_into_lines(samples: [Sample], line_of: fn(Sample) -> Int) -> Lines {
  claim every number: Int {
    result.long.any(line => line.number == number)
      == (samples.count(sample => line_of(sample) == number) >= 3)
  }

  claim every line in result.long { line.members.size >= 3 and line.is_within(samples.size) }
  claim every line in result.short { 1 <= line.members.size < 3 and line.is_within(samples.size) }

  var lines = Map<Int, Line>()
  for index, sample in samples {
    invariant every _, line in lines {
      line.members.size >= 1 and every member in line.members { 0 <= member < index }
    }

    invariant every key: Int {
      if lines.get(key) is some(line) {
        line.number == key
          and line.members.size == samples[..index].count(each => line_of(each) == key)
      } else {
        samples[..index].count(each => line_of(each) == key) == 0
      }
    }

    number = line_of(sample)
    lines.get_or_insert(number, Line { number, members: [] }).members.push(index)
  }

  all = lines.values()
  Lines { long: all.filter(line => line.is_long()), short: all.filter(line => not line.is_long()) }
}

fn Line.is_long(self) -> Bool { @members.size >= fewest_samples }

fn Line.is_within(self, sample_count: Int) -> Bool {
  @members.all(index => 0 <= index < sample_count)
}

spec fn are_same_lines(a: [Line], b: [Line]) -> Bool {
  a.size == b.size and every at, line in a {
    line.number == b[at].number and line.members == b[at].members
  }
}

// Returns the size of the largest median.
fn subtract_medians(edit lines: [Line], edit residuals: [F64]) -> F64 {
  require every line in lines { line.is_long() and line.is_within(residuals.size) }

  claim are_same_lines(lines, old lines)

  var largest = 0.0
  for edit line in lines {
    median = stats.median(line.members.map(index => residuals[index]))
    for index in line.members { residuals[index] -= median }
    line.effect += median
    largest = max(largest, median.abs())
  }

  largest
}

// How far each long line stands above a typical one. An effect that all lines share isn't bias.
// It's the samples' level against the controls.
fn bias_of(lines: Lines, residuals: [F64]) -> Map<Int, F64> {
  proved require every line in lines.short { line.is_within(residuals.size) }

  claim every number: Int {
    result.has(number) == lines.long.any(line => line.number == number)
  }

  if lines.long.is_empty() { return Map() }
  long_effects = lines.long.map(line => line.effect)
  short_effects = lines.short.map(line => short_line_effect(line, residuals))
  typical = typical_effect(long_effects, short_effects)
  Map.of(lines.long, line => (line.number, line.effect - typical))
}

// The plate's level stands in for each sample that a short line lacks, so that one active compound
// can't make it look biased.
fn short_line_effect(line: Line, residuals: [F64]) -> F64 {
  proved require line.is_within(residuals.size)

  var values = line.members.map(index => residuals[index])
  values.grow_to(fewest_samples, at_plate_level)
  stats.median(values)
}

// The median of all the lines' effects. Short lines that stand beyond the plate's level and every
// long line may just be active wells, so they can't take it outside that range.
fn typical_effect(long_effects: [F64], short_effects: [F64]) -> F64 {
  require long_effects.size >= 1

  var low = at_plate_level, high = at_plate_level
  for effect in long_effects {
    low = min(low, effect)
    high = max(high, effect)
  }

  min(max(stats.median(long_effects + short_effects), low), high)
}

// Returns a sample's score without the bias of its row and column, and which of those were known.
pub fn Bias.remove_from(self, sample: Sample) -> (F64, Correction) {
  match (@rows.get(sample.position.row), @columns.get(sample.position.column)) {
    (some(row), some(column)) => (sample.score - row - column, :both)
    (some(row), none) => (sample.score - row, :row_only)
    (none, some(column)) => (sample.score - column, :column_only)
    (none, none) => (sample.score, :uncorrected)
  }
}
