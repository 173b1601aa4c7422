// Works out a plate's verdict and scores from its usable wells alone.
import ./bias { Bias, BiasSource, Correction, Sample }
import ./plate { Measurement }
import ./position { Position }
import ./quality { Controls, Criteria, Verdict }
import ./stats

// Scores are rounded before they're compared with the minimum, so a client that compares the
// reported ones finds that the same wells reach it.
pub const score_places = 2

pub data Score {
  percent: F64,
  uncorrected_percent: F64,  // before any bias is removed
  correction: Correction,
}

pub data Analysis { verdict: Verdict, z_prime: F64?, bias: Bias, scores: Map<Position, Score> }

// The readings that score 0 and 100.
data Scale { no_effect: F64, full_effect: F64 }

// **A usable well's score is made from its own reading,** by README.md's method.
pub spec fn is_scored(
  well: Measurement,
  found: Score?,
  measurements: [Measurement],
  source: BiasSource,
) -> Bool {
  scale = defined_scale(controls_in(measurements)) else return found is none
  found is some(score) and is_score_of(score, well, scale, bias_from(source, scale, measurements))
}

// Whether `found` is the bias that a plate's samples should lose, if its controls give a scale.
pub spec fn is_bias_of(found: Bias, measurements: [Measurement], source: BiasSource) -> Bool {
  scale = defined_scale(controls_in(measurements))
    else return found.rows.is_empty() and found.columns.is_empty()
  identical(found, bias_from(source, scale, measurements))
}

// Whether some row or some column has three usable samples or more.
pub spec fn measures_a_line(measurements: [Measurement]) -> Bool {
  samples = measurements.filter(each => each.role is :sample)
  any well in samples {
    samples.count(each => each.position.row == well.position.row) >= 3
      or samples.count(each => each.position.column == well.position.column) >= 3
  }
}

// How much bias a plate has of its own is left to `bias.estimate`, which is given just the samples.
spec fn bias_from(source: BiasSource, scale: Scale, measurements: [Measurement]) -> Bias {
  match source {
    :own => bias.estimate(samples_on(scale, measurements))
    :left_in => Bias { rows: Map(), columns: Map() }
    :reference(reference) => reference.bias
  }
}

// Whether a reading scores the minimum on the controls' scale, before any bias is removed.
pub spec fn reaches_uncorrected(reading: F64, controls: Controls, min_score: F64) -> Bool {
  defined_scale(controls) is some(scale) and percent_on(scale, reading).round_to(2) >= min_score
}

spec fn defined_scale(controls: Controls) -> Scale? {
  if controls.no_effect.size == 0 or controls.full_effect.size == 0 { return none }
  scale = Scale {
    no_effect: stats.median(controls.no_effect),
    full_effect: stats.median(controls.full_effect),
  }

  if scale.no_effect == scale.full_effect { none } else { scale }
}

spec fn percent_on(scale: Scale, reading: F64) -> F64 {
  100.0 * (reading - scale.no_effect) / (scale.full_effect - scale.no_effect)
}

spec fn samples_on(scale: Scale, measurements: [Measurement]) -> [Sample] {
  measurements
    .filter(each => each.role is :sample)
    .map(each => Sample { position: each.position, score: percent_on(scale, each.value) })
}

// A control is just placed on the scale. A sample then loses the bias of its own row and column.
spec fn is_score_of(score: Score, well: Measurement, scale: Scale, plate_bias: Bias) -> Bool {
  row = if well.role is :sample { plate_bias.rows.get(well.position.row) } else { none }
  column = if well.role is :sample { plate_bias.columns.get(well.position.column) } else { none }
  var percent = percent_on(scale, well.value)
  if row is some(effect) { percent -= effect }
  if column is some(effect) { percent -= effect }
  identical(score.percent, percent.round_to(2))
    and identical(score.uncorrected_percent, percent_on(scale, well.value).round_to(2))
    and (score.correction is :both | :row_only) == (row is not none)
    and (score.correction is :both | :column_only) == (column is not none)
}

pub fn analyze(measurements: [Measurement], criteria: Criteria, source: BiasSource) -> Analysis {
  claim if measurements.all_distinct(each => each.position) {
    every each in measurements {
      is_scored(each, result.scores.get(each.position), measurements, source)
    }
  }

  claim is_bias_of(result.bias, measurements, source)
  claim if source is :own {
    result.bias.measured_no_line()
      == (result.scores.is_empty() or not measures_a_line(measurements))
  }

  claim every position, _ in result.scores {
    any each in measurements { each.position == position }
  }

  controls = controls_in(measurements)
  verdict = quality.judge(controls, criteria)
  z_prime = controls.z_prime()
  scale = scale_of(controls)
    else return Analysis { verdict, z_prime, bias: Bias.empty(), scores: Map() }
  plate_bias = find_bias(source, scale, measurements)
  scores = score_all(measurements, scale, plate_bias)
  Analysis { verdict, z_prime, bias: plate_bias, scores }
}

pub fn controls_in(measurements: [Measurement]) -> Controls {
  Controls {
    no_effect: measurements.filter(each => each.role is :no_effect).map(each => each.value),
    full_effect: measurements.filter(each => each.role is :full_effect).map(each => each.value),
  }
}

// Medians are used so that a few biased rows don't move the scale. A median is within a standard
// deviation of the mean, so controls that pass the test always give one.
fn scale_of(controls: Controls) -> Scale? {
  if controls.no_effect.is_empty() or controls.full_effect.is_empty() { return none }
  no_effect = stats.median(controls.no_effect)
  full_effect = stats.median(controls.full_effect)
  if no_effect == full_effect { none } else { Scale { no_effect, full_effect } }
}

fn Scale.percent_effect(self, reading: F64) -> F64 {
  100.0 * (reading - @no_effect) / (@full_effect - @no_effect)
}

fn find_bias(source: BiasSource, scale: Scale, measurements: [Measurement]) -> Bias {
  claim identical(result, bias_from(source, scale, measurements))
  claim if source is :own {
    result.measured_no_line() == not measures_a_line(measurements)
  }

  match source {
    :own => {
      // Controls tend to fill whole columns, so the polish would take their effect for bias.
      samples = measurements.filter(each => each.role is :sample).map(each => scale.sample(each))
      found = bias.estimate(samples)
      proof lists_the_measured_lines(found, measurements)
      found
    }
    :left_in => Bias.empty()
    :reference(reference) => reference.bias
  }
}

// A bias that lists just the lines with three samples or more lists one exactly when there is one.
proof fn lists_the_measured_lines(found: Bias, measurements: [Measurement]) {
  spec samples = measurements.filter(each => each.role is :sample)

  require every row: Int {
    found.rows.has(row) == (samples.count(each => each.position.row == row) >= 3)
  }

  require every column: Int {
    found.columns.has(column) == (samples.count(each => each.position.column == column) >= 3)
  }

  claim if measures_a_line(measurements) { not found.measured_no_line() }
  claim if not measures_a_line(measurements) { found.measured_no_line() }

  prove every row, _ in found.rows {
    any well in samples { well.position.row == row }
  }

  prove every column, _ in found.columns {
    any well in samples { well.position.column == column }
  }

  prove if not measures_a_line(measurements) {
    every row: Int { not found.rows.has(row) }
  }

  prove if not measures_a_line(measurements) {
    every column: Int { not found.columns.has(column) }
  }
}

fn score_all(measurements: [Measurement], scale: Scale, plate_bias: Bias) -> Map<Position, Score> {
  claim if measurements.all_distinct(each => each.position) {
    every each in measurements {
      result.get(each.position) is some(found) and is_score_of(found, each, scale, plate_bias)
    }
  }

  Map.of(measurements, each => (each.position, score(each, scale, plate_bias)))
}

fn score(measurement: Measurement, scale: Scale, plate_bias: Bias) -> Score {
  claim is_score_of(result, measurement, scale, plate_bias)

  uncorrected = scale.percent_effect(measurement.value)
  (percent, correction) = if measurement.role is :sample {
    plate_bias.remove_from(scale.sample(measurement))
  } else {
    (uncorrected, Correction.uncorrected)
  }

  Score {
    percent: percent.round_to(score_places),
    uncorrected_percent: uncorrected.round_to(score_places),
    correction,
  }
}

fn Scale.sample(self, measurement: Measurement) -> Sample {
  Sample { position: measurement.position, score: @percent_effect(measurement.value) }
}
