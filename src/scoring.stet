// Works out a plate's verdict and scores from its usable wells alone.
import ./bias { Bias, Correction, Sample }
import ./plate { Measurement }
import ./position { Position }
import ./quality { Controls, Criteria, Verdict }
import ./stats

// Scores are rounded before they're compared with the minimum, so a client that compares the
// reported ones finds the same promising wells.
pub const score_places = 2

pub data Score { percent: F64, correction: Correction }
pub data Analysis { verdict: Verdict, z_prime: F64?, scores: Map<Position, Score> }

// The readings that score 0 and 100.
data Scale { no_effect: F64, full_effect: F64 }

pub fn analyze(measurements: [Measurement], criteria: Criteria) -> Analysis {
  controls = controls_in(measurements)
  Analysis {
    verdict: quality.judge(controls, criteria),
    z_prime: controls.z_prime(),
    scores: if scale_of(controls) is some(scale) { score_all(measurements, scale) } else { Map() },
  }
}

pub fn controls_in(measurements: [Measurement]) -> Controls {
  Controls {
    no_effect: measurements.filter(each => each.role is :no_effect).map(each => each.value),
    full_effect: measurements.filter(each => each.role is :full_effect).map(each => each.value),
  }
}

// Medians are used so that a few biased rows don't move the scale. A median is within a standard
// deviation of the mean, so controls that pass the test always give one.
fn scale_of(controls: Controls) -> Scale? {
  if controls.no_effect.is_empty() or controls.full_effect.is_empty() { return none }
  no_effect = stats.median(controls.no_effect)
  full_effect = stats.median(controls.full_effect)
  if no_effect == full_effect { none } else { Scale { no_effect, full_effect } }
}

fn Scale.percent_effect(self, reading: F64) -> F64 {
  100.0 * (reading - @no_effect) / (@full_effect - @no_effect)
}

fn score_all(measurements: [Measurement], scale: Scale) -> Map<Position, Score> {
  // Controls tend to fill whole columns, so the polish would take their effect for bias.
  samples = measurements.filter(each => each.role is :sample).map(each => scale.sample(each))
  plate_bias = bias.estimate(samples)
  Map.of(measurements, each => (each.position, score(each, scale, plate_bias)))
}

fn score(measurement: Measurement, scale: Scale, plate_bias: Bias) -> Score {
  (percent, correction) = if measurement.role is :sample {
    plate_bias.remove_from(scale.sample(measurement))
  } else {
    (scale.percent_effect(measurement.value), Correction.uncorrected)
  }

  Score { percent: percent.round_to(score_places), correction }
}

fn Scale.sample(self, measurement: Measurement) -> Sample {
  Sample { position: measurement.position, score: @percent_effect(measurement.value) }
}
