// What the client is told about a complete plate.
import ./bias { Bias, BiasSource }
import ./layout { Role }
import ./plate { Measurement, Plate, Reading, Well }
import ./position { Position }
import ./quality { Criteria, Verdict }
import ./scoring { Analysis, Score }

part report_proofs

// A usable sample has one of the first three if its plate is accepted, and is otherwise unreliable.
pub type Status = promising | doubtful | inactive | unreliable | control | missing | excluded

pub data WellResult {
  position: Position,
  role: Role,
  reading: Reading?,
  score: Score?,
  status: Status,
}

pub data Report {
  name: Text,
  verdict: Verdict,
  z_prime: F64?,
  bias_source: BiasSource,
  bias: Bias,  // what the samples lost
  wells: List<WellResult>,
}

// Only a usable well takes part in the test, the scale or the polish.
spec fn is_usable(well: Well) -> Bool {
  well.entry is :reads(_) and not well.is_excluded and well.role is not :unused
}

pub spec fn passes_test(plate: Plate) -> Bool {
  quality.passes(scoring.controls_in(plate.measurements()), plate.criteria)
}

// Only one of these holds for any well, except that its scores decide among the first three.
spec fn may_have_status(well: Well, status: Status, plate_passes: Bool) -> Bool {
  match status {
    :promising | :doubtful | :inactive => is_usable(well) and well.role is :sample and plate_passes
    :unreliable => is_usable(well) and well.role is :sample and not plate_passes
    :control => is_usable(well) and well.role is :no_effect | :full_effect
    :missing =>
      well.entry is :unsent | :no_reading and not well.is_excluded and well.role is not :unused
    :excluded => well.is_excluded or well.role is :unused
  }
}

pub fn assess(plate: Plate) -> Report {
  // **A plate whose controls fail the agreed test never yields a promising result.**
  claim (result.verdict is :accepted) == passes_test(plate)
  claim if not passes_test(plate) {
    every well in result.wells { well.status is not :promising | :doubtful }
  }

  // The report gives the reason and the Z′ of this plate's own controls.
  spec controls = scoring.controls_in(plate.measurements())
  claim result.verdict == quality.judge(controls, plate.criteria)
  claim identical(result.z_prime, quality.defined_z_prime(controls))

  // **Every well is reported exactly once, under its original position,** with its own reading.
  claim result.wells.size == plate.layout.rows * plate.layout.columns
  claim every index, well in result.wells {
    well.position.row * plate.layout.columns + well.position.column == index
      and well.position.column < plate.layout.columns
      and well.role == plate.layout.roles[index]
      and identical(well.reading, plate.wells[index].reading())
  }

  // **No well is promising unless its own reading reaches the minimum,** whatever bias is found.
  claim every index, well in result.wells {
    if well.status is :promising {
      plate.wells[index].entry is :reads(value)
        and scoring.reaches_uncorrected(value, controls, plate.criteria.min_score)
    }
  }

  // And a well whose own reading reaches it is never doubtful.
  claim every index, well in result.wells {
    if well.status is :doubtful {
      plate.wells[index].entry is :reads(value)
        and not scoring.reaches_uncorrected(value, controls, plate.criteria.min_score)
    }
  }

  // **On a plate that passes, just the usable samples whose scores reach the minimum are promising
  // or doubtful.**
  claim if passes_test(plate) {
    every index, well in result.wells {
      (well.status is :promising | :doubtful)
        == (well.role is :sample
          and not plate.wells[index].is_excluded
          and plate.wells[index].entry is :reads(_)
          and well.score is some(score)
          and score.percent >= plate.criteria.min_score)
    }
  }

  // Every other status means what README.md says, too.
  claim every index, well in result.wells {
    may_have_status(plate.wells[index], well.status, passes_test(plate))
  }

  // A missing or excluded well has no score.
  claim every index, well in result.wells {
    if not is_usable(plate.wells[index]) { well.score is none }
  }

  // **A usable well's score is made from its own reading,** if the controls give a scale.
  claim every index, well in result.wells {
    if is_usable(plate.wells[index]) and well.reading is some(value) {
      scoring.is_scored(
        Measurement { position: well.position, role: well.role, value },
        well.score,
        plate.measurements(),
        plate.bias_source,
      )
    }
  }

  // Under BIAS none, each score is the uncorrected one, so no well is doubtful.
  claim if plate.bias_source is :left_in {
    every well in result.wells {
      well.status is not :doubtful
        and if well.score is some(score) {
          identical(score.percent, score.uncorrected_percent) and score.correction is :uncorrected
        }
    }
  }

  claim scoring.is_bias_of(result.bias, plate.measurements(), plate.bias_source)

  // The polish of a plate that passes measures a line exactly when one has enough samples, even if
  // it finds that line level.
  claim if plate.bias_source is :own and passes_test(plate) {
    result.bias.measured_no_line() == not scoring.measures_a_line(plate.measurements())
  }

  claim result.name == plate.name and identical(result.bias_source, plate.bias_source)

  analysis = scoring.analyze(plate.measurements(), plate.criteria, plate.bias_source)
  Report {
    name: plate.name,
    verdict: analysis.verdict,
    z_prime: analysis.z_prime,
    bias_source: plate.bias_source,
    bias: analysis.bias,
    wells: plate.wells.map(well => well_result(well, analysis, plate.criteria)),
  }
}

fn well_result(well: Well, analysis: Analysis, criteria: Criteria) -> WellResult {
  WellResult {
    position: well.position,
    role: well.role,
    reading: well.reading(),
    score: analysis.scores.get(well.position),
    status: status(well, analysis, criteria),
  }
}

fn status(well: Well, analysis: Analysis, criteria: Criteria) -> Status {
  if well.is_left_out() { return :excluded }
  if well.reading() is none { return :missing }
  if well.role is not :sample { return :control }
  if analysis.verdict is not :accepted { return :unreliable }

  score = analysis.scores.get(well.position) else panic("an accepted plate has a scale")
  reaches_minimum = score.percent >= criteria.min_score
  if not reaches_minimum { return :inactive }

  // The readings can't tell a biased line from a line of active compounds, so the correction alone
  // isn't enough to make a well promising.
  if score.uncorrected_percent >= criteria.min_score { :promising } else { :doubtful }
}
