// What the client is told about a complete plate.
import ./bias { Bias, BiasSource }
import ./layout { Role }
import ./plate { Measurement, Plate, Reading, Well }
import ./position { Position }
import ./quality { Criteria, Verdict }
import ./scoring { Analysis, Score }

// A usable sample has one of the first three if its plate is accepted, and is otherwise unreliable.
pub type Status = promising | doubtful | inactive | unreliable | control | missing | excluded

pub data WellResult {
  position: Position,
  role: Role,
  reading: Reading?,
  score: Score?,
  status: Status,
}

pub data Report {
  name: Text,
  verdict: Verdict,
  z_prime: F64?,
  bias_source: BiasSource,
  bias: Bias,  // what the samples lost
  wells: List<WellResult>,
}

pub spec fn passes_test(plate: Plate) -> Bool {
  quality.passes(scoring.controls_in(plate.measurements()), plate.criteria)
}

// Only one of these holds for any well, except that its scores decide among the first three.
spec fn may_have_status(well: Well, status: Status, plate_passes: Bool) -> Bool {
  match status {
    :promising | :doubtful | :inactive => is_usable(well) and well.role is :sample and plate_passes
    :unreliable => is_usable(well) and well.role is :sample and not plate_passes
    :control => is_usable(well) and well.role is :no_effect | :full_effect
    :missing =>
      well.entry is :unsent | :no_reading and not well.is_excluded and well.role is not :unused
    :excluded => well.is_excluded or well.role is :unused
  }
}

pub fn assess(plate: Plate) -> Report {
  // **A plate whose controls fail the agreed test never yields a promising result.**
  claim (result.verdict is :accepted) == passes_test(plate)
  claim if not passes_test(plate) {
    every well in result.wells { well.status is not :promising | :doubtful }
  }

  // The report gives the reason and the Z′ of this plate's own controls.
  spec controls = scoring.controls_in(plate.measurements())
  claim result.verdict == quality.judge(controls, plate.criteria)
  claim identical(result.z_prime, quality.defined_z_prime(controls))

  // **Every well is reported exactly once, under its original position,** with its own reading.
  claim result.wells.size == plate.layout.rows * plate.layout.columns
  claim every index, well in result.wells {
    well.position.row * plate.layout.columns + well.position.column == index
      and well.position.column < plate.layout.columns
      and well.role == plate.layout.roles[index]
      and identical(well.reading, plate.wells[index].reading())
  }

  // **No well is promising unless its own reading reaches the minimum,** whatever bias is found.
  claim every index, well in result.wells {
    if well.status is :promising {
      plate.wells[index].entry is :reads(value)
        and scoring.reaches_uncorrected(value, controls, plate.criteria.min_score)
    }
  }

  // And a well whose own reading reaches it is never doubtful.
  claim every index, well in result.wells {
    if well.status is :doubtful {
      plate.wells[index].entry is :reads(value)
        and not scoring.reaches_uncorrected(value, controls, plate.criteria.min_score)
    }
  }

  // **On a plate that passes, just the usable samples whose scores reach the minimum are promising
  // or doubtful.**
  claim if passes_test(plate) {
    every index, well in result.wells {
      (well.status is :promising | :doubtful)
        == (well.role is :sample
          and not plate.wells[index].is_excluded
          and plate.wells[index].entry is :reads(_)
          and well.score is some(score)
          and score.percent >= plate.criteria.min_score)
    }
  }

  // Every other status means what README.md says, too.
  claim every index, well in result.wells {
    may_have_status(plate.wells[index], well.status, passes_test(plate))
  }

  // A missing or excluded well has no score.
  claim every index, well in result.wells {
    if not is_usable(plate.wells[index]) { well.score is none }
  }

  // **A usable well's score is made from its own reading,** if the controls give a scale.
  claim every index, well in result.wells {
    if is_usable(plate.wells[index]) and well.reading is some(value) {
      scoring.is_scored(
        Measurement { position: well.position, role: well.role, value },
        well.score,
        plate.measurements(),
        plate.bias_source,
      )
    }
  }

  // Under BIAS none, each score is the uncorrected one, so no well is doubtful.
  claim if plate.bias_source is :left_in {
    every well in result.wells {
      well.status is not :doubtful
        and if well.score is some(score) {
          identical(score.percent, score.uncorrected_percent) and score.correction is :uncorrected
        }
    }
  }

  claim scoring.is_bias_of(result.bias, plate.measurements(), plate.bias_source)

  // The polish of a plate that passes measures a line exactly when one has enough samples, even if
  // it finds that line level.
  claim if plate.bias_source is :own and passes_test(plate) {
    result.bias.measured_no_line() == not scoring.measures_a_line(plate.measurements())
  }

  claim result.name == plate.name and identical(result.bias_source, plate.bias_source)

  analysis = scoring.analyze(plate.measurements(), plate.criteria, plate.bias_source)
  Report {
    name: plate.name,
    verdict: analysis.verdict,
    z_prime: analysis.z_prime,
    bias_source: plate.bias_source,
    bias: analysis.bias,
    wells: plate.wells.map(well => well_result(well, analysis, plate.criteria)),
  }
}

fn well_result(well: Well, analysis: Analysis, criteria: Criteria) -> WellResult {
  WellResult {
    position: well.position,
    role: well.role,
    reading: well.reading(),
    score: analysis.scores.get(well.position),
    status: status(well, analysis, criteria),
  }
}

fn status(well: Well, analysis: Analysis, criteria: Criteria) -> Status {
  if well.is_left_out() { return :excluded }
  if well.reading() is none { return :missing }
  if well.role is not :sample { return :control }
  if analysis.verdict is not :accepted { return :unreliable }

  score = analysis.scores.get(well.position) else panic("an accepted plate has a scale")
  reaches_minimum = score.percent >= criteria.min_score
  if not reaches_minimum { return :inactive }

  // The readings can't tell a biased line from a line of active compounds, so the correction alone
  // isn't enough to make a well promising.
  if score.uncorrected_percent >= criteria.min_score { :promising } else { :doubtful }
}

// The readings of the usable wells that have a role, described without the code's own helpers.
spec fn usable_readings(wells: [Well], role: Role) -> [F64] {
  wells.filter_map(well => {
    if is_usable(well) and well.role == role and well.entry is :reads(value) {
      F64(value)
    } else {
      none
    }
  })
}

// The scale and the polish are given each usable well once, with its own position, role and
// reading.
pub proof fn scores_the_usable_wells(plate: Plate) {
  claim identical(
    plate.measurements(),
    plate.wells.filter_map(well => {
      if is_usable(well) and well.entry is :reads(value) {
        Measurement { position: well.position, role: well.role, value }
      } else {
        none
      }
    }),
  )
}

// The test is given every usable control, as its own kind, and nothing else.
pub proof fn tests_the_usable_controls(plate: Plate) {
  spec controls = scoring.controls_in(plate.measurements())

  claim identical(controls.no_effect, usable_readings(plate.wells, :no_effect))
  claim identical(controls.full_effect, usable_readings(plate.wells, :full_effect))

  measures_role(plate.wells, :no_effect)
  measures_role(plate.wells, :full_effect)
}

proof fn measures_role(wells: [Well], role: Role) {
  claim identical(
    wells
      .filter_map(well => well.measurement())
      .filter(each => each.role == role)
      .map(each => each.value),
    usable_readings(wells, role),
  )

  if wells.size > 0 { measures_role(wells[..wells.size - 1], role) }
}

spec fn is_usable(well: Well) -> Bool {
  well.entry is :reads(_) and not well.is_excluded and well.role is not :unused
}

// **Missing or excluded wells never influence another well's score.** Two plates that have the same
// usable wells get the same results, whatever their other wells read, whatever those are for, and
// however many of them there are. As references, they'd pass on the same bias.
pub proof fn only_usable_wells_count(a: Plate, b: Plate) {
  require identical(a.criteria, b.criteria), identical(a.bias_source, b.bias_source)
  require identical(
    a.wells.filter(well => is_usable(well)),
    b.wells.filter(well => is_usable(well)),
  )

  claim if assess(a) returns first and assess(b) returns second {
    first.verdict == second.verdict
      and identical(first.z_prime, second.z_prime)
      and identical(first.bias, second.bias)
      and every i in 0..a.wells.size {
        every j in 0..b.wells.size {
          if identical(a.wells[i], b.wells[j]) { identical(first.wells[i], second.wells[j]) }
        }
      }
  }

  // The statistics see only the measurements, and those come from the usable wells alone.
  measures_usable_wells(a.wells)
  measures_usable_wells(b.wells)  // The same goes for the other plate.
  prove identical(a.measurements(), b.measurements())
}

proof fn measures_usable_wells(wells: [Well]) {
  claim identical(
    wells.filter_map(well => well.measurement()),
    wells.filter(well => is_usable(well)).filter_map(well => well.measurement()),
  )

  if wells.size > 0 { measures_usable_wells(wells[..wells.size - 1]) }
}

// **Unless a plate is polished, what one sample reads never changes another well's result.** Any
// number of samples may read differently on these two plates, or be missing or excluded on one.
pub proof fn samples_stand_alone(a: Plate, b: Plate) {
  require a.has_same_name_and_terms(b), a.bias_source is not :own
  require differ_only_in_samples(a.wells, b.wells)

  claim if assess(a) returns first and assess(b) returns second {
    every at, well in a.wells {
      if identical(well, b.wells[at]) { identical(first.wells[at], second.wells[at]) }
    }
  }

  // The verdict and the scale come from the controls, which are the same on both.
  tests_the_usable_controls(a)
  tests_the_usable_controls(b)
  have_same_controls(a.wells, b.wells, :no_effect)
  have_same_controls(a.wells, b.wells, :full_effect)
}

spec fn differ_only_in_samples(a: [Well], b: [Well]) -> Bool {
  a.size == b.size and every at, well in a {
    identical(well, b[at]) or (well.role is :sample and b[at].role is :sample)
  }
}

proof fn have_same_controls(a: [Well], b: [Well], role: Role) {
  require differ_only_in_samples(a, b), role is not :sample

  claim identical(usable_readings(a, role), usable_readings(b, role))

  if a.size > 0 { have_same_controls(a[..a.size - 1], b[..b.size - 1], role) }
}

// **An amended report is just what END would have given.** `Session.apply` claims this much of
// EXCLUDE before END, and of AMEND after it, and it's enough to settle the whole report.
pub proof fn exclusions_settle_the_report(
  sent: Plate,
  positions: [Position],
  excluded: Plate,
  amended: Plate,
) {
  require excluded.has_same_name_and_terms(sent), excluded.is_after_excluding(sent, positions)
  require amended.has_same_name_and_terms(sent), amended.is_after_excluding(sent, positions)

  claim identical(excluded, amended)
  claim if assess(excluded) returns first and assess(amended) returns second {
    identical(first, second)
  }
}
