// Proofs about whole plates: which wells a report is made from, and how two plates' reports
// compare.
part of report

// The readings of the usable wells that have a role, described without the code's own helpers.
spec fn usable_readings(wells: [Well], role: Role) -> [F64] {
  wells.filter_map(well => {
    if is_usable(well) and well.role == role and well.entry is :reads(value) {
      F64(value)
    } else {
      none
    }
  })
}

// The scale and the polish are given each usable well once, with its own position, role and
// reading.
pub proof fn scores_the_usable_wells(plate: Plate) {
  claim identical(
    plate.measurements(),
    plate.wells.filter_map(well => {
      if is_usable(well) and well.entry is :reads(value) {
        Measurement { position: well.position, role: well.role, value }
      } else {
        none
      }
    }),
  )
}

// The test is given every usable control, as its own kind, and nothing else.
pub proof fn tests_the_usable_controls(plate: Plate) {
  spec controls = scoring.controls_in(plate.measurements())

  claim identical(controls.no_effect, usable_readings(plate.wells, :no_effect))
  claim identical(controls.full_effect, usable_readings(plate.wells, :full_effect))

  measures_role(plate.wells, :no_effect)
  measures_role(plate.wells, :full_effect)
}

proof fn measures_role(wells: [Well], role: Role) {
  claim identical(
    wells
      .filter_map(well => well.measurement())
      .filter(each => each.role == role)
      .map(each => each.value),
    usable_readings(wells, role),
  )

  if wells.size > 0 { measures_role(wells[..wells.size - 1], role) }
}

// **Missing or excluded wells never influence another well's score.** Two plates that have the same
// usable wells get the same results, whatever their other wells read, whatever those are for, and
// however many of them there are. As references, they'd pass on the same bias.
pub proof fn only_usable_wells_count(a: Plate, b: Plate) {
  require identical(a.criteria, b.criteria), identical(a.bias_source, b.bias_source)
  require identical(
    a.wells.filter(well => is_usable(well)),
    b.wells.filter(well => is_usable(well)),
  )

  claim if assess(a) returns first and assess(b) returns second {
    first.verdict == second.verdict
      and identical(first.z_prime, second.z_prime)
      and identical(first.bias, second.bias)
      and every i in 0..a.wells.size {
        every j in 0..b.wells.size {
          if identical(a.wells[i], b.wells[j]) { identical(first.wells[i], second.wells[j]) }
        }
      }
  }

  // The statistics see only the measurements, and those come from the usable wells alone.
  measures_usable_wells(a.wells)
  measures_usable_wells(b.wells)  // The same goes for the other plate.
  prove identical(a.measurements(), b.measurements())
}

proof fn measures_usable_wells(wells: [Well]) {
  claim identical(
    wells.filter_map(well => well.measurement()),
    wells.filter(well => is_usable(well)).filter_map(well => well.measurement()),
  )

  if wells.size > 0 { measures_usable_wells(wells[..wells.size - 1]) }
}

// **Unless a plate is polished, what one sample reads never changes another well's result.** Any
// number of samples may read differently on these two plates, or be missing or excluded on one.
pub proof fn samples_stand_alone(a: Plate, b: Plate) {
  require a.has_same_name_and_terms(b), a.bias_source is not :own
  require differ_only_in_samples(a.wells, b.wells)

  claim if assess(a) returns first and assess(b) returns second {
    every at, well in a.wells {
      if identical(well, b.wells[at]) { identical(first.wells[at], second.wells[at]) }
    }
  }

  // The verdict and the scale come from the controls, which are the same on both.
  tests_the_usable_controls(a)
  tests_the_usable_controls(b)
  have_same_controls(a.wells, b.wells, :no_effect)
  have_same_controls(a.wells, b.wells, :full_effect)
}

spec fn differ_only_in_samples(a: [Well], b: [Well]) -> Bool {
  a.size == b.size and every at, well in a {
    identical(well, b[at]) or (well.role is :sample and b[at].role is :sample)
  }
}

proof fn have_same_controls(a: [Well], b: [Well], role: Role) {
  require differ_only_in_samples(a, b), role is not :sample

  claim identical(usable_readings(a, role), usable_readings(b, role))

  if a.size > 0 { have_same_controls(a[..a.size - 1], b[..b.size - 1], role) }
}

// **An amended report is just what END would have given.** `Session.apply` claims this much of
// EXCLUDE before END, and of AMEND after it, and it's enough to settle the whole report.
pub proof fn exclusions_settle_the_report(
  sent: Plate,
  positions: [Position],
  excluded: Plate,
  amended: Plate,
) {
  require excluded.has_same_name_and_terms(sent), excluded.is_after_excluding(sent, positions)
  require amended.has_same_name_and_terms(sent), amended.is_after_excluding(sent, positions)

  claim identical(excluded, amended)
  claim if assess(excluded) returns first and assess(amended) returns second {
    identical(first, second)
  }
}
