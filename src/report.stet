// What the client is told about a complete plate.
import ./layout { Role }
import ./plate { Measurement, Plate, Reading, Well }
import ./position { Position }
import ./quality { Controls, Verdict }

pub type Status = measured | control | missing | excluded

pub data WellResult { position: Position, role: Role, reading: Reading?, status: Status }
pub data Report { name: Text, verdict: Verdict, z_prime: F64?, wells: List<WellResult> }

pub fn assess(plate: Plate) -> Report {
  controls = controls_in(plate.measurements())
  Report {
    name: plate.name,
    verdict: quality.judge(controls, plate.criteria),
    z_prime: controls.z_prime(),
    wells: plate.wells.map(well => well_result(well)),
  }
}

fn controls_in(measurements: [Measurement]) -> Controls {
  Controls {
    no_effect: measurements.filter(each => each.role is :no_effect).map(each => each.value),
    full_effect: measurements.filter(each => each.role is :full_effect).map(each => each.value),
  }
}

fn well_result(well: Well) -> WellResult {
  WellResult {
    position: well.position,
    role: well.role,
    reading: well.reading(),
    status: status(well),
  }
}

fn status(well: Well) -> Status {
  if well.is_left_out() { return :excluded }
  if well.reading() is none { return :missing }
  if well.role is :sample { :measured } else { :control }
}
