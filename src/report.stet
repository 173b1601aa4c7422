// What the client is told about a complete plate.
import ./layout { Role }
import ./plate { Plate, Reading, Well }
import ./position { Position }

pub type Status = measured | control | missing | excluded

pub data WellResult { position: Position, role: Role, reading: Reading?, status: Status }
pub data Report { name: Text, wells: List<WellResult> }

pub fn assess(plate: Plate) -> Report {
  Report { name: plate.name, wells: plate.wells.map(well => well_result(well)) }
}

fn well_result(well: Well) -> WellResult {
  WellResult {
    position: well.position,
    role: well.role,
    reading: well.reading(),
    status: status(well),
  }
}

fn status(well: Well) -> Status {
  if well.is_excluded or well.role is :unused { return :excluded }
  if well.reading() is none { return :missing }
  if well.role is :sample { :measured } else { :control }
}
