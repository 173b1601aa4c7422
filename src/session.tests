import ./protocol

// Carries out some lines, and returns the reports.
fn run(lines: Str) -> List<Report> {
  var session = Session(), reports = List<Report>()
  for line in lines.lines() {
    if session.apply(protocol.parse(line)) is :report(finished) { reports.push(finished) }
  }

  reports
}

const agreed = "LAYOUT NSF NSF\n"

test "commands come in order" {
  expect run("PLATE p") fails :no_layout
  expect run(agreed + each("READ A1 1", "EXCLUDE A1", "END", "PLATE p\nEND\nEND")) fails :no_plate
  expect run(agreed + "PLATE p\n" + each("PLATE q", "LAYOUT NF NF")) fails :plate_open
}

test "a well is read once" {
  expect run(
    "{agreed}PLATE p\nREAD A1 1 {each("2", "NA")}\nREAD A2 {each("2", "3", "NA")}"
  ) fails :already_read
}

test "readings stay on the plate, and don't run on into the next row" {
  line = each("READ C1 1", "READ A4 1", "READ A2 1 2 3", "EXCLUDE A1 A4", "READ a1 1")
  expect run("{agreed}PLATE p\n{line}") fails :no_such_well
  expect run("LAYOUT {"NF".repeat(48)}\nPLATE p\nREAD A96 1 2") fails :no_such_well
}

test "a plate keeps nothing of the one before" {
  reports = run("{agreed}PLATE p\nREAD A1 1 2 3\nEXCLUDE B2\nEND\nPLATE q\nEND")
  expect reports[1].wells.all(well => well.status is :missing)
}

test "a new layout applies to the plates after it" {
  reports = run("{agreed}PLATE p\nEND\nLAYOUT NF NF\nPLATE q\nEND")
  expect reports.map(finished => finished.wells.size) == [6, 4]
}
