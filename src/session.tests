import ./protocol

// Carries out some lines, and returns the reports.
fn run(lines: Str) -> List<Report> {
  var session = Session(), reports = List<Report>()
  for line in lines.lines() {
    if session.apply(protocol.parse(line)) is :report(finished) { reports.push(finished) }
  }

  reports
}

const criteria = "CRITERIA full_effect=higher min_controls=2 min_z_prime=0.5 min_score=50\n"
const agreed: Text = "LAYOUT NSF NSF\n{criteria}"

test "commands come in order" {
  expect run("{criteria}PLATE p") fails :no_layout
  expect run("LAYOUT NF NF\nPLATE p") fails :no_criteria
  expect run(agreed + each("READ A1 1", "EXCLUDE A1", "END", "PLATE p\nEND\nEND")) fails :no_plate
  expect run(
    agreed + "PLATE p\n" + each("PLATE q", "LAYOUT NF NF", criteria, "BIAS none", "REFERENCE r")
  ) fails :plate_open
}

test "a well is read once" {
  expect run(
    "{agreed}PLATE p\nREAD A1 1 {each("2", "NA")}\nREAD A2 {each("2", "3", "NA")}"
  ) fails :already_read
}

test "readings stay on the plate, and don't run on into the next row" {
  line = each("READ C1 1", "READ A4 1", "READ A2 1 2 3", "EXCLUDE A1 A4", "READ a1 1")
  expect run("{agreed}PLATE p\n{line}") fails :no_such_well
  expect run("{criteria}LAYOUT {"NF".repeat(48)}\nPLATE p\nREAD A96 1 2") fails :no_such_well
}

test "a plate keeps nothing of the one before" {
  reports = run("{agreed}PLATE p\nREAD A1 1 2 3\nEXCLUDE B2\nEND\nPLATE q\nEND")
  expect reports[1].wells.all(well => well.status is :missing)
}

test "a new layout applies to the plates after it" {
  reports = run("{agreed}PLATE p\nEND\nLAYOUT NF NF\nPLATE q\nEND")
  expect reports.map(finished => finished.wells.size) == [6, 4]
}

test "new criteria apply to the plates after them" {
  readings = "PLATE p\nREAD A1 0 0 99\nREAD B1 1 0 100\nEND\n"
  reports = run("{agreed}{readings}{criteria.replace("0.5", "0.99")}{readings}")
  expect reports.map(finished => finished.verdict) == [:accepted, :poor_separation]
}

test "a line reaches every well that it names, and no other" {
  lines = "PLATE p\nEXCLUDE A2 B3 A2 B1\nREAD B2 5 6\n\nREAD A1 1 NA 3\nEND"
  wells = run(agreed + lines)[0].wells
  expect wells.map(well => well.reading.map(value => "{value}") else "NA").join(" ")
    == "1 NA 3 NA 5 6"
  expect wells.filter(well => well.status is :excluded).map(well => well.position.name()).join(" ")
    == "A2 B1 B3"
}

test "a reference needs what a plate does, and holds the session as one does" {
  expect run("{criteria}REFERENCE r") fails :no_layout
  expect run("LAYOUT NF NF\nREFERENCE r") fails :no_criteria

  line = each("PLATE p", "REFERENCE s", "BIAS own", "LAYOUT NF NF", criteria)
  expect run("BIAS reference\n{agreed}REFERENCE r\n{line}") fails :plate_open
}

test "a missing reference is the last reason to refuse a plate" {
  expect run("BIAS reference\nPLATE p") fails :no_layout
  expect run("BIAS reference\nLAYOUT NF NF\nPLATE p") fails :no_criteria
  expect run("BIAS reference\n{agreed}PLATE p") fails :no_reference
}

const good_controls = "READ A1 0 NA 100\nREAD B1 0 NA 100\nEND\n"

test "an ordinary plate never becomes the reference" {
  expect run("{agreed}PLATE p\n{good_controls}BIAS reference\nPLATE q") fails :no_reference
}
