import ./commands { criteria, plate, reference }
import ./protocol

// Carries out some lines, and returns the reports.
fn run(lines: Str) -> List<Report> {
  var session = Session(), reports = List<Report>()
  for line in lines.lines() {
    if session.apply(protocol.parse(line)) is :report(finished, _) { reports.push(finished) }
  }

  reports
}

const agreed: Text = "LAYOUT NSF NSF\n{criteria()}"

test "commands come in order" {
  expect run("{criteria()}PLATE p") fails :no_layout
  expect run("LAYOUT NF NF\nPLATE p") fails :no_criteria
  expect run(agreed + each("READ A1 1", "EXCLUDE A1", "END", "PLATE p\nEND\nEND")) fails :no_plate
  expect run(
    agreed + "PLATE p\n" + each("PLATE q", "LAYOUT NF NF", criteria(), "BIAS none", "REFERENCE r")
  ) fails :plate_open
}

test "a well is read once" {
  expect run(
    "{agreed}PLATE p\nREAD A1 1 {each("2", "NA")}\nREAD A2 {each("2", "3", "NA")}"
  ) fails :already_read
}

test "readings stay on the plate, and don't run on into the next row" {
  line = each("READ C1 1", "READ A4 1", "READ A2 1 2 3", "EXCLUDE A1 A4", "READ a1 1")
  expect run("{agreed}PLATE p\n{line}") fails :no_such_well
  expect run("{criteria()}LAYOUT {"NF".repeat(48)}\nPLATE p\nREAD A96 1 2") fails :no_such_well
}

test "a plate keeps nothing of the one before" {
  reports = run("{agreed}PLATE p\nREAD A1 1 2 3\nEXCLUDE B2\nEND\nPLATE q\nEND")
  expect reports[1].wells.all(well => well.status is :missing)
}

test "a new layout applies to the plates after it" {
  reports = run("{agreed}PLATE p\nEND\nLAYOUT NF NF\nPLATE q\nEND")
  expect reports.map(finished => finished.wells.size) == [6, 4]
}

test "new criteria apply to the plates after them" {
  sent = plate("0 0 99\n1 0 100")
  reports = run(agreed + sent + criteria(min_z_prime: "0.99") + sent)
  expect reports.map(finished => finished.verdict) == [:accepted, :poor_separation]
}

test "a line reaches every well that it names, and no other" {
  lines = "PLATE p\nEXCLUDE A2 B3 A2 B1\nREAD B2 5 6\n\nREAD A1 1 NA 3\nEND"
  wells = run(agreed + lines)[0].wells
  expect wells.map(well => well.reading.map(value => "{value}") else "NA").join(" ")
    == "1 NA 3 NA 5 6"
  expect wells.filter(well => well.status is :excluded).map(well => well.position.name()).join(" ")
    == "A2 B1 B3"
}

test "a reference needs what a plate does, and holds the session as one does" {
  expect run("{criteria()}REFERENCE r") fails :no_layout
  expect run("LAYOUT NF NF\nREFERENCE r") fails :no_criteria

  line = each("PLATE p", "REFERENCE s", "BIAS own", "LAYOUT NF NF", criteria())
  expect run("BIAS reference\n{agreed}REFERENCE r\n{line}") fails :plate_open
}

test "a missing reference is the last reason to refuse a plate" {
  expect run("BIAS reference\nPLATE p") fails :no_layout
  expect run("BIAS reference\nLAYOUT NF NF\nPLATE p") fails :no_criteria
  expect run("BIAS reference\n{agreed}PLATE p") fails :no_reference
}

// The smallest layout and readings that make a reference.
const one_column = "LAYOUT NSF NSF NSF\n"
const level_column: Text = "0 0 100\n".repeat(3)

test "an ordinary plate never becomes the reference" {
  lines = "{one_column}{criteria()}{plate(level_column)}BIAS reference\nPLATE q"
  expect run(lines) fails :no_reference
}

test "a minimum Z′ of -0 is the same test as one of 0" {
  first = "{one_column}{criteria(min_z_prime: "0")}BIAS reference\n{reference(level_column)}"
  reports = run(first + criteria(min_z_prime: "-0") + "PLATE p\nEND")
  expect reports[1].bias_source is :reference(_)
}

test "a reference needs three usable samples in one line, and not just three on the plate" {
  scattered = """
    0  0  0 NA 100
    0  0  0 NA 100
    0 NA NA  0 100
    """
  lines = "LAYOUT NSSSF NSSSF NSSSF\n{criteria()}BIAS reference\n{reference(scattered)}PLATE p"
  expect run(lines) fails :no_reference
}

// Each step but a reference or a plate switches one of the terms between two values.
type Step =
  | good_reference
  | bad_reference
  | plate
  | rows
  | columns
  | letters
  | direction
  | min_controls
  | min_z_prime
  | min_score

fn terms_after(steps: [Step]) -> Text {
  row = if is_switched(steps, :letters) { "FSSSN" } else { "NSSSF" }
  rows = "{row}{if is_switched(steps, :columns) { "S" } else { "" }} "
  "LAYOUT {rows.repeat(if is_switched(steps, :rows) { 4 } else { 3 })}\n" + criteria(
    full_effect: if is_switched(steps, :direction) { "lower" } else { "higher" },
    min_controls: if is_switched(steps, :min_controls) { 3 } else { 2 },
    min_z_prime: if is_switched(steps, :min_z_prime) { "0.6" } else { "0.5" },
    min_score: if is_switched(steps, :min_score) { 60 } else { 50 },
  )
}

fn is_switched(steps: [Step], term: Step) -> Bool { steps.count(step => step == term) % 2 == 1 }

// Readings that pass after those steps, and whose second column reads `bias` points too high.
fn grid_after(steps: [Step], bias: Int) -> Text {
  sign = if is_switched(steps, :direction) { -1 } else { 1 }
  (left, right) = if is_switched(steps, :letters) { (100 * sign, 0) } else { (0, 100 * sign) }
  "{left} {bias * sign} 0 0 {right}\n".repeat(3)
}

test "whatever came before, only the last reference is used, and only if it still stands" (
  steps: [Step; 6],
) {
  var lines = terms_after([])
  for at, step in steps {
    lines += match step {
      :good_reference => reference(grid_after(steps[..at], at + 1), name: "r{at}")
      :bad_reference => "REFERENCE r{at}\nEND\n"
      :plate => plate(grid_after(steps[..at], 77), name: "p{at}")
      else => terms_after(steps[..at + 1])
    }
  }

  lines += "BIAS reference\n" + plate(grid_after(steps, 0), name: "last")
  last_change = steps.find_last_where(step => step is not :plate | :letters | :min_score)
  if last_change is some(at) and steps[at] is :good_reference {
    last = run(lines).last() else panic("there's no report")
    expect last.bias_source is :reference(used) and used.name == "r{at}"
    expect last.wells[1].score?.percent == F64(-at - 1)
  } else {
    expect run(lines) fails :no_reference
  }
}

test "AMEND needs a plate that has ended, and none that's open" {
  expect run(each("", agreed) + "AMEND A1") fails :no_plate
  open = each("PLATE p", "REFERENCE r", "PLATE p\nEND\nPLATE q")
  expect run("{agreed}{open}\nAMEND {each("A1", "C1")}") fails :plate_open
}

test "AMEND names the wells of its plate, whatever layout has been sent since" {
  reports = run("{agreed}PLATE p\nEND\nLAYOUT NF NF\nAMEND B3")
  expect reports[1].wells[5].status is :excluded
  expect run("{agreed}PLATE p\nEND\nLAYOUT NSF NSF NSF\nAMEND C1") fails :no_such_well
}

// Carries out some lines, and returns the last report, or none if a plate lacked a reference.
fn last_report(lines: Str) -> Report? {
  reports = run(lines) catch :no_reference { return none }
  reports.last()
}

test "amending is as good as excluding before END, for that plate and for the next" (
  steps: [Step; 2],
  is_named: [Bool; 3],
) {
  grid = "{each(0, 100)} 30 0 0 100\n" + "0 30 0 0 100\n".repeat(2)
  sent = each(
    plate(grid),
    "BIAS none\n{plate(grid)}",
    "BIAS reference\n{plate(grid)}",
    reference(grid, name: "p"),
  )
  open = terms_after([]) + reference(grid_after([], 7)) + sent.trim_suffix("END\n")

  // The terms may change, and change back, between one amendment and the next.
  var excluded = copy open, amended = "{open}END\n", changes = ""
  for at, well in ["A1", "B1", "A2"] {
    terms = terms_after(steps[..at]) + "BIAS {["none", "own", "reference"][at]}\n"
    changes += terms
    amended += terms
    if is_named[at] {
      excluded += "EXCLUDE {well}\n"
      amended += "AMEND {well}\n"
    }
  }

  excluded += "END\n{changes}"
  expect last_report(amended) == last_report(excluded)

  next = plate(grid_after(steps[..2], 0), name: "next")
  expect last_report(amended + next) == last_report(excluded + next)
}
