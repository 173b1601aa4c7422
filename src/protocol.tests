test "a command has the right words" {
  line = each("end", "END p", "PLATE", "PLATE a b", "READ A1", "EXCLUDE", "GET / HTTP/1.1")
  expect parse(line) fails :bad_command
  expect parse([0xff]) fails :bad_command
}

test "BIAS takes one of its own words" {
  expect parse(each("BIAS", "BIAS rows", "BIAS none own", "BIAS None")) fails :bad_command
}

test "a reference is named as a plate is" {
  expect parse("REFERENCE solvent-é7") == :begin_reference("solvent-é7")
  expect parse(each("REFERENCE", "REFERENCE a b")) fails :bad_command
  expect parse("REFERENCE a\u{85}b") fails :bad_name
}

test "criteria come in any order, and each is given once and in range" {
  line = "CRITERIA min_z_prime=0.4 full_effect=lower min_controls=8 min_score=37.5"
  expect parse(line) == :set_criteria(Criteria {
    full_effect: :lower,
    min_controls: 8,
    min_z_prime: 0.4,
    min_score: 37.5,
  })

  (good, bad) = each(
    ("0.4", "-0.1"),
    ("0.4", "1.1"),
    ("0.4", "nan"),
    ("=8", "=1"),
    ("=8", "=8 min_controls=9"),
    ("37.5", "inf"),
    ("lower", "down"),
    (" min_controls=8", ""),
    ("min_controls=8", "min_z_prime=0.5"),
  )
  expect parse(line.replace(good, bad)) fails :bad_criteria
}

test "a reading is a number that the statistics can take" {
  expect parse_reading("NA") is none
  expect parse_reading("-1.5e3") == -1500.0
  expect parse_reading("1e30") == 1e30
  expect parse_reading("-1e-30") == -1e-30
  expect parse_reading("-0.00e-999") == 0.0

  word = each("nan", "inf", "OVER", "1,5", "1.1e30", "1e999", "9e-31", "1e-999")
  expect parse_reading(word) fails :bad_reading
}

test "a plate's name may be in any script, but can't break a line" {
  expect parse("PLATE plaque-é7") == :begin_plate("plaque-é7")
  expect parse("PLATE a{each("\u{b}", "\u{0}", "\u{85}", "\u{2028}")}b") fails :bad_name
}

test "any line is parsed or refused" (verb: u8, rest: List<u8>) {
  verbs = [
    "", "LAYOUT ", "CRITERIA ", "BIAS ", "PLATE ", "REFERENCE ", "READ ", "READ A1 ", "EXCLUDE ",
    "AMEND ",
  ]
  _ = parse(concat([verbs[verb % verbs.size], rest])) catch _ { return }
}

test "criteria may be at the ends of their ranges" {
  limit = each(0.0, 1.0)
  expect parse("CRITERIA full_effect=higher min_controls=2 min_z_prime={limit} min_score=-5")
    == :set_criteria(Criteria {
      full_effect: :higher,
      min_controls: 2,
      min_z_prime: limit,
      min_score: -5.0,
    })
}

test "one bad word spoils a whole line" {
  expect parse(each("READ A1 1 2 x", "READ A1 x 1 2")) fails :bad_reading
  expect parse(each("EXCLUDE A1 A2 x", "EXCLUDE x A1 A2")) fails :no_such_well
}

test "a bad well is named ahead of an empty cell" {
  expect parse(each("READ b1\t\t0", "READ\t\t0\t\t0")) fails :no_such_well
}

test "AMEND takes the list that EXCLUDE does" {
  :exclude(positions) = parse("EXCLUDE A1 C03 BL96 A1") else panic("that's an exclusion")
  expect parse("AMEND A1 C03 BL96 A1") == :amend(positions)
  expect parse(each("AMEND", "amend A1")) fails :bad_command
  expect parse("AMEND A1 {each("x", "a1", "A0", "A97", "BM1")}") fails :no_such_well
}

table Padding | text: Str {
  bare        | ""
  space       | " "
  spaces      | "   "
  return_mark | "\r"
  form_feed   | "\u{c}"
}

// A spreadsheet's cell, which may hold white space around its value or in place of one.
data Cell { before: Padding, value: u8?, after: Padding }

test "each cell of a pasted row goes to its own well, or the row is refused" (cells: [Cell; 4]) {
  var line = "READ{each(" ", "\t", " \t\t")}B1"
  for cell in cells {
    line += "\t{cell.before.text}{cell.value.map(value => "{value}") else ""}{cell.after.text}"
  }

  last = cells.find_last_where(cell => cell.value is not none) else return
  if cells[..last].all(cell => cell.value is not none and cell.after is :bare) {
    readings = cells[..last + 1].map(cell => cell.value.map(value => Reading(F64(value))))
    expect parse(line) == :record(Position { row: 1, column: 0 }, readings)
  } else {
    expect parse(line) fails :bad_reading
  }
}
