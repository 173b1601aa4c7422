test "a command has the right words" {
  line = each("end", "END p", "PLATE", "PLATE a b", "READ A1", "EXCLUDE", "GET / HTTP/1.1")
  expect parse(line) fails :bad_command
  expect parse([0xff]) fails :bad_command
}

test "a reading is a number that the statistics can take" {
  expect parse_reading("NA") is none
  expect parse_reading("-1.5e3") == -1500.0
  expect parse_reading("1e30") == 1e30
  expect parse_reading("-1e-30") == -1e-30
  expect parse_reading("-0.00e-999") == 0.0

  word = each("nan", "inf", "OVER", "1,5", "1.1e30", "1e999", "9e-31", "1e-999")
  expect parse_reading(word) fails :bad_reading
}

test "a plate's name may be in any script, but can't break a line" {
  expect parse("PLATE plaque-é7") == :begin_plate("plaque-é7")
  expect parse("PLATE a{each("\u{b}", "\u{0}", "\u{85}", "\u{2028}")}b") fails :bad_name
}

test "any line is parsed or refused" (verb: u8, rest: List<u8>) {
  verbs = ["", "LAYOUT ", "PLATE ", "READ ", "READ A1 ", "EXCLUDE "]
  _ = parse(concat([verbs[verb % verbs.size], rest])) catch _ { return }
}
