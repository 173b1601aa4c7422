expect Position { row: 0, column: 0 }.name() == "A1"
expect Position { row: 25, column: 9 }.name() == "Z10"
expect Position { row: 26, column: 0 }.name() == "AA1"
expect Position { row: 31, column: 47 }.name() == "AF48"
expect Position { row: 63, column: 95 }.name() == "BL96"

expect parse("B07") == Position { row: 1, column: 6 }

test "every name reads back as its own position, so no two wells share one" {
  for row in 0..max_rows {
    for column in 0..max_columns {
      position = Position { row, column }
      expect parse(position.name()) == position
    }
  }
}

test "other words aren't positions" {
  word = each("", "A", "7", "a1", "A0", "A97", "BM1", "AAA1", "A-1", "A+1", "A1B", "É1")
  expect parse(word) is none
  expect parse("A99999999999999999999999") is none
}
