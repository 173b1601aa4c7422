// Where a well is on its plate.

// These fit the densest plates in use, which have 6,144 wells.
pub const max_rows = 64
pub const max_columns = 96

pub type Row = Int where 0 <= it < max_rows
pub type Column = Int where 0 <= it < max_columns

pub data Position { row: Row, column: Column }

// Rows are lettered A to Z and then AA onward, and columns are numbered from 1.
pub spec fn Position.is_named(self, name: [u8]) -> Bool {
  letters = if @row < 26 { 1 } else { 2 }
  name.size > letters
    and (@row < 26 or name[0] == 'A' + @row / 26 - 1)
    and name[letters - 1] == 'A' + @row % 26
    and name[letters..].parse_digits(10) == @column + 1
}

pub fn Position.name(self) -> Text {
  claim @is_named(result)

  prefix = if @row < 26 { "" } else { letter(@row / 26 - 1) }
  "{prefix}{letter(@row % 26)}{@column + 1}"
}

fn letter(index: Int) -> Text {
  require 0 <= index < 26

  "{Char(u8(index + 'A'))}"
}

const capitals = ascii_set_where(c => c is 'A'..='Z')

// Reads a name such as B7, or B07 as many instruments write it.
pub fn parse(name: [u8]) -> Position? {
  claim every position: Position { (result == position) == position.is_named(name) }

  digits_start = name.skip(0, capitals)
  row = match name[..digits_start] {
    [only] => Int(only) - 'A'
    [first, second] => (Int(first) - 'A' + 1) * 26 + Int(second) - 'A'
    else => return none
  }

  number = try name[digits_start..].parse_digits(10)
  if not (1 <= number <= max_columns) { return none }
  Position { row: try Row.of(row), column: Column(number - 1) }
}

// Each well's name reads back as that well, so no two wells share one.
pub proof fn name_reads_back(position: Position) { claim parse(position.name()) == position }
