// What each well of a plate is for.
import ./position { Position, max_columns, max_rows }
import ./refusal { Refusal }

// A standard deviation takes two readings.
pub const fewest_controls = 2

pub table Role | letter: u8 {
  sample       | 'S'
  no_effect    | 'N'
  full_effect  | 'F'
  unused       | 'X'
}

pub type RowCount = Int where 1 <= it <= max_rows
pub type ColumnCount = Int where 1 <= it <= max_columns

// A full rectangle of wells, whose roles are listed row by row.
pub data Layout { rows: RowCount, columns: ColumnCount, roles: List<Role> }
  where roles.size == rows * columns

// The letters and the limits here are README.md's, and not the ones that the code uses.
spec fn role_named(letter: u8) -> Role? {
  match letter {
    'S' => :sample
    'N' => :no_effect
    'F' => :full_effect
    'X' => :unused
    else => none
  }
}

spec fn has_known_letters(word: Str) -> Bool {
  every letter in word.bytes { role_named(letter) is not none }
}

pub spec fn is_valid(row_words: [Str]) -> Bool {
  1 <= row_words.size <= 64
    and 1 <= row_words[0].size <= 96
    and (every word in row_words { word.size == row_words[0].size and has_known_letters(word) })
    and letter_count(row_words, 'N') >= 2
    and letter_count(row_words, 'F') >= 2
}

spec fn letter_count(row_words: [Str], letter: u8) -> Int {
  row_words.sum(word => word.bytes.count(each => each == letter))
}

pub spec fn Layout.is_spelled_by(self, row_words: [Str]) -> Bool {
  @rows == row_words.size and spells(row_words, @columns, @roles)
}

// Each letter gives the role of the well in its place.
spec fn spells(row_words: [Str], columns: Int, roles: [Role]) -> Bool {
  roles.size == row_words.size * columns and every row, word in row_words {
    word.size == columns and every column in 0..columns {
      role_named(word.bytes[column]) == roles[row * columns + column]
    }
  }
}

// Reads one word for each row, with one letter for each well.
pub fn parse(row_words: [Str]) -> Layout {
  claim succeeds == is_valid(row_words)
  claim if succeeds { result.is_spelled_by(row_words) }

  rows = RowCount.of(row_words.size) else fail Refusal.bad_shape
  columns = ColumnCount.of(row_words[0].size) else fail Refusal.bad_shape
  if row_words.any(word => word.size != columns) { fail Refusal.bad_shape }

  layout = Layout { rows, columns, roles: parse_roles(row_words, columns) }
  if min(layout.count(:no_effect), layout.count(:full_effect)) < fewest_controls {
    fail Refusal.too_few_controls
  }

  layout
}

fn parse_roles(row_words: [Str], columns: ColumnCount) -> List<Role> {
  proved require every word in row_words { word.size == columns }

  claim succeeds == every word in row_words { has_known_letters(word) }
  claim if succeeds {
    spells(row_words, columns, result)
      and result.count(role => role == :no_effect) == letter_count(row_words, 'N')
      and result.count(role => role == :full_effect) == letter_count(row_words, 'F')
  }

  var roles = List<Role>()
  for row, word in row_words {
    invariant roles.count(role => role == :no_effect) == letter_count(row_words[..row], 'N')
    invariant roles.count(role => role == :full_effect) == letter_count(row_words[..row], 'F')

    roles.append(word.bytes.map(letter => parse_role(letter)))
  }

  roles
}

fn parse_role(letter: u8) -> Role {
  claim if succeeds { role_named(letter) == result } else { role_named(letter) is none }

  Role.all.first_where(role => role.letter == letter) else fail Refusal.bad_role
}

pub fn Layout.count(self, role: Role) -> Size { @roles.count(each => each == role) }

pub fn Layout.has_same_size(self, other: Layout) -> Bool {
  @rows == other.rows and @columns == other.columns
}

// Returns the position of the well whose role is `roles[index]`.
pub fn Layout.position_at(self, index: Size) -> Position {
  require index < @roles.size

  claim result.row < @rows and result.column < @columns
  claim result.row * @columns + result.column == index

  Position { row: index / @columns, column: index % @columns }
}

// Returns none if the position is off the plate.
pub fn Layout.index_of(self, position: Position) -> Size? {
  claim (result is not none) == (position.row < @rows and position.column < @columns)
  claim if result is some(index) { index < @roles.size and @position_at(index) == position }

  if position.row >= @rows or position.column >= @columns { return none }
  position.row * @columns + position.column
}
