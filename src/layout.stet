// What each well of a plate is for.
import ./position { Position, max_columns, max_rows }
import ./refusal { Refusal }

// A standard deviation takes two readings.
pub const fewest_controls = 2

pub table Role | letter: u8 {
  sample       | 'S'
  no_effect    | 'N'
  full_effect  | 'F'
  unused       | 'X'
}

pub type RowCount = Int where 1 <= it <= max_rows
pub type ColumnCount = Int where 1 <= it <= max_columns

// A full rectangle of wells, whose roles are listed row by row.
pub data Layout { rows: RowCount, columns: ColumnCount, roles: List<Role> }
  where roles.size == rows * columns

// Reads one word for each row, with one letter for each well.
pub fn parse(row_words: [Str]) -> Layout {
  rows = RowCount.of(row_words.size) else fail Refusal.bad_shape
  columns = ColumnCount.of(row_words[0].size) else fail Refusal.bad_shape
  if row_words.any(word => word.size != columns) { fail Refusal.bad_shape }

  roles = row_words.flat_map(word => word.bytes.map(letter => parse_role(letter)))
  layout = Layout { rows, columns, roles }
  if min(layout.count(:no_effect), layout.count(:full_effect)) < fewest_controls {
    fail Refusal.too_few_controls
  }

  layout
}

fn parse_role(letter: u8) -> Role {
  Role.all.first_where(role => role.letter == letter) else fail Refusal.bad_role
}

pub fn Layout.count(self, role: Role) -> Size { @roles.count(each => each == role) }

// Returns the position of the well whose role is `roles[index]`.
pub fn Layout.position_at(self, index: Size) -> Position {
  require index < @roles.size

  claim result.row < @rows and result.column < @columns
  claim result.row * @columns + result.column == index

  Position { row: index / @columns, column: index % @columns }
}

// Returns none if the position is off the plate.
pub fn Layout.index_of(self, position: Position) -> Size? {
  claim (result is not none) == (position.row < @rows and position.column < @columns)
  claim if result is some(index) { index < @roles.size and @position_at(index) == position }

  if position.row >= @rows or position.column >= @columns { return none }
  position.row * @columns + position.column
}
