// Writes the commands that tests send.

pub const four_rows = "LAYOUT NSSSSF NSSSSF NSSSSF NSSSSF\n"

// The usual criteria, apart from the settings that are given.
pub fn criteria(
  full_effect: Str = "higher",
  min_controls: Int = 2,
  min_z_prime: Str = "0.5",
  min_score: Int = 50,
) -> Text {
  "CRITERIA full_effect={full_effect} min_controls={min_controls} "
    + "min_z_prime={min_z_prime} min_score={min_score}\n"
}

// A whole plate, from PLATE to END. Each line of `grid` has one row's readings, from column 1.
pub fn plate(grid: Str, name: Str = "p", before_end: Str = "") -> Text {
  "PLATE {name}\n{reads(grid)}{before_end}END\n"
}

// The same, as a reference.
pub fn reference(grid: Str, name: Str = "r", before_end: Str = "") -> Text {
  "REFERENCE {name}\n{reads(grid)}{before_end}END\n"
}

fn reads(grid: Str) -> Text {
  var commands = ""
  for row, readings in grid.lines() { commands += "READ {"ABCDEFGH"[row..row + 1]}1 {readings}\n" }
  commands
}
