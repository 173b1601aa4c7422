// Where a well is on its plate.

// These fit the densest plates in use, which have 6,144 wells.
pub const max_rows = 64
pub const max_columns = 96
