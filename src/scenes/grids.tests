// Readings that several subjects' tests send, for the layout `four_rows`.

// Row A reads 20 too high, and column 3 reads 10 too low.
pub const solvent = """
  0 20  10 20 20 100
  0  0 -10  0  0 100
  0  0 -10  0  0 100
  0  0 -10  0  0 100
  """

// A1 is a no-effect control that reads as full effect, so this is rejected.
pub const misdispensed_solvent = """
  100 20  10 20 20 100
    0  0 -10  0  0 100
    0  0 -10  0  0 100
    0  0 -10  0  0 100
  """

// Without A4, row A has too few samples to be measured.
pub const spoiled_solvent = """
  0 20  10 1e30 NA 100
  0  0 -10    0  0 100
  0  0 -10    0  0 100
  0  0 -10    0  0 100
  """

// Each row has effects of 90, 55, 40 and 0, under the solvent's bias.
pub const dose_series = """
  0 110 65 60 20 100
  0  90 45 40  0 100
  0  90 45 40  0 100
  0  90 45 40  0 100
  """

// The same samples, between controls that have changed places.
pub const reversed_series = """
  100 110 65 60 20 0
  100  90 45 40  0 0
  100  90 45 40  0 0
  100  90 45 40  0 0
  """
