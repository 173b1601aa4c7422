// Why a line was refused. The client is sent the case's name and its advice.
pub table Refusal  | advice: Str {
  bad_command      | "unknown command, or the wrong number of words"
  bad_role         | "a layout's wells are S, N, F or X"
  bad_shape        | "a layout has 1 to 64 rows, all with the same 1 to 96 wells"
  too_few_controls | "a layout needs at least two N wells and two F wells"
  bad_criteria     | "give full_effect=higher|lower min_controls=2.. min_z_prime=0..1 min_score=N"
  bad_name         | "a plate's name can't hold control characters"
  bad_reading      | "a reading is NA, 0, or a number from 1e-30 to 1e30 of either sign; write NA for an empty cell"
  no_such_well     | "that well isn't in the layout"
  already_read     | "a well is read once for each plate"
  no_layout        | "send LAYOUT before PLATE"
  no_criteria      | "send CRITERIA before PLATE"
  no_reference     | "BIAS reference needs an accepted REFERENCE for this layout and test, with three usable samples in some row or column"
  no_plate         | "send PLATE first"
  plate_open       | "send END for the open plate first"
  too_long         | "a line has at most 16384 bytes"
  unfinished       | "the input ended in the middle of a line or a plate"
}
