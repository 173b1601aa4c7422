// Why a line was refused. The client is sent the case's name and its advice.
pub table Refusal  | advice: Str {
  bad_command      | "unknown command, or the wrong number of words"
  bad_role         | "a layout's wells are S, N, F or X"
  bad_shape        | "a layout has 1 to 64 rows, all with the same 1 to 96 wells"
  too_few_controls | "a layout needs at least two N wells and two F wells"
}
