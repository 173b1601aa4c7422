test "roles are listed row by row" {
  expect parse(["NSF", "FXN"]) == Layout {
    rows: 2,
    columns: 3,
    roles: [:no_effect, :sample, :full_effect, :full_effect, :unused, :no_effect],
  }
}

test "a layout is a rectangle of known letters, with both kinds of control" {
  expect parse([]) fails :bad_shape
  expect parse(["NSF", "NF"]) fails :bad_shape
  expect parse(["NF", "NSF"]) fails :bad_shape
  expect parse(["NSF", "NsF"]) fails :bad_role
  expect parse(["NéF", "NSSF"]) fails :bad_role
  expect parse(["NSF", "NSS"]) fails :too_few_controls
  expect parse(["NSF", "XSF"]) fails :too_few_controls
}

test "a layout has at most 64 rows and 96 columns" {
  widest = "NF".repeat(48)
  too_wide = "{widest}S"
  expect parse(List.filled(64, widest[..])).roles.size == 6144
  expect parse(List.filled(65, widest[..])) fails :bad_shape
  expect parse(List.filled(64, too_wide[..])) fails :bad_shape
}

test "a layout may be one row or one column" {
  expect parse(["FNNF"]).roles == [:full_effect, :no_effect, :no_effect, :full_effect]
  expect parse(["F", "N", "N", "F"]).roles == [:full_effect, :no_effect, :no_effect, :full_effect]
}
