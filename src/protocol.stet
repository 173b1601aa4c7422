// Parses the lines that a client sends.
import ./grammar
import ./layout { Layout }
import ./plate { Reading }
import ./position { Position }
import ./quality { ControlCount, Criteria, Direction, ZPrimeLimit }
import ./refusal { Refusal }

// What BIAS asks for. The client's word for `left_in` is `none`.
pub type BiasChoice = own | left_in | reference

pub type Command =
  | set_layout(Layout)
  | set_criteria(Criteria)
  | set_bias(BiasChoice)
  | begin_plate(name: Text)
  | begin_reference(name: Text)
  | record(first: Position, readings: List<Reading?>)  // for `first` and the wells to its right
  | exclude(List<Position>)
  | end_plate
  | amend(List<Position>)
  | blank

pub fn parse(line: [u8]) -> Command {
  // Just the lines that README.md describes are taken, and each is taken to mean what it says.
  claim succeeds == (line.utf8() is some(text) and grammar.is_line(text))
  claim if succeeds {
    line.utf8() is some(text) and grammar.means(text.words().list(), result)
  }

  text = line.utf8() else fail Refusal.bad_command
  command = parse_words(text.words().list())
  if command is :record(_, _) and has_empty_cell(text) { fail Refusal.bad_reading }
  command
}

// A spreadsheet puts a tab after each cell. If an empty one were passed over as white space, every
// later reading would go to the well on its left.
fn has_empty_cell(read: Str) -> Bool {
  claim if read.words().list() is ["READ", _, ..] { result == grammar.has_empty_cell(read.bytes) }

  // White space moves no reading if it's around the line, or between READ and the well's name.
  // Without those and READ itself, what's left runs from the well's name to the last value.
  cells = read.trim().trim_prefix("READ").trim_start()
  for at in 1..cells.size {
    if cells[at] == '\t' and cells[at - 1].is_space() { return true }
  }

  false
}

fn parse_words(words: [Str]) -> Command {
  claim succeeds == grammar.is_command(words)
  claim if succeeds { grammar.means(words, result) }

  match words {
    [] => :blank
    ["LAYOUT", ..] => :set_layout(layout.parse(words[1..]))
    ["CRITERIA", ..] => :set_criteria(parse_criteria(words[1..]) else fail Refusal.bad_criteria)
    ["BIAS", "own"] => :set_bias(:own)
    ["BIAS", "none"] => :set_bias(:left_in)
    ["BIAS", "reference"] => :set_bias(:reference)
    ["PLATE", name] => :begin_plate(parse_name(name))
    ["REFERENCE", name] => :begin_reference(parse_name(name))
    ["READ", first, _, ..] =>
      :record(parse_well(first), words[2..].map(word => parse_reading(word)))
    ["EXCLUDE", _, ..] => :exclude(words[1..].map(word => parse_well(word)))
    ["END"] => :end_plate
    ["AMEND", _, ..] => :amend(words[1..].map(word => parse_well(word)))
    else => fail Refusal.bad_command
  }
}

// Nothing has a default, since the client has to agree to the whole test.
fn parse_criteria(words: [Str]) -> Criteria? {
  claim (result is not none) == grammar.is_criteria(words)
  claim if result is some(criteria) { grammar.means_criteria(words, criteria) }

  if words.size != 4 { return none }
  Criteria {
    full_effect: try Direction.from_name(try setting(words, "full_effect")),
    min_controls: try ControlCount.of(try setting(words, "min_controls")?.to_int()),
    min_z_prime: try ZPrimeLimit.of(try setting(words, "min_z_prime")?.to_float()),
    min_score: try setting(words, "min_score")?.to_float(),
  }
}

// Finds the word `key=value`, and returns its value.
fn setting(words: [Str], key: Str) -> Text? {
  claim result == grammar.value_of(words, key)

  words.filter_map(word => word.strip_prefix("{key}=").map(value => Text(value))).first()
}

// The name is sent back, so it mustn't hold anything that a client could take for a line's end.
fn parse_name(word: Str) -> Text {
  if word.char_list().any(c => c.is_unsafe_to_print()) { fail Refusal.bad_name }
  word
}

fn parse_well(word: Str) -> Position {
  claim succeeds == grammar.is_well(word)
  claim if succeeds { result.is_named(word) }

  position.parse(word) else fail Refusal.no_such_well
}

fn parse_reading(word: Str) -> Reading? {
  claim succeeds == grammar.is_reading(word)
  claim if succeeds { grammar.means_reading(word, result) }

  if word == "NA" { return none }
  number = word.to_float() else fail Refusal.bad_reading
  if number == 0.0 and not spells_zero(word) { fail Refusal.bad_reading }  // as 1e-999 would be
  reading = Reading.of(number) else fail Refusal.bad_reading
  reading
}

fn spells_zero(number: Str) -> Bool {
  not number.lower_ascii().cut('e').0.bytes.any(c => c is '1'..='9')
}
