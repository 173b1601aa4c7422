// Parses the lines that a client sends.
import ./layout { Layout }
import ./plate { Reading }
import ./position { Position }
import ./refusal { Refusal }

pub type Command =
  | set_layout(Layout)
  | begin_plate(name: Text)
  | record(first: Position, readings: List<Reading?>)  // for `first` and the wells to its right
  | exclude(List<Position>)
  | end_plate
  | blank

pub fn parse(line: [u8]) -> Command {
  text = line.utf8() else fail Refusal.bad_command
  words = text.words().list()
  match words {
    [] => :blank
    ["LAYOUT", ..] => :set_layout(layout.parse(words[1..]))
    ["PLATE", name] => :begin_plate(parse_name(name))
    ["READ", first, _, ..] =>
      :record(parse_well(first), words[2..].map(word => parse_reading(word)))
    ["EXCLUDE", _, ..] => :exclude(words[1..].map(word => parse_well(word)))
    ["END"] => :end_plate
    else => fail Refusal.bad_command
  }
}

// The name is sent back, so it mustn't hold anything that a client could take for a line's end.
fn parse_name(word: Str) -> Text {
  if word.char_list().any(c => c.is_unsafe_to_print()) { fail Refusal.bad_name }
  word
}

fn parse_well(word: Str) -> Position { position.parse(word) else fail Refusal.no_such_well }

fn parse_reading(word: Str) -> Reading? {
  if word == "NA" { return none }
  number = word.to_float() else fail Refusal.bad_reading
  if number == 0.0 and not spells_zero(word) { fail Refusal.bad_reading }  // as 1e-999 would be
  reading = Reading.of(number) else fail Refusal.bad_reading
  reading
}

fn spells_zero(number: Str) -> Bool {
  not number.lower_ascii().cut('e').0.bytes.any(c => c is '1'..='9')
}
