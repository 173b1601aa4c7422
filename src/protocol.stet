// Parses the lines that a client sends.
import ./layout { Layout }
import ./refusal { Refusal }

pub type Command = set_layout(Layout) | blank

pub fn parse(line: [u8]) -> Command {
  text = line.utf8() else fail Refusal.bad_command
  words = text.words().list()
  match words {
    [] => :blank
    ["LAYOUT", ..] => :set_layout(layout.parse(words[1..]))
    else => fail Refusal.bad_command
  }
}
