// The client's side of a scene. Each function sends commands on the named connection, which it
// opens if need be, and they differ in what they expect back.
import server/scenarios { write_bytes }

// Returns whatever arrives within a second.
pub fn send(connection: Str, commands: Str) -> Text {
  write_bytes(connection, commands, 1s).bytes().utf8_lossy()
}

// Expects an OK for each line. Only a layout's has more after it.
pub fn agree(connection: Str, terms: Str) {
  replies = send(connection, terms).lines()
  expect replies.size == terms.lines().size
  for at, line in terms.lines() {
    if line.starts_with("LAYOUT ") {
      expect replies[at].starts_with("OK rows=")
    } else {
      expect replies[at] == "OK"
    }
  }
}

// Expects one error and a hang-up, and returns the error's line.
pub fn refusal_for(connection: Str, commands: Str) -> Text {
  reply = write_bytes(connection, commands, 1s)
  text = reply.bytes().utf8_lossy()
  expect text.starts_with("ERROR ") and text.ends_with("\n") and text.count("\n") == 1
  expect reply.is_closed()
  text.trim_suffix("\n")
}

// Expects one whole report, and nothing else.
pub fn report_for(connection: Str, commands: Str) -> ReportText {
  text = send(connection, commands)
  lines = text.lines().map(line => Text(line))
  expect text.starts_with("PLATE ") and text.ends_with("\nEND {word(lines[0], 1)}\n")

  wells = lines[1..lines.size - 1]
  expect wells.all(line => line.starts_with("WELL "))
  ReportText { plate_line: lines[0], wells }
}

pub data ReportText { plate_line: Text, wells: List<Text> }

// Which word of a WELL line has each of these.
const position_field = 1
const role_field = 2
const score_field = 4

fn word(line: Str, index: Int) -> Str { line.words().list()[index] }

pub fn ReportText.has(self, well_line: Str) -> Bool { @wells.any(line => line == well_line) }

// Their positions, as in "A2 D3".
pub fn ReportText.wells_that_are(self, status: Str) -> Text {
  found = @wells.filter(line => line.ends_with(" {status}"))
  found.map(line => word(line, position_field)).join(" ")
}

fn ReportText.samples(self) -> List<Text> {
  @wells.filter(line => word(line, role_field) == "sample")
}

// In row order, as in "90.00 NA 0.00".
pub fn ReportText.sample_scores(self) -> Text {
  @samples().map(line => Text(word(line, score_field))).join(" ")
}

// The lines of the usable samples that don't score 0.00.
pub fn ReportText.nonzero_samples(self) -> List<Text> {
  @samples().filter(line => word(line, score_field) is not "0.00" | "NA")
}
