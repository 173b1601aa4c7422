// The protocol as README.md has it: which lines are commands, what each one means, and how a reply
// is written. The parser and the writer are proved against this, so it's for claims alone, and
// mustn't share their helpers or limits.
import ./layout { Layout }
import ./plate { Reading }
import ./position { Position }
import ./protocol { Command }
import ./quality { Criteria }
import ./report { Report, WellResult }
import ./session { Reply }

// Whether a line is a command. Only in a READ does it matter how the words are separated.
pub spec fn is_line(text: Str) -> Bool {
  words = text.words().list()
  is_command(words) and not (words is ["READ", ..] and has_empty_cell(text.bytes))
}

pub spec fn is_command(words: [Str]) -> Bool {
  match words {
    [] | ["END"] => true
    ["LAYOUT", ..] => layout.is_valid(words[1..])
    ["CRITERIA", ..] => is_criteria(words[1..])
    ["BIAS", "own" | "none" | "reference"] => true
    ["PLATE" | "REFERENCE", name] => every c in name.char_list() { not c.is_unsafe_to_print() }
    ["READ", first, _, ..] => is_well(first) and every word in words[2..] { is_reading(word) }
    ["EXCLUDE" | "AMEND", _, ..] => every word in words[1..] { is_well(word) }
    else => false
  }
}

// Whether some tab, between a READ's well and its last value, doesn't come straight after a word.
pub spec fn has_empty_cell(line: [u8]) -> Bool {
  any at in 1..line.size {
    line[at] == '\t'
      and line[at - 1].is_space()
      and line[..at].word_list().size >= 2
      and line[at..].word_list().size >= 1
  }
}

pub spec fn means(words: [Str], command: Command) -> Bool {
  match command {
    :blank => words.size == 0
    :set_layout(sent) => words is ["LAYOUT", ..] and sent.is_spelled_by(words[1..])
    :set_criteria(sent) => words is ["CRITERIA", ..] and means_criteria(words[1..], sent)
    :set_bias(:own) => words is ["BIAS", "own"]
    :set_bias(:left_in) => words is ["BIAS", "none"]
    :set_bias(:reference) => words is ["BIAS", "reference"]
    :begin_plate(name) => words is ["PLATE", word] and word == name
    :begin_reference(name) => words is ["REFERENCE", word] and word == name
    :record(first, readings) => words is ["READ", well, ..]
      and first.is_named(well)
      and words.size == readings.size + 2
      and every at, reading in readings { means_reading(words[at + 2], reading) }
    :exclude(positions) => words is ["EXCLUDE", ..] and means_wells(words[1..], positions)
    :end_plate => words is ["END"]
    :amend(positions) => words is ["AMEND", ..] and means_wells(words[1..], positions)
  }
}

spec fn means_wells(words: [Str], positions: [Position]) -> Bool {
  words.size == positions.size and every at, position in positions { position.is_named(words[at]) }
}

pub spec fn is_well(word: Str) -> Bool {
  any position: Position { position.is_named(word) }
}

// A number that's too small for a float rounds to 0, but its digits show that it isn't 0.
pub spec fn is_reading(word: Str) -> Bool {
  number = word.to_float() else return word == "NA"
  if number != 0.0 { return 1e-30 <= number.abs() <= 1e30 }
  every digit in word.lower_ascii().cut('e').0.bytes { not ('1' <= digit <= '9') }
}

pub spec fn means_reading(word: Str, reading: Reading?) -> Bool {
  if reading is some(value) {
    word.to_float() is some(sent) and identical(F64(value), sent)
  } else {
    word == "NA"
  }
}

// There are four words for four settings, so none can be given twice.
pub spec fn is_criteria(words: [Str]) -> Bool {
  words.size == 4
    and (value_of(words, "full_effect") is some(word) and (word == "higher" or word == "lower"))
    and (value_of(words, "min_controls")?.to_int() is some(count) and count >= 2)
    and (value_of(words, "min_z_prime")?.to_float() is some(limit) and 0.0 <= limit <= 1.0)
    and value_of(words, "min_score")?.to_float() is not none
}

pub spec fn means_criteria(words: [Str], criteria: Criteria) -> Bool {
  value_of(words, "full_effect")
      == (if criteria.full_effect is :higher { "higher" } else { "lower" })
    and value_of(words, "min_controls")?.to_int() == criteria.min_controls
    and value_of(words, "min_z_prime")?.to_float() == criteria.min_z_prime
    and value_of(words, "min_score")?.to_float() == criteria.min_score
}

pub spec fn value_of(words: [Str], key: Str) -> Str? {
  prefix = "{key}="
  words.first_where(word => word.starts_with(prefix))?.strip_prefix(prefix)
}

pub spec fn reply_text(reply: Reply) -> [u8] {
  match reply {
    :nothing => ""
    :layout_set(sent) => layout_line(sent)
    :criteria_set | :bias_set => "OK\n"
    :report(report, amendments) => report_lines(report, amendments).join("")
  }
}

pub spec fn layout_line(sent: Layout) -> [u8] {
  sample = sent.roles.count(role => role == :sample)
  no_effect = sent.roles.count(role => role == :no_effect)
  full_effect = sent.roles.count(role => role == :full_effect)
  unused = sent.roles.count(role => role == :unused)
  "OK rows={sent.rows} columns={sent.columns} "
    + "sample={sample} no_effect={no_effect} full_effect={full_effect} unused={unused}\n"
}

pub spec fn report_lines(report: Report, amendments: Int) -> [[u8]] {
  [plate_line(report, amendments)]
    + report.wells.map(well => well_line(well))
    + ["END {report.name}\n".bytes]
}

pub spec fn plate_line(report: Report, amendments: Int) -> [u8] {
  verdict = match report.verdict {
    :accepted => "accepted reason=none"
    :too_few_controls => "rejected reason=too_few_controls"
    :poor_separation => "rejected reason=poor_separation"
    :reversed_controls => "rejected reason=reversed_controls"
  }

  z_prime = if report.z_prime is some(value) { "{value}" } else { "NA" }
  promising = report.wells.count(well => well.status is :promising)
  doubtful = report.wells.count(well => well.status is :doubtful)
  ending = match report.bias_source {
    :own => ""
    :left_in => " bias=none"
    :reference(used) => " bias=reference reference={used.name}"
  }

  amended = if amendments == 0 { "" } else { " amended={amendments}" }
  "PLATE {report.name} {verdict} z_prime={z_prime} "
    + "wells={report.wells.size} promising={promising} doubtful={doubtful}{ending}{amended}\n"
}

pub spec fn well_line(well: WellResult) -> [u8] {
  reading = if well.reading is some(value) { "{value}" } else { "NA" }
  score = if well.score is some(found) { found.percent.to_fixed(2) } else { "NA" }
  correction = if well.score is some(found) { found.correction.name } else { "NA" }
  "WELL {well.position.name()} {well.role.name} {reading} "
    + "{score} {correction} {well.status.name}\n"
}
