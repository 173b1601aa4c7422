// Writes the lines that a client is sent.
import ./bias { BiasSource }
import ./grammar
import ./layout { Layout, Role }
import ./refusal { Refusal }
import ./report { Report, WellResult }
import ./scoring { score_places }
import ./session { Reply }

pub fn text(reply: Reply) -> Text {
  // **The text says just what the reply does,** down to a report's verdict, counts and scores.
  claim result == grammar.reply_text(reply)

  match reply {
    :nothing => ""
    :layout_set(layout) => layout_line(layout)
    :criteria_set | :bias_set => "OK\n"
    :report(report, amendments) => report_lines(report, amendments).join("")
  }
}

// The counts let the client check that the layout is the one that it meant.
fn layout_line(layout: Layout) -> Text {
  claim result == grammar.layout_line(layout)

  counts = Role.all.map(role => "{role.name}={layout.count(role)}").join(" ")
  "OK rows={layout.rows} columns={layout.columns} {counts}\n"
}

fn report_lines(report: Report, amendments: Size) -> List<Text> {
  claim result == grammar.report_lines(report, amendments)

  [header_line(report, amendments)]
    + report.wells.map(well => well_line(well))
    + ["END {report.name}\n"]
}

fn header_line(report: Report, amendments: Size) -> Text {
  claim result == grammar.plate_line(report, amendments)

  verdict = if report.verdict is :accepted {
    "accepted reason=none"
  } else {
    "rejected reason={report.verdict.name}"
  }

  promising = report.wells.count(well => well.status is :promising)
  doubtful = report.wells.count(well => well.status is :doubtful)
  counts = "wells={report.wells.size} promising={promising} doubtful={doubtful}"
  var ending = bias_fields(report.bias_source)
  if amendments != 0 { ending += " amended={amendments}" }
  "PLATE {report.name} {verdict} z_prime={in_full(report.z_prime)} {counts}{ending}\n"
}

fn bias_fields(source: BiasSource) -> Text {
  match source {
    :own => ""
    :left_in => " bias=none"
    :reference(reference) => " bias=reference reference={reference.name}"
  }
}

// Z′ isn't rounded, or a plate could be rejected beside a number that seems to pass.
fn in_full(number: F64?) -> Text { number.map(value => "{value}") else "NA" }

fn well_line(well: WellResult) -> Text {
  claim result == grammar.well_line(well)

  reading = in_full(well.reading)
  score = well.score.map(value => "{value.percent.to_fixed(score_places)} {value.correction.name}")
    else "NA NA"
  "WELL {well.position.name()} {well.role.name} {reading} {score} {well.status.name}\n"
}

pub fn refusal_line(refusal: Refusal, line_number: Int) -> Text {
  // A client can't take a refusal for any other reply.
  claim result.starts_with("ERROR {refusal.name} ") and result.ends_with("\n")

  "ERROR {refusal.name} line {line_number}: {refusal.advice}\n"
}
