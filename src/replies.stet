// Writes the lines that a client is sent.
import ./layout { Layout, Role }
import ./refusal { Refusal }
import ./session { Reply }

pub fn text(reply: Reply) -> Text {
  match reply {
    :nothing => ""
    :layout_set(layout) => layout_line(layout)
  }
}

// The counts let the client check that the layout is the one that it meant.
fn layout_line(layout: Layout) -> Text {
  counts = Role.all.map(role => "{role.name}={layout.count(role)}").join(" ")
  "OK rows={layout.rows} columns={layout.columns} {counts}\n"
}

pub fn refusal_line(refusal: Refusal, line_number: Int) -> Text {
  "ERROR {refusal.name} line {line_number}: {refusal.advice}\n"
}
