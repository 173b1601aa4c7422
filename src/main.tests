// These tests run the real main on a simulated network and clock.
import tasks
import server/scenarios { checkpoint, close, send_sigterm, wait, write_bytes }
import ./scenes/client { send }

pub fn with_server(scenario: fn()) {
  scenarios.run(main, settings: ["--listen", "127.0.0.1:8090"], scenario)
}

const criteria = "CRITERIA full_effect=higher min_controls=2 min_z_prime=0.5 min_score=50\n"

test "a shutdown doesn't wait for an idle client" with scenarios {
  with_server(() => {
    expect send("a", "LAYOUT NF NF\n").starts_with("OK ")
    since = checkpoint()
    send_sigterm()
    expect since.exit_codes() == [0]
    expect checkpoint().at - since.at < 1000
  })
}

test "a shutdown tells a client that its open plate gets no report" with scenarios {
  with_server(() => {
    _ = send("a", "LAYOUT NF NF\n{criteria}PLATE p\nREAD A1 1 9\n")
    send_sigterm()
    expect send("a", "") == "ERROR stopping the server is shutting down\n"
  })
}

test "a slow instrument keeps its plate, but not forever" with scenarios {
  with_server(() => {
    _ = send("a", "LAYOUT NF NF\n{criteria}PLATE p\nREAD A1 1 9\n")
    wait(59m)
    expect send("a", "READ B1 1 9\nEND\n").starts_with("PLATE p accepted ")
    wait(61m)
    expect send("a", "") == "ERROR idle nothing arrived for too long\n"
  })
}

test "a dropped connection leaves nothing behind" with scenarios {
  with_server(() => {
    _ = send("a", "LAYOUT NF NF\n{criteria}PLATE p\nREAD A1 1 9\n")
    close("a")
    expect send("a", "END\n").starts_with("ERROR no_plate line 1")
  })
}

test "clients that stream a plate of the same name at once each get their own" with scenarios {
  with_server(() => {
    reports = simulate(only: [], () => tasks.map_index(3, i => {
      client = "client-{i}"
      _ = send(client, "LAYOUT NSF NXF\n{criteria}PLATE p\nREAD A1 0 {40 * i} 100\n")
      send(client, "READ B1 0 NA 100\nEND\n")
    }))

    expect reports.map(text => Text(text.lines()[2])) == [
      "WELL A2 sample 0 0.00 uncorrected inactive",
      "WELL A2 sample 40 40.00 uncorrected inactive",
      "WELL A2 sample 80 80.00 uncorrected promising",
    ]
  })
}

test "a client that stalls in the middle of a line gets a minute" with scenarios {
  with_server(() => {
    expect send("a", "LAYOUT NF NF\nLAY").starts_with("OK ")
    wait(50s)
    expect send("a", "") == ""
    wait(15s)
    expect send("a", "") == "ERROR idle nothing arrived for too long\n"
  })
}

fn serve_one_client() -> u8 {
  has_listened = listener.serve(
    "127.0.0.1",
    8090,
    listener.Options { ..talk.options, max_connections: 1 },
    port => Console.line("listening on 127.0.0.1:{port}"),
    connection => talk.handle_connection(edit connection),
    talk.send_goodbye,
  )
  if has_listened { 0 } else { 1 }
}

test "a full server turns a newcomer away, and keeps the open plate" with scenarios {
  scenarios.run(serve_one_client, () => {
    _ = send("a", "LAYOUT NF NF\n{criteria}PLATE p\nREAD A1 1 9\n")
    wait(10m)
    expect write_bytes("b", "LAYOUT NF NF\n", 30s).bytes()
      == "ERROR full the server has no room, so try again later\n"
    expect send("a", "READ B1 1 9\nEND\n").starts_with("PLATE p accepted ")
  })
}

// This plate's report is more than the network will hold for a client that isn't reading.
const largest_plate: Text = "LAYOUT {"N{"S".repeat(94)}F ".repeat(64)}\n{criteria}PLATE p\nEND\n"

test "a client that stops reading gets a minute, and holds up nobody else" with scenarios {
  pause = each(50s, 70s)
  with_server(() => {
    whole = send("reader", largest_plate)
    expect whole.ends_with("END p\n")
    start = write_bytes("stalled", largest_plate, 0s).bytes().utf8_lossy()
    expect send("reader", largest_plate) == whole
    wait(pause)
    rest = write_bytes("stalled", "", 1s)
    received = start + rest.bytes().utf8_lossy()
    if pause < 60s {
      expect received == whole and not rest.is_closed()
    } else {
      expect whole.starts_with(received) and not received.contains("END p") and rest.is_closed()
    }
  })
}

test "a shutdown gives up on a client that has stopped reading" with scenarios {
  with_server(() => {
    _ = write_bytes("stalled", largest_plate, 0s)
    wait(1s)
    since = checkpoint()
    send_sigterm()
    expect since.exit_codes() == [0]
    expect checkpoint().at - since.at <= 4000
    expect not send("stalled", "").contains("END p")
  })
}

const four_rows = "LAYOUT NSSSSF NSSSSF NSSSSF NSSSSF\n"

// The commands for a plate of four rows, whose last three read alike.
fn four_row_plate(first_line: Str, row_a: Str, other_rows: Str) -> Text {
  others = "B C D".words().map(row => "READ {row}1 {other_rows}\n").join("")
  "{first_line}\nREAD A1 {row_a}\n{others}END\n"
}

const dose_series: Text = four_row_plate("PLATE p", "0 110 65 60 20 100", "0 90 45 40 0 100")
fn first_line(reply: Str) -> Text { reply.lines()[0] }

const solvent: Text = four_row_plate("REFERENCE r", "0 20 10 20 20 100", "0 0 -10 0 0 100")

// Agrees on the terms, chooses BIAS reference and sends one. Returns its report.
fn send_reference(connection: Str, reference: Str = solvent) -> Text {
  _ = send(connection, four_rows + criteria)
  expect send(connection, "BIAS reference\n") == "OK\n"
  send(connection, reference)
}

const three_controls: Text = four_rows + criteria.replace("controls=2", "controls=3")

// A1 is a no-effect control that reads as full effect, and C3 is active.
const misdispensed: Text =
  four_row_plate("PLATE p", "100 0 0 0 0 100", "0 0 0 0 0 100").replace("C1 0 0 0", "C1 0 0 80")

// Agrees on the terms and sends a plate. Returns its report.
fn send_plate(connection: Str, commands: Str = misdispensed) -> Text {
  _ = send(connection, three_controls)
  send(connection, commands)
}

test "leaving out a misdispensed control saves its plate" with scenarios {
  with_server(() => {
    expect first_line(send_plate("a"))
      == "PLATE p rejected reason=poor_separation z_prime=-1 wells=24 promising=0 doubtful=0"

    lines = send("a", "AMEND A1\n").lines()
    expect lines[0]
      == "PLATE p accepted reason=none z_prime=1 wells=24 promising=1 doubtful=0 amended=1"
    expect lines.count(line => line.starts_with("WELL ")) == 24
    expect lines[25..] == ["END p"]
    expect lines.has("WELL A1 no_effect 100 NA NA excluded")
    expect lines.has("WELL C3 sample 80 80.00 both promising")
  })
}

test "amendments add up, and each is counted even if it changes nothing" with scenarios {
  with_server(() => {
    _ = send_plate("a", "{misdispensed}AMEND A1\n")
    second = send("a", "AMEND C03\n")
    expect first_line(second).ends_with(" promising=0 doubtful=0 amended=2")
    expect second.lines().has("WELL A1 no_effect 100 NA NA excluded")
    expect second.lines().has("WELL C3 sample 80 NA NA excluded")
    expect send("a", "AMEND A1 A1\n") == second.replace("amended=2", "amended=3")
  })
}

test "leaving out too many controls rejects a plate that had passed" with scenarios {
  with_server(() => {
    _ = send_plate("a", "{misdispensed}AMEND A1\n")
    lines = send("a", "AMEND B1\n").lines()
    expect lines[0]
      == "PLATE p rejected reason=too_few_controls z_prime=1 wells=24 promising=0 doubtful=0 amended=2"
    expect lines.has("WELL C3 sample 80 80.00 both unreliable")
  })
}

test "an amendment adds to the exclusions before END, and may name a missing well" with scenarios {
  commands = misdispensed.replace("D1 0 0 0 0 0 100", "D1 0 0 0 0\nREAD D6 100\nEXCLUDE A2")
  with_server(() => {
    _ = send_plate("a", commands)
    lines = send("a", "AMEND A1 A3 D5\n").lines()
    expect lines[0].ends_with(" promising=1 doubtful=0 amended=1")
    expect lines.has("WELL A2 sample 0 NA NA excluded")
    expect lines.has("WELL D5 sample NA NA NA excluded")
    expect lines.has("WELL A4 sample 0 0.00 column_only inactive")
  })
}

test "the next plate has none of the last one's amendments, and counts its own" with scenarios {
  next = misdispensed
    .replace("PLATE p", "PLATE q")
    .replace("A1 100", "A1 0")
    .replace("B1 0 0", "B1 0 70")
  control = "WELL A1 no_effect 0 0.00 uncorrected control"
  with_server(() => {
    _ = send_plate("a", "{misdispensed}AMEND A1\n")
    ended = send("a", next).lines()
    expect ended[0].ends_with(" promising=2 doubtful=0") and ended.has(control)

    amended = send("a", "AMEND B2\n").lines()
    expect amended[0]
      == "PLATE q accepted reason=none z_prime=1 wells=24 promising=1 doubtful=0 amended=1"
    expect amended.has(control)
  })
}

test "the count of amendments comes after the choice of bias" with scenarios {
  with_server(() => {
    _ = send_plate("a", "BIAS none\n{misdispensed}")
    lines = send("a", "AMEND A1\n").lines()
    expect lines[0].ends_with(" promising=1 doubtful=0 bias=none amended=1")
    expect lines.has("WELL C3 sample 80 80.00 uncorrected promising")

    _ = send_reference("b", solvent + dose_series)
    expect first_line(send("b", "AMEND B3\n"))
      .ends_with(" promising=5 doubtful=2 bias=reference reference=r amended=1")
  })
}

test "another connection's plate can't be amended" with scenarios {
  with_server(() => {
    _ = send_plate("a")
    reply = write_bytes("b", "AMEND A1\n", 1s)
    expect reply.bytes() == "ERROR no_plate line 1: send PLATE first\n" and reply.is_closed()
  })
}

test "a refused amendment gets no report, and closes the connection" with scenarios {
  (commands, code) = each(
    ("AMEND", "bad_command"),
    ("AMEND A1 E1", "no_such_well"),
    ("PLATE q\nAMEND A1", "plate_open"),
  )
  with_server(() => {
    _ = send_plate("a")
    reply = write_bytes("a", "{commands}\nAMEND A1\n", 1s)
    lines = reply.bytes().utf8_lossy().lines()
    expect lines.size == 1 and lines[0].starts_with("ERROR {code} ") and reply.is_closed()
  })
}

test "clients that amend a plate of the same name at once each amend their own" with scenarios {
  with_server(() => {
    reports = simulate(only: [], () => tasks.map_index(3, i => {
      client = "client-{i}"
      _ = send_plate(client)
      for _ in 0..i { _ = send(client, "AMEND A1\n") }
      send(client, "AMEND D{i + 2}\n")
    }))

    for i, text in reports {
      expect first_line(text).ends_with(" amended={i + 1}")
      excluded = text.lines().filter(line => line.ends_with(" excluded"))
      expect excluded.map(line => line[5..7]).join(" ") == ["D2", "A1 D3", "A1 D4"][i]
    }
  })
}
