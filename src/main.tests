// The connection itself: other clients, the limits on time, and shutdown. src/scenes has the other
// subjects. All of those tests run the real main on a simulated network and clock.
import tasks
import server/scenarios { checkpoint, close, send_sigterm, wait, write_bytes }
import ./commands { criteria }
import ./scenes/client { refusal_for, report_for, send }

with scenarios

pub fn with_server(scenario: fn()) {
  scenarios.run(main, settings: ["--listen", "127.0.0.1:8090"], scenario)
}

const half_read: Text = "LAYOUT NF NF\n{criteria()}PLATE p\nREAD A1 1 9\n"

test "a dropped connection leaves nothing behind" {
  with_server(() => {
    _ = send("a", half_read)
    close("a")
    expect refusal_for("a", "END\n").starts_with("ERROR no_plate line 1")
  })
}

test "clients that stream a plate of the same name at once each get their own" {
  with_server(() => {
    reports = simulate(only: [], () => tasks.map_index(3, i => {
      client = "client-{i}"
      _ = send(client, "LAYOUT NSF NXF\n{criteria()}PLATE p\nREAD A1 0 {40 * i} 100\n")
      report_for(client, "READ B1 0 NA 100\nEND\n")
    }))

    expect reports.map(report => report.wells[1]) == [
      "WELL A2 sample 0 0.00 uncorrected inactive",
      "WELL A2 sample 40 40.00 uncorrected inactive",
      "WELL A2 sample 80 80.00 uncorrected promising",
    ]
  })
}

fn serve_one_client() -> u8 {
  has_listened = listener.serve(
    "127.0.0.1",
    8090,
    listener.Options { ..talk.options, max_connections: 1 },
    port => Console.line("listening on 127.0.0.1:{port}"),
    connection => talk.handle_connection(edit connection),
    talk.send_goodbye,
  )
  if has_listened { 0 } else { 1 }
}

test "a full server turns a newcomer away, and keeps the open plate" {
  scenarios.run(serve_one_client, () => {
    _ = send("a", half_read)
    wait(10m)
    expect write_bytes("b", "LAYOUT NF NF\n", 30s).bytes()
      == "ERROR full the server has no room, so try again later\n"
    expect report_for("a", "READ B1 1 9\nEND\n").plate_line.starts_with("PLATE p accepted ")
  })
}

test "a slow instrument keeps its plate, but not forever" {
  with_server(() => {
    _ = send("a", half_read)
    wait(59m)
    expect report_for("a", "READ B1 1 9\nEND\n").plate_line.starts_with("PLATE p accepted ")
    wait(61m)
    expect refusal_for("a", "") == "ERROR idle nothing arrived for too long"
  })
}

test "a client that stalls in the middle of a line gets a minute" {
  with_server(() => {
    expect send("a", "LAYOUT NF NF\nLAY").starts_with("OK ")
    wait(50s)
    expect send("a", "") == ""
    wait(15s)
    expect refusal_for("a", "") == "ERROR idle nothing arrived for too long"
  })
}

// This plate's report is more than the network will hold for a client that isn't reading.
const largest_plate: Text = "LAYOUT {"N{"S".repeat(94)}F ".repeat(64)}\n{criteria()}PLATE p\nEND\n"

test "a client that stops reading gets a minute, and holds up nobody else" {
  pause = each(50s, 70s)
  with_server(() => {
    whole = send("reader", largest_plate)
    expect whole.ends_with("END p\n")
    start = write_bytes("stalled", largest_plate, 0s).bytes().utf8_lossy()
    expect send("reader", largest_plate) == whole
    wait(pause)
    rest = write_bytes("stalled", "", 1s)
    received = start + rest.bytes().utf8_lossy()
    if pause < 60s {
      expect received == whole and not rest.is_closed()
    } else {
      expect whole.starts_with(received) and not received.contains("END p") and rest.is_closed()
    }
  })
}

test "a shutdown doesn't wait for an idle client" {
  with_server(() => {
    expect send("a", "LAYOUT NF NF\n").starts_with("OK ")
    since = checkpoint()
    send_sigterm()
    expect since.exit_codes() == [0]
    expect checkpoint().at - since.at < 1000
  })
}

test "a shutdown tells a client that its open plate gets no report" {
  with_server(() => {
    _ = send("a", half_read)
    send_sigterm()
    expect refusal_for("a", "") == "ERROR stopping the server is shutting down"
  })
}

test "a shutdown gives up on a client that has stopped reading" {
  with_server(() => {
    _ = write_bytes("stalled", largest_plate, 0s)
    wait(1s)
    since = checkpoint()
    send_sigterm()
    expect since.exit_codes() == [0]
    expect checkpoint().at - since.at <= 4000
    expect not send("stalled", "").contains("END p")
  })
}
