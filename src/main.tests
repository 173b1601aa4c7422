// These tests run the real main on a simulated network and clock.
import server/scenarios { checkpoint, send_sigterm, write_bytes }

fn with_server(scenario: fn()) {
  scenarios.run(main, settings: ["--listen", "127.0.0.1:8090"], scenario)
}

// Sends text on the named connection, which stays open, and returns what arrives within a second.
fn send(connection: Str, text: Str) -> Text {
  write_bytes(connection, text, 1s).bytes().utf8_lossy()
}

const criteria = "CRITERIA full_effect=higher min_controls=2 min_z_prime=0.5 min_score=50\n"

test "a layout is acknowledged with its counts" with scenarios {
  with_server(() => {
    expect send("a", "\nLAYOUT NSSF  NSXF\r\n")
      == "OK rows=2 columns=4 sample=3 no_effect=2 full_effect=2 unused=1\n"
  })
}

test "every well is reported once, in the layout's order, however its reading came" with scenarios {
  with_server(() => {
    _ = send("a", "LAYOUT NSSF NSXF\n{criteria}")
    expect send("a", "PLATE p1\nREAD B03 7 200\nEXCLUDE A2\nREAD A1 1e1 55.5 NA -2") == ""
    expect send("a", "00\nREAD B2 0\nEND\n").lines() == [
      "PLATE p1 rejected reason=too_few_controls z_prime=NA wells=8 promising=0",
      "WELL A1 no_effect 10 0.00 uncorrected control",
      "WELL A2 sample 55.5 NA NA excluded",
      "WELL A3 sample NA NA NA missing",
      "WELL A4 full_effect -200 2100.00 uncorrected control",
      "WELL B1 no_effect NA NA NA missing",
      "WELL B2 sample 0 100.00 uncorrected unreliable",
      "WELL B3 unused 7 NA NA excluded",
      "WELL B4 full_effect 200 -1900.00 uncorrected control",
      "END p1",
    ]
  })
}

test "each plate gets a verdict on its own usable controls" with scenarios {
  with_server(() => {
    expect send("a", criteria) == "OK\n"
    _ = send("a", "LAYOUT NNNNFFF\n")
    expect send("a", "PLATE p\nREAD A1 5 10 15 900 125 130 135\nEXCLUDE A4\nEND\n").lines()[0]
      == "PLATE p accepted reason=none z_prime=0.75 wells=7 promising=0"
    expect send("a", "PLATE q\nREAD A1 5 10 15 NA 45 50 55\nEND\n").lines()[0]
      == "PLATE q rejected reason=poor_separation z_prime=0.25 wells=7 promising=0"
    expect send("a", "PLATE r\nREAD A1 125 130 135 NA 5 10 15\nEND\n").lines()[0]
      == "PLATE r rejected reason=reversed_controls z_prime=0.75 wells=7 promising=0"
  })
}

test "an accepted plate names its promising wells" with scenarios {
  with_server(() => {
    _ = send("a", "LAYOUT NSF NSF\n{criteria}")
    expect send("a", "PLATE p\nREAD A1 20 170 220\nREAD B1 20 19.999 220\nEND\n").lines() == [
      "PLATE p accepted reason=none z_prime=1 wells=6 promising=1",
      "WELL A1 no_effect 20 0.00 uncorrected control",
      "WELL A2 sample 170 75.00 uncorrected promising",
      "WELL A3 full_effect 220 100.00 uncorrected control",
      "WELL B1 no_effect 20 0.00 uncorrected control",
      "WELL B2 sample 19.999 0.00 uncorrected inactive",
      "WELL B3 full_effect 220 100.00 uncorrected control",
      "END p",
    ]
  })
}

test "a refused line is named, and nothing after it is carried out" with scenarios {
  with_server(() => {
    reply = write_bytes("a", "\nLAYOUT NSF NQF\nLAYOUT NF NF\n", 1s)
    expect reply.bytes() == "ERROR bad_role line 2: a layout's wells are S, N, F or X\n"
    expect reply.is_closed()
  })
}

test "a shutdown doesn't wait for an idle client" with scenarios {
  with_server(() => {
    expect send("a", "LAYOUT NF NF\n").starts_with("OK ")
    since = checkpoint()
    send_sigterm()
    expect since.exit_codes() == [0]
    expect checkpoint().at - since.at < 1000
  })
}
