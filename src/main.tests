// These tests run the real main on a simulated network and clock.
import tasks
import server/scenarios { checkpoint, run_command, send_sigterm, wait, write_bytes }
import ./sample

with scenarios

fn with_server(scenario: fn()) { with_server_on(sample.text, scenario) }

fn with_server_on(network: [u8], scenario: fn()) {
  scenarios.run(
    main,
    settings: ["--listen", "127.0.0.1:8090", "--network", "network.txt"],
    files: [("network.txt", network)],
    scenario,
  )
}

fn receive(rider: Str) -> Text { write_bytes(rider, "", 1s).bytes().utf8_lossy() }

fn connect(rider: Str) { expect receive(rider).starts_with("HELLO ") }

// Sends a line on the rider's connection, which stays open, and returns the reply.
fn say(rider: Str, line: Str) -> Text {
  write_bytes(rider, "{line}\r\n", 1s).bytes().utf8_lossy().trim_suffix("\n")
}

// Says lines that only set a test up, none of which may be refused.
fn say_all(rider: Str, lines: [Text]) {
  for line in lines { expect not say(rider, line).contains("ERR ") }
}

test "a rider looks up a number, and leaves" {
  with_server(() => {
    connect("ann")
    expect say("ann", "where 12")
      == "place 12 Utrecht (Kromme Rijn)\nplace 12 Doorn (Heuvelrug)\nOK"
    expect say("ann", "where 13").starts_with("ERR no_junction ")

    last = write_bytes("ann", "quit\nwhere 12\n", 1s)
    expect last.bytes() == "BYE Goede reis!\n"
    expect last.is_closed()
  })
}

test "a bad line is refused, and the connection stays open" {
  with_server(() => {
    connect("ann")
    expect say("ann", "wehre 8").starts_with("ERR unknown ")
    expect say("ann", "1 ".repeat(2000)) == "ERR too_long That line is too long."
    expect write_bytes("ann", [0xff, '\n'], 1s).bytes().starts_with("ERR unknown ")
    expect say("ann", "WHERE 08") == "place 8 Maarn (Heuvelrug)\nOK"
  })
}

test "a line may have 2,048 bytes, and a longer one doesn't end the ride" {
  with_server(() => {
    connect("ann")
    say_all("ann", ["12 34 56 78", "yes"])
    expect say("ann", "56".pad_end(2049)).starts_with("ERR too_long ")
    expect say("ann", "34".pad_end(2048)).ends_with("NEXT 56 78 (5750 m to the finish)")
  })
}

test "a browser is hung up on, but the same line from a rider is only refused" {
  with_server(() => {
    for client in ["browser", "ann"] { connect(client) }
    expect write_bytes("browser", "GET / HTTP/1.1\r\n", 1s).is_closed()

    say_all("ann", ["help"])
    expect say("ann", "GET / HTTP/1.1").starts_with("ERR unknown ")
    expect say("ann", "where 8").ends_with("\nOK")
  })
}

test "riders who talk at once each get their own route" {
  with_server(() => {
    replies = simulate(only: [], () => tasks.map_index(4, i => {
      rider = "rider-{i}"
      connect(rider)
      say_all(rider, ["12 34 56", "pick {1 + i % 2}", "yes"])
      say(rider, "34")
    }))

    west = "at 34 Amelisweerd (Kromme Rijn)\nNEXT 56 (3150 m to the finish)"
    east = "at 34 Leersum (Heuvelrug)\nNEXT 56 (2700 m to the finish)"
    expect replies == [west, east, west, east]
  })
}

test "riders who report at once don't change each other's answers, or a later rider's" {
  with_server(() => {
    offers = simulate(only: [], () => tasks.map_index(3, i => {
      rider = "rider-{i}"
      connect(rider)
      say_all(rider, ["12 34 56 78 90", "yes"])
      say_all(rider, [["34", "56", "34"][i], if i < 2 { "closed" } else { "next" }])
      say(rider, "12 34 56 78")
    }))

    expect offers[0].starts_with("route 12 35 56 78\n")
    expect offers[1].starts_with("route 12 34 56 57 79 78\n")
    expect offers[2].starts_with("route 12 34 56 78\n") and offers[2].contains("distance 8650 m ")

    connect("later")
    expect say("later", "12 34 56 78") == offers[2]
  })
}

// ## Silence

const too_silent = "BYE You've been silent for too long.\n"

test "each kind of silence is allowed for just as long as it should be" {
  (typed, allowed) = each(
    ("", 15m),
    ("12 34 56 78\n", 15m),
    ("12 34 56 78\nyes\n", 6h),
    ("12 34 56 78\nyes\n56\n", 6h),
    ("12 34 56 78\nyes\n33\n", 6h),
    ("12 34 56 78\nyes\nwehre\n", 6h),
    ("12 34 56 78\nyes\n12 34 56\n", 6h),
    ("12 34 56 78\nyes\n78\n", 15m),
    ("12 3", 2m),
    ("12 34 56 78\nyes\n3", 2m),
  )
  with_server(() => {
    connect("ann")
    _ = write_bytes("ann", typed, 1s)
    wait(allowed - 3s)
    expect receive("ann") == ""

    wait(3s)
    last = write_bytes("ann", "", 1s)
    expect last.bytes() == too_silent
    expect last.is_closed()
  })
}

test "a ride goes on after hours of silence, in which another connection has timed out" {
  with_server(() => {
    for rider in ["ann", "bob"] { connect(rider) }
    say_all("ann", ["12 34 56 78", "yes"])
    wait(5h)
    expect receive("bob") == too_silent
    expect say("ann", "56").ends_with("NEXT 78 (2600 m to the finish)")
  })
}

test "a line that arrives in slow pieces is read whole" {
  with_server(() => {
    connect("ann")
    for piece in ["12 3", "4 56"] {
      expect write_bytes("ann", piece, 1s).bytes().is_empty()
      wait(115s)
    }

    expect say("ann", " 78").starts_with("route 12 34 56 78\n")
  })
}

// ## Starting and stopping

// What the server says as it refuses to start on a network.
fn complaint_about(network: [u8]) -> Text {
  var complaint = ""
  scenarios.run(main, autostart: false, files: [("bad.txt", network)], () => {
    ended = run_command("--listen 127.0.0.1:8090 --network bad.txt")
    expect ended.exit_code == 1
    complaint = ended.stderr
  })

  complaint
}

const two_junctions = "area A\njunction a 1 Brug\njunction b 2 Molen\n"
const with_de_molen = "area A\njunction a 1 X\njunction b 2 De Molen\n"

test "the server doesn't start on a bad network" {
  expect complaint_about("area A\npath a b 5\n").contains("line 2 of the network")
}

test "the server doesn't start if a path is both open and closed" {
  complaint = complaint_about(two_junctions + "path a b 500\npath b a 500 closed\n")
  expect complaint.contains("line 5 of the network: ") and complaint.contains("line 4 ")
}

test "the server doesn't start if two junctions would read alike" {
  complaint = complaint_about(two_junctions + "junction c 02 Molen\n")
  expect complaint.contains("line 4 of the network: ") and complaint.contains("line 3 ")
}

test "the server doesn't start if only a pasted space or an invisible tells junctions apart" {
  name = each("De\u{a0}Molen", "De Molen\u{200b}", "De Molen \u{200b}", "De Mo\u{ad}len")
  complaint = complaint_about(with_de_molen + "junction c 2 {name}\n")
  expect complaint.contains("line 4 of the network: ") and complaint.contains("line 3 ")
}

test "the server doesn't start if an invisible character makes a path's id unknown" {
  complaint = complaint_about(with_de_molen + "path a b\u{200b} 5\n")
  expect complaint.contains("line 4 of the network: ")
  expect complaint.contains("no junction above this line has that id")
}

test "the server starts if two junctions differ only by a look-alike letter" {
  with_server_on(with_de_molen + "junction c 2 De M\u{43e}len\n", () => {
    connect("ann")
    expect say("ann", "where 2") == "place 2 De Molen (A)\nplace 2 De M\u{43e}len (A)\nOK"
  })
}

test "the server doesn't start if the last line has no line feed" {
  whole = sample.text.utf8_lossy()
  damaged: List<(List<u8>, Int)> = [
    (concat([whole.cut_text("5400 closed").0, "54"]), 31),
    (whole.trim_suffix("\n").bytes, 56),
    (whole.replace("\n", "\r").into_bytes(), 1),
    (concat([whole, "area Frysl", "â".bytes[..1]]), 57),
  ]
  (network, line_number) = damaged[each(0..4)]
  complaint = complaint_about(network)
  expect complaint.contains("line {line_number} of the network: ")
  expect complaint.contains("may be cut short") and complaint.contains("line feed")
}

test "the server doesn't start without a junction" {
  expect complaint_about(each("", "# Hello\narea A\n")).contains("no junction")
}

test "the server doesn't start on a file that isn't UTF-8" {
  complaint = complaint_about(concat([two_junctions, "area Frysl", [0xe2], "n\n"]))
  expect complaint.contains(`"bad.txt": it isn't UTF-8 text`)
}

test "the server doesn't start on a port that's taken" {
  with_server(() => {
    expect run_command("--listen 127.0.0.1:8090 --network network.txt").exit_code == 1
  })
}

test "a shutdown tells an idle rider, and doesn't wait for them" {
  with_server(() => {
    connect("ann")
    since = checkpoint()
    send_sigterm()
    expect since.exit_codes() == [0]
    expect checkpoint().at - since.at < 1000
    expect receive("ann") == "BYE The server is stopping.\n"
  })
}
