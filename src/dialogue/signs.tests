import ../sketch

fn Dialogue.expect_way_back(edit self, line: Str, way: Str, next: Str) {
  said = @say(line)
  expect said.contains("\nback {way}, ") and said.ends_with("\nNEXT {next} to the finish)")
}

// Junctions 1 to 8 are a ring. A lane from 1 passes 21, 22 and 23, which are beside 3, 5 and 7.
fn ring_with_lane(metres_4_to_5: Int = 1000) -> Frozen<Network> {
  round = sketch.row("1 2 3 4", 1000) + ["4 5 {metres_4_to_5}"] + sketch.row("5 6 7 8 1", 1000)
  lane = sketch.row("1 21 22 23", 500) + ["21 3 600", "22 5 600", "23 7 600"]
  sketch.of("1 2 3 4 5 6 7 8 21 22 23", round + lane)
}

// ## Riding

test "a rider is given three numbers at a time, and needn't report them all" {
  var rider = after(["12 34 56 78 90"])
  expect rider.say("yes") == "at 12 Utrecht (Kromme Rijn)\nNEXT 34 56 78 (11950 m to the finish)"
  expect rider.say("12").ends_with("NEXT 34 56 78 (11950 m to the finish)")
  expect rider.say("at 34").ends_with("NEXT 56 78 90 (9050 m to the finish)")
  expect rider.say("78") == "at 78 Odijk (Kromme Rijn)\nNEXT 90 (3300 m to the finish)"
  expect rider.say("next") == "at 78 Odijk (Kromme Rijn)\nNEXT 90 (3300 m to the finish)"
  expect rider.say("90") == "at 90 Werkhoven (Kromme Rijn)\nARRIVED"
}

test "a repeated sign doesn't skip a ride there and back" {
  var rider = after(["56 78 90 78 56", "yes", "78"])
  expect rider.say("78").ends_with("NEXT 90 78 56 (9200 m to the finish)")
  expect rider.say("90").ends_with("NEXT 78 56 (5900 m to the finish)")
  expect rider.say("78").ends_with("NEXT 56 (2600 m to the finish)")
}

test "neighbors that share a number are passed one at a time" {
  var rider = after(["1 2 2", "yes"], on: sketch.of("1A 2B 2C", ["1A 2B 900", "2B 2C 50"]))
  expect rider.say("2") == "at 2 B (A)\nNEXT 2 (50 m to the finish)"
  expect rider.say("2") == "at 2 C (A)\nARRIVED"
}

test "riding needs a confirmed route" {
  var rider = after([])
  expect rider.say(each("12", "next", "closed")).starts_with("ERR not_riding ")
}

test "planning another route leaves the ride alone until that's confirmed" {
  var rider = after(["12 34 56 78", "yes", "34", "79 12 34"])
  expect rider.say("56").starts_with("ERR answer_first ")
  expect rider.say("next").ends_with("NEXT 56 78 (5750 m to the finish)")
  expect rider.say("yes").ends_with("NEXT 12 34 (11200 m to the finish)")
}

test "a blank line, a missing area or an invisible character is refused, and moves nobody" {
  var rider = after(["12 34 56 78", "yes"])
  for (line, code) in [
    ("", "unknown"),
    ("   ", "unknown"),
    ("12 34 56 in", "no_area"),
    ("3\u{200b}4", "bad_number"),
    ("y\u{200b}es", "unknown"),
  ] {
    expect rider.say(line).starts_with("ERR {code} ")
  }

  expect rider.say("next") == "at 12 Utrecht (Kromme Rijn)\nNEXT 34 56 78 (8650 m to the finish)"
}

// ## Getting lost

test "an unexpected sign locates the rider, and gives a way back" {
  var rider = after(["12 34 56 78 90", "yes"])
  expect rider.say("33") == """
    at 33 Lunetten (Kromme Rijn)
    back 33 55 34, to rejoin your route at 34 Amelisweerd (Kromme Rijn)
    NEXT 55 34 56 (12550 m to the finish)
    """
  expect rider.say("55").contains("back 55 34, ")
  expect rider.say("34") == "at 34 Amelisweerd (Kromme Rijn)\nNEXT 56 78 90 (9050 m to the finish)"
}

test "a sign is taken to be the nearer of two if the other is over twice as far" {
  var rider = after(["35 56 78", "yes"])
  expect rider.say("12").starts_with("at 12 Utrecht ")
}

test "a lost rider is asked when two junctions with their sign's number are near" {
  var rider = after(["56 57 79", "yes"])
  expect rider.say("77") == """
    pick 1: 77 Houten (Kromme Rijn), having left your route at 56 with 8700 m to go
    pick 2: 77 Austerlitz (Heuvelrug), having left your route at 56 with 8700 m to go
    CHOOSE Where are you?
    """
  expect rider.say("2").starts_with("ERR answer_first ")
  expect rider.say("pick 2").ends_with("NEXT 57 79 (10400 m to the finish)")
}

test "a rider who hasn't reported for a while may be lost further on" {
  var rider = after(["35 57 77 8", "yes"])
  expect rider.say("12").contains("pick 2: 12 Doorn (Heuvelrug), having left your route at 8 ")
  expect rider.say("pick 2").ends_with("NEXT 8 (4100 m to the finish)")
}

test "a sign further along the route needs no way back" {
  var rider = after(["12 34 56 78 90 64", "yes"])
  expect rider.say("90") == "at 90 Werkhoven (Kromme Rijn)\nNEXT 64 (3400 m to the finish)"
}

test "the last sign of a round trip may mean that the rider set off the wrong way" {
  var rider = after(["12 33 55 77 78 56 35 12", "yes"])
  expect rider.say("35") == """
    pick 1: 35 De Uithof (Kromme Rijn), having left your route at 12 with 22750 m to go
    pick 2: 35 De Uithof (Kromme Rijn), on your route with 3800 m to go
    CHOOSE Where are you?
    """
}

test "a wrong turn doesn't throw away a short round trip" {
  var rider = after(["12 34 56 57 35 12", "yes"])
  expect rider.say("35") == """
    pick 1: 35 De Uithof (Kromme Rijn), having left your route at 12 with 18450 m to go
    pick 2: 35 De Uithof (Kromme Rijn), on your route with 3800 m to go
    CHOOSE Where are you?
    """
  expect rider.say("pick 1") == """
    at 35 De Uithof (Kromme Rijn)
    back 35 56, to rejoin your route at 56 Bunnik (Kromme Rijn)
    NEXT 56 57 35 (15450 m to the finish)
    """

  rider.say_all(["undo", "35"])
  expect rider.say("pick 2") == "at 35 De Uithof (Kromme Rijn)\nNEXT 12 (3800 m to the finish)"
}

test "a shortcut near the end of a round trip is taken" {
  var rider = after(["12 34 56 57 35 12", "yes", "57", "35"])
  expect rider.say("34") == """
    at 34 Amelisweerd (Kromme Rijn)
    back 34 12, to rejoin your route at 12 Utrecht (Kromme Rijn)
    NEXT 12 (2900 m to the finish)
    """
}

test "a shortcut may leave out all of a route that isn't a round trip" {
  var rider = after(["12 34 56 57 35", "yes"])
  expect rider.say("35") == "at 35 De Uithof (Kromme Rijn)\nARRIVED"
}

test "a rider on a route there and back can say that they're still on the way out" {
  var rider = after(["12 34 56 78 90 64 90 78 56 34 12", "yes"])
  expect rider.say("90") == """
    pick 1: 90 Werkhoven (Kromme Rijn), on your route with 18750 m to go
    pick 2: 90 Werkhoven (Kromme Rijn), on your route with 11950 m to go
    CHOOSE Where are you?
    """
  expect rider.say("pick 1").ends_with("NEXT 64 90 78 (18750 m to the finish)")
}

test "a rider on a route there and back can say that they took a wrong turn on the way out" {
  var rider = after(["12 34 56 78 90 78 56 34 12", "yes"])
  expect rider.say("79") == """
    pick 1: 79 Driebergen (Heuvelrug), having left your route at 12 with 23900 m to go
    pick 2: 79 Driebergen (Heuvelrug), having left your route at 78 with 15250 m to go
    pick 3: 79 Driebergen (Heuvelrug), having left your route at 78 with 8650 m to go
    CHOOSE Where are you?
    """
  expect rider.say("pick 2").ends_with("NEXT 78 90 78 (18750 m to the finish)")
}

test "a way back may pass the finish" {
  var rider = after(["12 34 56 45 21 64", "yes", "79", "78"])
  expect rider.say("90") == """
    at 90 Werkhoven (Kromme Rijn)
    back 90 64 21, to rejoin your route at 21 Cothen (Kromme Rijn)
    NEXT 64 21 64 (15600 m to the finish)
    """
  expect rider.say("64").ends_with("\nNEXT 21 64 (12200 m to the finish)")
  expect rider.say("21").starts_with("at 21 Cothen ")
  expect rider.say("64") == "at 64 't Goy (Kromme Rijn)\nARRIVED"
}

test "a sign that can't be placed, or has no way back, leaves the ride as it was" {
  var rider = after(["64 21 45", "yes"])
  before = rider.say("next")
  expect rider.say("99").starts_with("ERR no_such_sign ")
  expect rider.say("46").starts_with("ERR no_way_back ")
  expect rider.say("next") == before
}

// ## Several wrong turns on a round trip

test "a rider is asked where they are before a second wrong turn costs over half of the trip" {
  var rider = after(["35 57 79 78 77 55 33 12 35", "yes"])
  at_bunnik = rider.say("56")
  expect at_bunnik == """
    at 56 Bunnik (Kromme Rijn)
    back 56 78, to rejoin your route at 78 Odijk (Kromme Rijn)
    NEXT 78 77 55 (19700 m to the finish)
    """
  expect rider.say("34") == """
    pick 1: 34 Amelisweerd (Kromme Rijn), having left your route at 56 with 19700 m to go
    pick 2: 34 Amelisweerd (Kromme Rijn), having left your route at 55 with 8400 m to go
    CHOOSE Where are you?
    """
  rider.expect_way_back("pick 1", "34 56 78", "56 78 77 (22850 m")
  expect rider.say("56") == at_bunnik

  rider.say_all(["undo", "undo", "34"])
  rider.expect_way_back("pick 2", "34 55", "55 33 12 (9700 m")
}

test "ways back may together leave out half of a round trip, counted afresh after rejoining" {
  var rider = after(["1 2 3 4 5 6 7 8 1", "yes", "21"], on: ring_with_lane())
  rider.expect_way_back("pick 1", "21 3", "3 4 5 (6600 m")
  rider.expect_way_back("22", "22 5", "5 6 7 (4600 m")
  rider.expect_way_back("23", "23 22 5", "22 5 6 (5100 m")

  rider.say_all(["5"])
  rider.expect_way_back("23", "23 7", "7 8 1 (2600 m")

  rider.say_all(["undo", "undo", "undo"])
  rider.expect_way_back("23", "23 22 5", "22 5 6 (5100 m")
}

test "ways back may not together leave out a metre more than half of a round trip" {
  var rider =
    after(["1 2 3 4 5 6 7 8 1", "yes", "21", "pick 1"], on: ring_with_lane(metres_4_to_5: 1001))
  rider.expect_way_back("22", "22 21 3", "21 3 4 (7101 m")
}

test "a report doesn't change what a round trip's ways back have left out" {
  var rider =
    after(["1 2 3 4 5 6 7 8 1", "yes", "21", "pick 1", "22", "closed 8 1"], on: ring_with_lane())
  expect rider.say("23") == """
    pick 1: 23 J (A), having left your route at 22 with 6700 m to go
    pick 2: 23 J (A), on your route with 1500 m to go
    CHOOSE Where are you?
    """
  rider.expect_way_back("pick 1", "23 22 5", "22 5 6 (7200 m")
}

test "ways back may leave out over half of a route that isn't a round trip" {
  var rider = after(["1 2 3 4 5 6 7 8", "yes", "21"], on: ring_with_lane())
  rider.expect_way_back("22", "22 23 7", "23 7 8 (2100 m")
}
