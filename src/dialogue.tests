import random
import ./dialogue_model { Model }
import ./sample
import ./sketch { Area }
import ./small_world

fn Dialogue.say(edit self, line: Str) -> Text {
  said = @respond(request.parse(line)) catch reason { reply.refused(reason) }

  // A client reads up to the first line that begins in capitals.
  lines = said.lines()
  expect said.ends_with("\n") and lines.find_where(each => each[0] is 'A'..='Z') == lines.size - 1

  // No two options read alike.
  options = lines.filter(each => each.starts_with("pick ")).map(each => each.cut(':').1)
  expect Set.of(options).size == options.size
  said.trim_suffix("\n")
}

// Says lines that only set a test up, none of which may be refused.
fn Dialogue.say_all(edit self, lines: [Str]) {
  for line in lines { expect not @say(line).contains("ERR ") }
}

// A rider who has said these lines, on the sample unless another network is given.
fn after(lines: [Str], on: Frozen<Network>? = none) -> Dialogue {
  var rider = Dialogue(on else sample.load())
  rider.say_all(lines)
  rider
}

fn first_answer(line: Str) -> Text {
  var rider = after([])
  rider.say(line)
}

// ## Planning

test "a proposal gives its repairs, its detours and its distance" {
  var rider = after([])
  expect rider.say("12 34 78 90 22 45") == """
    route 12 34 56 78 90 64 21 45
    from 12 Utrecht (Kromme Rijn)
    to 45 Wijk bij Duurstede (Kromme Rijn)
    repair you skipped 56 Bunnik (Kromme Rijn)
    repair you typed 22 for 21 Cothen (Kromme Rijn)
    closed 90 Werkhoven (Kromme Rijn) to 21 Cothen (Kromme Rijn)
    detour 90 64 21
    distance 25150 m = 2900 + 3150 + 2600 + 3300 + 3400 + 6100 + 3700
    CONFIRM Ride this route? Type yes or no.
    """
}

test "every closure is named, each with its detour" {
  var rider = after([])
  expect rider.say("78 90 21 90 78") == """
    route 78 90 64 21 64 90 78
    from 78 Odijk (Kromme Rijn)
    to 78 Odijk (Kromme Rijn)
    closed 90 Werkhoven (Kromme Rijn) to 21 Cothen (Kromme Rijn)
    detour 90 64 21
    closed 21 Cothen (Kromme Rijn) to 90 Werkhoven (Kromme Rijn)
    detour 21 64 90
    distance 25600 m = 3300 + 3400 + 6100 + 6100 + 3400 + 3300
    CONFIRM Ride this route? Type yes or no.
    """
}

test "a detour doesn't double back, and names what it bypasses" {
  var rider = after([])
  expect rider.say("64 90 21") == """
    route 64 21
    from 64 't Goy (Kromme Rijn)
    to 21 Cothen (Kromme Rijn)
    closed 90 Werkhoven (Kromme Rijn) to 21 Cothen (Kromme Rijn)
    detour 64 21
    bypass 90 Werkhoven (Kromme Rijn)
    distance 6100 m = 6100
    CONFIRM Ride this route? Type yes or no.
    """
}

test "a round trip is offered with all of its junctions" {
  var rider = after([])
  expect rider.say("64 90 21 64") == """
    route 64 90 64 21 64
    from 64 't Goy (Kromme Rijn)
    to 64 't Goy (Kromme Rijn)
    closed 90 Werkhoven (Kromme Rijn) to 21 Cothen (Kromme Rijn)
    detour 90 64 21
    distance 19000 m = 3400 + 3400 + 6100 + 6100
    CONFIRM Ride this route? Type yes or no.
    """
}

test "a string that fits two places can't be confirmed until one is picked" {
  var rider = after([])
  expect rider.say("12 34 56") == """
    pick 1: 12 34 56, from 12 Utrecht (Kromme Rijn)
    pick 2: 12 34 56, from 12 Doorn (Heuvelrug)
    CHOOSE These fit equally well. Which do you mean?
    """
  expect rider.say("yes").starts_with("ERR not_asked ")
  expect rider.say("pick -1").starts_with("ERR no_such_option ")
  expect rider.say("pick 0").starts_with("ERR no_such_option ")
  expect rider.say("pick 3").starts_with("ERR no_such_option ")
  expect rider.say("pick 2").contains("to 56 Amerongen (Heuvelrug)\ndistance 9000 m")
}

test "a tie of three is asked about, and any of them can be picked" {
  var rider = after([])
  expect rider.say("12 34 99 34 56 78") == """
    pick 1: 12 34 [12] 34 56 78, via 12 Utrecht (Kromme Rijn)
    pick 2: 12 34 [56] 34 56 78, via 56 Bunnik (Kromme Rijn)
    pick 3: 12 34 [55] 34 56 78, via 55 Fort Vechten (Kromme Rijn)
    CHOOSE These fit equally well. Which do you mean?
    """
  expect rider.say("yes").starts_with("ERR not_asked ")

  (choice, skipped) = each((1, 12), (2, 56), (3, 55))
  expect rider.say("pick {choice}").starts_with("route 12 34 {skipped} 34 56 78\n")
}

test "a tie among as many places as there are in the country lists them all" {
  areas = List.filled_by(100, i => Area { name: "A{i}", junctions: "1Dam#{i} 2Brug#{i}" })
  paths = List.filled_by(100, i => "1Dam#{i} 2Brug#{i} {500 + i}")
  var rider = Dialogue(sketch.of_areas(areas, paths))
  options = List.filled_by(100, i => "pick {i + 1}: 1 2, from 1 Dam (A{i})\n")
  expect rider.say("1 2") == options.join("") + "CHOOSE These fit equally well. Which do you mean?"
  expect rider.say("pick 100").contains("to 2 Brug (A99)\ndistance 599 m")
}

test "each gap that can be filled two ways gets its own question" {
  var rider = after([])
  expect rider.say("33 12 56 78 56 12") == """
    pick 1: 33 12 [34] 56 78 56 ..., via 34 Amelisweerd (Kromme Rijn)
    pick 2: 33 12 [35] 56 78 56 ..., via 35 De Uithof (Kromme Rijn)
    CHOOSE These fit equally well. Which do you mean?
    """
  expect rider.say("pick 2").starts_with("pick 1: 33 12 [35] 56 78 56 [34] 12, via 34 ")
  expect rider.say("pick 1").starts_with("route 33 12 35 56 78 56 34 12\n")
}

test "naming the area saves the question" {
  var rider = after([])
  expect rider.say("12 34 56 in kromme rijn").starts_with("route 12 34 56\nfrom 12 Utrecht ")
  expect rider.say("12 34 56 in Texel").starts_with("ERR no_area ")
}

test "an area's name may have an accent, in either case" {
  world = sketch.of_areas([Area { name: "Fryslân", junctions: "1 2" }], ["1 2 900"])
  var rider = Dialogue(world)
  expect rider.say("1 2 in {each("fryslân", "FRYSLÂN")}").starts_with("route 1 2\n")
}

// The sample, with one area's name written differently in the file.
fn with_area_written(area: Str, written: Str) -> Frozen<Network> {
  sample.parse(sample.text.utf8_lossy().replace("area {area}", "area {written}"))
}

test "a no-break space is an ordinary one, in the file and in what's typed" {
  var rider = Dialogue(with_area_written("Kromme Rijn", "Kromme\u{a0}Rijn"))
  line = each("12 34 56 in Kromme Rijn", "12 34 56 in Kromme~Rijn", "12~34~56 in Kromme Rijn")
  expect rider.say(line.replace("~", "\u{a0}")) == """
    route 12 34 56
    from 12 Utrecht (Kromme Rijn)
    to 56 Bunnik (Kromme Rijn)
    distance 6050 m = 2900 + 3150
    CONFIRM Ride this route? Type yes or no.
    """
}

test "an area can be named without its soft hyphen" {
  var rider = Dialogue(with_area_written("Heuvelrug", "Heuvel\u{ad}rug"))
  expect rider.say("12 34 56 in Heuvelrug").contains("\nfrom 12 Doorn (Heuvel\u{ad}rug)\n")
}

test "nothing is offered for a string that doesn't fit, or that a closure blocks" {
  var rider = after([])
  expect rider.say("1 2 3").starts_with("ERR no_fit ")
  expect rider.say("21 45 46") == """
    closed 45 Wijk bij Duurstede (Kromme Rijn) to 46 Rijswijk (Kromme Rijn)
    ERR blocked That path is closed, and there's no way round it.
    """
  expect rider.say("yes").starts_with("ERR not_asked ")
}

test "a path may be given twice, and one of another length may be closed" {
  world = sketch.of("1 2", ["1 2 500", each("2 1 500", "2 1 450 closed")])
  var rider = Dialogue(world)
  expect rider.say("1 2").contains("\ndistance 500 m = 500\n")
}

test "junctions with one number may differ in just their name, or just their area" {
  (lines, printed) = each(
    ("junction c 2 Molen Oost", "2 Molen Oost (A)"),
    ("area B\njunction c 02 Molen", "2 Molen (B)"),
  )
  var rider = Dialogue(sample.parse("area A\njunction a 1 Brug\njunction b 2 Molen\n{lines}\n"))
  expect rider.say("where 2") == "place 2 Molen (A)\nplace {printed}\nOK"
}

test "nothing fits an empty network" {
  var rider = Dialogue(Frozen.of(Network([], [])))
  expect rider.say("12 34").starts_with("ERR no_fit ")
}

test "a route that was turned down can't be confirmed" {
  var rider = after(["12 34 56 78", "no"])
  expect rider.say(each("yes", "no", "pick 1")).starts_with("ERR not_asked ")
  expect rider.ride is none
}

// ## Repeated numbers

test "a junction that's typed twice counts once" {
  var rider = after([])
  expect rider.say("12 34 34 56 78") == """
    route 12 34 56 78
    from 12 Utrecht (Kromme Rijn)
    to 78 Odijk (Kromme Rijn)
    repair you repeated 34
    distance 8650 m = 2900 + 3150 + 2600
    CONFIRM Ride this route? Type yes or no.
    """

  at_start = "at 12 Utrecht (Kromme Rijn)\nNEXT 34 56 78 (8650 m to the finish)"
  expect rider.say("yes") == at_start
  expect rider.say("34 34").starts_with("ERR bad_count ")
  expect rider.say("next") == at_start
}

test "each extra copy of a number has a repair line, however it's written" {
  expect first_answer("12 12 012 34 56 78,78") == """
    route 12 34 56 78
    from 12 Utrecht (Kromme Rijn)
    to 78 Odijk (Kromme Rijn)
    repair you repeated 12
    repair you repeated 12
    repair you repeated 78
    distance 8650 m = 2900 + 3150 + 2600
    CONFIRM Ride this route? Type yes or no.
    """
}

test "repeats stand among the other repairs in the order that they were typed" {
  (line, repairs) = each(
    (
      "12 12 34 78 90 90",
      "repair you repeated 12\nrepair you skipped 56 Bunnik (Kromme Rijn)\nrepair you repeated 90",
    ),
    (
      "12 34 99 99 78 90",
      "repair you typed 99 for 56 Bunnik (Kromme Rijn)\nrepair you repeated 99",
    ),
  )
  expect first_answer(line) == """
    route 12 34 56 78 90
    from 12 Utrecht (Kromme Rijn)
    to 90 Werkhoven (Kromme Rijn)
    {repairs}
    distance 11950 m = 2900 + 3150 + 2600 + 3300
    CONFIRM Ride this route? Type yes or no.
    """
}

test "options don't show a repeat, and the offer after a pick does" {
  var rider = after([])
  expect rider.say("12 34 34 56") == """
    pick 1: 12 34 56, from 12 Utrecht (Kromme Rijn)
    pick 2: 12 34 56, from 12 Doorn (Heuvelrug)
    CHOOSE These fit equally well. Which do you mean?
    """

  offer = rider.say("pick 2")
  expect offer == """
    route 12 34 56
    from 12 Doorn (Heuvelrug)
    to 56 Amerongen (Heuvelrug)
    repair you repeated 34
    distance 9000 m = 6300 + 2700
    CONFIRM Ride this route? Type yes or no.
    """
  expect first_answer("12 34 34 56 in Heuvelrug") == offer
}

test "the way out can be joined to the way home" {
  (line, repairs) = each(("35 56 78 78 56 35", "repair you repeated 78\n"), ("35 56 78 56 35", ""))
  expect first_answer(line) == """
    route 35 56 78 56 35
    from 35 De Uithof (Kromme Rijn)
    to 35 De Uithof (Kromme Rijn)
    {repairs}distance 11300 m = 3050 + 2600 + 2600 + 3050
    CONFIRM Ride this route? Type yes or no.
    """
}

test "a repeat is listed even if a detour bypasses its junction" {
  expect first_answer("64 90 90 21") == """
    route 64 21
    from 64 't Goy (Kromme Rijn)
    to 21 Cothen (Kromme Rijn)
    repair you repeated 90
    closed 90 Werkhoven (Kromme Rijn) to 21 Cothen (Kromme Rijn)
    detour 64 21
    bypass 90 Werkhoven (Kromme Rijn)
    distance 6100 m = 6100
    CONFIRM Ride this route? Type yes or no.
    """
}

test "a repeat neither earns a repair nor uses one up" {
  expect first_answer(each("12 12 12 99 99 99", "12 99")).starts_with("ERR no_fit ")
  expect first_answer("56 56 56 90 90 90").starts_with("route 56 78 90\n")
}

test "the limit of 200 numbers counts every copy" {
  repairs = "repair you repeated 78\n".repeat(198)
  expect first_answer("56" + " 78".repeat(199)) == """
    route 56 78
    from 56 Bunnik (Kromme Rijn)
    to 78 Odijk (Kromme Rijn)
    {repairs}distance 2600 m = 2600
    CONFIRM Ride this route? Type yes or no.
    """
  expect first_answer("56" + " 78".repeat(200)).starts_with("ERR bad_count ")
}

test "one number is too few, however often it's typed" {
  line = each("34 34", "99 99 99", "8-08", "34 34 in Heuvelrug", "34 34 in Texel")
  expect first_answer(line).starts_with("ERR bad_count ")
}

// The row 1 2 2 3 4, where two areas meet between the 2s.
fn row_with_twins() -> Frozen<Network> {
  areas = [
    Area { name: "West", junctions: "1A 2B" },
    Area { name: "East", junctions: "2C 3D 4E" },
    Area { name: "North", junctions: "2F" },
  ]
  sketch.of_areas(areas, ["1A 2B 10", "2C 3D 30", "3D 4E 40", "2B 2C 20"])
}

test "neighbors that share a number aren't taken for a repeat" {
  (line, route, repairs) = each(
    ("1 2 2", "1 2 2", ""),
    ("1 2 2 3", "1 2 2 3", ""),
    ("2 2 in East", "2 2", ""),
    ("1 2 2 2 1", "1 2 2 2 1", ""),
    ("1 2 2 4", "1 2 2 3 4", "repair you skipped 3 D (East)"),
    ("1 1 2 2", "1 2 2", "repair you repeated 1"),
    ("1 2 2 2 3", "1 2 2 3", "repair you repeated 2"),
    ("1 2 2 1", "1 2 1", "repair you repeated 2"),
  )
  var rider = Dialogue(row_with_twins())
  said = rider.say(line)
  expect said.starts_with("route {route}\n")
  expect said.lines().filter(each => each.starts_with("repair ")).join("\n") == repairs
}

test "a number twice is only a route if it can start at neighbors that share it" {
  var rider = Dialogue(row_with_twins())
  expect rider.say("2 2")
    .starts_with("pick 1: 2 2, from 2 B (West)\npick 2: 2 2, from 2 C (East)\nC")
  expect rider.say(each("2 2 in North", "3 3")).starts_with("ERR bad_count ")
}

test "neighbors that share a number take a string from another area, unless that area is named" {
  texel = """
    area Texel
    junction t0 12 T0
    junction t1 34 T1
    junction t2 34 T2
    junction t3 56 T3
    junction t4 78 T4
    path t0 t1 1000
    path t1 t2 1000
    path t2 t3 1000
    path t3 t4 1000
    """
  var rider = Dialogue(sample.with_lines(texel))
  expect rider.say("12 34 34 56 78") == """
    route 12 34 34 56 78
    from 12 T0 (Texel)
    to 78 T4 (Texel)
    distance 4000 m = 1000 + 1000 + 1000 + 1000
    CONFIRM Ride this route? Type yes or no.
    """
  expect rider.say("12 34 34 56 78 in Kromme Rijn") == """
    route 12 34 56 78
    from 12 Utrecht (Kromme Rijn)
    to 78 Odijk (Kromme Rijn)
    repair you repeated 34
    distance 8650 m = 2900 + 3150 + 2600
    CONFIRM Ride this route? Type yes or no.
    """
}

// ## Riding

test "a rider is given three numbers at a time, and needn't report them all" {
  var rider = after(["12 34 56 78 90"])
  expect rider.say("yes") == "at 12 Utrecht (Kromme Rijn)\nNEXT 34 56 78 (11950 m to the finish)"
  expect rider.say("12").ends_with("NEXT 34 56 78 (11950 m to the finish)")
  expect rider.say("at 34").ends_with("NEXT 56 78 90 (9050 m to the finish)")
  expect rider.say("78") == "at 78 Odijk (Kromme Rijn)\nNEXT 90 (3300 m to the finish)"
  expect rider.say("next") == "at 78 Odijk (Kromme Rijn)\nNEXT 90 (3300 m to the finish)"
  expect rider.say("90") == "at 90 Werkhoven (Kromme Rijn)\nARRIVED"
}

test "a repeated sign doesn't skip a ride there and back" {
  var rider = after(["56 78 90 78 56", "yes", "78"])
  expect rider.say("78").ends_with("NEXT 90 78 56 (9200 m to the finish)")
  expect rider.say("90").ends_with("NEXT 78 56 (5900 m to the finish)")
  expect rider.say("78").ends_with("NEXT 56 (2600 m to the finish)")
}

test "neighbors that share a number are passed one at a time" {
  var rider = after(["1 2 2", "yes"], on: sketch.of("1A 2B 2C", ["1A 2B 900", "2B 2C 50"]))
  expect rider.say("2") == "at 2 B (A)\nNEXT 2 (50 m to the finish)"
  expect rider.say("2") == "at 2 C (A)\nARRIVED"
}

test "riding needs a confirmed route" {
  var rider = after([])
  expect rider.say(each("12", "next", "closed")).starts_with("ERR not_riding ")
}

test "planning another route leaves the ride alone until that's confirmed" {
  var rider = after(["12 34 56 78", "yes", "34", "79 12 34"])
  expect rider.say("56").starts_with("ERR answer_first ")
  expect rider.say("next").ends_with("NEXT 56 78 (5750 m to the finish)")
  expect rider.say("yes").ends_with("NEXT 12 34 (11200 m to the finish)")
}

test "a blank line, a missing area or an invisible character is refused, and moves nobody" {
  var rider = after(["12 34 56 78", "yes"])
  for (line, code) in [
    ("", "unknown"),
    ("   ", "unknown"),
    ("12 34 56 in", "no_area"),
    ("3\u{200b}4", "bad_number"),
    ("y\u{200b}es", "unknown"),
  ] {
    expect rider.say(line).starts_with("ERR {code} ")
  }

  expect rider.say("next") == "at 12 Utrecht (Kromme Rijn)\nNEXT 34 56 78 (8650 m to the finish)"
}

// ## Getting lost

test "an unexpected sign locates the rider, and gives a way back" {
  var rider = after(["12 34 56 78 90", "yes"])
  expect rider.say("33") == """
    at 33 Lunetten (Kromme Rijn)
    back 33 55 34, to rejoin your route at 34 Amelisweerd (Kromme Rijn)
    NEXT 55 34 56 (12550 m to the finish)
    """
  expect rider.say("55").contains("back 55 34, ")
  expect rider.say("34") == "at 34 Amelisweerd (Kromme Rijn)\nNEXT 56 78 90 (9050 m to the finish)"
}

test "a sign is taken to be the nearer of two if the other is over twice as far" {
  var rider = after(["35 56 78", "yes"])
  expect rider.say("12").starts_with("at 12 Utrecht ")
}

test "a lost rider is asked when two junctions with their sign's number are near" {
  var rider = after(["56 57 79", "yes"])
  expect rider.say("77") == """
    pick 1: 77 Houten (Kromme Rijn), having left your route at 56 with 8700 m to go
    pick 2: 77 Austerlitz (Heuvelrug), having left your route at 56 with 8700 m to go
    CHOOSE Where are you?
    """
  expect rider.say("2").starts_with("ERR answer_first ")
  expect rider.say("pick 2").ends_with("NEXT 57 79 (10400 m to the finish)")
}

test "a rider who hasn't reported for a while may be lost further on" {
  var rider = after(["35 57 77 8", "yes"])
  expect rider.say("12").contains("pick 2: 12 Doorn (Heuvelrug), having left your route at 8 ")
  expect rider.say("pick 2").ends_with("NEXT 8 (4100 m to the finish)")
}

test "a sign further along the route needs no way back" {
  var rider = after(["12 34 56 78 90 64", "yes"])
  expect rider.say("90") == "at 90 Werkhoven (Kromme Rijn)\nNEXT 64 (3400 m to the finish)"
}

test "the last sign of a round trip may mean that the rider set off the wrong way" {
  var rider = after(["12 33 55 77 78 56 35 12", "yes"])
  expect rider.say("35") == """
    pick 1: 35 De Uithof (Kromme Rijn), having left your route at 12 with 22750 m to go
    pick 2: 35 De Uithof (Kromme Rijn), on your route with 3800 m to go
    CHOOSE Where are you?
    """
}

test "a wrong turn doesn't throw away a short round trip" {
  var rider = after(["12 34 56 57 35 12", "yes"])
  expect rider.say("35") == """
    pick 1: 35 De Uithof (Kromme Rijn), having left your route at 12 with 18450 m to go
    pick 2: 35 De Uithof (Kromme Rijn), on your route with 3800 m to go
    CHOOSE Where are you?
    """
  expect rider.say("pick 1") == """
    at 35 De Uithof (Kromme Rijn)
    back 35 56, to rejoin your route at 56 Bunnik (Kromme Rijn)
    NEXT 56 57 35 (15450 m to the finish)
    """

  rider.say_all(["undo", "35"])
  expect rider.say("pick 2") == "at 35 De Uithof (Kromme Rijn)\nNEXT 12 (3800 m to the finish)"
}

test "a shortcut near the end of a round trip is taken" {
  var rider = after(["12 34 56 57 35 12", "yes", "57", "35"])
  expect rider.say("34") == """
    at 34 Amelisweerd (Kromme Rijn)
    back 34 12, to rejoin your route at 12 Utrecht (Kromme Rijn)
    NEXT 12 (2900 m to the finish)
    """
}

test "a shortcut may leave out all of a route that isn't a round trip" {
  var rider = after(["12 34 56 57 35", "yes"])
  expect rider.say("35") == "at 35 De Uithof (Kromme Rijn)\nARRIVED"
}

test "a rider on a route there and back can say that they're still on the way out" {
  var rider = after(["12 34 56 78 90 64 90 78 56 34 12", "yes"])
  expect rider.say("90") == """
    pick 1: 90 Werkhoven (Kromme Rijn), on your route with 18750 m to go
    pick 2: 90 Werkhoven (Kromme Rijn), on your route with 11950 m to go
    CHOOSE Where are you?
    """
  expect rider.say("pick 1").ends_with("NEXT 64 90 78 (18750 m to the finish)")
}

test "a rider on a route there and back can say that they took a wrong turn on the way out" {
  var rider = after(["12 34 56 78 90 78 56 34 12", "yes"])
  expect rider.say("79") == """
    pick 1: 79 Driebergen (Heuvelrug), having left your route at 12 with 23900 m to go
    pick 2: 79 Driebergen (Heuvelrug), having left your route at 78 with 15250 m to go
    pick 3: 79 Driebergen (Heuvelrug), having left your route at 78 with 8650 m to go
    CHOOSE Where are you?
    """
  expect rider.say("pick 2").ends_with("NEXT 78 90 78 (18750 m to the finish)")
}

test "a way back may pass the finish" {
  var rider = after(["12 34 56 45 21 64", "yes", "79", "78"])
  expect rider.say("90") == """
    at 90 Werkhoven (Kromme Rijn)
    back 90 64 21, to rejoin your route at 21 Cothen (Kromme Rijn)
    NEXT 64 21 64 (15600 m to the finish)
    """
  expect rider.say("64").ends_with("\nNEXT 21 64 (12200 m to the finish)")
  expect rider.say("21").starts_with("at 21 Cothen ")
  expect rider.say("64") == "at 64 't Goy (Kromme Rijn)\nARRIVED"
}

test "a sign that can't be placed, or has no way back, leaves the ride as it was" {
  var rider = after(["64 21 45", "yes"])
  before = rider.say("next")
  expect rider.say("99").starts_with("ERR no_such_sign ")
  expect rider.say("46").starts_with("ERR no_way_back ")
  expect rider.say("next") == before
}

test "a mistyped sign can be taken back, and then the one before it" {
  var rider = after(["12 34 56 78 90", "yes", "34", "64"])
  expect rider.say("undo").ends_with("NEXT 56 78 90 (9050 m to the finish)")
  expect rider.say("undo").ends_with("NEXT 34 56 78 (11950 m to the finish)")
  expect rider.say("undo").starts_with("ERR nothing_to_undo ")
}

test "a mistyped sign can be taken back after other signs, repeats and refusals" {
  var rider = after(["12 34 56 78 90", "yes", "78", "34", "34"])
  expect rider.say("999").starts_with("ERR no_such_sign ")
  expect rider.say("undo") == "at 78 Odijk (Kromme Rijn)\nNEXT 90 (3300 m to the finish)"
  expect rider.say("undo") == "at 12 Utrecht (Kromme Rijn)\nNEXT 34 56 78 (11950 m to the finish)"
  expect rider.say("undo").starts_with("ERR nothing_to_undo ")
}

test "the last ten signs can be taken back" {
  route = "12 34 56 78 90 64 90 78 56 34 12 35"
  var rider = after([route, "yes"] + route.words().list()[1..])
  expect rider.say("next").ends_with("ARRIVED")

  for _ in 0..9 { expect rider.say("undo").starts_with("at ") }
  expect rider.say("undo")
    == "at 34 Amelisweerd (Kromme Rijn)\nNEXT 56 78 90 (31600 m to the finish)"
  expect rider.say("undo").starts_with("ERR nothing_to_undo ")
}

test "a sign counts once if it needed a pick, and not at all if its question was dropped" {
  var rider = after(["35 56 57 79", "yes", "56", "77", "no", "77", "pick 2"])
  expect rider.say("undo").starts_with("at 56 Bunnik ")
  expect rider.say("undo").starts_with("at 35 De Uithof ")
  expect rider.say("undo").starts_with("ERR nothing_to_undo ")
}

test "a sign that both the start and the finish show moves nobody, and leaves nothing to undo" {
  var rider = after(["12 35 57 79 12", "yes"])
  expect rider.say("12") == "at 12 Utrecht (Kromme Rijn)\nNEXT 35 57 79 (18200 m to the finish)"
  expect rider.say("undo").starts_with("ERR nothing_to_undo ")
}

test "undo doesn't bring back an earlier route" {
  var rider = after(["12 34 56 78", "yes", "34", "79 12 34", "yes"])
  expect rider.say("undo").starts_with("ERR nothing_to_undo ")
}

// ## Several wrong turns on a round trip

test "a rider is asked where they are before a second wrong turn costs over half of the trip" {
  var rider = after(["35 57 79 78 77 55 33 12 35", "yes"])
  at_bunnik = rider.say("56")
  expect at_bunnik == """
    at 56 Bunnik (Kromme Rijn)
    back 56 78, to rejoin your route at 78 Odijk (Kromme Rijn)
    NEXT 78 77 55 (19700 m to the finish)
    """
  expect rider.say("34") == """
    pick 1: 34 Amelisweerd (Kromme Rijn), having left your route at 56 with 19700 m to go
    pick 2: 34 Amelisweerd (Kromme Rijn), having left your route at 55 with 8400 m to go
    CHOOSE Where are you?
    """
  rider.expect_way_back("pick 1", "34 56 78", "56 78 77 (22850 m")
  expect rider.say("56") == at_bunnik

  rider.say_all(["undo", "undo", "34"])
  rider.expect_way_back("pick 2", "34 55", "55 33 12 (9700 m")
}

fn Dialogue.expect_way_back(edit self, line: Str, way: Str, next: Str) {
  said = @say(line)
  expect said.contains("\nback {way}, ") and said.ends_with("\nNEXT {next} to the finish)")
}

// Junctions 1 to 8 are a ring. A lane from 1 passes 21, 22 and 23, which are beside 3, 5 and 7.
fn ring_with_lane(metres_4_to_5: Int = 1000) -> Frozen<Network> {
  round = sketch.row("1 2 3 4", 1000) + ["4 5 {metres_4_to_5}"] + sketch.row("5 6 7 8 1", 1000)
  lane = sketch.row("1 21 22 23", 500) + ["21 3 600", "22 5 600", "23 7 600"]
  sketch.of("1 2 3 4 5 6 7 8 21 22 23", round + lane)
}

test "ways back may together leave out half of a round trip, counted afresh after rejoining" {
  var rider = after(["1 2 3 4 5 6 7 8 1", "yes", "21"], on: ring_with_lane())
  rider.expect_way_back("pick 1", "21 3", "3 4 5 (6600 m")
  rider.expect_way_back("22", "22 5", "5 6 7 (4600 m")
  rider.expect_way_back("23", "23 22 5", "22 5 6 (5100 m")

  rider.say_all(["5"])
  rider.expect_way_back("23", "23 7", "7 8 1 (2600 m")

  rider.say_all(["undo", "undo", "undo"])
  rider.expect_way_back("23", "23 22 5", "22 5 6 (5100 m")
}

test "ways back may not together leave out a metre more than half of a round trip" {
  var rider =
    after(["1 2 3 4 5 6 7 8 1", "yes", "21", "pick 1"], on: ring_with_lane(metres_4_to_5: 1001))
  rider.expect_way_back("22", "22 21 3", "21 3 4 (7101 m")
}

test "a report doesn't change what a round trip's ways back have left out" {
  var rider =
    after(["1 2 3 4 5 6 7 8 1", "yes", "21", "pick 1", "22", "closed 8 1"], on: ring_with_lane())
  expect rider.say("23") == """
    pick 1: 23 J (A), having left your route at 22 with 6700 m to go
    pick 2: 23 J (A), on your route with 1500 m to go
    CHOOSE Where are you?
    """
  rider.expect_way_back("pick 1", "23 22 5", "22 5 6 (7200 m")
}

test "ways back may leave out over half of a route that isn't a round trip" {
  var rider = after(["1 2 3 4 5 6 7 8", "yes", "21"], on: ring_with_lane())
  rider.expect_way_back("22", "22 23 7", "23 7 8 (2100 m")
}

// ## Reporting a closed path

test "a rider at a barrier is led round it" {
  var rider = after(["12 34 56 78 90", "yes", "34"])
  expect rider.say("closed") == """
    closed 34 Amelisweerd (Kromme Rijn) to 56 Bunnik (Kromme Rijn)
    detour 34 12 35 56
    at 34 Amelisweerd (Kromme Rijn)
    NEXT 12 35 56 (15650 m to the finish)
    """
}

test "a report stands through a new string and a yes, after which it can't be undone" {
  var rider = after(["12 34 56 78 90", "yes", "34", "closed"])
  offer = rider.say("12 34 56 78")
  expect offer == """
    route 12 35 56 78
    from 12 Utrecht (Kromme Rijn)
    to 78 Odijk (Kromme Rijn)
    closed 34 Amelisweerd (Kromme Rijn) to 56 Bunnik (Kromme Rijn)
    detour 12 35 56
    bypass 34 Amelisweerd (Kromme Rijn)
    distance 9450 m = 3800 + 3050 + 2600
    CONFIRM Ride this route? Type yes or no.
    """

  rider.say_all(["yes"])
  expect rider.say("undo").starts_with("ERR nothing_to_undo ")
  expect rider.say("12 34 56 78") == offer
  expect rider.say("12 34 56").ends_with("CHOOSE These fit equally well. Which do you mean?")
}

test "a path on a way back can be reported" {
  var rider = after(["12 34 56 78 90", "yes", "33"])
  expect rider.say("closed") == """
    closed 33 Lunetten (Kromme Rijn) to 55 Fort Vechten (Kromme Rijn)
    detour 33 12 34
    bypass 55 Fort Vechten (Kromme Rijn)
    at 33 Lunetten (Kromme Rijn)
    back 33 12 34, to rejoin your route at 34 Amelisweerd (Kromme Rijn)
    NEXT 12 34 56 (14350 m to the finish)
    """
}

test "a report closes every path that directly joins its junctions" {
  var rider = after(["1 2", "yes"], on: sketch.of("1 2 3", ["1 2 5", "2 1 6", "1 3 50", "3 2 50"]))
  expect rider.say("closed").ends_with("NEXT 3 2 (100 m to the finish)")
  expect rider.say("2 1").starts_with("route 2 3 1\n")
}

test "a bridge beside a closed ferry is taken without a word, and a report closes it too" {
  var rider = Dialogue(sample.with_lines("path wijk rijswijk 12000"))
  expect rider.say("21 45 46") == """
    route 21 45 46
    from 21 Cothen (Kromme Rijn)
    to 46 Rijswijk (Kromme Rijn)
    distance 15700 m = 3700 + 12000
    CONFIRM Ride this route? Type yes or no.
    """

  rider.say_all(["yes", "45"])
  expect rider.say("closed") == """
    closed 45 Wijk bij Duurstede (Kromme Rijn) to 46 Rijswijk (Kromme Rijn)
    ERR blocked That path is closed, and there's no way round it.
    """
  expect rider.say("next").ends_with("\nNEXT 46 (12000 m to the finish)")
}

test "a detour may pass the finish" {
  var rider = after(["12 35 57 56", "yes"])
  expect rider.say("closed") == """
    closed 12 Utrecht (Kromme Rijn) to 35 De Uithof (Kromme Rijn)
    detour 12 34 56 35
    at 12 Utrecht (Kromme Rijn)
    NEXT 34 56 35 (17700 m to the finish)
    """
  expect rider.say("34").starts_with("at 34 Amelisweerd ")
  expect rider.say("56") == "at 56 Bunnik (Kromme Rijn)\nNEXT 35 57 56 (11650 m to the finish)"
}

test "a rider who has arrived has no path to report" {
  var rider = after(["56 78 90", "yes", "90"])
  expect rider.say("closed").starts_with("ERR not_ahead ")
}

test "a report counts among the same last ten as signs, and stands once it's older" {
  signs = "12 35 56 78 90 64 90 78 56 57".words().list().first_items(each(9, 10))
  var rider = after(["34 56 78 90 64 90 78 56 57", "yes", "closed"] + signs)
  for _ in 0..10 { expect rider.say("undo").starts_with("at ") }
  expect rider.say("undo").starts_with("ERR nothing_to_undo ")
  expect rider.say("12 34 56 78").contains("detour") == (signs.size == 10)
}

test "a path further on is reported by its numbers, and undo reopens it" {
  var rider = after(["12 34 56 78 90", "yes"])
  expect rider.say(each("closed 56 34", "closed 34 56")) == """
    closed 34 Amelisweerd (Kromme Rijn) to 56 Bunnik (Kromme Rijn)
    detour 12 35 56
    bypass 34 Amelisweerd (Kromme Rijn)
    at 12 Utrecht (Kromme Rijn)
    NEXT 35 56 78 (12750 m to the finish)
    """
  expect rider.say("34") == """
    at 34 Amelisweerd (Kromme Rijn)
    back 34 12, to rejoin your route at 12 Utrecht (Kromme Rijn)
    NEXT 12 35 56 (15650 m to the finish)
    """

  rider.say_all(["undo"])
  expect rider.say("undo") == "at 12 Utrecht (Kromme Rijn)\nNEXT 34 56 78 (11950 m to the finish)"
  expect rider.say("12 34 56 78") == first_answer("12 34 56 78")
}

test "a rider rejoins where a detour ends, if it bypasses where they were to" {
  var rider = after(["12 34 56 78 90", "yes", "56"])
  expect rider.say("57").contains("to rejoin your route at 56 ")
  expect rider.say("closed 56 78") == """
    closed 56 Bunnik (Kromme Rijn) to 78 Odijk (Kromme Rijn)
    detour 57 79 78
    bypass 56 Bunnik (Kromme Rijn)
    at 57 Zeist (Heuvelrug)
    back 57 79 78, to rejoin your route at 78 Odijk (Kromme Rijn)
    NEXT 79 78 90 (11600 m to the finish)
    """
}

test "a path that's ridden there and back needs no question, and gets a detour each way" {
  var rider = after(["35 56 78 56 35", "yes"])
  expect rider.say("closed 56 78") == """
    closed 56 Bunnik (Kromme Rijn) to 78 Odijk (Kromme Rijn)
    detour 56 57 79 78
    closed 78 Odijk (Kromme Rijn) to 56 Bunnik (Kromme Rijn)
    detour 78 79 57 56
    at 35 De Uithof (Kromme Rijn)
    NEXT 56 57 79 (30500 m to the finish)
    """
}

test "the rider is asked which path they mean, if two have the numbers that they report" {
  var rider = after(["12 34 56 78 79 12 34", "yes"])
  expect rider.say(each("closed 12 34", "closed 34 12")) == """
    pick 1: 12 Utrecht (Kromme Rijn) to 34 Amelisweerd (Kromme Rijn)
    pick 2: 12 Doorn (Heuvelrug) to 34 Leersum (Heuvelrug)
    CHOOSE Which path is closed?
    """
  expect rider.say("closed").starts_with("ERR answer_first ")
  expect rider.say("pick 2") == """
    closed 12 Doorn (Heuvelrug) to 34 Leersum (Heuvelrug)
    detour 78 90 64 21 45 56 34
    bypass 79 Driebergen (Heuvelrug)
    bypass 12 Doorn (Heuvelrug)
    at 12 Utrecht (Kromme Rijn)
    NEXT 34 56 78 (37050 m to the finish)
    """

  expect rider.say("undo").ends_with("NEXT 34 56 78 (23350 m to the finish)")
  expect rider.say("undo").starts_with("ERR nothing_to_undo ")
}

test "a picked path that has no way round leaves the question open" {
  var rider = after(
    ["1 2 1 3", "pick 1", "yes", "closed 1 2"],
    on: sketch.of("1A 2B 1C 3D", sketch.row("1A 2B 1C 3D 2B", 5)),
  )
  expect rider.say("pick 1").starts_with("closed 1 A (A) to 2 B (A)\nERR blocked ")
  expect rider.say("pick 2").starts_with("closed 2 B (A) to 1 C (A)\ndetour 2 3\n")
}

test "a refused report changes nothing" {
  expect first_answer("closed").starts_with("ERR not_riding ")

  var rider = after(["56 78 90", "yes"])
  expect rider.say("closed 78").starts_with("ERR unknown ")
  expect rider.say("closed 78 1000").starts_with("ERR bad_number ")
  expect rider.say("closed 34 56").starts_with("ERR not_ahead ")
  expect rider.say("closed 78 90").contains("\ndetour 78 77 64 90\n")
  expect rider.say("closed 64 90") == """
    closed 64 't Goy (Kromme Rijn) to 90 Werkhoven (Kromme Rijn)
    ERR blocked That path is closed, and there's no way round it.
    """
  expect rider.say("next").ends_with("NEXT 78 77 64 (16300 m to the finish)")
  expect rider.say("undo").ends_with("NEXT 78 90 (5900 m to the finish)")
}

test "an open question is the first reason to refuse a report" {
  var rider = after(["56 78 90"])
  expect rider.say("closed").starts_with("ERR answer_first ")
}

test "ten reports may stand, from this ride or earlier ones" {
  // Eleven ways lead from 100 to 200, each longer than the one before.
  ways = List.filled_by(11, i => "100 {i} {i + 1}") + List.filled_by(11, i => "{i} 200 50")
  var rider = after(["100 0 200", "yes"], on: sketch.of("100 200 0 1 2 3 4 5 6 7 8 9 10", ways))
  for i in 1..=10 {
    expect rider.say("closed").contains("\ndetour 100 {i} 200\n")
  }

  // An eleventh would have no way round, either.
  expect rider.say("closed").starts_with("ERR too_many_closures ")
  expect rider.say("closed 100 0").starts_with("ERR not_ahead ")

  rider.say_all(["undo"])
  expect rider.say("closed").contains("\ndetour 100 10 200\n")
  rider.say_all(["100 0 200", "yes"])
  expect rider.say("closed").starts_with("ERR too_many_closures ")
}

test "help explains both ways to report a path" {
  expect first_answer("help").contains(each("\nhelp closed  ", "\nhelp closed 34 56 "))
}

// ## While a question is open

// A rider with a sign to take back, who has been asked each kind of question.
fn asked_on_a_ride() -> Dialogue {
  (route, line) = each(
    ("35 56 57 79", "12 34 56"),
    ("35 56 57 79", "79 12 34"),
    ("35 56 57 79", "77"),
    ("35 56 57 79 12 34 12 79 78 56 34 12", "closed 12 34"),
  )
  rider = after([route, "yes", "56", line])
  expect rider.question is not none and not rider.earlier_rides.is_empty()
  rider
}

test "signs, reports and undo wait until the question is dropped" {
  var rider = asked_on_a_ride()
  for line in ["undo", "57", "at 57", "closed", "closed 1 2"] {
    expect rider.say(line).starts_with("ERR answer_first ")
  }

  expect rider.say("no") == "OK"
  expect rider.say("next").starts_with("at 56 Bunnik ")
  expect rider.say("undo").starts_with("at 35 De Uithof ")
}

fn is_same(a: Ride?, b: Ride?) -> Bool { a?.ahead == b?.ahead and a?.links_back == b?.links_back }

test "a line that's refused, or only looks something up, leaves the question open" {
  asked = asked_on_a_ride()
  var rider = copy asked
  for (line, ending) in [
    ("1 2 3", "ERR no_fit "),
    ("12 34 in Texel", "ERR no_area "),
    ("21 45 46", "ERR blocked "),
    ("pick 3", "ERR "),
    ("where 13", "ERR no_junction "),
    ("where 12", "OK"),
    ("help", "OK"),
    ("next", "NEXT 57 79 "),
  ] {
    expect rider.say(line).lines().last()?.starts_with(ending) == true
    expect rider.question == asked.question
    expect is_same(rider.ride, asked.ride)
    expect rider.earlier_rides is [kept] and is_same(kept, asked.earlier_rides[0])
  }
}

test "a new string replaces the question" {
  var rider = asked_on_a_ride()
  expect rider.say("64 21 45").starts_with("route 64 21 45\n")
  expect rider.say("pick 1").starts_with("ERR not_asked ")
  expect rider.say("yes").ends_with("NEXT 21 45 (9800 m to the finish)")
}

// ## Whole conversations in generated networks

// The length of a walk, taken from the supplied paths alone.
fn measure(world: Network, walk: [JunctionId]) -> Int {
  var total = 0
  for i in 1..walk.size {
    ends = (walk[i - 1], walk[i])
    joining = world.paths.filter(p => p.is_open and ((p.a, p.b) == ends or (p.b, p.a) == ends))
    total += joining.map(path => Int(path.metres)).min() else panic("no open path joins them")
  }

  total
}

fn signs_on(world: Network, walk: [JunctionId]) -> Text {
  walk.map(id => "{world.junctions[id].number}").join(" ")
}

// Mostly a line that moves the conversation on, and sometimes any line at all.
fn draw_line(edit rng: random.Rng, last_reply: Str) -> Text {
  numbers = List.filled_by(2 + rng.below(7), _ => "{small_world.draw_number(edit rng)}")
  (string, sign, pick) = (numbers.join(" "), numbers[0], "pick {1 + rng.below(3)}")
  if rng.below(4) == 0 {
    lines: List<Text> = [
      string,
      sign,
      pick,
      "yes",
      "no",
      "next",
      "undo",
      "closed",
      "closed {sign} {numbers[1]}",
    ]
    return lines[rng.below(lines.size)]
  }

  if last_reply.contains("CHOOSE") { return pick }
  if last_reply.contains("CONFIRM") { return "yes" }
  if last_reply.starts_with("at ") { sign } else { string }
}

test "whatever a rider types, they're told open routes and exact distances" {
  var rng = random.new(4), heard = Set<Text>()
  for _ in 0..1000 {
    world = small_world.draw(edit rng)
    var rider = Dialogue(world), said = ""
    for _ in 0..50 {
      line = draw_line(edit rng, said)
      said = rider.say(line)
      heard.extend(said.words().map(word => "{word}"))

      if said.contains("CONFIRM") {
        some(:confirm(offered)) = rider.question else panic("nothing is on offer")
        walk = offered.route.junctions
        expect said.starts_with("route {signs_on(world, walk)}\n")
        expect said.contains("\ndistance {measure(world, walk)} m = ")
      }

      if said.starts_with("at ") {
        walk = (rider.ride else panic("there's no ride")).ahead.junctions
        next = "NEXT {signs_on(world, walk[1..].first_items(3))} ({measure(world, walk)} m "
        expect said.contains(if walk.size == 1 { "ARRIVED" } else { next })
        if line.to_int() is some(sign) { expect said.starts_with("at {sign} J{Int(walk[0])} ") }
      }
    }
  }

  for word in ["detour", "blocked", "rejoin", "Where", "no_way_back", "ARRIVED"] {
    expect heard.has(word)
  }
}

fn Dialogue.say_with(edit self, edit model: Model, line: Str) -> Text {
  said = @say(line)
  listed: [Position] = if @question is some(:which_position(options)) { options } else { [] }
  expected = model.respond(request.parse(line), listed) catch reason {
    "ERR {reason.name} {reason.message}\n"
  }

  expect "{said}\n" == expected
  said
}

test "whatever a rider types, the reply is the model's, word for word" {
  var rng = random.new(6), heard = Set<Text>()
  for _ in 0..400 {
    world = small_world.draw_untied(edit rng)
    var rider = Dialogue(world), model = Model(world), said = ""
    for _ in 0..50 {
      said = rider.say_with(edit model, draw_line(edit rng, said))
      heard.extend(said.words().map(word => "{word}"))
    }
  }

  for word in [
    "5:", "...,", "skipped", "typed", "detour", "blocked", "rejoin", "Where", "no_way_back",
    "answer_first", "nothing_to_undo", "ARRIVED", "bypass",
  ] {
    expect heard.has(word)
  }
}

test "however long a ride has been, undo goes back through it as the model does" {
  var rng = random.new(9), depths = Set<Int>()
  for _ in 0..200 {
    world = small_world.draw_untied(edit rng)
    var rider = Dialogue(world), model = Model(world), said = ""
    for _ in 0..50 {
      if rider.ride is none { said = rider.say_with(edit model, draw_line(edit rng, said)) }
    }

    for _ in 0..rng.below(30) {
      sign = world.junctions[rng.below(world.junctions.size)].number
      said = rider.say_with(edit model, if rng.below(8) == 0 { "undo" } else { "{sign}" })
      if said.contains("CHOOSE") {
        _ = rider.say_with(edit model, ["pick 1", "pick 2", "no"][rng.below(3)])
      }
    }

    _ = rider.say_with(edit model, "no")
    var depth = 0
    while rider.say_with(edit model, "undo").starts_with("at ") { depth += 1 }
    depths.add(depth)
  }

  expect depths == Set.of(List.filled_by(11, depth => depth))
}

// ## Repeats in generated networks

test "a string with repeats is answered as the shorter one is, but for their lines" {
  var rng = random.new(13), heard = Set<Text>()
  for _ in 0..3000 {
    world = if rng.below(2) == 0 {
      small_world.draw(edit rng)
    } else {
      small_world.draw_grid(edit rng)
    }

    var shorter = List.filled_by(2 + rng.below(7), _ => small_world.draw_number(edit rng))
    shorter.dedup()
    if shorter.size == 1 { continue }

    // A number that neighbors share may be meant twice. The model in fit.tests covers those.
    var line = "", shorter_line = "", repeats = List<Text>()
    for number in shorter {
      is_shared = world.paths.any(path => signs_on(world, [path.a, path.b]) == "{number} {number}")
      copies = if is_shared { 0 } else { rng.below(3) }
      line.add("{number} ".repeat(1 + copies))
      shorter_line.add("{number} ")
      repeats.grow_by(copies, "repair you repeated {number}")
    }

    var rider = Dialogue(world), careful = Dialogue(world)
    loop {
      said = rider.say(line)
      heard.extend(said.words().map(word => "{word}"))
      told = said.lines().filter(each => each.contains(" repeated ")).join("\n")
      rest = said.lines().filter(each => not each.contains(" repeated ")).join("\n")
      expect rest == careful.say(shorter_line)
      expect if said.contains("CONFIRM") { told == repeats.join("\n") } else { told.is_empty() }

      if not said.contains("CHOOSE") { break }
      line = "pick {1 + rng.below(said.count("pick "))}"
      shorter_line = copy line
    }
  }

  for word in ["repeated", "skipped", "typed", "...,", "bypass", "blocked", "no_fit"] {
    expect heard.has(word)
  }
}

// ## Reports in generated networks

// Mostly a line that keeps a rider on the move among barriers, and sometimes any line at all.
fn Dialogue.draw_riding_line(self, edit rng: random.Rng, last_reply: Str) -> Text {
  if @question is not none { return draw_line(edit rng, last_reply) }
  ahead = (@ride else return draw_walk(edit rng, @network)).ahead.junctions
  pair = ahead[rng.below(ahead.size)..].first_items(2)
  match rng.below(10) {
    0 => draw_walk(edit rng, @network)
    1 | 2 => "undo"
    3 => "closed"
    4 => "closed {signs_on(@network, [pair[0], pair[pair.size - 1]])}"
    5 => "closed {signs_on(@network, [pair[pair.size - 1], pair[0]])}"
    6 => draw_line(edit rng, last_reply)
    else => "{@network.junctions[rng.below(@network.junctions.size)].number}"
  }
}

// The numbers of a walk over any paths, which is sometimes ridden there and back.
fn draw_walk(edit rng: random.Rng, world: Network) -> Text {
  path = rng.choice(world.paths) else return "1 2"
  var walk: List<JunctionId> = [path.a, path.b]
  for _ in 0..rng.below(9) {
    walk.push(rng.choice(world.neighbors(walk[walk.size - 1])) else panic("a path leads here"))
  }

  signs_on(world, if rng.below(4) == 0 { walk + walk.reversed()[1..] } else { walk })
}

test "whatever a rider reports, the reply is the model's, word for word" {
  var rng = random.new(11), heard = Set<Text>(), trimmed_while_lost = 0
  for _ in 0..1000 {
    world = small_world.draw_untied(edit rng)
    var rider = Dialogue(world), model = Model(world), said = ""
    for _ in 0..50 {
      line = rider.draw_riding_line(edit rng, said)
      said = rider.say_with(edit model, line)
      if said.contains("bypass") and said.contains("rejoin") { trimmed_while_lost += 1 }
      if line.starts_with("closed") { heard.extend(said.words().map(word => "{word}")) }
    }
  }

  expect trimmed_while_lost > 100
  for word in ["detour", "bypass", "rejoin", "Which", "blocked", "not_ahead", "answer_first"] {
    expect heard.has(word)
  }
}

// The junctions that a line names. In a generated network, a name is J and the id.
fn named_in(line: Str) -> Set<JunctionId> {
  Set.of(line.words().filter_map(word => JunctionId(try (try word.strip_prefix("J")).to_int())))
}

test "even among ties, no rider is sent along what they reported, or loses a junction untold" {
  var rng = random.new(12), reports = 0
  for _ in 0..1000 {
    world = small_world.draw_grid(edit rng)
    var rider = Dialogue(world), said = ""

    // What each sign or report closed, going by the replies.
    var closures = List<Set<JunctionId>>()
    for _ in 0..40 {
      line = rider.draw_riding_line(edit rng, said)
      before: List<JunctionId> = rider.ride?.ahead.junctions else []
      said = rider.say(line)
      now = rider.ride?.ahead.junctions else continue
      if said.starts_with("closed ") and not said.contains("ERR blocked") {
        reports += 1
        closures.push(named_in(said.lines()[0]))
        told = named_in(said.lines().filter(each => each.starts_with("bypass ")).join(" "))
        expect before.all(id => now.has(id) or told.has(id))
        expect now.first() == before.first() and now.last() == before.last()
      } else if now != before {
        if line == "undo" { _ = closures.pop() } else { closures.push(Set()) }
      }

      sent = if rider.question is some(:confirm(offered)) { offered.route.junctions } else { now }
      for i in 1..sent.size { expect not closures.has(Set.of(sent[i - 1..=i])) }
    }
  }

  expect reports > 1000
}
