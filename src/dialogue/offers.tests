import ../sample
import ../sketch { Area }

// The sample, with one area's name written differently in the file.
fn with_area_written(area: Str, written: Str) -> Frozen<Network> {
  sample.parse(sample.text.utf8_lossy().replace("area {area}", "area {written}"))
}

// The row 1 2 2 3 4, where two areas meet between the 2s.
fn row_with_twins() -> Frozen<Network> {
  areas = [
    Area { name: "West", junctions: "1A 2B" },
    Area { name: "East", junctions: "2C 3D 4E" },
    Area { name: "North", junctions: "2F" },
  ]
  sketch.of_areas(areas, ["1A 2B 10", "2C 3D 30", "3D 4E 40", "2B 2C 20"])
}

// ## Planning

test "a proposal gives its repairs, its detours and its distance" {
  var rider = after([])
  expect rider.say("12 34 78 90 22 45") == """
    route 12 34 56 78 90 64 21 45
    from 12 Utrecht (Kromme Rijn)
    to 45 Wijk bij Duurstede (Kromme Rijn)
    repair you skipped 56 Bunnik (Kromme Rijn)
    repair you typed 22 for 21 Cothen (Kromme Rijn)
    closed 90 Werkhoven (Kromme Rijn) to 21 Cothen (Kromme Rijn)
    detour 90 64 21
    distance 25150 m = 2900 + 3150 + 2600 + 3300 + 3400 + 6100 + 3700
    CONFIRM Ride this route? Type yes or no.
    """
}

test "every closure is named, each with its detour" {
  var rider = after([])
  expect rider.say("78 90 21 90 78") == """
    route 78 90 64 21 64 90 78
    from 78 Odijk (Kromme Rijn)
    to 78 Odijk (Kromme Rijn)
    closed 90 Werkhoven (Kromme Rijn) to 21 Cothen (Kromme Rijn)
    detour 90 64 21
    closed 21 Cothen (Kromme Rijn) to 90 Werkhoven (Kromme Rijn)
    detour 21 64 90
    distance 25600 m = 3300 + 3400 + 6100 + 6100 + 3400 + 3300
    CONFIRM Ride this route? Type yes or no.
    """
}

test "a detour doesn't double back, and names what it bypasses" {
  var rider = after([])
  expect rider.say("64 90 21") == """
    route 64 21
    from 64 't Goy (Kromme Rijn)
    to 21 Cothen (Kromme Rijn)
    closed 90 Werkhoven (Kromme Rijn) to 21 Cothen (Kromme Rijn)
    detour 64 21
    bypass 90 Werkhoven (Kromme Rijn)
    distance 6100 m = 6100
    CONFIRM Ride this route? Type yes or no.
    """
}

test "a round trip is offered with all of its junctions" {
  var rider = after([])
  expect rider.say("64 90 21 64") == """
    route 64 90 64 21 64
    from 64 't Goy (Kromme Rijn)
    to 64 't Goy (Kromme Rijn)
    closed 90 Werkhoven (Kromme Rijn) to 21 Cothen (Kromme Rijn)
    detour 90 64 21
    distance 19000 m = 3400 + 3400 + 6100 + 6100
    CONFIRM Ride this route? Type yes or no.
    """
}

test "a string that fits two places can't be confirmed until one is picked" {
  var rider = after([])
  expect rider.say("12 34 56") == """
    pick 1: 12 34 56, from 12 Utrecht (Kromme Rijn)
    pick 2: 12 34 56, from 12 Doorn (Heuvelrug)
    CHOOSE These fit equally well. Which do you mean?
    """
  expect rider.say("yes").starts_with("ERR not_asked ")
  expect rider.say("pick -1").starts_with("ERR no_such_option ")
  expect rider.say("pick 0").starts_with("ERR no_such_option ")
  expect rider.say("pick 3").starts_with("ERR no_such_option ")
  expect rider.say("pick 2").contains("to 56 Amerongen (Heuvelrug)\ndistance 9000 m")
}

test "a tie of three is asked about, and any of them can be picked" {
  var rider = after([])
  expect rider.say("12 34 99 34 56 78") == """
    pick 1: 12 34 [12] 34 56 78, via 12 Utrecht (Kromme Rijn)
    pick 2: 12 34 [56] 34 56 78, via 56 Bunnik (Kromme Rijn)
    pick 3: 12 34 [55] 34 56 78, via 55 Fort Vechten (Kromme Rijn)
    CHOOSE These fit equally well. Which do you mean?
    """
  expect rider.say("yes").starts_with("ERR not_asked ")

  (choice, skipped) = each((1, 12), (2, 56), (3, 55))
  expect rider.say("pick {choice}").starts_with("route 12 34 {skipped} 34 56 78\n")
}

test "a tie among as many places as there are in the country lists them all" {
  areas = List.filled_by(100, i => Area { name: "A{i}", junctions: "1Dam#{i} 2Brug#{i}" })
  paths = List.filled_by(100, i => "1Dam#{i} 2Brug#{i} {500 + i}")
  var rider = Dialogue(sketch.of_areas(areas, paths))
  options = List.filled_by(100, i => "pick {i + 1}: 1 2, from 1 Dam (A{i})\n")
  expect rider.say("1 2") == options.join("") + "CHOOSE These fit equally well. Which do you mean?"
  expect rider.say("pick 100").contains("to 2 Brug (A99)\ndistance 599 m")
}

test "each gap that can be filled two ways gets its own question" {
  var rider = after([])
  expect rider.say("33 12 56 78 56 12") == """
    pick 1: 33 12 [34] 56 78 56 ..., via 34 Amelisweerd (Kromme Rijn)
    pick 2: 33 12 [35] 56 78 56 ..., via 35 De Uithof (Kromme Rijn)
    CHOOSE These fit equally well. Which do you mean?
    """
  expect rider.say("pick 2").starts_with("pick 1: 33 12 [35] 56 78 56 [34] 12, via 34 ")
  expect rider.say("pick 1").starts_with("route 33 12 35 56 78 56 34 12\n")
}

test "naming the area saves the question" {
  var rider = after([])
  expect rider.say("12 34 56 in kromme rijn").starts_with("route 12 34 56\nfrom 12 Utrecht ")
  expect rider.say("12 34 56 in Texel").starts_with("ERR no_area ")
}

test "an area's name may have an accent, in either case" {
  world = sketch.of_areas([Area { name: "Fryslân", junctions: "1 2" }], ["1 2 900"])
  var rider = Dialogue(world)
  expect rider.say("1 2 in {each("fryslân", "FRYSLÂN")}").starts_with("route 1 2\n")
}

test "a no-break space is an ordinary one, in the file and in what's typed" {
  var rider = Dialogue(with_area_written("Kromme Rijn", "Kromme\u{a0}Rijn"))
  line = each("12 34 56 in Kromme Rijn", "12 34 56 in Kromme~Rijn", "12~34~56 in Kromme Rijn")
  expect rider.say(line.replace("~", "\u{a0}")) == """
    route 12 34 56
    from 12 Utrecht (Kromme Rijn)
    to 56 Bunnik (Kromme Rijn)
    distance 6050 m = 2900 + 3150
    CONFIRM Ride this route? Type yes or no.
    """
}

test "an area can be named without its soft hyphen" {
  var rider = Dialogue(with_area_written("Heuvelrug", "Heuvel\u{ad}rug"))
  expect rider.say("12 34 56 in Heuvelrug").contains("\nfrom 12 Doorn (Heuvel\u{ad}rug)\n")
}

test "nothing is offered for a string that doesn't fit, or that a closure blocks" {
  var rider = after([])
  expect rider.say("1 2 3").starts_with("ERR no_fit ")
  expect rider.say("21 45 46") == """
    closed 45 Wijk bij Duurstede (Kromme Rijn) to 46 Rijswijk (Kromme Rijn)
    ERR blocked That path is closed, and there's no way round it.
    """
  expect rider.say("yes").starts_with("ERR not_asked ")
}

test "a path may be given twice, and one of another length may be closed" {
  world = sketch.of("1 2", ["1 2 500", each("2 1 500", "2 1 450 closed")])
  var rider = Dialogue(world)
  expect rider.say("1 2").contains("\ndistance 500 m = 500\n")
}

test "junctions with one number may differ in just their name, or just their area" {
  (lines, printed) = each(
    ("junction c 2 Molen Oost", "2 Molen Oost (A)"),
    ("area B\njunction c 02 Molen", "2 Molen (B)"),
  )
  var rider = Dialogue(sample.parse("area A\njunction a 1 Brug\njunction b 2 Molen\n{lines}\n"))
  expect rider.say("where 2") == "place 2 Molen (A)\nplace {printed}\nOK"
}

test "nothing fits an empty network" {
  var rider = Dialogue(Frozen.of(Network([], [])))
  expect rider.say("12 34").starts_with("ERR no_fit ")
}

test "a route that was turned down can't be confirmed" {
  var rider = after(["12 34 56 78", "no"])
  expect rider.say(each("yes", "no", "pick 1")).starts_with("ERR not_asked ")
  expect rider.ride is none
}

// ## Repeated numbers

test "a junction that's typed twice counts once" {
  var rider = after([])
  expect rider.say("12 34 34 56 78") == """
    route 12 34 56 78
    from 12 Utrecht (Kromme Rijn)
    to 78 Odijk (Kromme Rijn)
    repair you repeated 34
    distance 8650 m = 2900 + 3150 + 2600
    CONFIRM Ride this route? Type yes or no.
    """

  at_start = "at 12 Utrecht (Kromme Rijn)\nNEXT 34 56 78 (8650 m to the finish)"
  expect rider.say("yes") == at_start
  expect rider.say("34 34").starts_with("ERR bad_count ")
  expect rider.say("next") == at_start
}

test "each extra copy of a number has a repair line, however it's written" {
  expect first_answer("12 12 012 34 56 78,78") == """
    route 12 34 56 78
    from 12 Utrecht (Kromme Rijn)
    to 78 Odijk (Kromme Rijn)
    repair you repeated 12
    repair you repeated 12
    repair you repeated 78
    distance 8650 m = 2900 + 3150 + 2600
    CONFIRM Ride this route? Type yes or no.
    """
}

test "repeats stand among the other repairs in the order that they were typed" {
  (line, repairs) = each(
    (
      "12 12 34 78 90 90",
      "repair you repeated 12\nrepair you skipped 56 Bunnik (Kromme Rijn)\nrepair you repeated 90",
    ),
    (
      "12 34 99 99 78 90",
      "repair you typed 99 for 56 Bunnik (Kromme Rijn)\nrepair you repeated 99",
    ),
  )
  expect first_answer(line) == """
    route 12 34 56 78 90
    from 12 Utrecht (Kromme Rijn)
    to 90 Werkhoven (Kromme Rijn)
    {repairs}
    distance 11950 m = 2900 + 3150 + 2600 + 3300
    CONFIRM Ride this route? Type yes or no.
    """
}

test "options don't show a repeat, and the offer after a pick does" {
  var rider = after([])
  expect rider.say("12 34 34 56") == """
    pick 1: 12 34 56, from 12 Utrecht (Kromme Rijn)
    pick 2: 12 34 56, from 12 Doorn (Heuvelrug)
    CHOOSE These fit equally well. Which do you mean?
    """

  offer = rider.say("pick 2")
  expect offer == """
    route 12 34 56
    from 12 Doorn (Heuvelrug)
    to 56 Amerongen (Heuvelrug)
    repair you repeated 34
    distance 9000 m = 6300 + 2700
    CONFIRM Ride this route? Type yes or no.
    """
  expect first_answer("12 34 34 56 in Heuvelrug") == offer
}

test "the way out can be joined to the way home" {
  (line, repairs) = each(("35 56 78 78 56 35", "repair you repeated 78\n"), ("35 56 78 56 35", ""))
  expect first_answer(line) == """
    route 35 56 78 56 35
    from 35 De Uithof (Kromme Rijn)
    to 35 De Uithof (Kromme Rijn)
    {repairs}distance 11300 m = 3050 + 2600 + 2600 + 3050
    CONFIRM Ride this route? Type yes or no.
    """
}

test "a repeat is listed even if a detour bypasses its junction" {
  expect first_answer("64 90 90 21") == """
    route 64 21
    from 64 't Goy (Kromme Rijn)
    to 21 Cothen (Kromme Rijn)
    repair you repeated 90
    closed 90 Werkhoven (Kromme Rijn) to 21 Cothen (Kromme Rijn)
    detour 64 21
    bypass 90 Werkhoven (Kromme Rijn)
    distance 6100 m = 6100
    CONFIRM Ride this route? Type yes or no.
    """
}

test "a repeat neither earns a repair nor uses one up" {
  expect first_answer(each("12 12 12 99 99 99", "12 99")).starts_with("ERR no_fit ")
  expect first_answer("56 56 56 90 90 90").starts_with("route 56 78 90\n")
}

test "the limit of 200 numbers counts every copy" {
  repairs = "repair you repeated 78\n".repeat(198)
  expect first_answer("56" + " 78".repeat(199)) == """
    route 56 78
    from 56 Bunnik (Kromme Rijn)
    to 78 Odijk (Kromme Rijn)
    {repairs}distance 2600 m = 2600
    CONFIRM Ride this route? Type yes or no.
    """
  expect first_answer("56" + " 78".repeat(200)).starts_with("ERR bad_count ")
}

test "one number is too few, however often it's typed" {
  line = each("34 34", "99 99 99", "8-08", "34 34 in Heuvelrug", "34 34 in Texel")
  expect first_answer(line).starts_with("ERR bad_count ")
}

test "neighbors that share a number aren't taken for a repeat" {
  (line, route, repairs) = each(
    ("1 2 2", "1 2 2", ""),
    ("1 2 2 3", "1 2 2 3", ""),
    ("2 2 in East", "2 2", ""),
    ("1 2 2 2 1", "1 2 2 2 1", ""),
    ("1 2 2 4", "1 2 2 3 4", "repair you skipped 3 D (East)"),
    ("1 1 2 2", "1 2 2", "repair you repeated 1"),
    ("1 2 2 2 3", "1 2 2 3", "repair you repeated 2"),
    ("1 2 2 1", "1 2 1", "repair you repeated 2"),
  )
  var rider = Dialogue(row_with_twins())
  said = rider.say(line)
  expect said.starts_with("route {route}\n")
  expect said.lines().filter(each => each.starts_with("repair ")).join("\n") == repairs
}

test "a number twice is only a route if it can start at neighbors that share it" {
  var rider = Dialogue(row_with_twins())
  expect rider.say("2 2")
    .starts_with("pick 1: 2 2, from 2 B (West)\npick 2: 2 2, from 2 C (East)\nC")
  expect rider.say(each("2 2 in North", "3 3")).starts_with("ERR bad_count ")
}

test "neighbors that share a number take a string from another area, unless that area is named" {
  texel = """
    area Texel
    junction t0 12 T0
    junction t1 34 T1
    junction t2 34 T2
    junction t3 56 T3
    junction t4 78 T4
    path t0 t1 1000
    path t1 t2 1000
    path t2 t3 1000
    path t3 t4 1000
    """
  var rider = Dialogue(sample.with_lines(texel))
  expect rider.say("12 34 34 56 78") == """
    route 12 34 34 56 78
    from 12 T0 (Texel)
    to 78 T4 (Texel)
    distance 4000 m = 1000 + 1000 + 1000 + 1000
    CONFIRM Ride this route? Type yes or no.
    """
  expect rider.say("12 34 34 56 78 in Kromme Rijn") == """
    route 12 34 56 78
    from 12 Utrecht (Kromme Rijn)
    to 78 Odijk (Kromme Rijn)
    repair you repeated 34
    distance 8650 m = 2900 + 3150 + 2600
    CONFIRM Ride this route? Type yes or no.
    """
}
