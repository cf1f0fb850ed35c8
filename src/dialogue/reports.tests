import ../sample
import ../sketch

test "a rider at a barrier is led round it" {
  var rider = after(["12 34 56 78 90", "yes", "34"])
  expect rider.say("closed") == """
    closed 34 Amelisweerd (Kromme Rijn) to 56 Bunnik (Kromme Rijn)
    detour 34 12 35 56
    at 34 Amelisweerd (Kromme Rijn)
    NEXT 12 35 56 (15650 m to the finish)
    """
}

test "a report stands through a new string and a yes, after which it can't be undone" {
  var rider = after(["12 34 56 78 90", "yes", "34", "closed"])
  offer = rider.say("12 34 56 78")
  expect offer == """
    route 12 35 56 78
    from 12 Utrecht (Kromme Rijn)
    to 78 Odijk (Kromme Rijn)
    closed 34 Amelisweerd (Kromme Rijn) to 56 Bunnik (Kromme Rijn)
    detour 12 35 56
    bypass 34 Amelisweerd (Kromme Rijn)
    distance 9450 m = 3800 + 3050 + 2600
    CONFIRM Ride this route? Type yes or no.
    """

  rider.say_all(["yes"])
  expect rider.say("undo").starts_with("ERR nothing_to_undo ")
  expect rider.say("12 34 56 78") == offer
  expect rider.say("12 34 56").ends_with("CHOOSE These fit equally well. Which do you mean?")
}

test "a path on a way back can be reported" {
  var rider = after(["12 34 56 78 90", "yes", "33"])
  expect rider.say("closed") == """
    closed 33 Lunetten (Kromme Rijn) to 55 Fort Vechten (Kromme Rijn)
    detour 33 12 34
    bypass 55 Fort Vechten (Kromme Rijn)
    at 33 Lunetten (Kromme Rijn)
    back 33 12 34, to rejoin your route at 34 Amelisweerd (Kromme Rijn)
    NEXT 12 34 56 (14350 m to the finish)
    """
}

test "a report closes every path that directly joins its junctions" {
  var rider = after(["1 2", "yes"], on: sketch.of("1 2 3", ["1 2 5", "2 1 6", "1 3 50", "3 2 50"]))
  expect rider.say("closed").ends_with("NEXT 3 2 (100 m to the finish)")
  expect rider.say("2 1").starts_with("route 2 3 1\n")
}

test "a bridge beside a closed ferry is taken without a word, and a report closes it too" {
  var rider = Dialogue(sample.with_lines("path wijk rijswijk 12000"))
  expect rider.say("21 45 46") == """
    route 21 45 46
    from 21 Cothen (Kromme Rijn)
    to 46 Rijswijk (Kromme Rijn)
    distance 15700 m = 3700 + 12000
    CONFIRM Ride this route? Type yes or no.
    """

  rider.say_all(["yes", "45"])
  expect rider.say("closed") == """
    closed 45 Wijk bij Duurstede (Kromme Rijn) to 46 Rijswijk (Kromme Rijn)
    ERR blocked That path is closed, and there's no way round it.
    """
  expect rider.say("next").ends_with("\nNEXT 46 (12000 m to the finish)")
}

test "a detour may pass the finish" {
  var rider = after(["12 35 57 56", "yes"])
  expect rider.say("closed") == """
    closed 12 Utrecht (Kromme Rijn) to 35 De Uithof (Kromme Rijn)
    detour 12 34 56 35
    at 12 Utrecht (Kromme Rijn)
    NEXT 34 56 35 (17700 m to the finish)
    """
  expect rider.say("34").starts_with("at 34 Amelisweerd ")
  expect rider.say("56") == "at 56 Bunnik (Kromme Rijn)\nNEXT 35 57 56 (11650 m to the finish)"
}

test "a rider who has arrived has no path to report" {
  var rider = after(["56 78 90", "yes", "90"])
  expect rider.say("closed").starts_with("ERR not_ahead ")
}

test "a path further on is reported by its numbers, and undo reopens it" {
  var rider = after(["12 34 56 78 90", "yes"])
  expect rider.say(each("closed 56 34", "closed 34 56")) == """
    closed 34 Amelisweerd (Kromme Rijn) to 56 Bunnik (Kromme Rijn)
    detour 12 35 56
    bypass 34 Amelisweerd (Kromme Rijn)
    at 12 Utrecht (Kromme Rijn)
    NEXT 35 56 78 (12750 m to the finish)
    """
  expect rider.say("34") == """
    at 34 Amelisweerd (Kromme Rijn)
    back 34 12, to rejoin your route at 12 Utrecht (Kromme Rijn)
    NEXT 12 35 56 (15650 m to the finish)
    """

  rider.say_all(["undo"])
  expect rider.say("undo") == "at 12 Utrecht (Kromme Rijn)\nNEXT 34 56 78 (11950 m to the finish)"
  expect rider.say("12 34 56 78") == first_answer("12 34 56 78")
}

test "a rider rejoins where a detour ends, if it bypasses where they were to" {
  var rider = after(["12 34 56 78 90", "yes", "56"])
  expect rider.say("57").contains("to rejoin your route at 56 ")
  expect rider.say("closed 56 78") == """
    closed 56 Bunnik (Kromme Rijn) to 78 Odijk (Kromme Rijn)
    detour 57 79 78
    bypass 56 Bunnik (Kromme Rijn)
    at 57 Zeist (Heuvelrug)
    back 57 79 78, to rejoin your route at 78 Odijk (Kromme Rijn)
    NEXT 79 78 90 (11600 m to the finish)
    """
}

test "a path that's ridden there and back needs no question, and gets a detour each way" {
  var rider = after(["35 56 78 56 35", "yes"])
  expect rider.say("closed 56 78") == """
    closed 56 Bunnik (Kromme Rijn) to 78 Odijk (Kromme Rijn)
    detour 56 57 79 78
    closed 78 Odijk (Kromme Rijn) to 56 Bunnik (Kromme Rijn)
    detour 78 79 57 56
    at 35 De Uithof (Kromme Rijn)
    NEXT 56 57 79 (30500 m to the finish)
    """
}

test "the rider is asked which path they mean, if two have the numbers that they report" {
  var rider = after(["12 34 56 78 79 12 34", "yes"])
  expect rider.say(each("closed 12 34", "closed 34 12")) == """
    pick 1: 12 Utrecht (Kromme Rijn) to 34 Amelisweerd (Kromme Rijn)
    pick 2: 12 Doorn (Heuvelrug) to 34 Leersum (Heuvelrug)
    CHOOSE Which path is closed?
    """
  expect rider.say("closed").starts_with("ERR answer_first ")
  expect rider.say("pick 2") == """
    closed 12 Doorn (Heuvelrug) to 34 Leersum (Heuvelrug)
    detour 78 90 64 21 45 56 34
    bypass 79 Driebergen (Heuvelrug)
    bypass 12 Doorn (Heuvelrug)
    at 12 Utrecht (Kromme Rijn)
    NEXT 34 56 78 (37050 m to the finish)
    """

  expect rider.say("undo").ends_with("NEXT 34 56 78 (23350 m to the finish)")
  expect rider.say("undo").starts_with("ERR nothing_to_undo ")
}

test "a picked path that has no way round leaves the question open" {
  var rider = after(
    ["1 2 1 3", "pick 1", "yes", "closed 1 2"],
    on: sketch.of("1A 2B 1C 3D", sketch.row("1A 2B 1C 3D 2B", 5)),
  )
  expect rider.say("pick 1").starts_with("closed 1 A (A) to 2 B (A)\nERR blocked ")
  expect rider.say("pick 2").starts_with("closed 2 B (A) to 1 C (A)\ndetour 2 3\n")
}

test "a refused report changes nothing" {
  expect first_answer("closed").starts_with("ERR not_riding ")

  var rider = after(["56 78 90", "yes"])
  expect rider.say("closed 78").starts_with("ERR unknown ")
  expect rider.say("closed 78 1000").starts_with("ERR bad_number ")
  expect rider.say("closed 34 56").starts_with("ERR not_ahead ")
  expect rider.say("closed 78 90").contains("\ndetour 78 77 64 90\n")
  expect rider.say("closed 64 90") == """
    closed 64 't Goy (Kromme Rijn) to 90 Werkhoven (Kromme Rijn)
    ERR blocked That path is closed, and there's no way round it.
    """
  expect rider.say("next").ends_with("NEXT 78 77 64 (16300 m to the finish)")
  expect rider.say("undo").ends_with("NEXT 78 90 (5900 m to the finish)")
}

test "an open question is the first reason to refuse a report" {
  var rider = after(["56 78 90"])
  expect rider.say("closed").starts_with("ERR answer_first ")
}

test "ten reports may stand, from this ride or earlier ones" {
  // Eleven ways lead from 100 to 200, each longer than the one before.
  ways = List.filled_by(11, i => "100 {i} {i + 1}") + List.filled_by(11, i => "{i} 200 50")
  var rider = after(["100 0 200", "yes"], on: sketch.of("100 200 0 1 2 3 4 5 6 7 8 9 10", ways))
  for i in 1..=10 {
    expect rider.say("closed").contains("\ndetour 100 {i} 200\n")
  }

  // An eleventh would have no way round, either.
  expect rider.say("closed").starts_with("ERR too_many_closures ")
  expect rider.say("closed 100 0").starts_with("ERR not_ahead ")

  rider.say_all(["undo"])
  expect rider.say("closed").contains("\ndetour 100 10 200\n")
  rider.say_all(["100 0 200", "yes"])
  expect rider.say("closed").starts_with("ERR too_many_closures ")
}

test "help explains both ways to report a path" {
  expect first_answer("help").contains(each("\nhelp closed  ", "\nhelp closed 34 56 "))
}
