test "a mistyped sign can be taken back, and then the one before it" {
  var rider = after(["12 34 56 78 90", "yes", "34", "64"])
  expect rider.say("undo").ends_with("NEXT 56 78 90 (9050 m to the finish)")
  expect rider.say("undo").ends_with("NEXT 34 56 78 (11950 m to the finish)")
  expect rider.say("undo").starts_with("ERR nothing_to_undo ")
}

test "a mistyped sign can be taken back after other signs, repeats and refusals" {
  var rider = after(["12 34 56 78 90", "yes", "78", "34", "34"])
  expect rider.say("999").starts_with("ERR no_such_sign ")
  expect rider.say("undo") == "at 78 Odijk (Kromme Rijn)\nNEXT 90 (3300 m to the finish)"
  expect rider.say("undo") == "at 12 Utrecht (Kromme Rijn)\nNEXT 34 56 78 (11950 m to the finish)"
  expect rider.say("undo").starts_with("ERR nothing_to_undo ")
}

test "the last ten signs can be taken back" {
  route = "12 34 56 78 90 64 90 78 56 34 12 35"
  var rider = after([route, "yes"] + route.words().list()[1..])
  expect rider.say("next").ends_with("ARRIVED")

  for _ in 0..9 { expect rider.say("undo").starts_with("at ") }
  expect rider.say("undo")
    == "at 34 Amelisweerd (Kromme Rijn)\nNEXT 56 78 90 (31600 m to the finish)"
  expect rider.say("undo").starts_with("ERR nothing_to_undo ")
}

test "a sign counts once if it needed a pick, and not at all if its question was dropped" {
  var rider = after(["35 56 57 79", "yes", "56", "77", "no", "77", "pick 2"])
  expect rider.say("undo").starts_with("at 56 Bunnik ")
  expect rider.say("undo").starts_with("at 35 De Uithof ")
  expect rider.say("undo").starts_with("ERR nothing_to_undo ")
}

test "a sign that both the start and the finish show moves nobody, and leaves nothing to undo" {
  var rider = after(["12 35 57 79 12", "yes"])
  expect rider.say("12") == "at 12 Utrecht (Kromme Rijn)\nNEXT 35 57 79 (18200 m to the finish)"
  expect rider.say("undo").starts_with("ERR nothing_to_undo ")
}

test "undo doesn't bring back an earlier route" {
  var rider = after(["12 34 56 78", "yes", "34", "79 12 34", "yes"])
  expect rider.say("undo").starts_with("ERR nothing_to_undo ")
}

test "a report counts among the same last ten as signs, and stands once it's older" {
  signs = "12 35 56 78 90 64 90 78 56 57".words().list().first_items(each(9, 10))
  var rider = after(["34 56 78 90 64 90 78 56 57", "yes", "closed"] + signs)
  for _ in 0..10 { expect rider.say("undo").starts_with("at ") }
  expect rider.say("undo").starts_with("ERR nothing_to_undo ")
  expect rider.say("12 34 56 78").contains("detour") == (signs.size == 10)
}
