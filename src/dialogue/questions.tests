// A rider with a sign to take back, who has been asked each kind of question.
fn asked_on_a_ride() -> Dialogue {
  (route, line) = each(
    ("35 56 57 79", "12 34 56"),
    ("35 56 57 79", "79 12 34"),
    ("35 56 57 79", "77"),
    ("35 56 57 79 12 34 12 79 78 56 34 12", "closed 12 34"),
  )
  rider = after([route, "yes", "56", line])
  expect rider.question is not none and not rider.earlier_rides.is_empty()
  rider
}

fn is_same(a: Ride?, b: Ride?) -> Bool { a?.ahead == b?.ahead and a?.links_back == b?.links_back }

test "signs, reports and undo wait until the question is dropped" {
  var rider = asked_on_a_ride()
  for line in ["undo", "57", "at 57", "closed", "closed 1 2"] {
    expect rider.say(line).starts_with("ERR answer_first ")
  }

  expect rider.say("no") == "OK"
  expect rider.say("next").starts_with("at 56 Bunnik ")
  expect rider.say("undo").starts_with("at 35 De Uithof ")
}

test "a line that's refused, or only looks something up, leaves the question open" {
  asked = asked_on_a_ride()
  var rider = copy asked
  for (line, ending) in [
    ("1 2 3", "ERR no_fit "),
    ("12 34 in Texel", "ERR no_area "),
    ("21 45 46", "ERR blocked "),
    ("pick 3", "ERR "),
    ("where 13", "ERR no_junction "),
    ("where 12", "OK"),
    ("help", "OK"),
    ("next", "NEXT 57 79 "),
  ] {
    expect rider.say(line).lines().last()?.starts_with(ending) == true
    expect rider.question == asked.question
    expect is_same(rider.ride, asked.ride)
    expect rider.earlier_rides is [kept] and is_same(kept, asked.earlier_rides[0])
  }
}

test "a new string replaces the question" {
  var rider = asked_on_a_ride()
  expect rider.say("64 21 45").starts_with("route 64 21 45\n")
  expect rider.say("pick 1").starts_with("ERR not_asked ")
  expect rider.say("yes").ends_with("NEXT 21 45 (9800 m to the finish)")
}
