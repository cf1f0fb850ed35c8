import ./sketch

// Takes a walk round the closures among these paths, where each junction's id is its number. Gives
// the route, and then each detour with what it bypasses.
fn diverted(paths: [Text], numbers: [Size]) -> Text {
  world = sketch.of("0 1 2 3 4 5 6 7 8 9", paths)
  walk = numbers.map(number => JunctionId(number))
  detours = find(world, Reports {}, walk, is_round_trip: walk.first() == walk.last())
  route = splice(world, Reports {}, walk, 0, walk.size - 1, detours)
  spaced(route.junctions)
    + detours.map(each => ", {spaced(each.way.junctions)} ({spaced(each.bypassed)})").join("")
}

fn spaced(ids: [JunctionId]) -> Text { ids.map(id => "{Int(id)}").join(" ") }

// A line from 0 to 7 that's closed in the middle, with a way round from 1 to 6.
const line: List<Text> = [
  "0 1 5", "1 2 5", "2 3 5", "3 4 5 closed", "4 5 5", "5 6 5", "6 7 5", "1 8 5", "8 6 5",
]

test "a detour is trimmed at both ends, for as long as it doubles back" {
  expect diverted(line, [0, 1, 2, 3, 4, 5, 6, 7]) == "0 1 8 6 7, 1 8 6 (2 3 4 5)"
}

test "trimming stops at the walk's own ends" {
  expect diverted(line, [2, 3, 4, 5]) == "2 1 8 6 5, 2 1 8 6 5 (3 4)"
}

test "a walk that doubles back away from its detour isn't shortened there" {
  expect diverted(line, [1, 2, 3, 2, 3, 4]) == "1 2 3 2 1 8 6 5 4, 2 1 8 6 5 4 (3)"
}

test "a round trip's detours are whole" {
  expect diverted(line, [2, 3, 4, 5, 6, 8, 1, 2]) == "2 3 2 1 8 6 5 4 5 6 8 1 2, 3 2 1 8 6 5 4 ()"
}

test "a detour keeps one link, and its start is trimmed first" {
  triangle: List<Text> = ["0 1 5", "1 2 5", "2 3 5 closed", "3 1 5", "1 4 5"]
  expect diverted(triangle, [0, 1, 2, 3, 1, 4]) == "0 1 3 1 4, 1 3 (2)"
  expect diverted(triangle, [3, 1, 2, 3, 1]) == "3 1 3 1, 1 3 (2)"
  expect diverted(triangle, [2, 3, 1, 2, 1]) == "2 1 2 1, 2 1 (3)"
}

test "a detour takes no link from another" {
  fan: List<Text> = ["0 1 5 closed", "1 2 5 closed", "0 9 5", "1 9 5", "2 9 5"]
  expect diverted(fan, [0, 1, 2]) == "0 9 1 9 2, 0 9 1 (), 1 9 2 ()"
}

test "a link that two detours retrace goes to the earlier one" {
  paths: List<Text> = ["0 1 5 closed", "1 2 5", "2 0 5", "1 3 5"]
  expect diverted(paths, [0, 1, 2, 0, 1, 3]) == "0 2 1 3, 0 2 (1), 2 1 (0)"

  crossed: List<Text> = ["0 1 5 closed", "1 2 5", "2 3 5 closed", "0 2 5", "1 3 5"]
  expect diverted(crossed, [0, 1, 2, 3]) == "0 2 1 3, 0 2 (1), 2 1 3 ()"
}
