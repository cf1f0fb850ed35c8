import ../sketch

test "a slightly longer way back is taken if it leaves less to ride" {
  ride = riding(["Fort Vechten", "Amelisweerd", "Bunnik", "Odijk", "Werkhoven"])
  moved = ride.stray_to("Houten") else panic("there's a way back")
  expect moved.numbers() == [77, 78, 90]
  expect moved.links_back == 1
  expect moved.advanced(each(1, 2)).links_back == 0
}

test "a wrong turn at the start of a round trip doesn't end it" {
  ride = riding(["Utrecht", "Amelisweerd", "Bunnik", "De Uithof", "Utrecht"])
  expect ride.stray_to("Lunetten")?.numbers() == [33, 55, 34, 56, 35, 12]
}

test "setting off the wrong way round doesn't end a round trip" {
  ride = riding([
    "Utrecht", "Lunetten", "Fort Vechten", "Houten", "Odijk", "Bunnik", "De Uithof", "Utrecht",
  ])
  expect ride.stray_to("De Uithof")?.numbers() == [35, 12, 33, 55, 77, 78, 56, 35, 12]
}

test "a second way back leads to the route, and not to the first way back" {
  ride = riding(["Zeist", "De Uithof", "Utrecht"])
  lost = ride.stray_to("Driebergen") else panic("there's a way back")
  expect lost.numbers() == [79, 78, 56, 35, 12]
  expect lost.stray_to("Zeist")?.numbers() == [57, 35, 12]
}

test "a rider who overshoots the finish is led back to it" {
  arrived = riding(["Bunnik", "Odijk"]).advanced(1)
  expect arrived.stray_to("Werkhoven")?.numbers() == [90, 78]
}

test "a way back never takes a closed path" {
  ride = riding(["Odijk", "Werkhoven"])
  expect ride.stray_to("Cothen")?.numbers() == [21, 64, 90]
  expect ride.stray_to("Rijswijk") is none
}

// The route is 0 to 9, in links of 100 m. A rider strays from its start to a junction that has
// these paths to it, each as a number and a length. Returns the number where they rejoin.
fn rejoins_at(paths: [(Int, Int)], links_strayed: Size = 1) -> Number {
  numbers = "0 1 2 3 4 5 6 7 8 9"
  ways_back = paths.map(((number, metres)) => "10 {number} {metres}")
  world = sketch.of("{numbers} 10", sketch.row(numbers, 100) + ways_back)
  line = Route.along(world, List.filled_by(10, i => JunctionId(i))) else panic("it's open")
  position = Position { junction: JunctionId(10), links_followed: 0, links_strayed }
  moved = Ride(line, Reports {}).moved_to(position) else panic("there's a way back")
  moved.numbers()[moved.links_back]
}

test "a way back rejoins up to three junctions past where the rider would have been" {
  strayed = each(1, 2, 3)
  expect rejoins_at([(strayed + 3, 50)], strayed) == strayed + 3
  expect rejoins_at([(strayed + 4, 50)], strayed) == strayed + 3
}

test "a way back may be exactly twice as long as the nearest, but has to leave less to ride" {
  expect rejoins_at([(0, 50), (2, 100)]) == 2
  expect rejoins_at([(0, 50), (2, 101)]) == 0
  expect rejoins_at([(0, 150), (1, 249)]) == 1
  expect rejoins_at([(0, 150), (1, 250)]) == 0
}

// A round trip goes 0 1 2 3 0, in links of these lengths. Junction 4 is beside 2, and 5 beside 3.
fn round_trip(links: [Int]) -> Ride {
  ring = List.filled_by(4, i => "{i} {(i + 1) % 4} {links[i]}")
  world = sketch.of("0 1 2 3 4 5", ring + ["4 2 1", "5 3 1"])
  walk = List.filled_by(5, i => JunctionId(i % 4))
  Ride(Route.along(world, walk) else panic("it's open"), Reports {})
}

fn Ride.lost_at(self, id: Size, links_followed: Size = 0) -> Ride {
  position = Position { junction: JunctionId(id), links_followed, links_strayed: 1 }
  @moved_to(position) else panic("there's a way back")
}

test "a way back may leave out exactly half of a round trip, and not a metre more" {
  expect round_trip([100, 100, 100, 100]).lost_at(4).numbers() == [4, 2, 3, 0]
  expect round_trip([100, 101, 100, 100]).lost_at(4).numbers() == [4, 2, 1, 2, 3, 0]
}

test "ways back may together leave out half of the whole trip, from where the rider left it" {
  ride = round_trip([150, 100, 100, 50])
  expect ride.lost_at(5, links_followed: 1).numbers() == [5, 3, 0]
  expect ride.advanced(1).lost_at(5).numbers() == [5, 3, 0]

  // The extra metre keeps the two ways from 3 to 1 from being equally long.
  lost = round_trip([150, 100, 100, 51]).lost_at(4)
  expect lost.numbers() == [4, 2, 1, 2, 3, 0]
  expect lost.lost_at(5).numbers() == [5, 3, 2, 1, 2, 3, 0]
  expect lost.lost_at(5, links_followed: 2).numbers() == [5, 3, 0]
}
