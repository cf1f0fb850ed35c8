import ./sample

fn riding(names: [Str]) -> Ride {
  Ride(Route.along(sample.load(), sample.ids(names)) else panic("the route is open"))
}

fn Ride.stray_to(self, name: Str) -> Ride? {
  @moved_to(Position { junction: sample.ids([name])[0], links_followed: 0, links_strayed: 1 })
}

fn Ride.numbers(self) -> List<Number> { @ahead.junctions.map(id => @ahead.network.number_of(id)) }

test "a slightly longer way back is taken if it leaves less to ride" {
  ride = riding(["Fort Vechten", "Amelisweerd", "Bunnik", "Odijk", "Werkhoven"])
  moved = ride.stray_to("Houten") else panic("there's a way back")
  expect moved.numbers() == [77, 78, 90]
  expect moved.links_back == 1
  expect moved.advanced(each(1, 2)).links_back == 0
}

test "a wrong turn at the start of a round trip doesn't end it" {
  ride = riding(["Utrecht", "Amelisweerd", "Bunnik", "De Uithof", "Utrecht"])
  expect ride.stray_to("Lunetten")?.numbers() == [33, 55, 34, 56, 35, 12]
}

test "nor does setting off the wrong way round" {
  ride = riding([
    "Utrecht", "Lunetten", "Fort Vechten", "Houten", "Odijk", "Bunnik", "De Uithof", "Utrecht",
  ])
  expect ride.stray_to("De Uithof")?.numbers() == [35, 12, 33, 55, 77, 78, 56, 35, 12]
}

test "a second way back leads to the route, and not to the first way back" {
  ride = riding(["Zeist", "De Uithof", "Utrecht"])
  lost = ride.stray_to("Driebergen") else panic("there's a way back")
  expect lost.numbers() == [79, 78, 56, 35, 12]
  expect lost.stray_to("Zeist")?.numbers() == [57, 35, 12]
}

test "a rider who overshoots the finish is led back to it" {
  arrived = riding(["Bunnik", "Odijk"]).advanced(1)
  expect arrived.stray_to("Werkhoven")?.numbers() == [90, 78]
}

test "a way back never takes a closed path" {
  ride = riding(["Odijk", "Werkhoven"])
  expect ride.stray_to("Cothen")?.numbers() == [21, 64, 90]
  expect ride.stray_to("Rijswijk") is none
}
