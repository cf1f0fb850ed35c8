// Reports the path that starts this many links ahead.
fn Ride.closing(self, links: Size) -> Ride {
  @diverted(Crossing { from: @ahead.junctions[links], to: @ahead.junctions[links + 1] }).0
}

test "a way back avoids a reported path, even one that's behind the rider" {
  ride = riding(["Amelisweerd", "Bunnik", "Odijk"]).closing(0)
  expect ride.numbers() == [34, 12, 35, 56, 78]
  expect ride.advanced(3).stray_to("Amelisweerd")?.numbers() == [34, 55, 77, 78]
}

test "a detour on a way back is part of it, and one on the route isn't" {
  ride = riding(["Utrecht", "Amelisweerd", "Bunnik", "Odijk", "Werkhoven"])
  lost = ride.stray_to("Lunetten") else panic("there's a way back")
  expect lost.closing(0).numbers() == [33, 12, 34, 56, 78, 90] and lost.closing(0).links_back == 2
  expect lost.closing(4).numbers() == [33, 55, 34, 56, 78, 77, 64, 90]
  expect lost.closing(4).links_back == 2
}

test "a detour that bypasses the end of a way back moves it to its own end" {
  lost = riding(["Bunnik", "Odijk", "Werkhoven"]).stray_to("Zeist") else panic("there's a way back")
  expect lost.numbers() == [57, 56, 78, 90] and lost.links_back == 1
  expect lost.closing(1).numbers() == [57, 79, 78, 90] and lost.closing(1).links_back == 2
}

test "a round trip stays one once it's under way, and on a way back" {
  ride = riding(["Utrecht", "Amelisweerd", "Bunnik", "De Uithof", "Utrecht"])
  expect ride.advanced(1).closing(0).numbers() == [34, 12, 35, 56, 35, 12]
  expect ride.stray_to("Lunetten")?.closing(0).numbers() == [33, 12, 34, 55, 34, 56, 35, 12]
  expect ride.closing(1).round_trip_metres == ride.ahead.metres()
}

test "a ride doesn't become a round trip by passing its own finish" {
  ride = riding(["Lunetten", "Utrecht", "Amelisweerd", "Bunnik", "De Uithof", "Utrecht"])
  expect ride.advanced(1).closing(1).numbers() == [12, 35, 12]
}
