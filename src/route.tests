import ./sample
import ./sketch

fn through(names: [Str]) -> Route? { Route.along(sample.load(), sample.ids(names)) }

test "a route's distance is the sum of its links, whichever way they're ridden" {
  route = through(["Utrecht", "Amelisweerd", "Bunnik", "De Uithof"]) else panic("it's open")
  expect route.links == [2900, 3150, 3050]
  expect route.metres() == 9100
  expect through(["Utrecht"])?.metres() == 0
}

test "there's no route over a gap or a closed path" {
  expect through(["Utrecht", "Bunnik"]) is none
  expect through(["Odijk", "Werkhoven", "Cothen"]) is none
  expect through(["Utrecht", "Utrecht"]) is none
  expect through([]) is none
}

test "of several paths between two junctions, the shortest open one is taken" {
  parallel = sketch.of("1 2", ["1 2 30", "1 2 10 closed", "2 1 20"])
  expect Route.along(parallel, [JunctionId(0), JunctionId(1)])?.metres() == 20
}
