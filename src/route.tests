import ./sample

fn through(names: [Str]) -> Route? { Route.along(sample.load(), sample.ids(names)) }

test "a route's distance is the sum of its links, whichever way they're ridden" {
  route = through(["Utrecht", "Amelisweerd", "Bunnik", "De Uithof"]) else panic("it's open")
  expect route.links == [2900, 3150, 3050]
  expect route.metres() == 9100
  expect through(["Utrecht"])?.metres() == 0
}

test "there's no route over a gap or a closed path" {
  expect through(["Utrecht", "Bunnik"]) is none
  expect through(["Odijk", "Werkhoven", "Cothen"]) is none
  expect through(["Utrecht", "Utrecht"]) is none
  expect through([]) is none
}

test "of several paths between two junctions, the shortest open one is taken" {
  parallel = sample.parse(
    "area A\njunction a 1 A\njunction b 2 B\npath a b 30\npath a b 10 closed\npath b a 20\n"
  )
  expect Route.along(parallel, [JunctionId(0), JunctionId(1)])?.metres() == 20
}
