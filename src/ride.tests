// What the tests in ride/ share.
import ./sample

fn riding(names: [Str]) -> Ride {
  Ride(Route.along(sample.load(), sample.ids(names)) else panic("the route is open"), Reports {})
}

fn Ride.stray_to(self, name: Str) -> Ride? {
  @moved_to(Position { junction: sample.ids([name])[0], links_followed: 0, links_strayed: 1 })
}

fn Ride.numbers(self) -> List<Number> { @ahead.junctions.map(id => @ahead.network.number_of(id)) }
