import ./network { Crossing }
import ./sample

fn through(names: [Str]) -> Proposal {
  propose(sample.load(), Reports {}, sample.ids(names)
    .map(junction => Visit { junction, origin: :typed }))
}

test "open paths are kept, even where there's a shorter way" {
  names = ["Utrecht", "Lunetten", "Fort Vechten", "Amelisweerd"]
  expect through(names).route.junctions == sample.ids(names)
  expect through(names).detours.is_empty()
}

test "a closed path is replaced by a detour, which counts toward the distance" {
  proposed = through(["Odijk", "Werkhoven", "Cothen"])
  expect proposed.route.junctions == sample.ids(["Odijk", "Werkhoven", "'t Goy", "Cothen"])
  expect proposed.route.metres() == 3300 + 3400 + 6100
  expect proposed.detours.map(each => each.way.metres()) == [3400 + 6100]
}

test "a closed path with no way round is named" {
  ferry = sample.ids(["Wijk bij Duurstede", "Rijswijk"])
  _ = through(["Cothen", "Wijk bij Duurstede", "Rijswijk"]) catch blocked {
    expect blocked == detour.Blocked { closed: Crossing { from: ferry[0], to: ferry[1] } }
    return
  }

  panic("the ferry was taken")
}
