import ./sample

// Each fit's first junction and its numbers. +34 was skipped, and 78/87 was mistyped as 87.
fn shown(network: Network, fits: [Fit]) -> List<Text> {
  fits.map(fit => {
    words = fit.visits.map(visit => {
      number = network.junctions[visit.junction].number
      match visit.origin {
        :typed => "{number}"
        :skipped => "+{number}"
        :mistyped_as(typed) => "{number}/{typed}"
      }
    })

    start = network.junctions[fit.visits[0].junction].name
    "{start}: {words.join(" ")}{if fit.is_whole { "" } else { " ..." }}"
  })
}

fn fits(numbers: Numbers, area: Text? = none, begun: [Str] = []) -> List<Text> {
  loaded = sample.load()
  shown(loaded, find(loaded, Scribble { numbers, area }, sample.ids(begun)))
}

test "later numbers settle which of two junctions was meant" {
  expect fits([12, 34, 56, 78]) == ["Utrecht: 12 34 56 78"]
  expect fits([12, 34, 56, 45]) == ["Doorn: 12 34 56 45"]
}

test "a string that fits two places gives both, unless an area is named" {
  expect fits([12, 34, 56]) == ["Utrecht: 12 34 56", "Doorn: 12 34 56"]
  expect fits([12, 34, 56], area: "HEUVELRUG") == ["Doorn: 12 34 56"]
}

test "a named area wins over a better fit somewhere else" {
  expect fits([12, 34, 56, 78], area: "Heuvelrug")
    == ["Doorn: 12 34 56 45/78", "Doorn: 12 34 56 34/78"]
}

test "skipped and mistyped numbers are repaired" {
  expect fits([12, 34, 78, 90]) == ["Utrecht: 12 34 +56 78 90"]
  expect fits([12, 34, 65, 78]) == ["Utrecht: 12 34 56/65 78"]
  expect fits([99, 46, 45]) == ["Wijk bij Duurstede: 45/99 46 45"]
  expect fits([79, 12, 45, 21]) == ["Driebergen: 79 12 +34 +56 45 21"]
  expect fits([12, 55, 77, 87, 79, 57])
    == ["Utrecht: 12 +34 55 77 78/87 79 57", "Utrecht: 12 +33 55 77 78/87 79 57"]
}

test "a skip is preferred to a mistyped number" {
  expect fits([12, 34, 78]) == ["Utrecht: 12 34 +56 78"]
}

test "a string that needs too many repairs doesn't fit" {
  expect fits([12, 99]) == []
  expect fits([12, 98, 99, 78]) == []
}

test "a closed path doesn't spoil a fit" { expect fits([78, 90, 21, 45]) == ["Odijk: 78 90 21 45"] }

test "ties are given one fork at a time" {
  numbers: Numbers = [33, 12, 56, 78, 56, 12]
  expect fits(numbers) == ["Lunetten: 33 12 +34 56 78 56 ...", "Lunetten: 33 12 +35 56 78 56 ..."]
  expect fits(numbers, begun: ["Lunetten", "Utrecht", "De Uithof"])
    == ["Lunetten: 33 12 +35 56 78 56 +34 12", "Lunetten: 33 12 +35 56 78 56 +35 12"]
}
