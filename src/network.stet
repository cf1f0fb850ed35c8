// The junctions, and the paths between them. A network never changes once it's made.

// What a signpost shows. Many junctions share each number.
pub type Number = Int where 0 <= it <= 999

pub type Metres = Int where 1 <= it <= 1_000_000
pub type JunctionId = index of Network.junctions

pub data Junction { number: Number, name: Text, area: Text }

// All that a rider is told of a junction.
pub fn Junction.label(self) -> Text { "{@number} {@name} ({@area})" }

// A path can be ridden both ways, if it's open.
pub data CyclePath { a: JunctionId, b: JunctionId, metres: Metres, is_open: Bool }

pub fn CyclePath.other_end(self, end: JunctionId) -> JunctionId {
  if end == @a { @b } else { @a }
}

pub fn CyclePath.joins(self, from: JunctionId, to: JunctionId) -> Bool {
  (@a == from and @b == to) or (@a == to and @b == from)
}

// The step from one junction to the next, by whichever path directly joins them.
pub data Crossing { from: JunctionId, to: JunctionId }

pub fn Crossing.joins(self, a: JunctionId, b: JunctionId) -> Bool {
  (@from == a and @to == b) or (@from == b and @to == a)
}

// The paths that one rider has reported closed. They're kept apart from the network, which every
// rider shares. Each closes every path that directly joins its junctions, both ways.
pub data Reports { paths: List<Crossing> = [] }

pub fn Reports.has_closed(self, from: JunctionId, to: JunctionId) -> Bool {
  @paths.any(path => path.joins(from, to))
}

pub spec fn Reports.allow(self, walk: [JunctionId]) -> Bool {
  every i in 1..walk.size { not @has_closed(walk[i - 1], walk[i]) }
}

pub type Network {
  pub readonly junctions: List<Junction>,
  pub readonly paths: List<CyclePath>,
  paths_by_junction: List<List<CyclePath>>,
}
  // The index has no path that wasn't supplied.
  claim every meeting in @paths_by_junction {
    every path in meeting { @paths.has(path) }
  }

  // Nor does it leave one out, at either end.
  claim every path in @paths {
    is_indexed(@paths_by_junction, path, path.a) and is_indexed(@paths_by_junction, path, path.b)
  }

spec fn is_indexed(by_junction: [List<CyclePath>], path: CyclePath, end: JunctionId) -> Bool {
  Int(end) < by_junction.size and by_junction[Int(end)].has(path)
}

pub fn Network.new(take junctions: List<Junction>, take paths: List<CyclePath>) -> Network {
  require paths.all(path => Int(path.a) < junctions.size and Int(path.b) < junctions.size)
  claim result.junctions == junctions and result.paths == paths

  var paths_by_junction = List.filled(junctions.size, List<CyclePath>())
  for path in paths {
    paths_by_junction[Int(path.a)].push(path)
    paths_by_junction[Int(path.b)].push(path)
  }

  Network { junctions, paths, paths_by_junction }
}

// The paths that meet at a junction, whether they're open or closed.
pub fn Network.paths_at(self, id: JunctionId) -> [CyclePath] { @paths_by_junction[Int(id)] }

// The junctions at the other ends of those paths, each once.
pub fn Network.neighbors(self, id: JunctionId) -> List<JunctionId> {
  var ends = @paths_at(id).map(path => path.other_end(id)).sorted()
  ends.dedup()
  ends
}

// The neighbors that show the same number as this junction, as they may where two areas meet.
pub fn Network.twins(self, id: JunctionId) -> List<JunctionId> {
  @neighbors(id).filter(other => @number_of(other) == @number_of(id))
}

// Whether one of the supplied paths is open, joins these junctions and has this length.
pub spec fn Network.has_open_path(self, from: JunctionId, to: JunctionId, metres: Int) -> Bool {
  any path in @paths {
    path.is_open
      and path.metres == metres
      and ((path.a, path.b) == (from, to) or (path.b, path.a) == (from, to))
  }
}

// The length of the shortest open path that directly joins two junctions.
pub fn Network.open_link(self, from: JunctionId, to: JunctionId) -> Metres? {
  claim if result is some(metres) { @has_open_path(from, to, metres) }
  claim every other: Metres {
    if @has_open_path(from, to, other) { result is some(metres) and metres <= other }
  }

  open_paths = @paths_at(from).filter(path => path.is_open and path.joins(from, to))
  open_paths.min_by(path => path.metres)?.metres
}

pub fn Network.number_of(self, id: JunctionId) -> Number { @junctions[id].number }

pub spec fn Network.shows(self, id: JunctionId, number: Number) -> Bool {
  Int(id) < @junctions.size and @junctions[id].number == number
}

pub fn Network.numbered(self, number: Number) -> List<JunctionId> {
  claim every id in result { @shows(id, number) }

  var found = List<JunctionId>()
  for id: JunctionId, junction in @junctions {
    if junction.number == number { found.push(id) }
  }

  found
}

// Signs often have a leading zero, so 08 is 8.
pub fn parse_number(word: Str) -> Number? { Number.of(try word.parse_digits(10)) }
