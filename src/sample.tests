// The sample network, for other modules' tests.
import ./network { JunctionId, Network }
import ./network_file

pub const text: [u8] = embed "../sample-network.txt"

pub fn load() -> Frozen<Network> { parse(text.utf8_lossy()) }

// The sample, with more lines at its end.
pub fn with_lines(lines: Str) -> Frozen<Network> { parse("{text.utf8_lossy()}{lines}\n") }

pub fn parse(lines: Str) -> Frozen<Network> {
  Frozen.of(network_file.parse(lines) catch _ { panic("a test's network is valid") })
}

// The junctions that have these names.
pub fn ids(names: [Str]) -> List<JunctionId> {
  loaded = load()
  names.map(name => {
    JunctionId(loaded.junctions.find_where(each => each.name == name) else panic("no such name"))
  })
}
