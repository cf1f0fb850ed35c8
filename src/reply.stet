// The words of each reply. Its last line begins with a word in capitals, and no other line does.
import ./network { JunctionId, Network }
import ./refusal { Refusal }

pub const hello = "HELLO This is the cycle junction guide.\n"
pub const goodbye = "BYE Goede reis!\n"

pub fn refused(reason: Refusal) -> Text { "ERR {reason.name} {reason.message}\n" }

pub fn places(network: Network, ids: [JunctionId]) -> Text {
  ids.map(id => "place {place(network, id)}\n").join("") + "OK\n"
}

fn place(network: Network, id: JunctionId) -> Text {
  junction = network.junctions[id]
  "{junction.number} {junction.name} ({junction.area})"
}
