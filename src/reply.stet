// The words of each reply. Its last line begins with a word in capitals, and no other line does.
import ./detour { Blocked, Detour }
import ./fit { Fit, Visit }
import ./network { Crossing, JunctionId, Network, Number }
import ./proposal { Proposal }
import ./refusal { Refusal }
import ./ride { Position, Ride }
import ./route { Route }

pub const hello = "HELLO Type your junction numbers, or help.\n"
pub const goodbye = "BYE Goede reis!\n"
pub const ok = "OK\n"

pub const help = """
  help 12 34 56          finds the route that has these numbers
  help 12 34 56 in AREA  does the same, starting in that area
  help pick N            chooses an option
  help yes               confirms a route
  help no                drops the question
  help at N, or just N   reports the sign in front of you
  help closed            reports that the path to your next junction is closed, and goes round it
  help closed 34 56      does the same for the path between those numbers, anywhere ahead
  help next              repeats the next few numbers
  help undo              takes back the last sign or closure that you reported
  help where N           lists the junctions that have a number
  help quit              ends the connection
  OK

  """

pub fn refused(reason: Refusal) -> Text { "ERR {reason.name} {reason.message}\n" }

pub fn places(network: Network, ids: [JunctionId]) -> Text {
  ids.map(id => "place {place(network, id)}\n").join("") + ok
}

// ## Planning

// Each option is named by its junction at the point where the options part.
pub fn which_fit(network: Network, options: [Fit]) -> Text {
  require options.size >= 2

  // Every option is listed, under the number that picks it.
  claim every index, option in options { result.contains(heading(network, index, option)) }

  var fork = 0, text = ""
  while options[0].visits[fork].junction == options[1].visits[fork].junction { fork += 1 }

  preposition = if fork == 0 { "from" } else { "via" }
  for index, option in options {
    invariant every earlier in 0..index {
      text.contains(heading(network, earlier, options[earlier]))
    }

    parting = place(network, option.visits[fork].junction)
    text.add(heading(network, index, option))
    text.add(", {preposition} {parting}\n")
  }

  text + "CHOOSE These fit equally well. Which do you mean?\n"
}

fn heading(network: Network, index: Size, option: Fit) -> Text {
  "pick {index + 1}: {outline(network, option)}"
}

// A repaired number is in brackets, and dots mean that there's more to choose.
fn outline(network: Network, option: Fit) -> Text {
  words = option.visits.map(visit => {
    number = network.number_of(visit.junction)
    if visit.origin is :typed { "{number}" } else { "[{number}]" }
  })

  words.join(" ") + (if option.is_whole { "" } else { " ..." })
}

pub fn confirm(proposed: Proposal) -> Text {
  // Every repair, closure and detour is listed.
  claim every visit in proposed.visits {
    result.contains(repair_lines(proposed.route.network, visit))
  }

  claim every detour in proposed.detours { result.contains(detour_lines(detour)) }
  claim result.contains(distance_line(proposed.route))

  Proposal { visits, detours, route } = proposed
  var text = "route {numbers(route.network, route.junctions)}\n"
  text.add("from {place(route.network, route.start())}\n")
  text.add("to {place(route.network, route.finish())}\n")
  for visit in visits { text.add(repair_lines(route.network, visit)) }
  text.add(detour_list(detours))
  text + distance_line(route) + "CONFIRM Ride this route? Type yes or no.\n"
}

fn repair_lines(network: Network, visit: Visit) -> Text {
  match visit.origin {
    :typed => repeat_lines(network.number_of(visit.junction), visit.repeats)
    :skipped => "repair you skipped {place(network, visit.junction)}\n"
    :mistyped_as(typed) => "repair you typed {typed} for {place(network, visit.junction)}\n"
      + repeat_lines(typed, visit.repeats)
  }
}

fn repeat_lines(typed: Number, count: Size) -> Text {
  "repair you repeated {typed}\n".repeat(count)
}

pub fn detour_list(detours: [Detour]) -> Text {
  claim every detour in detours { result.contains(detour_lines(detour)) }

  var text = ""
  for detour in detours { text.add(detour_lines(detour)) }

  text
}

fn detour_lines(detour: Detour) -> Text {
  claim every id in detour.bypassed { result.contains(bypass_line(detour.way.network, id)) }

  network = detour.way.network
  var text = closed_line(network, detour.closed)
  text.add("detour {numbers(network, detour.way.junctions)}\n")
  for id in detour.bypassed { text.add(bypass_line(network, id)) }

  text
}

fn bypass_line(network: Network, id: JunctionId) -> Text { "bypass {place(network, id)}\n" }

fn distance_line(route: Route) -> Text {
  claim "distance {route.links.sum()} m = ".bytes.is_prefix_of(result.bytes)

  "distance {route.metres()} m = {route.links.map(link => "{link}").join(" + ")}\n"
}

pub fn blocked(network: Network, closure: Blocked) -> Text {
  closed_line(network, closure.closed) + refused(:blocked)
}

fn closed_line(network: Network, path: Crossing) -> Text { "closed {ends(network, path)}\n" }

// ## Riding

pub fn progress(ride: Ride) -> Text {
  claim ride.ahead.links.is_empty()
    or result.ends_with(" ({ride.ahead.links.sum()} m to the finish)\n")

  ahead = ride.ahead
  var text = "at {place(ahead.network, ahead.start())}\n"
  if ride.has_arrived() { return text + "ARRIVED\n" }
  if ride.links_back > 0 {
    way_back = numbers(ahead.network, ahead.junctions[..=ride.links_back])
    meeting = place(ahead.network, ahead.junctions[ride.links_back])
    text.add("back {way_back}, to rejoin your route at {meeting}\n")
  }

  text + "NEXT {numbers(ahead.network, ride.upcoming())} ({ahead.metres()} m to the finish)\n"
}

pub fn which_position(ride: Ride, options: [Position]) -> Text {
  ahead = ride.ahead
  to_go = ahead.metres_to_go()
  var text = ""
  for index, option in options {
    links = option.links_followed
    how: Text = if option.links_strayed == 0 {
      "on your route"
    } else {
      "having left your route at {ahead.network.number_of(ahead.junctions[links])}"
    }

    here = place(ahead.network, option.junction)
    text.add("pick {index + 1}: {here}, {how} with {to_go[links]} m to go\n")
  }

  text + "CHOOSE Where are you?\n"
}

pub fn which_path(network: Network, options: [Crossing]) -> Text {
  var text = ""
  for index, option in options { text.add("pick {index + 1}: {ends(network, option)}\n") }

  text + "CHOOSE Which path is closed?\n"
}

// ## Naming junctions and paths

fn numbers(network: Network, ids: [JunctionId]) -> Text {
  ids.map(id => "{network.number_of(id)}").join(" ")
}

fn place(network: Network, id: JunctionId) -> Text { network.junctions[id].label() }

fn ends(network: Network, path: Crossing) -> Text {
  "{place(network, path.from)} to {place(network, path.to)}"
}
