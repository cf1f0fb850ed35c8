// One rider's conversation. Nothing here waits or reaches another rider.
part dialogue/offers, dialogue/signs, dialogue/reports, dialogue/undo

import ./fit { Fit, Scribble }
import ./locate { is_shown_further_on, locate }
import ./network { Crossing, JunctionId, Network, Number, Reports }
import ./proposal { Proposal, propose }
import ./refusal { Refusal }
import ./reply
import ./request { Request }
import ./ride { PathName, Position, Ride, is_tail }
import ./route { Route }

// The claims say 10 instead of using these names, so that they catch a change to either limit.
const max_undos = 10
const max_reports = 10

// What the rider was last asked, and hasn't answered yet.
type Question =
  | which_fit(scribble: Scribble, options: List<Fit>)
  | confirm(Proposal)
  | which_position(List<Position>)
  | which_path(List<Crossing>)

pub type Dialogue {
  pub readonly network: Frozen<Network>,
  question: Question? = none,
  ride: Ride? = none,
  earlier_rides: List<Ride> = [],  // for undo, oldest first
}
  claim @earlier_rides.size <= 10
  claim every earlier in @earlier_rides { @ride is some(ride) and is_same_trip(earlier, ride) }

  // A route's own claims are about the network that it holds, and that's always this one.
  claim if @question is some(:confirm(offered)) { offered.is_on(@network) }
  claim if @ride is some(ride) { ride.ahead.is_on(@network) }
  claim every ride in @earlier_rides { ride.ahead.is_on(@network) }

  // A question about where the rider is never outlives the ride that it's about.
  claim if @question is some(:which_position(options)) {
    @ride is some(ride) and every option in options { option.belongs_to(ride) }
  }

  // Nor does one about which path is closed, and it's only asked if there's room for the report.
  claim if @question is some(:which_path(options)) {
    @ride is some(ride)
      and ride.reports.paths.size < 10
      and every option in options { ride.crosses(option) }
  }

  claim reports_in(@ride).paths.size <= 10
  claim every ride in @earlier_rides { ride.reports.paths.size <= 10 }

  // An offer avoids the rider's reports, as every ride does.
  claim if @question is some(:confirm(offered)) { reports_in(@ride).allow(offered.route.junctions) }

spec fn reports_in(ride: Ride?) -> Reports {
  if ride is some(begun) { begun.reports } else { Reports {} }
}

spec fn is_report(request: Request, question: Question?) -> Bool {
  request is :closed(_) or (request is :pick(_) and question is some(:which_path(_)))
}

spec fn finish_of(ride: Ride?) -> JunctionId? { ride?.ahead.junctions.last() }

spec fn confirmed_in(ride: Ride?) -> Route? {
  if ride is some(begun) { begun.confirmed } else { none }
}

spec fn is_same_trip(a: Ride, b: Ride) -> Bool {
  finish_of(a) == finish_of(b) and identical(a.confirmed, b.confirmed)
}

spec fn picked_fit(request: Request, question: Question?) -> Fit? {
  (:pick(choice), some(:which_fit(_, options))) = (request, question) else return none
  if 1 <= choice <= options.size { options[choice - 1] } else { none }
}

pub fn Dialogue.new(network: Frozen<Network>) -> Dialogue {
  claim identical(result.network, network) and result.question is none and result.ride is none

  Dialogue { network }
}

pub fn Dialogue.is_riding(self) -> Bool { @ride is some(ride) and not ride.has_arrived() }

// Each ride holds the reports that it avoids, so undo gives back both together.
fn Dialogue.reports(self) -> Reports { @ride?.reports else Reports {} }

// Whether a request may have to fit a string to the whole network, or find an offer's detours. The
// caller should answer those on a helper thread, so that other riders don't wait for them.
pub fn Dialogue.is_slow_planning(self, request: Request) -> Bool {
  request is :plan(_) or (request is :pick(_) and @question is some(:which_fit(_, _)))
}

pub fn Dialogue.respond(edit self, request: Request) -> Text {
  // Only a yes starts a ride, or changes its confirmed route or where it ends.
  claim request is :yes or finish_of(@ride) == finish_of(old @ride)
  claim request is :yes or identical(confirmed_in(@ride), confirmed_in(old @ride))

  // A yes is accepted exactly when a route is on offer, and the ride is then that route.
  claim if request is :yes {
    if old @question is some(:confirm(offered)) {
      succeeds
        and @ride is some(ride)
        and identical(ride.ahead, offered.route)
        and identical(ride.confirmed, offered.route)
        and ride.links_back == 0
    } else {
      fails
    }
  }

  // However few numbers are left of a string, it's never taken for a sign.
  claim if request is :plan(_) { identical(@ride, old @ride) }

  // A fit is only proposed if the rider picked it, or the search found no other.
  claim before propose(_, _, visits) {
    picked_fit(request, old @question)?.visits == visits
      or (last fit.find returned fits and fits is [only] and only.visits == visits)
  }

  // Only what was proposed goes on offer, and the reply then shows it.
  claim if @question is some(:confirm(offered)) and not identical(@question, old @question) {
    last propose returned proposed
      and identical(offered, proposed)
      and succeeds
      and result == reply.confirm(offered)
  }

  // Any whole fit can be picked, and it goes on offer unless a closure blocks it.
  claim if picked_fit(request, old @question) is some(picked) and picked.is_whole {
    succeeds and propose called and every propose returned proposed {
      @question is some(:confirm(offered))
        and offered.visits == picked.visits
        and identical(offered, proposed)
    }
  }

  // A sign puts the rider at a junction that shows it, or asks which of several they're at.
  claim if request is :sign(number) and succeeds {
    if @question is some(:which_position(options)) {
      identical(@ride, old @ride)
        and every option in options { @network.shows(option.junction, number) }
    } else {
      @ride is some(ride) and @network.shows(ride.ahead.start(), number)
    }
  }

  // The ride then goes on from the junction that they pick.
  claim if request is :pick(choice)
      and old @question is some(:which_position(options))
      and succeeds {
    @ride is some(ride) and ride.ahead.start() == options[choice - 1].junction
  }

  // A rider who kept to the ride, however far, is put where they are or can pick that.
  claim if request is :sign(number) and old @question is none and old @ride is some(ride) {
    every links, junction in ride.ahead.junctions {
      if is_shown_further_on(ride, number, links) {
        succeeds
          and if @question is some(:which_position(options)) {
            options.has(Position { junction, links_followed: links, links_strayed: 0 })
          } else {
            @ride is some(moved) and moved.ahead.junctions == ride.ahead.junctions[links..]
          }
      }
    }
  }

  // After any way back, the rider follows the rest of their route, which only a report diverts.
  claim if request is not :yes | :undo and not is_report(request, old @question) {
    if old @ride is some(before) {
      @ride is some(ride) and is_tail(ride.on_route(), before.on_route())
    }
  }

  // Reports stand through everything but an undo.
  claim if request is not :undo and not is_report(request, old @question) {
    reports_in(@ride) == reports_in(old @ride)
  }

  // The reply to a report is the one for that path, and any path that's listed can be picked.
  claim every Dialogue.close_path returned text { succeeds and result == text }
  claim if request is :pick(choice)
      and old @question is some(:which_path(options))
      and 1 <= choice <= options.size {
    Dialogue.close_path called
  }

  // A path is only closed if the rider picked it, or their words fit no other.
  claim before Dialogue.close_path(_, path) {
    match (request, old @question) {
      (:pick(choice), some(:which_path(options))) => options.get(choice - 1) == path
      (:closed(name), none) => old @ride is some(ride) and ride.are_named(name, [path])
      else => false
    }
  }

  // Each sign or report that changes the ride keeps the one before it, up to ten, until a yes.
  claim if request is :yes and succeeds { @earlier_rides.is_empty() }
  claim if request is not :yes | :undo {
    if @ride?.ahead.junctions == (old @ride)?.ahead.junctions {
      identical(@ride, old @ride) and identical(@earlier_rides, old @earlier_rides)
    } else {
      old @ride is some(before)
        and identical(@earlier_rides, (old @earlier_rides + [before]).last_items(10))
    }
  }

  // Undo goes back to the latest of those, exactly as it was, and keeps the rest.
  claim if request is :undo and old @question is none {
    if (old @earlier_rides).last() is some(before) {
      succeeds
        and @ride is some(ride)
        and identical(ride, before)
        and identical(@earlier_rides + [before], old @earlier_rides)
        and result == reply.progress(before)
    } else {
      fails :nothing_to_undo
    }
  }

  // Signs, reports and undo wait until a question has been answered.
  claim if request is :sign(_) | :closed(_) | :undo and old @question is not none {
    fails :answer_first
  }

  claim if fails { identical(self, old self) }
  claim identical(@network, old @network)

  match request {
    :plan(scribble) => @plan(scribble)
    :pick(choice) => @pick(choice)
    :yes => @confirm()
    :no => {
      if @question is none { fail Refusal.not_asked }
      @question = none
      reply.ok
    }
    :sign(number) => @report_sign(number)
    :closed(name) => @report_closure(name)
    :next => reply.progress(@ride else fail Refusal.not_riding)
    :undo => @undo()
    :places(number) => {
      ids = @network.numbered(number)
      if ids.is_empty() { fail Refusal.no_junction }
      reply.places(@network, ids)
    }
    :help => reply.help
    :quit => reply.goodbye
  }
}

fn Dialogue.pick(edit self, choice: Int) -> Text {
  match @question else fail Refusal.not_asked {
    :which_fit(scribble, options) => {
      picked = options[option_index(choice, options.size)]
      if picked.is_whole { @offer(picked) } else { @search(scribble, picked.junctions()) }
    }
    :which_position(options) => @move_to(options[option_index(choice, options.size)])
    :which_path(options) => @close_path(options[option_index(choice, options.size)])
    :confirm(_) => fail Refusal.not_asked
  }
}

fn option_index(choice: Int, option_count: Size) -> Size {
  if not 1 <= choice <= option_count { fail Refusal.no_such_option }
  choice - 1
}

fn Dialogue.continue_on(edit self, ride: Ride) -> Text {
  proved require every earlier in @earlier_rides { is_same_trip(earlier, ride) }
  proved require ride.ahead.is_on(@network) and ride.reports.paths.size <= 10

  @ride = ride
  @question = none
  reply.progress(ride)
}
