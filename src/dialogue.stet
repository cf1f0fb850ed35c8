// One rider's conversation. Nothing here waits or reaches another rider.
part dialogue/questions, dialogue/offers, dialogue/signs, dialogue/reports, dialogue/undo

import ./fit { Fit, Scribble }
import ./locate { is_shown_further_on, locate }
import ./network { Crossing, JunctionId, Network, Number, Reports }
import ./proposal { Proposal, propose }
import ./refusal { Refusal }
import ./reply
import ./request { Request }
import ./ride { PathName, Position, Ride, is_tail }
import ./route { Route }

// The claims say 10 instead of using these names, so that they catch a change to either limit.
const max_undos = 10
const max_reports = 10

pub type Dialogue {
  pub readonly network: Frozen<Network>,
  question: Question? = none,
  ride: Ride? = none,
  earlier_rides: List<Ride> = [],  // for undo, oldest first
}
  claim @earlier_rides.size <= 10
  claim every earlier in @earlier_rides { @ride is some(ride) and is_same_trip(earlier, ride) }

  // A route's own claims are about the network that it holds, and that's always this one.
  claim if @question is some(:confirm(offered)) { offered.is_on(@network) }
  claim if @ride is some(ride) { ride.ahead.is_on(@network) }
  claim every ride in @earlier_rides { ride.ahead.is_on(@network) }

  // A question about where the rider is never outlives the ride that it's about.
  claim if @question is some(:which_position(options)) {
    @ride is some(ride) and every option in options { option.belongs_to(ride) }
  }

  // Nor does one about which path is closed, and it's only asked if there's room for the report.
  claim if @question is some(:which_path(options)) {
    @ride is some(ride)
      and ride.reports.paths.size < 10
      and every option in options { ride.crosses(option) }
  }

  claim reports_in(@ride).paths.size <= 10
  claim every ride in @earlier_rides { ride.reports.paths.size <= 10 }

  // An offer avoids the rider's reports, as every ride does.
  claim if @question is some(:confirm(offered)) { reports_in(@ride).allow(offered.route.junctions) }

spec fn reports_in(ride: Ride?) -> Reports {
  if ride is some(begun) { begun.reports } else { Reports {} }
}

spec fn finish_of(ride: Ride?) -> JunctionId? { ride?.ahead.junctions.last() }

spec fn is_same_trip(a: Ride, b: Ride) -> Bool {
  finish_of(a) == finish_of(b) and identical(a.confirmed, b.confirmed)
}

pub fn Dialogue.new(network: Frozen<Network>) -> Dialogue {
  claim identical(result.network, network) and result.question is none and result.ride is none

  Dialogue { network }
}

pub fn Dialogue.is_riding(self) -> Bool { @ride is some(ride) and not ride.has_arrived() }

// Each ride holds the reports that it avoids, so undo gives back both together.
fn Dialogue.reports(self) -> Reports { @ride?.reports else Reports {} }

// Whether a request may have to fit a string to the whole network, or find an offer's detours. The
// caller should answer those on a helper thread, so that other riders don't wait for them.
pub fn Dialogue.is_slow_planning(self, request: Request) -> Bool {
  request is :plan(_) or (request is :pick(_) and @question is some(:which_fit(_, _)))
}

// Each named promise is spelled out in the part for its subject, such as dialogue/offers.stet.
pub fn Dialogue.respond(edit self, request: Request) -> Text {
  // Any request
  claim identical(@network, old @network)
  claim if fails { identical(self, old self) }
  claim if request is :sign(_) | :closed(_) | :undo and old @question is not none {
    fails :answer_first
  }

  // Offers
  claim only_yes_changes_the_trip(old self, request, self)
  claim yes_rides_the_offer(old self, request, self, succeeds)
  claim string_is_never_a_sign(old self, request, self)
  claim offers_what_was_proposed(old self, self, if succeeds { result } else { none })
  claim offers_a_picked_fit(old self, request, self, succeeds)
  claim before propose(_, _, visits) { is_chosen_fit(old self, request, visits) }

  // Signs
  claim sign_places_or_asks(old self, request, self, succeeds)
  claim goes_on_from_a_picked_position(old self, request, self, succeeds)
  claim finds_a_rider_on_the_route(old self, request, self, succeeds)
  claim keeps_to_the_route(old self, request, self)

  // Reports
  claim reports_stand(old self, request, self)
  claim closes_a_picked_path(old self, request)
  claim every Dialogue.close_path returned text { succeeds and result == text }
  claim before Dialogue.close_path(_, path) { is_chosen_path(old self, request, path) }

  // Undo
  claim keeps_the_last_ten_rides(old self, request, self, succeeds)
  claim undo_restores_the_latest(old self, request, self, if succeeds { result } else { none })
  claim if request is :undo and old @question is none and (old @earlier_rides).is_empty() {
    fails :nothing_to_undo
  }

  match request {
    :plan(scribble) => @plan(scribble)
    :pick(choice) => @pick(choice)
    :yes => @confirm()
    :no => {
      if @question is none { fail Refusal.not_asked }
      @question = none
      reply.ok
    }
    :sign(number) => @report_sign(number)
    :closed(name) => @report_closure(name)
    :next => reply.progress(@ride else fail Refusal.not_riding)
    :undo => @undo()
    :places(number) => {
      ids = @network.numbered(number)
      if ids.is_empty() { fail Refusal.no_junction }
      reply.places(@network, ids)
    }
    :help => reply.help
    :quit => reply.goodbye
  }
}

fn Dialogue.continue_on(edit self, ride: Ride) -> Text {
  proved require every earlier in @earlier_rides { is_same_trip(earlier, ride) }
  proved require ride.ahead.is_on(@network) and ride.reports.paths.size <= 10

  @ride = ride
  @question = none
  reply.progress(ride)
}
