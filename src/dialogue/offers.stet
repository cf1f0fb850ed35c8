// Turns a string of numbers into an offer, and a yes into a ride.
part of dialogue

fn Dialogue.plan(edit self, scribble: Scribble) -> Text {
  if scribble.is_one_junction(@network) { fail Refusal.bad_count }
  if scribble.area is not none and not @network.junctions.any(each => scribble.may_start_at(each)) {
    fail Refusal.no_area
  }

  @search(scribble, [])
}

fn Dialogue.search(edit self, scribble: Scribble, begun: [JunctionId]) -> Text {
  // A tie is always asked about, and none of its fits is left out.
  claim if fit.find(@network, scribble, begun) returns fits and fits.size >= 2 {
    succeeds
      and @question is some(:which_fit(_, asked))
      and asked == fits
      and result == reply.which_fit(@network, fits)
  }

  options = fit.find(@network, scribble, begun)
  if options.is_empty() { fail Refusal.no_fit }
  if options is [only] { return @offer(only) }
  @question = :which_fit(scribble, options)
  reply.which_fit(@network, options)
}

fn Dialogue.offer(edit self, whole: Fit) -> Text {
  proposed = propose(@network, @reports(), whole.visits) catch closure {
    return reply.blocked(@network, closure)
  }

  @question = :confirm(proposed)
  reply.confirm(proposed)
}

fn Dialogue.confirm(edit self) -> Text {
  some(:confirm(proposed)) = @question else fail Refusal.not_asked
  @earlier_rides.clear()
  @continue_on(Ride(proposed.route, @reports()))
}

// ## What `respond` promises

// Only a yes starts a ride, or changes its confirmed route or where it ends.
spec fn only_yes_changes_the_trip(before: Dialogue, request: Request, after: Dialogue) -> Bool {
  if request is not :yes {
    finish_of(after.ride) == finish_of(before.ride)
      and identical(confirmed_in(after.ride), confirmed_in(before.ride))
  }
}

spec fn confirmed_in(ride: Ride?) -> Route? {
  if ride is some(begun) { begun.confirmed } else { none }
}

// A yes is accepted exactly when a route is on offer, and the ride is then that route.
spec fn yes_rides_the_offer(
  before: Dialogue,
  request: Request,
  after: Dialogue,
  is_answered: Bool,
) -> Bool {
  if request is :yes {
    if before.question is some(:confirm(offered)) {
      is_answered
        and after.ride is some(ride)
        and identical(ride.ahead, offered.route)
        and identical(ride.confirmed, offered.route)
        and ride.links_back == 0
    } else {
      not is_answered
    }
  }
}

// However few numbers are left of a string, it's never taken for a sign.
spec fn string_is_never_a_sign(before: Dialogue, request: Request, after: Dialogue) -> Bool {
  if request is :plan(_) { identical(after.ride, before.ride) }
}

// Only what was proposed goes on offer, and the reply then shows it.
spec fn offers_what_was_proposed(before: Dialogue, after: Dialogue, answer: Text?) -> Bool {
  if after.question is some(:confirm(offered)) and not identical(after.question, before.question) {
    last propose returned proposed
      and identical(offered, proposed)
      and answer == reply.confirm(offered)
  }
}

// Any whole fit can be picked, and it goes on offer unless a closure blocks it.
spec fn offers_a_picked_fit(
  before: Dialogue,
  request: Request,
  after: Dialogue,
  is_answered: Bool,
) -> Bool {
  if picked_fit(request, before.question) is some(picked) and picked.is_whole {
    is_answered and propose called and every propose returned proposed {
      after.question is some(:confirm(offered))
        and offered.visits == picked.visits
        and identical(offered, proposed)
    }
  }
}

// A fit is only proposed if the rider picked it, or the search found no other.
spec fn is_chosen_fit(before: Dialogue, request: Request, visits: [fit.Visit]) -> Bool {
  picked_fit(request, before.question)?.visits == visits
    or (last fit.find returned fits and fits is [only] and only.visits == visits)
}

spec fn picked_fit(request: Request, question: Question?) -> Fit? {
  (:pick(choice), some(:which_fit(_, options))) = (request, question) else return none
  if 1 <= choice <= options.size { options[choice - 1] } else { none }
}
