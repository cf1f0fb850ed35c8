// Turns a string of numbers into an offer, and a yes into a ride.
part of dialogue

fn Dialogue.plan(edit self, scribble: Scribble) -> Text {
  if scribble.is_one_junction(@network) { fail Refusal.bad_count }
  if scribble.area is not none and not @network.junctions.any(each => scribble.may_start_at(each)) {
    fail Refusal.no_area
  }

  @search(scribble, [])
}

fn Dialogue.search(edit self, scribble: Scribble, begun: [JunctionId]) -> Text {
  // A tie is always asked about, and none of its fits is left out.
  claim if fit.find(@network, scribble, begun) returns fits and fits.size >= 2 {
    succeeds
      and @question is some(:which_fit(_, asked))
      and asked == fits
      and result == reply.which_fit(@network, fits)
  }

  options = fit.find(@network, scribble, begun)
  if options.is_empty() { fail Refusal.no_fit }
  if options is [only] { return @offer(only) }
  @question = :which_fit(scribble, options)
  reply.which_fit(@network, options)
}

fn Dialogue.offer(edit self, whole: Fit) -> Text {
  proposed = propose(@network, @reports(), whole.visits) catch closure {
    return reply.blocked(@network, closure)
  }

  @question = :confirm(proposed)
  reply.confirm(proposed)
}

fn Dialogue.confirm(edit self) -> Text {
  some(:confirm(proposed)) = @question else fail Refusal.not_asked
  @earlier_rides.clear()
  @continue_on(Ride(proposed.route, @reports()))
}
