// Moves a rider to the sign that they report.
part of dialogue

fn Dialogue.report_sign(edit self, sign: Number) -> Text {
  // A bare number may have been meant as an answer.
  if @question is not none { fail Refusal.answer_first }
  ride = @ride else fail Refusal.not_riding
  options = locate(ride, sign)
  if options.is_empty() { fail Refusal.no_such_sign }
  if options is [only] { return @move_to(only) }
  @question = :which_position(options)
  reply.which_position(ride, options)
}

fn Dialogue.move_to(edit self, position: Position) -> Text {
  proved require @ride is some(current) and position.belongs_to(current)

  ride = @ride else panic("a position comes from a ride")
  moved = ride.moved_to(position) else fail Refusal.no_way_back

  // A repeat that leaves the rider where they were mustn't use up an undo.
  if moved.ahead.junctions == ride.ahead.junctions { return @continue_on(ride) }
  @keep_for_undo(ride)
  @continue_on(moved)
}

// ## What `respond` promises

// A sign puts the rider at a junction that shows it, or asks which of several they're at.
spec fn sign_places_or_asks(
  before: Dialogue,
  request: Request,
  after: Dialogue,
  is_answered: Bool,
) -> Bool {
  if request is :sign(number) and is_answered {
    if after.question is some(:which_position(options)) {
      identical(after.ride, before.ride)
        and every option in options { after.network.shows(option.junction, number) }
    } else {
      after.ride is some(ride) and after.network.shows(ride.ahead.start(), number)
    }
  }
}

// If they're asked, the ride goes on from the junction that they pick.
spec fn goes_on_from_a_picked_position(
  before: Dialogue,
  request: Request,
  after: Dialogue,
  is_answered: Bool,
) -> Bool {
  if request is :pick(choice)
      and before.question is some(:which_position(options))
      and is_answered {
    after.ride is some(ride) and ride.ahead.start() == options.get(choice - 1)?.junction
  }
}

// A rider who kept to the ride, however far, is put where they are or can pick that.
spec fn finds_a_rider_on_the_route(
  before: Dialogue,
  request: Request,
  after: Dialogue,
  is_answered: Bool,
) -> Bool {
  if request is :sign(number) and before.question is none and before.ride is some(ride) {
    every links, junction in ride.ahead.junctions {
      if is_shown_further_on(ride, number, links) {
        is_answered
          and if after.question is some(:which_position(options)) {
            options.has(Position { junction, links_followed: links, links_strayed: 0 })
          } else {
            after.ride is some(moved) and moved.ahead.junctions == ride.ahead.junctions[links..]
          }
      }
    }
  }
}

// After any way back, the rider follows the rest of their route, which only a report diverts.
spec fn keeps_to_the_route(before: Dialogue, request: Request, after: Dialogue) -> Bool {
  if request is not :yes | :undo
      and not is_report(request, before.question)
      and before.ride is some(earlier) {
    after.ride is some(ride) and is_tail(ride.on_route(), earlier.on_route())
  }
}
