// Takes back a rider's latest signs and reports.
part of dialogue

fn Dialogue.keep_for_undo(edit self, ride: Ride) {
  proved require @ride is some(current) and identical(ride, current)

  @earlier_rides.push(ride)
  if @earlier_rides.size > max_undos { _ = @earlier_rides.remove(0) }
}

fn Dialogue.undo(edit self) -> Text {
  if @question is not none { fail Refusal.answer_first }
  earlier = @earlier_rides.pop() else fail Refusal.nothing_to_undo
  @continue_on(earlier)
}

// ## What `respond` promises

// Each sign or report that changes the ride keeps the one before it, up to ten, until a yes.
spec fn keeps_the_last_ten_rides(
  before: Dialogue,
  request: Request,
  after: Dialogue,
  is_answered: Bool,
) -> Bool {
  match request {
    :undo => true
    :yes => if is_answered { after.earlier_rides.is_empty() }
    else => if after.ride?.ahead.junctions == before.ride?.ahead.junctions {
      identical(after.ride, before.ride) and identical(after.earlier_rides, before.earlier_rides)
    } else {
      before.ride is some(latest)
        and identical(after.earlier_rides, (before.earlier_rides + [latest]).last_items(10))
    }
  }
}

// Undo goes back to the latest of those, exactly as it was, and keeps the rest.
spec fn undo_restores_the_latest(
  before: Dialogue,
  request: Request,
  after: Dialogue,
  answer: Text?,
) -> Bool {
  if request is :undo and before.question is none and before.earlier_rides.last() is some(latest) {
    after.ride is some(ride)
      and identical(ride, latest)
      and identical(after.earlier_rides + [latest], before.earlier_rides)
      and answer == reply.progress(latest)
  }
}
