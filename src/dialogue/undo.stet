// Takes back a rider's latest signs and reports.
part of dialogue

fn Dialogue.keep_for_undo(edit self, ride: Ride) {
  proved require @ride is some(current) and identical(ride, current)

  @earlier_rides.push(ride)
  if @earlier_rides.size > max_undos { _ = @earlier_rides.remove(0) }
}

fn Dialogue.undo(edit self) -> Text {
  if @question is not none { fail Refusal.answer_first }
  earlier = @earlier_rides.pop() else fail Refusal.nothing_to_undo
  @continue_on(earlier)
}
