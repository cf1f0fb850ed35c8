// Moves a rider to the sign that they report.
part of dialogue

fn Dialogue.report_sign(edit self, sign: Number) -> Text {
  // A bare number may have been meant as an answer.
  if @question is not none { fail Refusal.answer_first }
  ride = @ride else fail Refusal.not_riding
  options = locate(ride, sign)
  if options.is_empty() { fail Refusal.no_such_sign }
  if options is [only] { return @move_to(only) }
  @question = :which_position(options)
  reply.which_position(ride, options)
}

fn Dialogue.move_to(edit self, position: Position) -> Text {
  proved require @ride is some(current) and position.belongs_to(current)

  ride = @ride else panic("a position comes from a ride")
  moved = ride.moved_to(position) else fail Refusal.no_way_back

  // A repeat that leaves the rider where they were mustn't use up an undo.
  if moved.ahead.junctions == ride.ahead.junctions { return @continue_on(ride) }
  @keep_for_undo(ride)
  @continue_on(moved)
}
