// Takes a rider's report that a path is closed.
part of dialogue

fn Dialogue.report_closure(edit self, name: PathName) -> Text {
  // The first refusal that applies is given. If none does, the rider is asked or the path closed.
  claim if old @question is not none {
    fails :answer_first
  } else if old @ride is some(ride) {
    if ride.are_named(name, []) {
      fails :not_ahead
    } else if ride.reports.paths.size == 10 {
      fails :too_many_closures
    } else if @question is some(:which_path(options)) {
      succeeds and ride.are_named(name, options) and identical(@ride, old @ride)
    } else {
      succeeds and last Dialogue.close_path returned text and result == text
    }
  } else {
    fails :not_riding
  }

  if @question is not none { fail Refusal.answer_first }
  ride = @ride else fail Refusal.not_riding
  options = ride.paths_named(name)
  if options.is_empty() { fail Refusal.not_ahead }
  if ride.reports.paths.size >= max_reports { fail Refusal.too_many_closures }
  if options is [only] { return @close_path(only) }
  @question = :which_path(options)
  reply.which_path(@network, options)
}

fn Dialogue.close_path(edit self, path: Crossing) -> Text {
  proved require @ride is some(current)
    and current.crosses(path)
    and current.reports.paths.size < 10

  // The ride is diverted and the reply lists every detour, or else nothing changes.
  claim if last Ride.diverted returned (ride, detours) {
    old @ride is some(before)
      and before.is_diverted_to(ride, path, detours)
      and @ride is some(now)
      and identical(now, ride)
      and result == reply.detour_list(detours) + reply.progress(ride)
  } else {
    Ride.diverted called and identical(self, old self)
  }

  ride = @ride else panic("a path comes from a ride")
  (diverted, detours) = ride.diverted(path) catch closure {
    return reply.blocked(@network, closure)
  }

  @keep_for_undo(ride)
  reply.detour_list(detours) + @continue_on(diverted)
}
