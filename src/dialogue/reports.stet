// Takes a rider's report that a path is closed.
part of dialogue

fn Dialogue.report_closure(edit self, name: PathName) -> Text {
  // The first refusal that applies is given. If none does, the rider is asked or the path closed.
  claim if old @question is not none {
    fails :answer_first
  } else if old @ride is some(ride) {
    if ride.are_named(name, []) {
      fails :not_ahead
    } else if ride.reports.paths.size == 10 {
      fails :too_many_closures
    } else if @question is some(:which_path(options)) {
      succeeds and ride.are_named(name, options) and identical(@ride, old @ride)
    } else {
      succeeds and last Dialogue.close_path returned text and result == text
    }
  } else {
    fails :not_riding
  }

  if @question is not none { fail Refusal.answer_first }
  ride = @ride else fail Refusal.not_riding
  options = ride.paths_named(name)
  if options.is_empty() { fail Refusal.not_ahead }
  if ride.reports.paths.size >= max_reports { fail Refusal.too_many_closures }
  if options is [only] { return @close_path(only) }
  @question = :which_path(options)
  reply.which_path(@network, options)
}

fn Dialogue.close_path(edit self, path: Crossing) -> Text {
  proved require @ride is some(current)
    and current.crosses(path)
    and current.reports.paths.size < 10

  // The ride is diverted and the reply lists every detour, or else nothing changes.
  claim if last Ride.diverted returned (ride, detours) {
    old @ride is some(before)
      and before.is_diverted_to(ride, path, detours)
      and @ride is some(now)
      and identical(now, ride)
      and result == reply.detour_list(detours) + reply.progress(ride)
  } else {
    Ride.diverted called and identical(self, old self)
  }

  ride = @ride else panic("a path comes from a ride")
  (diverted, detours) = ride.diverted(path) catch closure {
    return reply.blocked(@network, closure)
  }

  @keep_for_undo(ride)
  reply.detour_list(detours) + @continue_on(diverted)
}

// ## What `respond` promises

spec fn is_report(request: Request, question: Question?) -> Bool {
  request is :closed(_) or (request is :pick(_) and question is some(:which_path(_)))
}

// Reports stand through everything but an undo.
spec fn reports_stand(before: Dialogue, request: Request, after: Dialogue) -> Bool {
  if request is not :undo and not is_report(request, before.question) {
    reports_in(after.ride) == reports_in(before.ride)
  }
}

// Any path that's listed can be picked.
spec fn closes_a_picked_path(before: Dialogue, request: Request) -> Bool {
  if request is :pick(choice)
      and before.question is some(:which_path(options))
      and 1 <= choice <= options.size {
    Dialogue.close_path called
  }
}

// A path is only closed if the rider picked it, or their words fit no other.
spec fn is_chosen_path(before: Dialogue, request: Request, path: Crossing) -> Bool {
  match (request, before.question) {
    (:pick(choice), some(:which_path(options))) => options.get(choice - 1) == path
    (:closed(name), none) => before.ride is some(ride) and ride.are_named(name, [path])
    else => false
  }
}
