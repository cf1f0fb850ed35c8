// The questions that a rider may be asked, and where a pick leads.
part of dialogue

// What the rider was last asked, and hasn't answered yet.
type Question =
  | which_fit(scribble: Scribble, options: List<Fit>)
  | confirm(Proposal)
  | which_position(List<Position>)
  | which_path(List<Crossing>)

fn Dialogue.pick(edit self, choice: Int) -> Text {
  match @question else fail Refusal.not_asked {
    :which_fit(scribble, options) => {
      picked = options[option_index(choice, options.size)]
      if picked.is_whole { @offer(picked) } else { @search(scribble, picked.junctions()) }
    }
    :which_position(options) => @move_to(options[option_index(choice, options.size)])
    :which_path(options) => @close_path(options[option_index(choice, options.size)])
    :confirm(_) => fail Refusal.not_asked
  }
}

fn option_index(choice: Int, option_count: Size) -> Size {
  if not 1 <= choice <= option_count { fail Refusal.no_such_option }
  choice - 1
}
