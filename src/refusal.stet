// Why a line wasn't carried out. A refused line changes nothing.
pub table Refusal   | message: Str {
  unknown           | "I don't understand that. Type help for the commands."
  too_long          | "That line is too long."
  bad_number        | "A junction's number is from 0 to 999."
  bad_count         | "A route takes from 2 to 200 numbers."
  no_junction       | "No junction has that number."
  no_area           | "There's no such area. Type where and a number to see its areas."
  no_fit            | "Those numbers don't fit, even with repairs."
  blocked           | "That path is closed, and there's no way round it."
  no_such_option    | "That isn't one of the options."
  not_asked         | "I haven't asked you that."
  answer_first      | "Answer my question first, or type no."
  not_riding        | "Confirm a route first. It takes at least two numbers."
  no_such_sign      | "No path from your route leads to a sign with that number."
  no_way_back       | "Every way from there back to your route is closed."
  not_ahead         | "What's left of your ride has no such path."
  too_many_closures | "Ten of your reports already stand, which is the most."
  nothing_to_undo   | "There's no sign to take back."
}
