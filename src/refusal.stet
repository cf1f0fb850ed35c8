// Why a line wasn't carried out. A refused line changes nothing.
pub table Refusal | message: Str {
  unknown         | "I don't understand that."
  too_long        | "That line is too long."
  bad_number      | "A junction's number is from 0 to 999."
  no_junction     | "No junction has that number."
}
