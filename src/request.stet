// Parses a line that a rider typed.
import ./network { Number, parse_number }
import ./refusal { Refusal }

pub type Request = places(Number) | quit

pub fn parse(line: [u8]) -> Request {
  text = (line.utf8() else fail Refusal.unknown).lower_ascii()
  match text.words().list() {
    ["where", word] => :places(number_from(word))
    ["quit"] => :quit
    else => fail Refusal.unknown
  }
}

fn number_from(word: Str) -> Number { parse_number(word) else fail Refusal.bad_number }
