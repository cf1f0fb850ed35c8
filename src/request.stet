// Parses a line that a rider typed.
import ./fit { Numbers, Scribble }
import ./network { Number, parse_number }
import ./refusal { Refusal }
import ./ride { PathName }
import ./spelling { AreaName, with_plain_spaces }

const separators = ascii_set(",->")

pub type Request =
  | plan(Scribble)
  | pick(Int)
  | yes
  | no
  | sign(Number)
  | closed(PathName)
  | next
  | undo
  | places(Number)
  | help
  | quit

pub fn parse(line: [u8]) -> Request {
  text = with_plain_spaces(line.utf8() else fail Refusal.unknown).lower_ascii()
  words = text.words().list()
  match words {
    [word] if parse_number(word) is some(number) => :sign(number)
    [first, ..] if first[0].is_digit() => :plan(scribble_from(words))
    ["pick", word] => :pick(word.to_int() else fail Refusal.no_such_option)
    ["yes"] => :yes
    ["no"] => :no
    ["at", word] => :sign(number_from(word))
    ["closed"] => :closed(:in_front)
    ["closed", a, b] => :closed(:between(number_from(a), number_from(b)))
    ["next"] => :next
    ["undo"] => :undo
    ["where", word] => :places(number_from(word))
    ["help"] => :help
    ["quit"] => :quit
    else => fail Refusal.unknown
  }
}

fn scribble_from(words: [Str]) -> Scribble {
  at = words.find("in") else return Scribble { numbers: numbers_from(words) }
  Scribble { numbers: numbers_from(words[..at]), area: AreaName(words[at + 1..].join(" ")) }
}

fn numbers_from(words: [Str]) -> Numbers {
  var numbers = List<Number>()
  for word in words {
    for part in word.split_in(separators) {
      if not part.is_empty() { numbers.push(number_from(part)) }
    }
  }

  Numbers.of(numbers) else fail Refusal.bad_count
}

fn number_from(word: Str) -> Number { parse_number(word) else fail Refusal.bad_number }
