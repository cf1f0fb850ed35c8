// Reads a network from the text that README.md describes.
import io
import ./network { CyclePath, Junction, JunctionId, Metres, Network, parse_number }
import ./spelling { TakenLabels, cleaned_label_key, with_plain_spaces }

pub type Problem =
  | cut_short
  | unknown_line
  | unprintable
  | no_area
  | bad_number
  | repeated_id
  | unknown_junction
  | same_ends
  | bad_length
  | open_and_closed(earlier_line: Int)
  | reads_alike(earlier_line: Int)

fn Problem.message(self) -> Text {
  match self {
    :cut_short => "it doesn't end in a line feed, so the file may be cut short; "
      + "get a complete copy, or if nothing is missing, end every line with a line feed"
    :unknown_line =>
      "expected `area NAME`, `junction ID NUMBER NAME` or `path ID ID METRES [closed]`"
    :unprintable => "a name can't have a control character"
    :no_area => "an `area` line has to come before the first junction"
    :bad_number => "a junction's number is from 0 to 999"
    :repeated_id => "another junction has this id"
    :unknown_junction => "no junction above this line has that id"
    :same_ends => "a path has to join two different junctions"
    :bad_length => "a path's length is from 1 to 1000000 whole metres"
    :open_and_closed(earlier_line) =>
      "line {earlier_line} has the same path, and only one of the two is closed; "
        + "remove the line that's wrong, or make them agree"
    :reads_alike(earlier_line) =>
      "line {earlier_line} has a junction with the same number, name and area; "
        + "rename one of them, so that riders can tell them apart"
  }
}

pub data BadLine { line_number: Int, problem: Problem }

pub BadLine is Shown {
  fn text(self) -> LogLine { "line {@line_number} of the network: {@problem.message()}" }
}

pub data NoJunction {}

pub NoJunction is Shown {
  fn text(self) -> LogLine { "the network has no junction" }
}

// Lines with the same ends, in either order, and the same length are about the same path.
data PathKey { low: JunctionId, high: JunctionId, metres: Metres }

fn path_key(path: CyclePath) -> PathKey {
  PathKey { low: min(path.a, path.b), high: max(path.a, path.b), metres: path.metres }
}

data PathLine { line_number: Int, is_open: Bool }

// What the lines so far have said.
type Draft {
  area: Text? = none,
  ids: Map<Text, JunctionId> = Map(),
  junctions: List<Junction> = [],
  paths: List<CyclePath> = [],
  labels: TakenLabels = TakenLabels(),
  first_path_lines: Map<PathKey, PathLine> = Map(),
}
  claim every junction in @junctions { @labels.has(junction) }
  claim every later, junction in @junctions {
    every earlier in 0..later { @junctions[earlier].label() != junction.label() }
  }

  claim every later, junction in @junctions {
    every earlier in 0..later {
      cleaned_label_key(@junctions[earlier]) != cleaned_label_key(junction)
    }
  }

  claim every path in @paths {
    @first_path_lines.get(path_key(path))?.is_open == path.is_open
  }

pub fn load(path: Path) -> Network {
  bytes = io.read(path)

  // A file may be cut short partway through a character. That's let through, so that `parse` blames
  // the missing line feed, and nobody goes looking for a wrong encoding.
  if bytes.trim_partial_char().utf8() is none {
    fail io.Error { path: "{path}", reason: :not_utf8 }
  }

  parse(bytes.utf8_lossy())
}

pub fn parse(text: Str) -> Network {
  // What's left of a line may still make sense, so a file is only loaded if its last line is whole.
  claim if succeeds { text.ends_with("\n") and not result.junctions.is_empty() }

  // A route's links are all open paths, so this keeps every route off the closed ones.
  claim if succeeds {
    every path in result.paths {
      path.is_open or not result.has_open_path(path.a, path.b, path.metres)
    }
  }

  // A rider can tell any two junctions apart.
  claim if succeeds {
    every later, junction in result.junctions {
      every earlier in 0..later { result.junctions[earlier].label() != junction.label() }
    }
  }

  // Nor do two differ only in what's invisible.
  claim if succeeds {
    every later, junction in result.junctions {
      every earlier in 0..later {
        cleaned_label_key(result.junctions[earlier]) != cleaned_label_key(junction)
      }
    }
  }

  lines = text.trim_prefix("\u{feff}").lines()
  if lines.is_empty() { fail NoJunction {} }
  if not text.ends_with("\n") {
    // A file is refused at its first bad line, which may come before the one that's cut short.
    _ = Draft.of(lines[..lines.size - 1])
    fail BadLine { line_number: lines.size, problem: :cut_short }
  }

  draft = Draft.of(lines)
  if draft.junctions.is_empty() { fail NoJunction {} }
  Network(draft.junctions, draft.paths)
}

fn Draft.of(lines: [Str]) -> Draft {
  var draft = Draft {}
  for index, written in lines {
    line_number = index + 1
    line = with_plain_spaces(written)
    if line.is_blank() or line.trim_start().starts_with("#") { continue }
    draft.add_line(line, line_number) catch problem { fail BadLine { line_number, problem } }
  }

  draft
}

fn Draft.add_line(edit self, line: Str, line_number: Int) {
  words = line.words().list()
  match words {
    ["area", _, ..] => @area = parse_name(words[1..])
    ["junction", id, number, _, ..] =>
      @add_junction(id, number, parse_name(words[3..]), line_number)
    ["path", a, b, metres] => @add_path(a, b, metres, is_open: true, line_number)
    ["path", a, b, metres, "closed"] => @add_path(a, b, metres, is_open: false, line_number)
    else => fail Problem.unknown_line
  }
}

// Names are sent to riders' terminals.
fn parse_name(words: [Str]) -> Text {
  name = words.join(" ")
  if name.char_list().any(char => char.is_unsafe_to_print()) { fail Problem.unprintable }
  name
}

fn Draft.add_junction(edit self, id: Str, number_word: Str, name: Str, line_number: Int) {
  area = @area else fail Problem.no_area
  number = parse_number(number_word) else fail Problem.bad_number
  if @ids.has(id) { fail Problem.repeated_id }
  junction = Junction { number, name, area }
  alike = @labels.add(junction, line_number)
  if alike is some(earlier_line) { fail Problem.reads_alike(earlier_line) }
  @ids[id] = JunctionId(@junctions.size)
  @junctions.push(junction)
}

fn Draft.add_path(edit self, a_id: Str, b_id: Str, length: Str, is_open: Bool, line_number: Int) {
  a = @ids.get(a_id) else fail Problem.unknown_junction
  b = @ids.get(b_id) else fail Problem.unknown_junction
  if a == b { fail Problem.same_ends }
  metres = parse_metres(length) else fail Problem.bad_length
  path = CyclePath { a, b, metres, is_open }
  first = @first_path_lines.get_or_insert(path_key(path), PathLine { line_number, is_open })
  if first.is_open != is_open { fail Problem.open_and_closed(first.line_number) }
  @paths.push(path)
}

fn parse_metres(word: Str) -> Metres? { Metres.of(try word.parse_digits(10)) }
