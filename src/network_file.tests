const two_junctions = "area Het Gooi\njunction a 01 Oude Haven\njunction b 1 Brug\n"

test "a file may have a byte-order mark, comments, blank lines and CR LF" {
  parsed = parse("\u{feff}# Hello\r\n\r\n{two_junctions}path a b 5\r\n path b a 7 closed")
  expect parsed.junctions[0] == Junction { number: 1, name: "Oude Haven", area: "Het Gooi" }
  expect parsed.numbered(1).size == 2
  expect parsed.paths.map(path => (Int(path.metres), path.is_open)) == [(5, true), (7, false)]
}

test "numbers and lengths may be at either end of their ranges" {
  parsed = parse("area A\njunction a 0 A\njunction b 999 B\npath a b 1\npath a b 1000000")
  expect parsed.junctions.map(junction => Int(junction.number)) == [0, 999]
  expect parsed.paths.map(path => Int(path.metres)) == [1, 1_000_000]
}

test "a bad line is refused, with its number and the reason" {
  for (line, problem) in [
    ("road a b 5", Problem.unknown_line),
    ("area", :unknown_line),
    ("junction c 3", :unknown_line),
    ("path a b 5 clsoed", :unknown_line),
    ("junction c 3 \u{1b}[2J", :unprintable),
    ("junction c 1000 Dam", :bad_number),
    ("junction c -1 Dam", :bad_number),
    ("junction a 3 Dam", :repeated_id),
    ("path a c 5", :unknown_junction),
    ("path c a 5", :unknown_junction),
    ("path a a 5", :same_ends),
    ("path a b 0", :bad_length),
    ("path a b 1.5", :bad_length),
    ("path a b 1000001", :bad_length),
    ("path a b 99999999999999999999", :bad_length),
  ] {
    expect refusal(two_junctions + line) == BadLine { line_number: 4, problem }
  }

  expect refusal("junction a 1 Dam") == BadLine { line_number: 1, problem: :no_area }
}

fn refusal(text: Str) -> BadLine? {
  _ = parse(text) catch bad_line { return bad_line }
  none
}
