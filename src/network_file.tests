import random
import ./pasted
import ./sample

const two_junctions = "area Het Gooi\njunction a 01 Oude Haven\njunction b 1 Brug\n"

test "a file may have a byte-order mark, comments, blank lines and CR LF" {
  parsed = parse("\u{feff}# Hello\r\n\r\n{two_junctions}path a b 5\r\n path b a 7 closed\n")
  expect parsed.junctions[0] == Junction { number: 1, name: "Oude Haven", area: "Het Gooi" }
  expect parsed.numbered(1).size == 2
  expect parsed.paths.map(path => (Int(path.metres), path.is_open)) == [(5, true), (7, false)]
}

test "a file means the same whatever kinds of space it has" {
  indented = sample.text.utf8_lossy().replace("\n#", "\n #").replace("\n", " \n")
  plain = sample.load()
  var rng = random.new(15)
  for _ in 0..20 {
    parsed = parse(pasted.with_any_spaces(edit rng, indented))
    expect parsed.junctions == plain.junctions and parsed.paths == plain.paths
  }
}

test "numbers and lengths may be at either end of their ranges" {
  parsed = parse("area A\njunction a 0 A\njunction b 999 B\npath a b 1\npath a b 1000000\n")
  expect parsed.junctions.map(junction => Int(junction.number)) == [0, 999]
  expect parsed.paths.map(path => Int(path.metres)) == [1, 1_000_000]
}

test "a bad line is refused, with its number and the reason" {
  for (line, problem) in [
    ("road a b 5", Problem.unknown_line),
    ("area", :unknown_line),
    ("junction c 3", :unknown_line),
    ("path a b 5 clsoed", :unknown_line),
    ("junction c 3 \u{1b}[2J", :unprintable),
    ("junction c 3 De\u{b}Dam", :unprintable),
    ("junction c 3 De\u{85}Dam", :unprintable),
    ("junction c 3 De\u{2028}Dam", :unprintable),
    ("junction c 3 Dam \u{202e}", :unprintable),
    ("area Gooi\u{2066}", :unprintable),
    ("junction c 1000 Dam", :bad_number),
    ("junction c -1 Dam", :bad_number),
    ("junction a 3 Dam", :repeated_id),
    ("path a c 5", :unknown_junction),
    ("path c a 5", :unknown_junction),
    ("path a a 5", :same_ends),
    ("path a b 0", :bad_length),
    ("path a b 1.5", :bad_length),
    ("path a b 1000001", :bad_length),
    ("path a b 99999999999999999999", :bad_length),
  ] {
    expect refusal("{two_junctions}{line}\n") == BadLine { line_number: 4, problem }
  }

  expect refusal("junction a 1 Dam\n") == BadLine { line_number: 1, problem: :no_area }
}

fn refusal(text: Str) -> BadLine? {
  _ = parse(text) catch BadLine(bad_line) { return bad_line }
  none
}

test "wherever a file is cut off, it's refused or says nothing that the whole one doesn't" {
  text = sample.text.utf8_lossy().replace("\n", each("\n", "\r\n"))
  whole = sample.load()
  for size in 0..=text.size {
    left = text.first_bytes(size)
    should_load = left.ends_with("\n") and left.contains("\njunction ")
    loaded = parse(left) catch _ {
      expect not should_load
      continue
    }

    expect loaded.junctions == whole.junctions.first_items(loaded.junctions.size)
    expect loaded.paths == whole.paths.first_items(loaded.paths.size)
    expect should_load
  }
}

// ## Files that repeat themselves

// `lines` follow the three of `two_junctions`. The file has to be refused at the first that clashes
// with an earlier one, and accepted if none does. Returns whether it was accepted.
fn expect_first_clash(lines: [Text], clash: fn(Size, Size) -> Bool) -> Bool {
  found = refusal(two_junctions + lines.join("\n") + "\n")
  for later in 0..lines.size {
    for earlier in 0..later {
      if not clash(earlier, later) { continue }
      bad_line = found else panic("a file that contradicts itself was accepted")
      expect bad_line.line_number == later + 4 and "{bad_line}".contains("line {earlier + 4} ")
      return false
    }
  }

  expect found is none
  true
}

expect refusal("area A\njunction a 1 X\njunction b 2 De Molen\njunction c 2 DeMolen\n") is none

test "a junction can't be printed as another would be without its invisible characters" {
  printed = "area \u{200b} A) (B\njunction a 2 X\n"
  cleaned = "area B \u{200b}\njunction b 2 X ( A)\n"
  expect refusal(each(printed + cleaned, cleaned + printed))
    == BadLine { line_number: 4, problem: :reads_alike(2) }
}

test "a file is refused exactly when it has one path both open and closed" {
  var rng = random.new(10), accepted = 0
  for _ in 0..1000 {
    paths = List.filled_by(rng.below(6), _ => (rng.below(3), 1 + rng.below(2), rng.below(2) == 0))
    var lines: List<Text> = ["junction c 3 Dam"]
    for (side, metres, is_closed) in paths {
      ends = [["a b", "b a"], ["b c", "c b"], ["c a", "a c"]][side][rng.below(2)]
      lines.push(
        "path {ends} {metres.zero_pad(rng.below(3))}{if is_closed { " closed" } else { "" }}"
      )
    }

    is_accepted = expect_first_clash(lines, (earlier, later) => {
      (side, metres, is_closed) = paths.get(earlier - 1) else return false
      paths[later - 1] == (side, metres, not is_closed)
    })

    if is_accepted { accepted += 1 }
  }

  expect 200 < accepted < 800
}

test "a file is refused exactly when two of its junctions would read alike" {
  // Each is a way to write something in the file, and what a rider then sees.
  numbers = [("2", "2"), ("02", "2"), ("20", "20")]
  names = [
    ("De Molen", "De Molen"),
    ("De \t Molen ", "De Molen"),
    ("de molen", "de molen"),
    ("De Molen (A)", "De Molen (A)"),
    ("Café", "Café"),
    ("Cafe\u{301}", "Café"),
  ]
  areas = ["A", "B", "A) (B"]

  is_pasted = each(false, true)
  var rng = random.new(11), accepted = 0
  for _ in 0..2000 {
    var lines = List<Text>(), seen = List<Text?>()
    for id in 0..rng.below(10) {
      (number, name, area) = (numbers[rng.below(3)], names[rng.below(6)], areas[rng.below(3)])
      written: List<(Text, Str)> = [("area", area), ("junction {id} {number.0}", name.0)]
      for (start, words) in written {
        line = "{start} {pasted.with_invisibles(edit rng, words)}"
        lines.push(
          if is_pasted { pasted.with_any_spaces(edit rng, line) } else { "{start} {words}" }
        )
      }

      seen.append([none, "{number.1} {name.1} ({area})"])
    }

    if expect_first_clash(
      lines,
      (earlier, later) => seen[later] is not none and seen[later] == seen[earlier],
    ) {
      accepted += 1
    }
  }

  expect 400 < accepted < 1600
}
