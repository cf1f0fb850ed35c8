// Small networks that are written by hand, for other modules' tests.
//
// A junction is written as its number and then its name, as in `2Molen`, and is named J if it's
// just a number. Those that would be written alike can be told apart, as in `2Molen#east`. A path
// is written as its two junctions and its length, as in `1 2Molen 500` or `1 3 900 closed`.
import ./network { Network }
import ./sample

// The junctions have spaces between them, and get their ids in that order.
pub data Area { name: Text, junctions: Text }

// A network whose junctions are all in the area A.
pub fn of(junctions: Str, paths: [Text]) -> Frozen<Network> {
  of_areas([Area { name: "A", junctions }], paths)
}

pub fn of_areas(areas: [Area], paths: [Text]) -> Frozen<Network> {
  var text = ""
  for area in areas {
    text.add("area {area.name}\n")
    for junction in area.junctions.words() { text.add(junction_line(junction)) }
  }

  for path in paths { text.add("path {path}\n") }

  sample.parse(text)
}

// The paths that join each of these junctions to the next, which are all one length.
pub fn row(junctions: Str, metres: Int) -> List<Text> {
  ends = junctions.words().list()
  List.filled_by(ends.size - 1, i => "{ends[i]} {ends[i + 1]} {metres}")
}

const digits = ascii_set("0123456789")

fn junction_line(junction: Str) -> Text {
  name_start = junction.skip(0, digits)
  (number, name) = (junction[..name_start], junction[name_start..].cut('#').0)
  "junction {junction} {number} {if name.is_empty() { "J" } else { name }}\n"
}
