// Decides when two names count as the same.
//
// What a rider can't see never tells names apart: kinds of space, invisible characters, and whether
// an accented letter is one character or two. Spaces are evened out as each line is read, and the
// rest only to compare, so names are printed with their own characters.
//
// Capitals depend on who wrote the name. They tell two of the file's junctions apart, since a rider
// can see them in a list of options. They don't count in an area that a rider types, since nobody
// should have to remember them.
import unicode
import ./network { Junction }

// Makes every space separator an ordinary space. Other white space, such as a line separator, is
// left for names to refuse.
pub fn with_plain_spaces(text: Str) -> Text {
  unicode.split_where(text, char => unicode.category(char) is :space_separator).join(" ")
}

// What's compared of a name, whose words have single spaces between them. A word that's wholly
// invisible takes its space with it.
fn without_invisibles(name: Str) -> Text {
  // A search may ask this of every junction's area.
  if name.is_ascii() or not name.chars.any(unicode.is_default_ignorable) { return name }
  visible = unicode.split_where(name, unicode.is_default_ignorable).join("")
  visible.words().list().join(" ")
}

// ## An area that a rider types

// An area's name in the form that's compared. That's slow to work out for a long name, so it's done
// once, and not for each junction.
pub type AreaName { pub readonly key: Text }

pub fn AreaName.new(name: Str) -> AreaName {
  AreaName { key: unicode.name_key(without_invisibles(name)) }
}

// ## The file's junctions

// A junction's whole label, as a rider sees it. Different names and areas can make the same label,
// if they have brackets.
fn label_key(junction: Junction) -> Text { unicode.nfc(without_invisibles(junction.label())) }

// The label that it would have had, if its name and area had been written with nothing invisible.
// That can differ, as an invisible word at either end of an area leaves a space in the brackets.
pub fn cleaned_label_key(junction: Junction) -> Text {
  (name, area) = (without_invisibles(junction.name), without_invisibles(junction.area))
  label_key(Junction { number: junction.number, name, area })
}

// The labels that junctions have taken, each with its line of the file. A junction takes both of
// its keys. They share a map because either one clashes with either of another junction's.
pub type TakenLabels { lines: Map<Text, Int> }

pub fn TakenLabels.new() -> TakenLabels { TakenLabels { lines: Map() } }

pub spec fn TakenLabels.has(self, junction: Junction) -> Bool {
  @lines.has(label_key(junction)) and @lines.has(cleaned_label_key(junction))
}

// If an earlier junction reads like this one, returns that one's line and adds nothing.
pub fn TakenLabels.add(edit self, junction: Junction, line_number: Int) -> Int? {
  (label, cleaned) = (label_key(junction), cleaned_label_key(junction))
  earlier_line = @lines.get(label) else @lines.get(cleaned)
  if earlier_line is none {
    @lines[label] = line_number
    @lines[cleaned] = line_number
  }

  earlier_line
}
