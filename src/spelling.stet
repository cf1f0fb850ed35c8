// Evens out differences in text that a rider can't see, which come with pasting it.
import unicode

// Makes every space separator an ordinary space. Other white space, such as a line separator, is
// left for names to refuse.
pub fn with_plain_spaces(text: Str) -> Text {
  unicode.split_where(text, char => unicode.category(char) is :space_separator).join(" ")
}

// What's compared of a name, whose words have single spaces between them. A word that's wholly
// invisible takes its space with it.
pub fn without_invisibles(name: Str) -> Text {
  // A search may ask this of every junction's area.
  if name.is_ascii() or not name.chars.any(unicode.is_default_ignorable) { return name }
  visible = unicode.split_where(name, unicode.is_default_ignorable).join("")
  visible.words().list().join(" ")
}
