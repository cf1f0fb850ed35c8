// Text as it might be pasted from a web page, for other modules' tests.
import random

// All of Unicode's space separators.
const spaces = " \u{a0}\u{1680}\u{2000}\u{2001}\u{2002}\u{2003}\u{2004}\u{2005}\u{2006}\u{2007}"
  + "\u{2008}\u{2009}\u{200a}\u{202f}\u{205f}\u{3000}"

const invisibles = "\u{ad}\u{34f}\u{180e}\u{200b}\u{200c}\u{200d}\u{2060}\u{fe0f}\u{feff}\u{e0041}"

fn draw_char(edit rng: random.Rng, choices: Str) -> Char {
  rng.choice(choices.char_list()) else panic("there are choices")
}

// Each space becomes one or two of any kind.
pub fn with_any_spaces(edit rng: random.Rng, text: Str) -> Text {
  var drawn = ""
  for char in text.chars {
    if char == ' ' {
      for _ in 0..=rng.below(2) { drawn.push_char(draw_char(edit rng, spaces)) }
    } else {
      drawn.push_char(char)
    }
  }

  drawn
}

// The name with invisible characters anywhere, even as words of their own.
pub fn with_invisibles(edit rng: random.Rng, name: Str) -> Text {
  var drawn = ""
  for char in " {name.replace(" ", "  ")}  ".chars {
    while rng.below(6) == 0 { drawn.push_char(draw_char(edit rng, invisibles)) }
    drawn.push_char(char)
  }

  drawn
}
