// Fits text to a width. An SVG can't measure its own text, so this errs on the wide side of Arial.
import unicode

// Returns the width in ems.
fn char_width(c: Char) -> F64 {
  match c {
    ' ' | 'i' | 'j' | 'l' | 'f' | 't' | 'I' | '.' | ',' | '\'' | '!' => 0.31
    'm' | 'w' | 'M' | 'W' | '@' | '%' => 1.0
    'A'..='Z' | '&' => 0.78
    ' '..='~' => 0.58
    else => 0.72 * F64(unicode.char_width(c))
  }
}

pub fn width(text: Str, font_size: F64) -> F64 {
  var ems = 0.0
  for c in text.chars { ems += char_width(c) }
  ems * font_size
}

// Returns the font size, up to `font_size`, at which all of the text fits.
pub fn size_to_fit(text: Str, font_size: F64, room: F64) -> F64 {
  min(font_size, room / width(text, 1.0))
}

// Cuts the text short with an ellipsis, if it doesn't fit.
pub fn shorten(text: Str, font_size: F64, room: F64) -> Text {
  if width(text, font_size) <= room { return text }

  var kept = ""
  for letter in unicode.graphemes(text) {
    if width("{kept}{letter}…", font_size) > room { break }
    kept.add(letter)
  }

  "{kept.trim_end()}…"
}

expect shorten("Otters", 10.0, 40.0) == "Otters"
expect shorten("Otters of the East", 10.0, 40.0) == "Otters…"
