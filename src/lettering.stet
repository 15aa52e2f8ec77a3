// Fits text to a width. An SVG can't measure its own text, so this errs on the wide side of Arial.
// To make room for a label, call `width` with the weight that it's drawn in.
import unicode

pub type Weight = regular | bold

const bold_scale = 1.08  // No ASCII letter in Arial Bold outgrows `regular_ems` by more than this.

fn regular_ems(c: Char) -> F64 {
  match c {
    ' ' | 'i' | 'j' | 'l' | 'f' | 't' | 'I' | '.' | ',' | '\'' | '!' => 0.31
    'm' | 'w' | 'M' | 'W' | '@' | '%' => 1.0
    'A'..='Z' | '&' => 0.78
    ' '..='~' => 0.58
    else => 0.72 * F64(unicode.char_width(c))
  }
}

// Outside ASCII, there's no telling which font will be used, so each character gets as much as an
// emoji needs.
fn ample_bold_ems(c: Char) -> F64 {
  if c is ' '..='~' { bold_scale * regular_ems(c) } else { 1.3 }
}

// In bold, some letters are far broader than the rest. A character that XML forbids is drawn as
// U+FFFD.
fn likely_bold_ems(c: Char) -> F64 {
  match c {
    'æ' | 'М' | 'Ф' | 'ф' | 'Ъ' | 'ш' | 'щ' | 'ы' | 'ю' => 0.89
    'Æ' | 'Œ' | 'œ' | 'Ŵ' | 'Ж' | 'Ш' | 'Щ' | 'Ы' | 'Ю' | 'Љ' | 'љ' | 'Њ' | 'њ' | '—' | '…' => 1.1
    '\u{633}'..='\u{636}' | '\u{2100}'..='\u{2bff}' => 1.25  // four Arabic letters, and symbols
    '\u{0}'..='\u{1f}' | '\u{fffd}'..='\u{ffff}' => 1.1
    else => bold_scale * regular_ems(c)
  }
}

fn measure(text: Str, font_size: F64, ems_of: fn(Char) -> F64) -> F64 {
  var ems = 0.0
  for c in text.chars { ems += ems_of(c) }
  ems * font_size
}

// Returns the room that the text needs. Bold text gets some to spare.
pub fn width(text: Str, font_size: F64, weight: Weight = :regular) -> F64 {
  match weight {
    :regular => measure(text, font_size, regular_ems)
    :bold => measure(text, font_size, ample_bold_ems)
  }
}

// Goes by a close guess, with nothing to spare. So it's only for deciding that room which is
// already there needn't grow.
pub fn likely_fits_in_bold(text: Str, font_size: F64, room: F64) -> Bool {
  measure(text, font_size, likely_bold_ems) <= room
}

// Returns the font size, up to `font_size`, at which all of the text fits.
pub fn size_to_fit(text: Str, font_size: F64, room: F64) -> F64 {
  min(font_size, room / width(text, 1.0))
}

// Breaks the text into lines at its spaces. Only a word that's too long for a line is split.
pub fn wrap(text: Str, font_size: F64, room: F64) -> List<Text> {
  var lines = List<Text>(), line = ""
  for word in text.words() {
    if not line.is_empty() {
      if width("{line} {word}", font_size) <= room {
        line.add(" ")
      } else {
        lines.push(replace(edit line, ""))
      }
    }

    for letter in unicode.graphemes(word) {
      if not line.is_empty() and width("{line}{letter}", font_size) > room {
        lines.push(replace(edit line, ""))
      }

      line.add(letter)
    }
  }

  if not line.is_empty() { lines.push(line) }
  lines
}

test "wrapped text fits, and loses no letter" (words: List<Text>) {
  text = words.join(" ")
  lines = wrap(text, 10.0, 60.0)
  expect lines.join("").replace(" ", "") == text.words().list().join("")
  for line in lines {
    expect width(line, 10.0) <= 60.0 or unicode.grapheme_count(line) == 1
  }
}

expect wrap("Bea doubles. A run scores.", 10.0, 70.0) == ["Bea doubles.", "A run scores."]
