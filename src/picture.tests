// Reads a chart back from its SVG, for the tests. It measures letters by a table of its own, and
// calls none of the code that draws them.

pub fn between(text: Str, before: Str, after: Str) -> Str {
  (text.cut_text(before).1 else panic("it's missing")).cut_text(after).0
}

pub fn number(text: Str) -> F64 { text.to_float() else panic("that isn't a number") }

// Returns where the text element that says `words` is, down the page.
pub fn text_y(svg: Str, words: Str) -> F64 {
  element =
    svg.lines().first_where(row => row.ends_with(">{words}</text>")) else panic("it's missing")
  number(between(element, " y='", "'"))
}

pub data Label { x: F64, y: F64, size: F64, anchor: Text, color: Text, text: Text }

pub fn labels(svg: Str) -> List<Label> {
  svg.lines().filter(row => row.starts_with("<text")).map(row => Label {
    x: number(between(row, " x='", "'")),
    y: number(between(row, " y='", "'")),
    size: number(between(row, "font-size='", "'")),
    anchor: between(row, "text-anchor='", "'"),
    color: between(row, "fill='", "'"),
    text: between(row, "'>", "</text>"),
  })
}

// Returns all that a chart says, in the order that it's drawn.
pub fn words_on(svg: Str) -> Text { labels(svg).map(item => item.text).join("|") }

// Returns the labels that are level with the one that says `words`, from left to right.
pub fn row_of(svg: Str, words: Str) -> List<Label> {
  y = text_y(svg, words)
  labels(svg).filter(item => item.y == y).sorted_by(item => item.x)
}

// Returns how far across the page the line jumps for each step.
pub fn jump_xs(svg: Str) -> List<F64> {
  commands = between(svg, "id='line' d='", "'").split('H').list()
  commands[1..commands.size - 1].map(command => number(command.cut('V').0))
}

pub fn page_width(svg: Str) -> F64 { number(between(svg, " width='", "'")) }

// Returns how far down the page each card starts.
pub fn card_tops(svg: Str) -> List<F64> {
  svg.lines().filter(row => row.contains("rx='6'")).map(row => number(between(row, " y='", "'")))
}

// Letters as they're drawn in Arial Bold or what stands in for it, by their width in ems.
pub const measured_letters: List<(Text, F64)> = [
  ("il.", 0.278),
  ("ft-", 0.333),
  ("r", 0.389),
  ("10aesé", 0.556),
  ("bdghnopuLб", 0.611),
  ("BRUД", 0.722),
  ("GOwÖ", 0.778),
  ("M", 0.833),
  ("Ф", 0.854),
  ("m", 0.889),
  ("Wœ", 0.944),
  ("Æ—龍", 1.0),
  ("Щ\u{fffd}", 1.025),
  ("Љ", 1.094),
  ("س", 1.221),
  ("⚾🦦", 1.248),
]

pub fn measured_width(item: Label) -> F64 {
  var ems = 0.0
  for c in item.text.chars {
    ems += measured_letters.first_where(entry => entry.0.contains("{c}"))?.1 else 0.611
  }

  ems * item.size
}

// Returns a label's left, right, top and bottom, with room for any letter's height.
pub fn extent(item: Label) -> (F64, F64, F64, F64) {
  width = measured_width(item)
  left = item.x
    - width * match item.anchor {
      "start" => 0.0
      "middle" => 0.5
      else => 1.0
    }

  (left, left + width, item.y - item.size, item.y + item.size / 4.0)
}
