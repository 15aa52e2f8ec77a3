import ./habits
import ./odds { Odds }
import ./records
import ./sandlot { youth_rules }

fn chart_of(season: [Game], side: Side) -> (Text, List<Step>) {
  steps = story.line(season[0], Odds(youth_rules, habits.learn(season)), side)
  (draw(season[0], side, steps, season), steps)
}

fn between(text: Str, before: Str, after: Str) -> Str {
  (text.cut_text(before).1 else panic("it's missing")).cut_text(after).0
}

fn number(text: Str) -> F64 { text.to_float() else panic("that isn't a number") }

// Returns where the text element that says `words` is, down the page.
fn text_y(svg: Str, words: Str) -> F64 {
  element =
    svg.lines().first_where(row => row.ends_with(">{words}</text>")) else panic("it's missing")
  number(between(element, " y='", "'"))
}

test "the drawn line has every step, and ends at the final score's result" (seed: u64, side: Side) {
  style = sandlot.Style { time_limit: 0.3 }
  (svg, steps) = chart_of(sandlot.played(seed, 1, style: style), side)
  (away, home) = sandlot.season(seed, 1, style: style).finals[0]
  margin_of_win = if side == :home { home - away } else { away - home }

  // The axis's labels are 5 below their lines.
  top = text_y(svg, "100%") - 5.0
  bottom = text_y(svg, "0%") - 5.0
  commands = between(svg, "id='line' d='", "'").split('V').list()
  heights = commands[1..].map(command => (bottom - number(command.cut('H').0)) / (bottom - top))
  expect heights.size == steps.size
  for index, step in steps {
    expect (heights[index] - F64(step.after) / 1e6).abs() < 0.001
  }

  expect heights.last() == F64(1 + margin_of_win.sign()) / 2.0
  expect svg.contains([">Loss<", ">Tie<", ">Win<"][1 + margin_of_win.sign()])
}

test "every inning that was played is labeled, and every other one is shaded" (seed: u64) {
  season = sandlot.played(seed, 1, style: sandlot.Style { time_limit: 0.3 })
  svg = chart_of(season, :home).0
  played = season[0].last_half().inning
  for inning in 1..=8 {
    expect svg.contains(">{league.ordinal(inning)}<") == (inning <= played)
  }

  expect svg.count("fill='{band}'") == (played + 1) / 2
}

test "a name can't add markup, or a character that XML forbids" {
  text = sandlot.season(1, 1).csv.replace("Otters", "<b>&\u{1}\u{ffff}")
  svg = chart_of(records.read([records.File { name: "a.csv", text }], youth_rules), :away).0
  expect svg.contains("&lt;b&gt;&amp;")
  expect not svg.contains(each("<b>", "\u{1}", "\u{ffff}"))
}

test "each caption is written out, and marks its own swing" (seed: u64, side: Side) {
  (svg, steps) = chart_of(sandlot.played(seed, 1), side)
  jumps = between(svg, "id='line' d='", "'")
  texts =
    svg.lines().filter(row => row.starts_with("<text")).map(row => between(row, "'>", "</text>"))
  prose = texts.join(" ").replace("&#39;", "'")

  chosen = captions.choose(steps, side).sorted_by(caption => caption.index)
  marks = svg.lines().filter(row => row.contains("class='swing'"))
  expect marks.size == 5
  for place, caption in chosen {
    expect prose.contains(caption.sentences.join(" "))
    expect between(marks[place], "d='M", " ")
      == between(jumps.split('V').list()[caption.index], "H", "V")
  }
}

test "cards stay on the page, and never overlap" (slots: [u8; 5]) {
  lefts = spread(slots.sorted().map(slot => 150.0 + F64(slot) * 950.0 / 255.0), 1200.0)
  expect lefts[0] >= 36.0 and lefts[4] + card_width <= 1164.0
  for place in 1..5 { expect lefts[place] > lefts[place - 1] + card_width }
}
