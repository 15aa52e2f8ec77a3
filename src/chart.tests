import ./league { Score }
import ./odds { odds_for }
import ./picture {
  between, card_tops, extent, jump_xs, labels, measured_letters, measured_width, number, page_width,
  row_of, text_y,
}
import ./sandlot { youth_rules }
import ./scorer { Halves, announced, called, homer, strikeouts }
import ./tables

fn chart_of(season: [Game], side: Side, rules: league.Rules = youth_rules) -> (Text, List<Step>) {
  steps = story.line(season[0], odds_for(season, rules), side)
  (draw(season[0], side, steps, season), steps)
}

test "the drawn line has every step, and ends at the final score's result" (seed: u64, side: Side) {
  style = each(sandlot.often_called, sandlot.hurried)
  season = sandlot.season(seed, 1, style: style)
  (svg, steps) = chart_of(season.games, side)
  (away, home) = season.finals[0]
  margin_of_win = if side == :home { home - away } else { away - home }

  // The axis's labels are 5 below their lines.
  top = text_y(svg, "100%") - 5.0
  bottom = text_y(svg, "0%") - 5.0
  commands = between(svg, "id='line' d='", "'").split('V').list()
  heights = commands[1..].map(command => (bottom - number(command.cut('H').0)) / (bottom - top))
  expect heights.size == steps.size
  for index, step in steps {
    expect (heights[index] - F64(step.after) / 1e6).abs() < 0.001
  }

  expect heights.last() == F64(1 + margin_of_win.sign()) / 2.0
  expect svg.contains([">Loss<", ">Tie<", ">Win<"][1 + margin_of_win.sign()])
}

test "the axis is evenly labeled, and the shading is in the color of the team that's favored" {
  svg = chart_of(sandlot.season(1, 1).games, each(Side.all)).0
  axis = labels(svg)
    .filter(item => item.color == muted and item.text.ends_with("%"))
    .sorted_by(item => item.y)
  expect axis.map(item => item.text) == ["100%", "75%", "50%", "25%", "0%"]
  for place, item in axis { expect item.y == axis[0].y + plot_height * F64(place) / 4.0 }

  even = axis[2].y - 5.0
  shades = svg.lines().filter(row => row.contains("fill-opacity"))
  expect shades.map(shade => between(shade, "fill='", "'")) == [ahead, behind]
  for place, shade in shades {
    ys = between(shade, "d='", "'")
      .split('V')
      .list()[1..]
      .map(command => number(command.cut('H').0))
    expect ys.all(y => if place == 0 { y <= even } else { y >= even })
  }
}

test "every inning that was played is labeled, and every other one is shaded" (seed: u64) {
  season = sandlot.season(seed, 1, style: sandlot.often_called).games
  svg = chart_of(season, :home).0
  played = season[0].last_half().inning
  for inning in 1..=8 {
    expect svg.contains(">{league.ordinal(inning)}<") == (inning <= played)
  }

  expect svg.count("fill='{band}'") == (played + 1) / 2
}

test "either team's chart has the line score that a separate umpire kept" (
  seed: u64,
  small: sandlot.SmallRules,
  side: Side,
) {
  rules = small.rules()
  style = each(sandlot.often_called, sandlot.hurried)
  season = sandlot.season(seed, 1, rules, style)
  (svg, steps) = chart_of(season.games, side, rules)
  kept = season.line_scores[0]
  jumps = jump_xs(svg)
  headings = row_of(svg, "Final")
  expect text_y(svg, "Otters") < text_y(svg, "Herons")

  for (team, name, by_inning) in [(Side.away, "Otters", kept[0]), (Side.home, "Herons", kept[1])] {
    row = row_of(svg, name)
    expect row.map(item => item.text).join(" ")
      == "{name} {by_inning.map(runs => "{runs} ").join("")}{by_inning.sum()}"
    expect row[0].color == if team == side { ahead } else { behind }
    expect row[row.size - 1].x == headings[headings.size - 1].x

    // Each figure is under its own half-inning's plays, and each heading under its inning's.
    for inning in 1..=by_inning.size {
      half = league.HalfInning { inning, batting: team }
      first = steps.find_where(step => step.half == half) else panic("it was played")
      last = steps.find_last_where(step => step.half == half) else panic("it was played")
      expect jumps[first] - 0.1 <= row[inning].x <= jumps[last] + 0.1
      expect headings[inning - 1].text == league.ordinal(inning)
      if team == :away { expect jumps[first] - 0.1 <= headings[inning - 1].x }
      if team == :home { expect headings[inning - 1].x <= jumps[last] + 0.1 }
    }
  }
}

// Says whether `text`, such as "42%" or "<1%", is a fair way to show the chance.
fn shows(text: Str, chance: Chance, is_result: Bool) -> Bool {
  match text {
    "&lt;1%" => chance <= 5000 and not is_result
    "&gt;99%" => chance >= 995_000 and not is_result
    "0%" => chance == 0 and is_result
    "100%" => chance == 1_000_000 and is_result
    else => (number(text.trim_suffix("%")) * 10_000.0 - F64(chance)).abs() <= 5000.0
  }
}

test "each card has the charted team's chances and score, and its swing's rank" (
  seed: u64,
  small: sandlot.SmallRules,
  side: Side,
) {
  rules = small.rules()
  style = each(sandlot.often_called, sandlot.hurried)
  (svg, steps) = chart_of(sandlot.season(seed, 1, rules, style).games, side, rules)
  jumps = jump_xs(svg)
  sizes = steps.map(step => (step.after - step.before).abs())

  // A card is drawn after its leader and the mark on its swing.
  drawn = svg.split_text("class='swing'").list()
  expect drawn.size - 1 == min(5, sizes.count(size => size > 0))
  for place, card in drawn[1..] {
    x = between(card, "d='M", " ")
    index = jumps.find_where(jump => jump == number(x)) else panic("it marks no step")
    step = steps[index]
    [change, rank, heading, ..] = labels(card) else panic("it has too few labels")
    expect (drawn[place].lines().last_items(2)[0]).contains("H{x}V")

    (from, some(to)) = change.text.cut_text(" → ") else panic("it has no arrow")
    expect shows(from, step.before, false) and shows(to, step.after, index == steps.size - 1)
    expect change.color == if step.after > step.before { ahead } else { behind }

    larger =
      sizes.count(size => size > sizes[index]) + sizes[..index].count(size => size == sizes[index])
    expect rank.text
      == ["biggest", "2nd biggest", "3rd biggest", "4th biggest", "5th biggest"][larger]

    Score { away, home } = step.score
    (ours, theirs) = if side == :away { (away, home) } else { (home, away) }
    half = if step.half.batting == :away { "Top" } else { "Bottom" }
    standing = ["down", "tied", "up"][1 + (ours - theirs).sign()]
    expect heading.text
      == "{half} of the {league.ordinal(step.half.inning)}, {standing} {ours}–{theirs}"
  }
}

test "the whole picture names only players whose good play helped their own team" (
  seed: u64,
  side: Side,
) {
  // Every name in the records is made different, and says which play and role it's from.
  rules = league.Rules { innings: each(1, 6) }  // A steal is seldom among a long game's swings.
  rows = sandlot.season(seed, 1, rules).csv.lines()
  var text = "{rows[0]}\n"
  for index, row in rows[1..] {
    names = ["batter", "runner", "pitcher", "fielder"].map(role => "#{role}{index}#")
    text.add("{row.split(',').list()[..9].join(",")},{names.join(",")}\n")
  }

  season = scorer.read(text, rules)
  whole = chart_of(season, side, rules).0
  home_steps = chart_of(season, :home, rules).1

  // The winning play helped its team by taking the lead for good, whatever it did to the chances.
  winning = whole.lines().filter(row => row.contains(">Winning play: ")).join("")
  svg = whole.lines().filter(row => row != winning).join("\n")
  for index, row in rows[1..] {
    cells = row.split(',').list()
    for role in ["batter", "runner", "pitcher", "fielder"] {
      is_earned = match cells[5] {
        "single" | "double" | "triple" | "home_run" | "walk" => role == "batter"
        "steal" => role == "runner"
        else => false
      }

      expect winning.contains("#{role}{index}#")
        == (is_earned and winner.find_play(season[0]) == index)
    }

    gain = home_steps[index].swing() * if cells[4] == "bottom" { 1 } else { -1 }
    if svg.contains("#batter{index}#") {
      expect gain > 0 and cells[5] is "single" | "double" | "triple" | "home_run" | "walk"
    }

    if svg.contains("#runner{index}#") { expect gain > 0 and cells[5] == "steal" }
    if svg.contains("#pitcher{index}#") { expect gain < 0 and cells[5] == "strikeout" }
    if svg.contains("#fielder{index}#") {
      expect gain < 0 and cells[5] is "groundout" | "flyout" | "caught_stealing"
    }
  }
}

test "a line that never moves is drawn with no cards" {
  season = sandlot.season(1, 1).games
  flat = chart_of(season, :home).1.map(step => Step { ..step, before: 500_000, after: 500_000 })
  svg = draw(season[0], :home, flat, season)
  expect jump_xs(svg).size == flat.size and not svg.contains("biggest")
}

test "a name can't add markup, or a character that XML forbids" {
  text = sandlot.season(1, 1).csv.replace("Otters", "<b>&\u{1}\u{ffff}")
  svg = chart_of(scorer.read(text, youth_rules), :away).0
  expect svg.contains("&lt;b&gt;&amp;")
  expect not svg.contains(each("<b>", "\u{1}", "\u{ffff}"))
}

test "each caption is written out, and marks its own swing" (seed: u64, side: Side) {
  (svg, steps) = chart_of(sandlot.season(seed, 1).games, side)
  jumps = between(svg, "id='line' d='", "'")
  prose = labels(svg).map(item => item.text).join(" ").replace("&#39;", "'")

  chosen = captions.choose(steps, side).sorted_by(caption => caption.index)
  marks = svg.lines().filter(row => row.contains("class='swing'"))
  expect marks.size == 5
  for place, caption in chosen {
    expect prose.contains(caption.sentences.join(" "))
    expect between(marks[place], "d='M", " ")
      == between(jumps.split('V').list()[caption.index], "H", "V")
  }
}

test "cards stay on the page, and never overlap" (slots: [u8; 5]) {
  lefts = spread(slots.sorted().map(slot => 150.0 + F64(slot) * 950.0 / 255.0), 1200.0)
  expect lefts[0] >= 36.0 and lefts[4] + card_width <= 1164.0
  for place in 1..5 { expect lefts[place] > lefts[place - 1] + card_width }
}

fn expect_mark(svg: Str, index: Int) {
  [dashed] = svg.lines().filter(row => row.contains("dasharray")) else panic("there's one mark")
  x = jump_xs(svg)[index]
  expect number(between(dashed, "x1='", "'")) == x and number(between(dashed, "x2='", "'")) == x
  expect number(between(dashed, "y1='", "'")) <= text_y(svg, "100%") - 4.9
  expect number(between(dashed, "y2='", "'")) >= text_y(svg, "0%") - 5.1

  [mark] = labels(svg).filter(item => item.text == "Last inning") else panic("there's one label")
  (left, right, top, bottom) = extent(mark)
  expect 0.0 < left < x < right < page_width(svg)
  for other in labels(svg).filter(item => item != mark) {
    (other_left, other_right, other_top, other_bottom) = extent(other)
    expect right <= other_left or other_right <= left or bottom <= other_top or other_bottom <= top
  }
}

test "just the announced games have a mark, at the announcement and clear of other text" (
  seed: u64,
  small: sandlot.SmallRules,
  side: Side,
) {
  rules = small.rules()
  style = sandlot.Style { calls: 0.3, announces_early: 0.3, announces_late: 0.03 }
  (svg, steps) = chart_of(sandlot.season(seed, 1, rules, style).games, side, rules)
  match steps.find_where(step => step.cause is :announced(_)) {
    some(index) => expect_mark(svg, index)
    none => expect not svg.contains("dasharray") and not svg.contains("Last inning")
  }
}

test "a mark at either end or in the middle is clear of the axis, the result and the heading" {
  rules = league.Rules { innings: 6 }
  homers = List.filled(200, homer[0])
  (game, index): (Halves, Int) = each(
    ([strikeouts, homers + announced], 203),
    ([strikeouts, announced + strikeouts], 3),
    ([homer + announced + homers + called], 1),
  )

  season = scorer.read(scorer.write([game], "A,B"), rules)
  expect_mark(chart_of(season, each(Side.all), rules).0, index)
}

type Repeats = Int where 1 <= it <= 40

// Returns a name with a run of letters for each pick.
fn name_from(picks: [(u8, Repeats)]) -> Text {
  alphabet = measured_letters.flat_map(entry => entry.0.char_list())
  picks.map(((pick, count)) => "{alphabet[Int(pick) % alphabet.size]}".repeat(count)).join("")
}

fn chart_between(away: Str, home: Str, side: Side = :home) -> Text {
  rules = league.Rules { innings: 1, extra_innings: 0 }
  text = sandlot.season(1, 1, rules).csv.replace("Otters,Herons", "{away},{home}")
  chart_of(scorer.read(text, rules), side, rules).0
}

fn expect_whole_names(svg: Str, names: [Str; 2]) {
  final = row_of(svg, "Final").last() else panic("it's missing")
  totals = labels(svg).filter(item => item.x == final.x and item.y > final.y)
  plot_edge = number(between(svg, "id='line' d='M", " "))
  expect totals.size == 2 and final.x + measured_width(final) / 2.0 < page_width(svg)
  for place, name in names {
    [shown, first_inning, ..] = labels(svg)
        .filter(item => item.y == totals[place].y)
        .sorted_by(item => item.x)
      else panic("the row is too short")
    expect shown.text == name and shown.size >= 14.0 and shown.anchor == "end"
    expect shown.x - measured_width(shown) >= 0.0
    expect shown.x < plot_edge and shown.x < first_inning.x - measured_width(first_inning) / 2.0
  }

  // Nothing is left behind in the names' column when the plot moves over.
  for row in svg.lines() {
    if row.contains("fill='{band}'") or row.contains("height='1'") {
      expect number(between(row, " x='", "'")) >= plot_edge
    }

    if row.contains("fill-opacity") { expect number(between(row, "d='M", " ")) == plot_edge }
  }
}

test "any two names are whole in the line score, on the page and clear of the plot" (
  away_picks: List<(u8, Repeats)>,
  home_picks: List<(u8, Repeats)>,
  side: Side,
) {
  away = "1{name_from(away_picks)}"
  home = "0{name_from(home_picks)}"
  expect_whole_names(chart_between(away, home, side), [away, home])
}

test "a name of any one letter is on the page, whether or not the page has to grow" {
  letter = each(measured_letters).0.char_list()[0]
  name = "{letter}".repeat(each(7, 8, 9, 10, 11, 12, 14, 26, 27, 300))
  expect_whole_names(chart_between("Otters", name), ["Otters", name])
}

test "a short name that mixes broad letters is on the page" {
  name = each("0" + "س".repeat(8), "ЉЉЉЉФФФФФФФ")
  expect_whole_names(chart_between("Otters", name), ["Otters", name])
}

test "a control character in a name gets room for the sign that's drawn in its place" {
  svg = chart_between("\u{1}".repeat(12), "Herons")
  expect_whole_names(svg, ["\u{fffd}".repeat(12), "Herons"])
}

test "names that fit beside the usual plot don't move it" {
  name = each(
    "A",
    "Thunderhounds",
    "WWWWWWWW",
    "Ærø Pirates",
    "ДЮСШ ЮНОСТЬ",
    "東京ドラゴ",
    "⚾ Stars ⚾",
  )
  svg = chart_between(name, "Herons")
  expect page_width(svg) == 1200.0 and svg.contains("id='line' d='M150 ")
  expect row_of(svg, name)[0].x == 138.0
}

fn expect_winning_line(svg: Str, words: Str) {
  [_, subtitle, shown, ..] = labels(svg) else panic("it has too few labels")
  (left, right, top, bottom) = extent(shown)
  expect shown.text == words and shown.size >= 16.0 and svg.count("Winning play") == 1
  expect left == subtitle.x and right <= page_width(svg)
  expect extent(subtitle).3 <= top
  expect not card_tops(svg).is_empty() and card_tops(svg).all(card_top => bottom < card_top)
}

test "either team's chart and table have the same winning play, and a tie's have none" (
  seed: u64,
  small: sandlot.SmallRules,
  charted: Side,
  listed: Side,
) {
  rules = small.rules()
  season = sandlot.season(seed, 1, rules, sandlot.hurried)
  (away, home) = season.finals[0]
  svg = chart_of(season.games, charted, rules).0
  listing = tables.of_steps(season.games[0], listed, chart_of(season.games, listed, rules).1)
  if away == home {
    expect not svg.contains("Winning play") and not listing.contains("Winning play")
    expect card_tops(svg).all(top => top == 104.0)
  } else {
    expect_winning_line(svg, listing.lines().last() else panic("it's empty"))
  }
}

fn chart_won_by(name: Str) -> Text {
  text = scorer.write([[[scorer.row("home_run,0,,1", name)] + called]], "A,B")
  chart_of(scorer.read(text, youth_rules), :home).0
}

test "the winning play is whole and clear of the cards, with any name" (
  picks: List<(u8, Repeats)>,
) {
  name = "1{name_from(picks)}"
  expect_winning_line(chart_won_by(name), "Winning play: home run by {name} in the top of the 1st")
}

test "the page grows for the winning play only if its name is very long" {
  expect page_width(chart_won_by("Maria-Guadalupe Featherstonehaugh-Montgomery")) == 1200.0

  name = "{each(measured_letters).0.char_list()[0]}".repeat(each(40, 60, 300))
  expect_winning_line(chart_won_by(name), "Winning play: home run by {name} in the top of the 1st")
}

test "the winning play's name can't add markup, or a control character" {
  expect_winning_line(
    chart_won_by("<b>&\u{1}\u{202e}"),
    "Winning play: home run by &lt;b&gt;&amp;\u{fffd}\u{fffd} in the top of the 1st",
  )
}
