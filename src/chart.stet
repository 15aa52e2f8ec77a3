// Draws one team's line as an SVG step chart, over a band and a line score for each inning.
part cards

import markup
import ./captions
import ./games { Game }
import ./league { Side }
import ./lettering
import ./odds { Chance, certain }
import ./story { Step }
import ./winner

const paper = "#fffdf8"
const band = "#f1ede2"
const rule = "#d8d2c2"
const ink = "#1f2933"
const muted = "#616b76"
const ahead = "#0b7a75"
const behind = "#c2571a"

const margin = 36.0
const usual_plot_left = 150.0  // A long team name makes the chart wider.
const label_gap = 12.0
const name_size = 14.0
const plot_right_gap = 100.0
const plot_height = 360.0
const usual_plot_width = 950.0
const narrowest_step = 7.0  // A very long game makes the chart wider.
const header_height = 104.0
const winning_height = 24.0  // The header grows by this, unless the game is a tie.
const winning_size = 16.0
const footer_height = 136.0

// The plot's place on the page. Each step has a slot of the same width, and jumps in its middle.
// The cards are above it, from `cards_top` down.
data Frame { cards_top: F64, left: F64, top: F64, slot: F64, steps: Size }

fn Frame.x(self, slots: F64) -> F64 { @left + @slot * slots }

fn Frame.y(self, chance: Chance) -> F64 {
  @top + plot_height * F64(certain - chance) / F64(certain)
}

fn Frame.jump_x(self, index: Int) -> F64 { @x(F64(index) + 0.5) }

fn Frame.right(self) -> F64 { @x(F64(@steps)) }

fn Frame.bottom(self) -> F64 { @top + plot_height }

fn px(length: F64) -> Text { length.to_fixed(1).trim_suffix(".0") }

type Anchor = start | middle | end
data Font { size: F64 = 14.0, color: Text = ink, is_bold: Bool = false, anchor: Anchor = :start }

fn label(x: F64, y: F64, text: Str, font: Font) -> Html {
  weight = if font.is_bold { 700 } else { 400 }
  "<text x='{px(x)}' y='{px(y)}' font-size='{px(font.size)}' font-weight='{weight}' text-anchor='{font.anchor.name}' fill='{font.color}'>{text}</text>\n"
}

fn box(left: F64, top: F64, width: F64, height: F64, color: Str) -> Html {
  "<rect x='{px(left)}' y='{px(top)}' width='{px(width)}' height='{px(height)}' fill='{color}'/>\n"
}

// Returns the step path. `shown` chooses the height at which each chance is drawn.
fn path(frame: Frame, steps: [Step], shown: fn(Chance) -> Chance) -> Text {
  var commands = "M{px(frame.left)} {px(frame.y(shown(steps[0].before)))}"
  for index, step in steps {
    commands.add("H{px(frame.jump_x(index))}V{px(frame.y(shown(step.after)))}")
  }

  "{commands}H{px(frame.right())}"
}

// Draws the innings' bands, and under each half that had a play, the runs that counted in it.
fn innings(frame: Frame, steps: [Step]) -> Html {
  var drawing: Html = "", first = 0
  for inning_steps in steps.chunks_by(step => step.half.inning) {
    inning = inning_steps[0].half.inning
    left = frame.x(F64(first))
    width = frame.slot * F64(inning_steps.size)
    if inning % 2 == 1 {
      drawing.add(box(left, frame.top, width, plot_height + 92.0, band))
    }

    name = league.ordinal(inning)
    drawing.add(label(left + width / 2.0, heading_row(frame), name, Font {
      is_bold: true,
      anchor: :middle,
    }))

    for half_steps in inning_steps.chunks_by(step => step.half.batting) {
      runs = half_steps.sum(step => if step.cause is :play(play) { play.runs } else { 0 })
      x = frame.x(F64(first) + F64(half_steps.size) / 2.0)
      font = Font { color: if runs > 0 { ink } else { muted }, is_bold: runs > 0, anchor: :middle }
      if half_steps.any(step => step.cause is :play(_)) {
        drawing.add(label(x, score_row(frame, half_steps[0].half.batting), "{runs}", font))
      }

      first += half_steps.size
    }
  }

  drawing
}

fn heading_row(frame: Frame) -> F64 { frame.bottom() + 33.0 }

fn score_row(frame: Frame, side: Side) -> F64 {
  frame.bottom() + if side == :away { 58.0 } else { 81.0 }
}

// Says whether a name stays within the margin, beside the usual plot. Its bold letters may then
// reach into the margin, but not off the page.
fn fits_usual_room(name: Str) -> Bool {
  lettering.width(name, name_size) <= usual_plot_left - margin
    and lettering.likely_fits_in_bold(name, name_size, usual_plot_left - label_gap)
}

// Returns where the plot has to start, for this name to be whole beside it.
fn room_for(name: Str) -> F64 {
  if fits_usual_room(name) { return usual_plot_left }
  (margin + lettering.width(name, name_size, :bold) + label_gap).ceil()
}

// Draws the two ends of the line score, which have the teams' names and their totals.
fn totals(frame: Frame, game: Game, side: Side) -> Html {
  x = frame.right() + 36.0
  var drawing = label(x, heading_row(frame), "Final", Font { is_bold: true, anchor: :middle })
  for team in Side.all {
    color = if team == side { ahead } else { behind }
    font = Font { size: name_size, color, is_bold: true, anchor: :end }
    drawing.add(label(frame.left - label_gap, score_row(frame, team), game.teams.of(team), font))
    drawing.add(label(x, score_row(frame, team), "{game.score.of(team)}", Font {
      ..font,
      anchor: :middle,
    }))
  }

  drawing
}

fn grid(frame: Frame) -> Html {
  var drawing: Html = ""
  for quarter in 0..=4 {
    y = frame.y(certain * quarter / 4)
    color = if quarter == 2 { muted } else { rule }
    drawing.add(box(frame.left, y - 0.5, frame.right() - frame.left, 1.0, color))
    drawing.add(label(frame.left - label_gap, y + 5.0, "{25 * quarter}%", Font {
      color: muted,
      anchor: :end,
    }))
  }

  drawing
}

// Marks where the last inning was announced, if it was. The label is between the plot and the
// innings' headings, where no leader runs, and stays clear of the labels at the plot's two ends.
fn last_inning_mark(frame: Frame, steps: [Step]) -> Html {
  index = steps.find_where(step => step.cause is :announced(_)) else return ""
  x = frame.jump_x(index)
  text = "Last inning"
  font = Font { size: 12.0, anchor: :middle }
  room = lettering.width(text, font.size) / 2.0
  caption =
    label(x.clamp(frame.left + room, frame.right() - room), frame.bottom() + 15.0, text, font)
  "<line x1='{px(x)}' y1='{px(frame.top)}' x2='{px(x)}' y2='{px(frame.bottom() + 3.0)}' stroke='{ink}' stroke-width='1.5' stroke-dasharray='5 4'/>\n{caption}"
}

fn line(frame: Frame, steps: [Step]) -> Html {
  even = certain / 2
  back_to_even = "V{px(frame.y(even))}H{px(frame.left)}Z"
  above = path(frame, steps, chance => max(chance, even)) + back_to_even
  below = path(frame, steps, chance => min(chance, even)) + back_to_even

  last = steps[steps.size - 1].after
  (result_name, color) = if last > even {
    ("Win", ahead)
  } else if last < even {
    ("Loss", behind)
  } else {
    ("Tie", ink)
  }

  result_label = label(frame.right() + 16.0, frame.y(last) + 6.0, result_name, Font {
    size: 18.0,
    color,
    is_bold: true,
  })

  """
    <path d='{above}' fill='{ahead}' fill-opacity='0.18'/>
    <path d='{below}' fill='{behind}' fill-opacity='0.18'/>
    <path id='line' d='{path(frame, steps, chance => chance)}' fill='none' stroke='{ink}' stroke-width='2' stroke-linejoin='round'/>
    <circle cx='{px(frame.right())}' cy='{px(frame.y(last))}' r='6' fill='{color}'/>
    {result_label}
    """
}

// Draws a line of text across the page, in smaller letters if it has to.
fn banner(y: F64, text: Str, font: Font, page_width: F64) -> Html {
  size = lettering.size_to_fit(text, font.size, (page_width - 2.0 * margin) * 0.92)
  label(margin, y, text, Font { ..font, size })
}

fn winning_label(winning: Text?) -> Html {
  text = winning else return ""
  label(margin, 82.0 + winning_height, text, Font { size: winning_size, is_bold: true })
}

// `season` is what the chances were learned from.
pub fn draw(game: Game, side: Side, steps: [Step], season: [Game]) -> Text {
  require not steps.is_empty()

  slot = max(usual_plot_width / F64(steps.size), narrowest_step)
  cards = cards_for(steps, side)
  winning = winner.line(game)
  cards_top = header_height + if winning is none { 0.0 } else { winning_height }
  frame = Frame {
    cards_top,
    left: max(room_for(game.teams.away), room_for(game.teams.home)),
    top: cards_top + card_height(cards) + leaders_height,
    slot,
    steps: steps.size,
  }

  // A long name widens the page, since the winning play has to be whole and easy to read.
  winning_width = lettering.width(winning else "", winning_size, :bold)
  width = max(frame.right() + plot_right_gap, (winning_width + 2.0 * margin).ceil())
  height = frame.bottom() + footer_height

  subject = "{game.teams.of(side)}: chance of winning after every play"
  subtitle = "{subject}  ·  Game {game.id}, {game.how_it_ended()}"
  play_count = season.sum(each_game => each_game.plays.size).with_noun("play", "plays")
  source = "Worked out from this league's rules and {play_count} in {season.size.with_noun("game", "games")}. A tie counts as half a win."
  parts = [
    box(0.0, 0.0, width, height, paper),
    banner(54.0, game.final_score(), Font { size: 32.0, is_bold: true }, width),
    banner(82.0, subtitle, Font { size: 16.0, color: muted }, width),
    winning_label(winning),
    innings(frame, steps),
    totals(frame, game, side),
    grid(frame),
    last_inning_mark(frame, steps),
    line(frame, steps),
    draw_cards(frame, cards, steps, side, width),
    banner(height - 16.0, source, Font { size: 12.0, color: muted }, width),
  ]

  svg: Html = """
    <svg xmlns='http://www.w3.org/2000/svg' width='{px(width)}' height='{px(height)}' viewBox='0 0 {px(width)} {px(height)}' font-family='Helvetica, Arial, sans-serif'>
    <title>How the game swung. {game.final_score()}. {subject}.</title>
    {Html.join(parts)}</svg>

    """
  svg.xml()
}
