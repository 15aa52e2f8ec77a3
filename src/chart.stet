// Draws one team's line as an SVG step chart, over a band and a line score for each inning. Its
// parts are layout.stet, which says where things go, headings.stet and cards.stet.
part cards, headings, layout

import markup
import ./captions
import ./games { Game, Teams }
import ./league { Side }
import ./lettering
import ./odds { Chance, certain }
import ./story { Step }
import ./winner

const paper = "#fffdf8"
const band = "#f1ede2"
const rule = "#d8d2c2"
const ink = "#1f2933"
const muted = "#616b76"
const ahead = "#0b7a75"
const behind = "#c2571a"

fn px(length: F64) -> Text { length.to_fixed(1).trim_suffix(".0") }

type Anchor = start | middle | end
data Font { size: F64 = 14.0, color: Text = ink, is_bold: Bool = false, anchor: Anchor = :start }

fn label(x: F64, y: F64, text: Str, font: Font) -> Html {
  weight = if font.is_bold { 700 } else { 400 }
  "<text x='{px(x)}' y='{px(y)}' font-size='{px(font.size)}' font-weight='{weight}' text-anchor='{font.anchor.name}' fill='{font.color}'>{text}</text>\n"
}

fn box(left: F64, top: F64, width: F64, height: F64, color: Str) -> Html {
  "<rect x='{px(left)}' y='{px(top)}' width='{px(width)}' height='{px(height)}' fill='{color}'/>\n"
}

// Returns the step path. `shown` chooses the height at which each chance is drawn.
fn path(frame: Frame, steps: [Step], shown: fn(Chance) -> Chance) -> Text {
  var commands = "M{px(frame.left)} {px(frame.y(shown(steps[0].before)))}"
  for index, step in steps {
    commands.add("H{px(frame.jump_x(index))}V{px(frame.y(shown(step.after)))}")
  }

  "{commands}H{px(frame.right())}"
}

// Draws the innings' bands, and under each half that had a play, the runs that counted in it.
fn innings(frame: Frame, steps: [Step]) -> Html {
  var drawing: Html = "", first = 0
  for inning_steps in steps.chunks_by(step => step.half.inning) {
    inning = inning_steps[0].half.inning
    left = frame.x(F64(first))
    width = frame.slot * F64(inning_steps.size)
    if inning % 2 == 1 {
      drawing.add(box(left, frame.top, width, plot_height + line_score_height, band))
    }

    name = league.ordinal(inning)
    drawing.add(label(left + width / 2.0, frame.heading_row(), name, Font {
      is_bold: true,
      anchor: :middle,
    }))

    for half_steps in inning_steps.chunks_by(step => step.half.batting) {
      runs = half_steps.sum(step => if step.cause is :play(play) { play.runs } else { 0 })
      x = frame.x(F64(first) + F64(half_steps.size) / 2.0)
      font = Font { color: if runs > 0 { ink } else { muted }, is_bold: runs > 0, anchor: :middle }
      if half_steps.any(step => step.cause is :play(_)) {
        drawing.add(label(x, frame.score_row(half_steps[0].half.batting), "{runs}", font))
      }

      first += half_steps.size
    }
  }

  drawing
}

// Draws the two ends of the line score, which have the teams' names and their totals.
fn totals(frame: Frame, game: Game, side: Side) -> Html {
  x = frame.right() + 36.0
  var drawing = label(x, frame.heading_row(), "Final", Font { is_bold: true, anchor: :middle })
  for team in Side.all {
    color = if team == side { ahead } else { behind }
    font = Font { size: name_size, color, is_bold: true, anchor: :end }
    drawing.add(label(frame.left - label_gap, frame.score_row(team), game.teams.of(team), font))
    drawing.add(label(x, frame.score_row(team), "{game.score.of(team)}", Font {
      ..font,
      anchor: :middle,
    }))
  }

  drawing
}

fn grid(frame: Frame) -> Html {
  var drawing: Html = ""
  for quarter in 0..=4 {
    y = frame.y(certain * quarter / 4)
    color = if quarter == 2 { muted } else { rule }
    drawing.add(box(frame.left, y - 0.5, frame.right() - frame.left, 1.0, color))
    drawing.add(label(frame.left - label_gap, y + 5.0, "{25 * quarter}%", Font {
      color: muted,
      anchor: :end,
    }))
  }

  drawing
}

// Marks where the last inning was announced, if it was. The label is between the plot and the
// innings' headings, where no leader runs, and stays clear of the labels at the plot's two ends.
fn last_inning_mark(frame: Frame, steps: [Step]) -> Html {
  index = steps.find_where(step => step.cause is :announced(_)) else return ""
  x = frame.jump_x(index)
  text = "Last inning"
  font = Font { size: 12.0, anchor: :middle }
  room = lettering.width(text, font.size) / 2.0
  caption =
    label(x.clamp(frame.left + room, frame.right() - room), frame.bottom() + 15.0, text, font)
  "<line x1='{px(x)}' y1='{px(frame.top)}' x2='{px(x)}' y2='{px(frame.bottom() + 3.0)}' stroke='{ink}' stroke-width='1.5' stroke-dasharray='5 4'/>\n{caption}"
}

fn line(frame: Frame, steps: [Step]) -> Html {
  even = certain / 2
  back_to_even = "V{px(frame.y(even))}H{px(frame.left)}Z"
  above = path(frame, steps, chance => max(chance, even)) + back_to_even
  below = path(frame, steps, chance => min(chance, even)) + back_to_even

  last = steps[steps.size - 1].after
  (result_name, color) = if last > even {
    ("Win", ahead)
  } else if last < even {
    ("Loss", behind)
  } else {
    ("Tie", ink)
  }

  result_label = label(frame.right() + 16.0, frame.y(last) + 6.0, result_name, Font {
    size: 18.0,
    color,
    is_bold: true,
  })

  """
    <path d='{above}' fill='{ahead}' fill-opacity='0.18'/>
    <path d='{below}' fill='{behind}' fill-opacity='0.18'/>
    <path id='line' d='{path(frame, steps, chance => chance)}' fill='none' stroke='{ink}' stroke-width='2' stroke-linejoin='round'/>
    <circle cx='{px(frame.right())}' cy='{px(frame.y(last))}' r='6' fill='{color}'/>
    {result_label}
    """
}

// `season` is what the chances were learned from.
pub fn draw(game: Game, side: Side, steps: [Step], season: [Game]) -> Text {
  require not steps.is_empty()

  headings = headings_for(game, side, season)
  cards = cards_for(steps, side)
  Page { frame, width, height } = lay_out(game.teams, steps.size, cards, headings.winning)
  parts = [
    box(0.0, 0.0, width, height, paper),
    draw_header(headings, width),
    innings(frame, steps),
    totals(frame, game, side),
    grid(frame),
    last_inning_mark(frame, steps),
    line(frame, steps),
    draw_cards(frame, cards, steps, side, width),
    draw_footer(headings, width, height),
  ]

  svg: Html = """
    <svg xmlns='http://www.w3.org/2000/svg' width='{px(width)}' height='{px(height)}' viewBox='0 0 {px(width)} {px(height)}' font-family='Helvetica, Arial, sans-serif'>
    <title>How the game swung. {headings.title}. {headings.subject}.</title>
    {Html.join(parts)}</svg>

    """
  svg.xml()
}
