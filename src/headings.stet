// Words and draws the lines at the top and the bottom of the page.
part of chart

const title_baseline = 54.0
const subtitle_baseline = 82.0

// A banner is measured in regular letters, but the title is bold, and so up to 8% wider. Filling
// only this much of the room between the margins allows for that.
const banner_fill = 0.92

// `subject` says what the chart shows, and starts the subtitle. A tie has no `winning` play.
data Headings { title: Text, subject: Text, subtitle: Text, winning: Text?, footnote: Text }

fn headings_for(game: Game, side: Side, season: [Game]) -> Headings {
  subject = "{game.teams.of(side)}: chance of winning after every play"
  play_count = season.sum(each_game => each_game.plays.size).with_noun("play", "plays")
  game_count = season.size.with_noun("game", "games")
  Headings {
    title: game.final_score(),
    subject,
    subtitle: "{subject}  ·  Game {game.id}, {game.how_it_ended()}",
    winning: winner.line(game),
    footnote: "Worked out from this league's rules and {play_count} in {game_count}. A tie counts as half a win.",
  }
}

// Draws a line of text across the page, in smaller letters if it has to.
fn banner(y: F64, text: Str, font: Font, page_width: F64) -> Html {
  size = lettering.size_to_fit(text, font.size, (page_width - 2.0 * margin) * banner_fill)
  label(margin, y, text, Font { ..font, size })
}

fn draw_header(headings: Headings, page_width: F64) -> Html {
  title_font = Font { size: 32.0, is_bold: true }
  subtitle_font = Font { size: 16.0, color: muted }
  var drawing = banner(title_baseline, headings.title, title_font, page_width)
  drawing.add(banner(subtitle_baseline, headings.subtitle, subtitle_font, page_width))

  // This line never shrinks, since the page has been made wide enough for it.
  if headings.winning is some(text) {
    font = Font { size: winning_size, is_bold: true }
    drawing.add(label(margin, subtitle_baseline + winning_height, text, font))
  }

  drawing
}

fn draw_footer(headings: Headings, page_width: F64, page_height: F64) -> Html {
  banner(page_height - 16.0, headings.footnote, Font { size: 12.0, color: muted }, page_width)
}
