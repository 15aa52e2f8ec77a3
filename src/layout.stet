// Works out where things go. From the top, a page has its headings, the cards, their leaders, the
// plot, the line score and a footnote.
part of chart

const margin = 36.0
const usual_plot_left = 150.0  // A long team name makes the chart wider.
const label_gap = 12.0
const name_size = 14.0
const plot_right_gap = 100.0
const plot_height = 360.0
const usual_plot_width = 950.0
const narrowest_step = 7.0  // A very long game makes the chart wider.
const header_height = 104.0
const winning_height = 24.0  // The header grows by this, unless the game is a tie.
const winning_size = 16.0

// These are measured down from the bottom of the plot. The first three are baselines.
const heading_row_drop = 33.0
const away_row_drop = 58.0
const home_row_drop = 81.0
const line_score_height = home_row_drop + 11.0  // An inning's band ends just below its last figure.
const footer_height = 136.0

// The plot's place on the page. Each step has a slot of the same width, and jumps in its middle.
// The cards are above it, from `cards_top` down.
data Frame { cards_top: F64, left: F64, top: F64, slot: F64, steps: Size }

fn Frame.x(self, slots: F64) -> F64 { @left + @slot * slots }

fn Frame.y(self, chance: Chance) -> F64 {
  @top + plot_height * F64(certain - chance) / F64(certain)
}

fn Frame.jump_x(self, index: Int) -> F64 { @x(F64(index) + 0.5) }

fn Frame.right(self) -> F64 { @x(F64(@steps)) }

fn Frame.bottom(self) -> F64 { @top + plot_height }

fn Frame.heading_row(self) -> F64 { @bottom() + heading_row_drop }

fn Frame.score_row(self, side: Side) -> F64 {
  @bottom() + if side == :away { away_row_drop } else { home_row_drop }
}

// Says whether a name stays within the margin, beside the usual plot. Its bold letters may then
// reach into the margin, but not off the page.
fn fits_usual_room(name: Str) -> Bool {
  lettering.width(name, name_size) <= usual_plot_left - margin
    and lettering.likely_fits_in_bold(name, name_size, usual_plot_left - label_gap)
}

// Returns where the plot has to start, for this name to be whole beside it.
fn room_for(name: Str) -> F64 {
  if fits_usual_room(name) { return usual_plot_left }
  (margin + lettering.width(name, name_size, :bold) + label_gap).ceil()
}

data Page { frame: Frame, width: F64, height: F64 }

// `winning` is the winning play's line, unless the game is a tie.
fn lay_out(teams: Teams, step_count: Size, cards: [Card], winning: Text?) -> Page {
  cards_top = header_height + if winning is none { 0.0 } else { winning_height }
  frame = Frame {
    cards_top,
    left: max(room_for(teams.away), room_for(teams.home)),
    top: cards_top + card_height(cards) + leaders_height,
    slot: max(usual_plot_width / F64(step_count), narrowest_step),
    steps: step_count,
  }

  // A long name widens the page, since the winning play has to be whole and easy to read.
  winning_width = lettering.width(winning else "", winning_size, :bold)
  width = max(frame.right() + plot_right_gap, (winning_width + 2.0 * margin).ceil())
  Page { frame, width, height: frame.bottom() + footer_height }
}
