// Draws the captions as a row of cards above the plot, each with a leader to its swing.
part of chart

const card_width = 216.0  // A full row just fits the usual page.
const card_gap = 12.0
const card_padding = 12.0
const card_font_size = 14.0
const card_line_height = 18.0
const leader_spacing = 7.0
const leaders_height = 52.0

data Card { index: Size, rank: Int, lines: List<Text> }

// Returns the cards in the order of play.
fn cards_for(steps: [Step], side: Side) -> List<Card> {
  room = card_width - 2.0 * card_padding
  captions.choose(steps, side).sorted_by(caption => caption.index).map(caption => {
    Card {
      index: caption.index,
      rank: caption.rank,
      lines: caption.sentences.flat_map(sentence => lettering.wrap(sentence, card_font_size, room)),
    }
  })
}

fn card_height(cards: [Card]) -> F64 {
  58.0 + card_line_height * F64(cards.map(card => card.lines.size).max() else 0)
}

// Returns the cards' left edges: over their swings, but pushed apart and kept on the page.
fn spread(swings: [F64], page_width: F64) -> List<F64> {
  var lefts = swings.map(x => x - card_width / 2.0)
  var least = margin
  var most = page_width - margin - card_width
  for edit left in lefts {
    left = max(left, least)
    least = left + card_width + card_gap
  }

  for index in reverse 0..lefts.size {
    lefts[index] = min(lefts[index], most)
    most = lefts[index] - card_width - card_gap
  }

  lefts
}

fn swing_color(step: Step) -> Str {
  if step.swing() > 0 { ahead } else { behind }
}

// Returns a line such as "Top of the 6th, up 7–5".
fn card_heading(step: Step, side: Side) -> Text {
  ours = step.score.of(side)
  theirs = step.score.of(side.other())
  standing = if ours > theirs { "up" } else if ours < theirs { "down" } else { "tied" }
  half = step.half.label()
  "{half[..1].upper_ascii()}{half[1..]}, {standing} {ours}–{theirs}"
}

fn card_face(card: Card, step: Step, side: Side, left: F64, top: F64, height: F64) -> Html {
  x = left + card_padding
  color = swing_color(step)
  change = "{story.percent(step.before)} → {story.percent(step.after, step.ends_game())}"
  rank: Text = if card.rank == 1 { "biggest" } else { "{league.ordinal(card.rank)} biggest" }
  var face: Html = "<rect x='{px(left)}' y='{px(top)}' width='{px(card_width)}' height='{px(height)}' rx='6' fill='white' stroke='{color}'/>\n"
  face.add(label(x, top + 25.0, change, Font { size: 16.0, color, is_bold: true }))
  face.add(label(left + card_width - card_padding, top + 24.0, rank, Font {
    size: 12.0,
    color: muted,
    anchor: :end,
  }))

  face.add(label(x, top + 43.0, card_heading(step, side), Font { size: 12.0, color: muted }))
  for row, text in card.lines {
    face.add(label(x, top + 64.0 + card_line_height * F64(row), text, Font {
      size: card_font_size,
    }))
  }

  face
}

fn draw_cards(frame: Frame, cards: [Card], steps: [Step], side: Side, page_width: F64) -> Html {
  lefts = spread(cards.map(card => frame.jump_x(card.index)), page_width)
  height = card_height(cards)
  var drawing: Html = ""
  for place, card in cards {
    step = steps[card.index]
    color = swing_color(step)
    x = frame.jump_x(card.index)
    start =
      x.clamp(lefts[place] + 2.0 * card_padding, lefts[place] + card_width - 2.0 * card_padding)

    // Of two leaders that turn the same way, the one in front turns higher, so they never cross.
    level = if x > start { cards.size - place } else { place + 1 }
    turn = frame.cards_top + height + leader_spacing * F64(level)
    leader = "M{px(start)} {px(frame.cards_top + height)}V{px(turn)}H{px(x)}V{px(frame.y(max(step.before, step.after)))}"
    jump = "M{px(x)} {px(frame.y(step.before))}V{px(frame.y(step.after))}"
    drawing.add("""
      <path d='{leader}' fill='none' stroke='{color}' stroke-opacity='0.7'/>
      <path class='swing' d='{jump}' stroke='{color}' stroke-width='5' stroke-linecap='round'/>

      """)
    drawing.add(card_face(card, step, side, lefts[place], frame.cards_top, height))
  }

  drawing
}
