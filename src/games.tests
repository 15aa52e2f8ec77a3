const one_inning = Rules { innings: 1, run_cap: 2 }
const teams = Teams { away: "Otters", home: "Herons" }
const top = HalfInning { inning: 1, batting: :away }
const bottom = HalfInning { inning: 1, batting: :home }

fn Scorebook.strike_out_side(edit self, half: HalfInning) {
  for outs in 1..=3 {
    @add(Entry { half, kind: :strikeout, outs, bases: 0, runs: 0 })
  }
}

fn homer(half: HalfInning, runs: PlayRuns = 1) -> Entry {
  Entry { half, kind: :home_run, outs: 0, bases: 0, runs }
}

test "the final score leaves out runs past the cap" {
  var book = Scorebook(one_inning)
  book.add(homer(top))
  book.add(Entry { half: top, kind: :walk, outs: 0, bases: 1, runs: 0 })
  book.add(homer(top, runs: 2))
  book.strike_out_side(bottom)
  game = book.finish("g", teams)
  expect game.plays.map(play => play.runs) == [1, 0, 1, 0, 0, 0]
  expect game.final_score() == "Otters 2, Herons 0"
  expect game.how_it_ended() == "1 inning"
}

test "nothing can follow the end of a game" {
  var book = Scorebook(one_inning)
  book.strike_out_side(top)
  book.add(homer(bottom))
  expect book.add(homer(bottom)) fails :already_over(Score { away: 0, home: 1 })
  expect book.call() fails :already_over(_)
  game = book.finish("g", teams)
  expect game.final_score() == "Herons 1, Otters 0"
  expect game.how_it_ended() == "walk-off in the 1st"
}

test "a game that ends by the mercy rule says so" {
  var book = Scorebook(Rules { innings: 6, mercy: [league.Mercy { lead: 1, after_inning: 1 }] })
  book.strike_out_side(top)
  book.add(homer(bottom))
  expect book.finish("g", teams).how_it_ended() == "mercy rule in the 1st"
}

test "a game that stops short has to be called" {
  var book = Scorebook(one_inning)
  expect book.call() fails :not_started
  book.add(homer(top))
  expect book.finish("g", teams) fails :not_over
  book.call()
  expect book.finish("g", teams).how_it_ended() == "called in the 1st"
}

test "no play follows an announcement that ends the game, or the inning that was announced" {
  var book = Scorebook(Rules { innings: 6 })
  book.strike_out_side(top)
  if each(true, false) {
    book.add(homer(bottom))
    book.announce()
  } else {
    book.announce()
    expect book.finish("g", teams) fails :not_over
    book.strike_out_side(bottom)
  }

  expect book.add(homer(each(bottom, bottom.next()))) fails :already_over(_)
  expect book.call() fails :already_over(_)
  expect book.finish("g", teams).how_it_ended() == "time limit in the 1st"
}

test "an entry has to follow from the one before" {
  var book = Scorebook(one_inning)
  expect book.add(homer(bottom)) fails :wrong_half(HalfInning { inning: 1, batting: :away })
  expect book.add(homer(top, runs: 2)) fails :impossible(:extra_player)
  book.add(Entry { half: top, kind: :flyout, outs: 1, bases: 0, runs: 0 })
  expect book.add(homer(top)) fails :outs_went_down
}
