import ./league { Rules, Situation }
import ./sandlot

const loaded = Diamond { outs: 1, bases: 7 }
const grand_slam = Move { outs: 0, bases: 0, runs: 4 }
const forced_run = Move { outs: 0, bases: 7, runs: 1 }

// Returns the chance of `move` with one out and the bases loaded, after these sightings.
fn chance_after(seen: List<(Diamond, Kind, Move, Int)>, move: Move) -> F64 {
  sightings =
    Map.of(seen, ((diamond, kind, made, count)) => (Sighting { diamond, kind, move: made }, count))
  learn_diamond(loaded, sightings).get(move) else 0.0
}

test "one fluke barely moves a situation, and a thousand sightings decide it" {
  unseen = chance_after([], grand_slam)
  expect unseen < chance_after([(loaded, :home_run, grand_slam, 1)], grand_slam) < unseen + 0.025
  expect chance_after([(loaded, :home_run, grand_slam, 1000)], grand_slam) > 0.95
}

// Returns how much of the chance moves from some plays to others.
fn shift(before: Weights, after: Weights) -> F64 {
  after.map((move, chance) => max(chance - (before.get(move) else 0.0), 0.0)).sum()
}

fn possible_sightings(diamond: Diamond) -> List<Sighting> {
  var found = List<Sighting>()
  for kind in Kind.all {
    for number in 0..160 {
      move = Move { outs: number / 40, bases: number % 8, runs: number / 8 % 5 }
      if diamond.impossibility(kind, move) is none { found.push(Sighting { diamond, kind, move }) }
    }
  }

  found
}

// `history` and `fluke` pick from all the plays that a record may have, however odd.
test "no one play, anywhere, moves more than 2.5% of any situation's chances" (
  history: List<(Diamond, u16)>,
  fluke: (Diamond, u16),
) {
  var before = Map<Sighting, Int>(), after = Map<Sighting, Int>()
  for index, (diamond, pick) in [fluke] + history {
    choices = possible_sightings(diamond)
    seen = choices[Int(pick) % choices.size]
    after.increment(seen)
    if index > 0 { before.increment(seen) }
  }

  for diamond in plays.all_diamonds() {
    expect shift(learn_diamond(diamond, before), learn_diamond(diamond, after)) < 0.025
  }
}

test "every play of every game counts toward its own situation" {
  season = sandlot.played(3, 200)
  habits = learn(season)
  played = season.flat_map(game => game.plays)
  for diamond in plays.all_diamonds() {
    made = played.filter(play => play.before.diamond == diamond).map(play => play.move)

    // Its own plays count in full, beside 40 borrowed ones.
    for move in Set.of(made) {
      count = F64(made.count(other => other == move))
      expect count < (habits.next_moves(diamond).get(move) else 0.0) * F64(made.size + 40) + 1e-9
    }
  }
}

test "an unseen situation borrows from the same runners before it borrows from others" {
  one_on = Diamond { outs: 0, bases: 1 }
  walks = (one_on, Kind.walk, Move { outs: 0, bases: 3, runs: 0 }, 1000)
  slams = (Diamond { outs: 2, bases: 7 }, Kind.home_run, grand_slam, 1000)
  expect chance_after([walks], forced_run) > 0.95
  expect chance_after([walks, slams], grand_slam) > 0.95
}

test "a borrowed third out scores no run, and doesn't clear the bases with fewer outs" {
  double_play =
    (Diamond { outs: 0, bases: 7 }, Kind.groundout, Move { outs: 2, bases: 4, runs: 1 }, 1000)
  expect chance_after([double_play], Move { outs: 2, bases: 0, runs: 0 }) > 0.95

  last_out =
    (Diamond { outs: 2, bases: 7 }, Kind.strikeout, Move { outs: 1, bases: 0, runs: 0 }, 1000)
  expect chance_after([last_out], Move { outs: 1, bases: 7, runs: 0 }) > 0.95
}

test "every situation gets possible moves whose chances add up to 1" (seed: u64, games: u8) {
  habits = learn(sandlot.played(seed, games % 4))
  for diamond in plays.all_diamonds() {
    moves = habits.next_moves(diamond)
    expect (moves.values().sum() - 1.0).abs() < 1e-12
    for move, chance in moves {
      expect chance > 0.0
      expect Kind.all.any(kind => diamond.impossibility(kind, move) is none)
    }
  }
}

test "a time limit is learned from the games that were called" {
  habits = learn(sandlot.played(1, 400, style: sandlot.Style { time_limit: 0.4 }))
  expect habits.call_chance(3) == 0.0
  expect 0.33 < habits.call_chance(4) < 0.47

  // The only game is called after the 4th.
  expect learn(sandlot.played(1, 1, style: sandlot.Style { time_limit: 1.0 })).call_chance(4)
    == 1.0 / 6.0
}

// Plays on with a home run for every batter of the team that's behind, and an out for the other's.
fn is_still_open(rules: Rules, now: Situation) -> Bool {
  lead = now.score.home - now.score.away
  if lead == 0 { return true }
  (kind, move) = if (now.half.batting == :home) == (lead < 0) {
    (Kind.home_run, Move { outs: 0, bases: 0, runs: 1 })
  } else {
    (Kind.strikeout, Move { outs: 1, bases: 0, runs: 0 })
  }

  match rules.after(now, kind, move) {
    (_, :same_half(later) | :next_half(later)) => is_still_open(rules, later)
    (score, :over(_)) => score.home == score.away
  }
}

// Returns the game as it would be if it were called after its first `count` plays.
fn called_after(game: Game, count: Int, rules: Rules) -> Game {
  var book = games.Scorebook(rules)
  for play in game.plays[..count] {
    book.add(games.Entry {
      half: play.before.half,
      kind: play.kind,
      outs: play.before.diamond.outs + play.move.outs,
      bases: play.move.bases,
      runs: play.move.runs,
    })
  }

  book.call()
  book.finish(game.id, game.teams)
}

test "a call is learned from just when the game could still have been won or tied by either team" (
  seed: u64,
  small: sandlot.SmallRules,
) {
  rules = small.rules()
  game = sandlot.played(seed, 1, rules)[0]
  for count in 1..game.plays.size {
    is_learned = not learn_calls([called_after(game, count, rules)]).is_empty()
    expect (count, is_learned) == (count, is_still_open(rules, game.plays[count].before))
  }
}

test "it changes no chance of a call whether a league plays out its hopeless games" (
  seed: u64,
  small: sandlot.SmallRules,
) {
  rules = Rules { ..small.rules(), innings: 7 }  // Time runs out only after the 4th.
  season = sandlot.played(seed, 12, rules, sandlot.Style { time_limit: 0.3 })
  stopped = season.map(game => {
    match game.plays.find_where(play => not is_still_open(rules, play.before)) {
      some(count) => called_after(game, count, rules)
      none => game
    }
  })

  expect learn_calls(stopped) == learn_calls(season)
}
