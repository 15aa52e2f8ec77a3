import ./league { Rules, Situation }
import ./plays { grand_slam }
import ./sandlot

const loaded = Diamond { outs: 1, bases: 7 }
const forced_run = Move { outs: 0, bases: 7, runs: 1 }

// Returns the chance of `move` with one out and the bases loaded, after these sightings.
fn chance_after(seen: List<(Diamond, Kind, Move, Int)>, move: Move) -> F64 {
  sightings =
    Map.of(seen, ((diamond, kind, made, count)) => (Sighting { diamond, kind, move: made }, count))
  learn_diamond(loaded, sightings).get(move) else 0.0
}

test "one fluke barely moves a situation, and a thousand sightings decide it" {
  unseen = chance_after([], grand_slam)
  expect unseen < chance_after([(loaded, :home_run, grand_slam, 1)], grand_slam) < unseen + 0.025
  expect chance_after([(loaded, :home_run, grand_slam, 1000)], grand_slam) > 0.95
}

// Returns how much of the chance moves from some plays to others.
fn shift(before: Weights, after: Weights) -> F64 {
  after.map((move, chance) => max(chance - (before.get(move) else 0.0), 0.0)).sum()
}

fn possible_sightings(diamond: Diamond) -> List<Sighting> {
  var found = List<Sighting>()
  for kind in Kind.all {
    for move in plays.all_moves() {
      if diamond.impossibility(kind, move) is none { found.push(Sighting { diamond, kind, move }) }
    }
  }

  found
}

// `history` and `fluke` pick from all the plays that a record may have, however odd.
test "no one play, anywhere, moves more than 2.5% of any situation's chances" (
  history: List<(Diamond, u16)>,
  fluke: (Diamond, u16),
) {
  var before = Map<Sighting, Int>(), after = Map<Sighting, Int>()
  for index, (diamond, pick) in [fluke] + history {
    choices = possible_sightings(diamond)
    seen = choices[Int(pick) % choices.size]
    after.increment(seen)
    if index > 0 { before.increment(seen) }
  }

  for diamond in plays.all_diamonds() {
    expect shift(learn_diamond(diamond, before), learn_diamond(diamond, after)) < 0.025
  }
}

test "every play of every game counts toward its own situation" {
  season = sandlot.season(3, 200, style: each(sandlot.Style {}, sandlot.hurried)).games
  habits = learn(season)
  played = season.flat_map(game => game.plays)
  for diamond in plays.all_diamonds() {
    made = played.filter(play => play.before.diamond == diamond).map(play => play.move)

    // Its own plays count in full, beside 40 borrowed ones.
    for move in Set.of(made) {
      count = F64(made.count(other => other == move))
      expect count < (habits.next_moves(diamond).get(move) else 0.0) * F64(made.size + 40) + 1e-9
    }
  }
}

test "an unseen situation borrows from the same runners before it borrows from others" {
  one_on = Diamond { outs: 0, bases: 1 }
  walks = (one_on, Kind.walk, Move { outs: 0, bases: 3, runs: 0 }, 1000)
  slams = (Diamond { outs: 2, bases: 7 }, Kind.home_run, grand_slam, 1000)
  expect chance_after([walks], forced_run) > 0.95
  expect chance_after([walks, slams], grand_slam) > 0.95
}

test "a borrowed third out scores no run, and doesn't clear the bases with fewer outs" {
  double_play =
    (Diamond { outs: 0, bases: 7 }, Kind.groundout, Move { outs: 2, bases: 4, runs: 1 }, 1000)
  expect chance_after([double_play], Move { outs: 2, bases: 0, runs: 0 }) > 0.95

  last_out =
    (Diamond { outs: 2, bases: 7 }, Kind.strikeout, Move { outs: 1, bases: 0, runs: 0 }, 1000)
  expect chance_after([last_out], Move { outs: 1, bases: 7, runs: 0 }) > 0.95
}

test "every situation gets possible moves whose chances add up to 1" (seed: u64, games: u8) {
  habits = learn(sandlot.season(seed, games % 4).games)
  for diamond in plays.all_diamonds() {
    moves = habits.next_moves(diamond)
    expect (moves.values().sum() - 1.0).abs() < 1e-12
    for move, chance in moves {
      expect chance > 0.0
      expect Kind.all.any(kind => diamond.impossibility(kind, move) is none)
    }
  }
}

test "the chance of a call is learned from the games that were called" {
  habits = learn(sandlot.season(1, 400, style: sandlot.Style { calls: 0.4 }).games)
  expect habits.call_chance(3) == 0.0
  expect 0.33 < habits.call_chance(4) < 0.47

  // The only game is called after the 4th.
  expect learn(sandlot.season(1, 1, style: sandlot.Style { calls: 1.0 }).games).call_chance(4)
    == 1.0 / 6.0
}

// Plays on with a home run for every batter of the team that's behind, and an out for the other's.
fn is_still_in_doubt(rules: Rules, now: Situation) -> Bool {
  lead = now.score.home - now.score.away
  if lead == 0 { return true }
  (kind, move) = if (now.half.batting == :home) == (lead < 0) {
    (Kind.home_run, Move { outs: 0, bases: 0, runs: 1 })
  } else {
    (Kind.strikeout, Move { outs: 1, bases: 0, runs: 0 })
  }

  match rules.after(now, kind, move) {
    (_, :same_half(later) | :next_half(later)) => is_still_in_doubt(rules, later)
    (score, :over(_)) => score.home == score.away
  }
}

// Returns the game as it would be if it were called after its first `count` plays, with no
// announcement.
fn called_after(game: Game, count: Int, rules: Rules) -> Game {
  var book = games.Scorebook(rules)
  for play in game.plays[..count] {
    book.add(games.Entry {
      half: play.before.half,
      kind: play.kind,
      outs: play.before.diamond.outs + play.move.outs,
      bases: play.move.bases,
      runs: play.move.runs,
    })
  }

  book.call()
  book.finish(game.id, game.teams)
}

test "a call is learned from just when the game could still have been won or tied by either team" (
  seed: u64,
  small: sandlot.SmallRules,
) {
  rules = small.rules()
  game = sandlot.season(seed, 1, rules).games[0]
  for count in 1..game.plays.size {
    is_learned = not learn_umpiring([called_after(game, count, rules)]).calls.is_empty()
    expect (count, is_learned) == (count, is_still_in_doubt(rules, game.plays[count].before))
  }
}

test "it changes no chance of a call whether a league plays out its hopeless games" (
  seed: u64,
  small: sandlot.SmallRules,
) {
  rules = Rules { ..small.rules(), innings: 7 }  // Time runs out only after the 4th.
  season = sandlot.season(seed, 12, rules, sandlot.often_called).games
  stopped = season.map(game => {
    match game.plays.find_where(play => not is_still_in_doubt(rules, play.before)) {
      some(count) => called_after(game, count, rules)
      none => game
    }
  })

  expect learn_umpiring(stopped) == learn_umpiring(season)
}

test "announcements are learned from the games that went on to each inning" {
  habits = learn(sandlot.season(1, 400, style: sandlot.Style { announces_early: 0.3 }).games)
  expect habits.announcement_chance(1) == 0.0
  for inning in 2..=4 {
    expect 0.23 < habits.announcement_chance(inning) < 0.37 and habits.call_chance(inning) == 0.0
  }

  // In the only game, the 2nd is announced.
  expect learn(sandlot.season(1, 1, style: sandlot.Style { announces_early: 1.0 }).games)
      .announcement_chance(2)
    == 1.0 / 6.0
}

// The model counts games, one inning at a time, where the program makes one pass over the plays.
test "calls and announcements are learned just as the league's games had them" (
  seed: u64,
  small: sandlot.SmallRules,
) {
  rules = Rules { ..small.rules(), innings: each(small.innings, 7) }
  season = sandlot.season(seed, 12, rules, sandlot.hurried).games
  habits = learn(season)

  // Each game's plays as far as any announcement, and whether there was one.
  until_announced = season.map(
    game => match game.plays.find_where(play => play.announcement is not none) {
      some(index) => (copy game.plays[..index + 1], true)
      none => (game.plays, false)
    }
  )

  for inning in 1..=9 {
    var called = 0, went_on = 0, announced = 0
    for (played, is_announced) in until_announced {
      index = played.find_last_where(play => play.before.half.inning == inning) else continue
      :same_half(now) | :next_half(now) = played[index].next else continue
      if not is_still_in_doubt(rules, now) { continue }
      if index < played.size - 1 {
        went_on += 1
      } else if is_announced and now.half.inning > inning {
        went_on += 1
        announced += 1
      } else {
        called += 1
      }
    }

    expect habits.call_chance(inning) == F64(called) / F64(called + went_on + 5)
    expect habits.announcement_chance(inning + 1) == F64(announced) / F64(went_on + 5)
  }
}

test "a game that's announced during an inning is learned as if it were called at that row" (
  seed: u64,
  small: sandlot.SmallRules,
) {
  rules = small.rules()
  season = sandlot.season(seed, 6, rules, sandlot.Style { announces_late: 0.05 }).games
  stopped = season.map(game => match game.plays.find_where(play => play.announcement is not none) {
    some(index) => called_after(game, index + 1, rules)
    none => game
  })

  expect learn_umpiring(stopped) == learn_umpiring(season)
}
