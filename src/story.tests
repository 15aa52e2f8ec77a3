import ./odds { odds_for }
import ./sandlot
import ./scorer

test "both teams' lines run unbroken from even to the result" (
  seed: u64,
  small: sandlot.SmallRules,
) {
  rules = small.rules()
  style = each(sandlot.often_called, sandlot.hurried)
  season = sandlot.season(seed, 3, rules, style)
  league_odds = odds_for(season.games, rules)
  for number, (away_runs, home_runs) in season.finals {
    away = line(season.games[number], league_odds, :away)
    home = line(season.games[number], league_odds, :home)
    var reached = 500_000
    for index, step in home {
      expect step.before == reached
      expect step.after + away[index].after == 1_000_000
      expect step.ends_game() == (index == home.size - 1)
      if step.cause is :continued { expect step.half.inning > home[index - 1].half.inning }
      if index > 0 { expect step.half.inning >= home[index - 1].half.inning }
      reached = step.after
    }

    expect reached
      == if home_runs > away_runs { 1_000_000 } else if home_runs < away_runs { 0 } else { 500_000 }
  }
}

test "a game that's still going is never shown as decided" {
  expect [0, 5000, 5001, 125_000, 875_000, 995_000, certain]
      .map(chance => percent(chance))
      .join(" ")
    == "<1% <1% 1% 12% 88% >99% >99%"
  expect percent(0, is_final: true) == "0%"
  expect percent(certain, is_final: true) == "100%"
}

test "having time for another inning helps the team that's behind" {
  season = sandlot.season(1, 20, style: sandlot.Style { calls: 0.5 }).games
  league_odds = odds_for(season)
  steps =
    season.flat_map(game => line(game, league_odds, :home)).filter(step => step.cause is :continued)
  expect steps.size > 0
  for step in steps { expect step.swing().sign() == -step.score.lead().sign() }
}

test "an announcement is one step, with no `continued` step before it or anywhere after" (
  seed: u64,
  small: sandlot.SmallRules,
) {
  rules = small.rules()
  season = sandlot.season(seed, 4, rules, sandlot.hurried)
  rows = season.csv.lines()
  league_odds = odds_for(season.games, rules)
  for game in season.games {
    steps = line(game, league_odds, :home)
    written = rows.filter(row => row.starts_with("{game.id},"))
    expect steps
        .filter(step => step.cause is not :continued)
        .map(step => step.cause is :announced(_))
      == written.map(row => row.contains("last_inning"))

    index = steps.find_where(step => step.cause is :announced(_)) else continue
    expect steps[index - 1].cause is :play(_)
    expect not steps[index..].any(step => step.cause is :continued)
    if steps.get(index + 1) is some(following) { expect following.half == steps[index].half }
  }
}

test "up to its announcement, a game has the line that it would have had with none" (
  seed: u64,
  small: sandlot.SmallRules,
) {
  rules = small.rules()
  season = sandlot.season(seed, 4, rules, sandlot.hurried)
  rows = season.csv.lines()
  league_odds = odds_for(season.games, rules)
  for game in season.games {
    written = rows.filter(row => row.starts_with("{game.id},"))
    index = written.find_where(row => row.contains("last_inning")) else continue
    text = "{rows[0]}\n{written[..=index].join("\n").replace("last_inning", "called")}\n"
    stopped = scorer.read(text, rules)[0]

    [with_row, without] = [game, stopped].map(version => {
      line(version, league_odds, :home)
        .map(step => (step.half, step.score, step.before, step.after))
    }) else panic("there are two")

    expect with_row.starts_with(without[..without.size - 1])
  }
}
