import ./plays { grand_slam }
import ./sandlot { youth_rules }

const last_out = Move { outs: 1, bases: 0, runs: 0 }

// The bases are loaded, with two out.
fn loaded(
  inning: Positive,
  batting: Side,
  away: Size,
  home: Size,
  half_runs: Size = 0,
) -> Situation {
  diamond = Diamond { outs: 2, bases: 7 }
  Situation {
    half: HalfInning { inning, batting },
    diamond,
    half_runs,
    score: Score { away, home },
  }
}

fn ending(now: Situation, move: Move, rules: Rules = youth_rules) -> Ending? {
  kind: Kind = if move == grand_slam { :home_run } else { :strikeout }
  if rules.after(now, kind, move).1 is :over(how) { how } else { none }
}

test "the cap ends a half-inning, and runs past it don't count" {
  (score, next) = youth_rules.after(loaded(2, :away, 3, 0, half_runs: 3), :home_run, grand_slam)
  expect score == Score { away: 5, home: 0 }
  expect next == :next_half(youth_rules.opening(HalfInning { inning: 2, batting: :home }, score))
}

test "an uncapped inning has no cap" {
  (score, next) = youth_rules.after(loaded(6, :away, 3, 0, half_runs: 3), :home_run, grand_slam)
  expect score.away == 7
  expect next is :same_half(now) and now.half_runs == 7
}

test "the home team stops batting, or doesn't bat, once it has won" {
  expect ending(loaded(6, :away, 3, 4), last_out) == :played_out
  expect ending(loaded(6, :away, 4, 4), last_out) is none
  expect ending(loaded(6, :home, 7, 4), grand_slam) == :walk_off
  expect ending(loaded(6, :home, 8, 4), grand_slam) is none
  expect ending(loaded(5, :home, 7, 4), grand_slam) is none
}

test "the mercy rule waits until the trailing team has had its turn" {
  expect ending(loaded(4, :away, 10, 0), last_out) is none
  expect ending(loaded(4, :home, 10, 0), last_out) == :mercy
  expect ending(loaded(4, :home, 9, 0), last_out) is none
  expect ending(loaded(4, :away, 0, 10), last_out) == :mercy
  expect ending(loaded(4, :home, 0, 6), grand_slam) == :mercy
  expect ending(loaded(3, :home, 0, 10), grand_slam) is none
  expect ending(loaded(3, :home, 0, 11), grand_slam) == :mercy
}

test "a tied game goes on for as many innings as the league allows" {
  expect youth_rules.after(loaded(6, :home, 4, 4), :strikeout, last_out).1 is :next_half(now)
    and now.diamond.bases == 2
  expect ending(loaded(7, :home, 4, 4), last_out) == :played_out
  expect ending(loaded(6, :home, 4, 4), last_out, Rules { ..youth_rules, extra_innings: 0 })
    == :played_out
  expect ending(loaded(30, :home, 4, 4), last_out, Rules { innings: 6 }) is none
}

fn once(announced: Announced, now: Situation) -> Situation { Situation { ..now, announced } }

test "an announced inning ends the game as a last inning does, but a tie stands" {
  announced: Announced = each(:before_inning, :during_inning)
  inning = each(2, 4, 6, 7)
  rules = Rules { ..youth_rules, extra_innings: each(none, some(1)) }
  expect ending(once(announced, loaded(inning, :away, 3, each(4, 20))), last_out, rules)
    == :time_limit
  expect ending(once(announced, loaded(inning, :away, 4, 4)), last_out, rules) is none
  expect ending(once(announced, loaded(inning, :home, 7, 4)), grand_slam, rules) == :walk_off
  expect ending(once(announced, loaded(inning, :home, 8, 4)), grand_slam, rules) is none
  expect ending(once(announced, loaded(inning, :home, each(4, 5, 20), 4)), last_out, rules)
    == :time_limit
}

test "only an inning that's announced before it starts loses its cap, and only if the league says so" {
  (uncapped_if_announced, announced, runs) = each(
    (true, Announced.before_inning, 7),
    (true, Announced.during_inning, 5),
    (true, Announced.no, 5),
    (false, Announced.before_inning, 5),
  )

  rules = Rules { ..youth_rules, uncapped_if_announced }
  top = once(announced, loaded(2, :away, 3, 0, half_runs: 3))
  bottom = once(announced, loaded(2, :home, 9, 3, half_runs: 3))
  expect rules.after(top, :home_run, grand_slam).0.away == runs
  expect rules.after(bottom, :home_run, grand_slam).0.home == runs
  expect rules.after(top, :strikeout, last_out).1 is :next_half(later)
    and later.announced == announced
}

test "a rules file needs only the innings, and can't have a misspelled rule" {
  expect json.decode_strict<Rules>(`{"innings": 7}`) == Rules { innings: 7 }
  expect json.decode_strict<Rules>(`{"innings": 7, "cap": 5}`) fails json.Error { .. }
  expect json.decode_strict<Rules>(`{"innings": 7, "run_cap": 0}`) fails json.Error { .. }
  expect json.decode_strict<Rules>(`{"innings": 7, "extra_innings_bases": "4"}`) fails json.Error {
    ..,
  }
}
