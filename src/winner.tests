import ./league { HalfInning, Rules }
import ./records
import ./sandlot

// Returns a game that's called after these rows, each of which starts at its `inning` cell.
fn called_after(rows: [Str], rules: Rules = Rules { innings: 6 }) -> Game {
  cells = rows.map(row => "g,Otters,Herons,{row}\n").join("")
  text = "game,away,home,inning,half,play,outs,bases,runs\n{cells}g,Otters,Herons,,,called,,,\n"
  records.read([records.File { name: "a.csv", text }], rules)[0]
}

test "the winning play takes the lead, and a later one that adds to it doesn't count" {
  expect find_play(called_after(["1,top,walk,0,1,0"])) is none
  expect find_play(called_after(["1,top,home_run,0,,1", "1,top,home_run,0,,1"])) == 0
}

test "a lead that's lost or tied has to be taken again, but not for runs past the cap" {
  rules = Rules { innings: 6, run_cap: 1 }
  tied = ["1,top,home_run,0,,1", "1,bottom,walk,0,1,0", "1,bottom,home_run,0,,2"]
  expect find_play(called_after(tied, rules)) is none
  expect find_play(called_after(tied + ["2,top,home_run,0,,1"], rules)) == 3
}

test "the winning play scored the run that passed the losers, in a separate umpire's line score" (
  seed: u64,
  small: sandlot.SmallRules,
) {
  rules = small.rules()
  game = sandlot.played(seed, 1, rules, sandlot.hurried)[0]
  kept = sandlot.season(seed, 1, rules, sandlot.hurried).line_scores[0]

  // This follows the game a run at a time, and notes each one that breaks a tie.
  var totals = [0, 0], go_ahead: (HalfInning, Int)? = none
  for inning in 1..=kept[0].size {
    for team, batting in league.Side.all {
      for _ in 0..(kept[team].get(inning - 1) else 0) {
        if totals[0] == totals[1] {
          go_ahead = (HalfInning { inning, batting }, totals[team] + 1)
        }

        totals[team] += 1
      }
    }
  }

  expect (find_play(game) is none) == (totals[0] == totals[1])
  if find_play(game) is some(index) {
    (half, run) = go_ahead else panic("someone won")
    play = game.plays[index]
    expect play.before.half == half
    expect play.before.score.of(half.batting) < run <= play.score.of(half.batting)
  }
}
