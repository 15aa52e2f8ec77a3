import ./league { Rules }
import ./sandlot
import ./scorer

// Returns a game that's called after these rows, each of which starts at its `inning` cell.
fn called_after(rows: [Str], rules: Rules = Rules { innings: 6 }) -> Game {
  var text = "{scorer.full_header}\n"
  for row in rows { text.add("g,Otters,Herons,{row},Bea,Ray,Pia,Fin\n") }
  text.add("g,Otters,Herons,,,called,,,,,,,\n")
  scorer.read(text, rules)[0]
}

test "the winning play takes the lead, and a later one that adds to it doesn't count" {
  expect find_play(called_after(["1,top,walk,0,1,0"])) is none
  expect find_play(called_after(["1,top,home_run,0,,1", "1,top,home_run,0,,1"])) == 0
}

test "a lead that's lost or tied has to be taken again, but not for runs past the cap" {
  rules = Rules { innings: 6, run_cap: 1 }
  tied = ["1,top,home_run,0,,1", "1,bottom,walk,0,1,0", "1,bottom,home_run,0,,2"]
  expect find_play(called_after(tied, rules)) is none
  expect find_play(called_after(tied + ["2,top,home_run,0,,1"], rules)) == 3
}

test "the winning play scored the run that passed the losers, in a separate umpire's line score" (
  seed: u64,
  small: sandlot.SmallRules,
) {
  season = sandlot.season(seed, 1, small.rules(), sandlot.hurried)
  game = season.games[0]
  kept = season.line_scores[0]

  // This follows the game a run at a time, and notes each one that breaks a tie.
  var totals = [0, 0], go_ahead: (HalfInning, Int)? = none
  for inning in 1..=kept[0].size {
    for team, batting in league.Side.all {
      for _ in 0..(kept[team].get(inning - 1) else 0) {
        if totals[0] == totals[1] {
          go_ahead = (HalfInning { inning, batting }, totals[team] + 1)
        }

        totals[team] += 1
      }
    }
  }

  expect (find_play(game) is none) == (totals[0] == totals[1])
  if find_play(game) is some(index) {
    (half, run) = go_ahead else panic("someone won")
    play = game.plays[index]
    expect play.before.half == half
    expect play.before.score.of(half.batting) < run <= play.score.of(half.batting)
  }
}

// Returns the line for a game that's won by this play, with the bases loaded and nobody out.
fn line_for(cells: Str) -> Text? {
  rows = ["walk,0,1,0", "walk,0,12,0", "walk,0,123,0", cells].map(row => "1,top,{row}")
  line(called_after(rows.map(row => row[..])))
}

test "a player who did well is named, even if someone was out on a hit" {
  (cells, words) = each(
    ("single,0,123,1", "single by Bea"),
    ("single,1,12,1", "single by Bea"),
    ("double,0,23,2", "double by Bea"),
    ("triple,0,3,3", "triple by Bea"),
    ("home_run,0,,4", "home run by Bea"),
    ("walk,0,123,1", "walk by Bea"),
    ("sacrifice,1,12,1", "sacrifice by Bea"),
    ("steal,0,12,1", "steal by Ray"),
  )

  expect line_for(cells) == "Winning play: {words} in the top of the 1st"
}

test "any other winning play names nobody" {
  (cells, words) = each(
    ("intentional_walk,0,123,1", "intentional walk"),
    ("hit_by_pitch,0,123,1", "hit by pitch"),
    ("interference,0,123,1", "interference"),
    ("error,0,123,1", "error"),
    ("fielders_choice,1,13,1", "fielders choice"),
    ("strikeout,1,23,1", "strikeout"),
    ("groundout,1,23,1", "groundout"),
    ("flyout,1,12,1", "flyout"),
    ("batter_out,1,12,1", "batter out"),
    ("steal,1,2,1", "steal"),
    ("wild_pitch,0,23,1", "wild pitch"),
    ("passed_ball,0,23,1", "passed ball"),
    ("balk,0,23,1", "balk"),
    ("advance_on_error,0,23,1", "advance on error"),
    ("advance,0,23,1", "advance"),
    ("caught_stealing,1,2,1", "caught stealing"),
    ("pickoff,1,2,1", "pickoff"),
    ("runner_out,1,2,1", "runner out"),
  )

  expect line_for(cells) == "Winning play: {words} in the top of the 1st"
}
