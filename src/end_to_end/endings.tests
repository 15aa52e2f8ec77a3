// Tests which runs count, and how games end, through the whole program.
import server/scenarios { run_command }
import /src/main { with_tool, write_league }
import /src/picture { words_on }
import /src/scorer { grand_slam, homer, row, rows, strikeouts, three_run_double, walks }

test "every command stops the score at the winning run, and shows the play as written"
    with scenarios {
  with_tool(() => {
    write_league(`{"innings": 1}`, [[strikeouts, three_run_double]])
    expect run_command("games -r league.json plays.csv").stdout == """
      Game  Teams             Final score         Ending
      1     Otters at Herons  Herons 1, Otters 0  walk-off in the 1st

      """
    expect run_command("plays -r league.json plays.csv --game 1").stdout == """
      Inning    Play       Outs  Bases  Otters  Herons  Herons win
      top 1     strikeout     1              0       0         61%
      top 1     strikeout     2              0       0         70%
      top 1     strikeout     3              0       0         74%
      bottom 1  walk          0      1       0       0         84%
      bottom 1  walk          0     12       0       0         92%
      bottom 1  walk          0    123       0       0         98%
      bottom 1  double        0      2       0       1        100%

      Herons 1, Otters 0 (walk-off in the 1st)
      Winning play: double in the bottom of the 1st

      """

    // With two out, the double is a large enough swing to get a caption.
    late = strikeouts[..2] + rows(["walk,2,1,0", "walk,2,12,0", "walk,2,123,0", "double,2,2,3"])
    write_league(`{"innings": 1}`, [[strikeouts, late]])
    words = words_on(run_command("chart -r league.json plays.csv --game 1").stdout)
    expect words.starts_with("Herons 1, Otters 0|")
    expect words.contains("|1st|0|1|Final|Otters|0|Herons|1|")
    expect words.contains(
      "|Bottom of the 1st, up 1–0|A double.|A run scores.|It&#39;s a walk-off!|"
    )
  })
}

test "only a home run wins a walk-off by more than a run" with scenarios {
  with_tool(() => {
    write_league(`{"innings": 1}`, [
      [homer + strikeouts, walks + [row("triple,0,3,3")]],
      [homer + strikeouts, grand_slam],
      [homer + strikeouts, walks + [row("error,0,,4")]],
      [strikeouts, strikeouts, strikeouts, walks + [row("wild_pitch,0,3,2")]],
    ])
    expect run_command("games -r league.json plays.csv").stdout == """
      Game  Teams             Final score         Ending
      1     Otters at Herons  Herons 2, Otters 1  walk-off in the 1st
      2     Otters at Herons  Herons 4, Otters 1  walk-off in the 1st
      3     Otters at Herons  Herons 2, Otters 1  walk-off in the 1st
      4     Otters at Herons  Herons 1, Otters 0  walk-off in the 2nd

      """
  })
}

test "only a home run takes the home team past the mercy rule's lead" with scenarios {
  rules =
    `{"innings": 6, "mercy": [{"lead": 3, "after_inning": 1}, {"lead": 2, "after_inning": 2}]}`
  with_tool(() => {
    write_league(rules, [
      [strikeouts, homer + three_run_double],
      [strikeouts, homer + strikeouts, strikeouts, three_run_double],
      [strikeouts, homer + strikeouts, strikeouts, grand_slam],
    ])
    expect run_command("games -r league.json plays.csv").stdout == """
      Game  Teams             Final score         Ending
      1     Otters at Herons  Herons 3, Otters 0  mercy rule in the 1st
      2     Otters at Herons  Herons 2, Otters 0  mercy rule in the 2nd
      3     Otters at Herons  Herons 5, Otters 0  mercy rule in the 2nd

      """
  })
}

test "the cap still holds on a game's last play" with scenarios {
  with_tool(() => {
    write_league(`{"innings": 1, "run_cap": 2, "extra_innings": 0}`, [
      [strikeouts, grand_slam],
      [strikeouts, three_run_double],
      [homer + homer, three_run_double],
    ])
    expect run_command("games -r league.json plays.csv").stdout == """
      Game  Teams             Final score         Ending
      1     Otters at Herons  Herons 2, Otters 0  walk-off in the 1st
      2     Otters at Herons  Herons 1, Otters 0  walk-off in the 1st
      3     Otters at Herons  Otters 2, Herons 2  1 inning

      """
  })
}

test "every run counts on a play that doesn't end the game" with scenarios {
  rally = three_run_double + rows(["strikeout,1,2,0", "strikeout,2,2,0", "strikeout,3,2,0"])
  with_tool(() => {
    write_league(`{"innings": 2, "mercy": [{"lead": 2, "after_inning": 2}]}`, [
      [strikeouts, strikeouts, rally, strikeouts],
      [strikeouts, rally, strikeouts],
    ])
    expect run_command("games -r league.json plays.csv").stdout == """
      Game  Teams             Final score         Ending
      1     Otters at Herons  Otters 3, Herons 0  2 innings
      2     Otters at Herons  Herons 3, Otters 0  2 innings

      """
  })
}

test "a home run counts when a runner is out on it, and so do all its runs on a walk-off"
    with scenarios {
  with_tool(() => {
    write_league(`{"innings": 1}`, [
      [
        [row("walk,0,1,0", "Zoe"), row("home_run,1,,1", "Maya")] + strikeouts[1..],
        [
          row("single,0,1,0", "Owen"),
          row("walk,0,12,0", "Ivy"),
          row("single,0,123,0", "Beck"),
          row("home_run,1,,3", "Luca"),
        ],
      ],
    ])
    expect run_command("plays -r league.json plays.csv --game 1").stdout == """
      Inning    Play       Outs  Bases  Otters  Herons  Herons win
      top 1     walk          0      1       0       0         40%
      top 1     home run      1              1       0         38%
      top 1     strikeout     2              1       0         43%
      top 1     strikeout     3              1       0         47%
      bottom 1  single        0      1       1       0         62%
      bottom 1  walk          0     12       1       0         77%
      bottom 1  single        0    123       1       0         89%
      bottom 1  home run      1              1       3        100%

      Herons 3, Otters 1 (walk-off in the 1st)
      Winning play: home run by Luca in the bottom of the 1st

      """
    words = words_on(run_command("chart -r league.json plays.csv --game 1").stdout)
    expect words.contains("|Luca hits a home run.|A runner is out.|3 runs score.|")

    write_league(`{"innings": 1, "run_cap": 2}`, [[strikeouts, walks + [row("home_run,1,,3")]]])
    expect run_command("games -r league.json plays.csv").stdout.contains("Herons 2, Otters 0")
  })
}

test "the cap is lifted from the inning that the rules give" with scenarios {
  with_tool(() => {
    write_league(`{"innings": 2, "run_cap": 2, "uncapped_from": 2}`, [
      [grand_slam, strikeouts, grand_slam + strikeouts, grand_slam + strikeouts],
    ])
    expect run_command("games -r league.json plays.csv").stdout == """
      Game  Teams             Final score         Ending
      1     Otters at Herons  Otters 6, Herons 4  2 innings

      """
  })
}

test "a game that's out of reach goes on, and isn't shown as decided until it ends" with scenarios {
  with_tool(() => {
    write_league(`{"innings": 2, "run_cap": 1}`, [[homer, strikeouts, homer, strikeouts]])
    expect run_command("plays -r league.json plays.csv --game 1").stdout == """
      Inning    Play       Outs  Bases  Otters  Herons  Herons win
      top 1     home run      0              1       0         29%
      bottom 1  strikeout     1              1       0         23%
      bottom 1  strikeout     2              1       0         17%
      bottom 1  strikeout     3              1       0         12%
      top 2     home run      0              2       0         <1%
      bottom 2  strikeout     1              2       0         <1%
      bottom 2  strikeout     2              2       0         <1%
      bottom 2  strikeout     3              2       0          0%

      Otters 2, Herons 0 (2 innings)
      Winning play: home run in the top of the 1st

      """
  })
}
