// Tests the winning play's line, through the whole program.
import server/scenarios { CommandResult, read_file, run_command }
import /src/main { with_tool, write_league }
import /src/picture { words_on }
import /src/scorer { Halves, announced, called, homer, row, rows, strikeouts }

// The Otters lead, are caught, and then go ahead for good on Theo's triple.
const seesaw: Halves = [
  [row("home_run,0,,1", "Maya")] + strikeouts,
  [row("home_run,0,,1", "Luca")] + strikeouts,
  [row("walk,0,1,0", "Zoe"), row("triple,0,3,1", "Theo"), row("home_run,0,,2", "Ava")] + strikeouts,
  [row("walk,0,1,0", "Owen"), row("home_run,0,,2", "Ivy")] + strikeouts,
]

test "the winning play is the one that took the lead for good, and needn't be the last"
    with scenarios {
  with_tool(() => {
    write_league(`{"innings": 2}`, [seesaw])
    expect run_command("plays -r league.json plays.csv --game 1").stdout == """
      Inning    Play       Outs  Bases  Otters  Herons  Herons win
      top 1     home run      0              1       0         38%
      top 1     strikeout     1              1       0         44%
      top 1     strikeout     2              1       0         49%
      top 1     strikeout     3              1       0         52%
      bottom 1  home run      0              1       1         67%
      bottom 1  strikeout     1              1       1         60%
      bottom 1  strikeout     2              1       1         54%
      bottom 1  strikeout     3              1       1         50%
      top 2     walk          0      1       1       1         38%
      top 2     triple        0      3       2       1         20%
      top 2     home run      0              4       1         13%
      top 2     strikeout     1              4       1         15%
      top 2     strikeout     2              4       1         18%
      top 2     strikeout     3              4       1         19%
      bottom 2  walk          0      1       4       1         33%
      bottom 2  home run      0              4       3         45%
      bottom 2  strikeout     1              4       3         28%
      bottom 2  strikeout     2              4       3         12%
      bottom 2  strikeout     3              4       3          0%

      Otters 4, Herons 3 (2 innings)
      Winning play: triple by Theo in the top of the 2nd

      """
  })
}

test "the winning play's line is the same for the team that lost" with scenarios {
  with_tool(() => {
    write_league(`{"innings": 1}`, [
      [
        strikeouts,
        [
          row("walk,0,1,0", "Owen"),
          row("walk,0,12,0", "Ivy"),
          row("walk,0,123,0", "Luca"),
          row("walk,0,123,1", "Mary Jo"),
        ],
      ],
    ])
    expect run_command("plays -r league.json plays.csv --game 1 --team Otters").stdout == """
      Inning    Play       Outs  Bases  Otters  Herons  Otters win
      top 1     strikeout     1              0       0         39%
      top 1     strikeout     2              0       0         31%
      top 1     strikeout     3              0       0         27%
      bottom 1  walk          0      1       0       0         17%
      bottom 1  walk          0     12       0       0          9%
      bottom 1  walk          0    123       0       0          2%
      bottom 1  walk          0    123       0       1          0%

      Herons 1, Otters 0 (walk-off in the 1st)
      Winning play: walk by Mary Jo in the bottom of the 1st

      """
  })
}

test "a called game has a winning play, and a steal is its runner's" with scenarios {
  with_tool(() => {
    write_league(`{"innings": 6}`, [
      [
        [
          row("triple,0,3,0", "Maya"),
          row("steal,0,,1", "Theo", runner: "Maya"),
          row("home_run,0,,1", "Theo"),
        ] + strikeouts,
        [row("home_run,0,,1", "Luca")] + called,
      ],
    ])
    expect run_command("plays -r league.json plays.csv --game 1").stdout == """
      Inning    Play           Outs  Bases  Otters  Herons  Herons win
      top 1     triple            0      3       0       0         42%
      top 1     steal             0              1       0         40%
      top 1     home run          0              2       0         32%
      top 1     strikeout         1              2       0         36%
      top 1     strikeout         2              2       0         38%
      top 1     strikeout         3              2       0         39%
      bottom 1  home run          0              2       1         49%
      bottom 1  (game called)                    2       1          0%

      Otters 2, Herons 1 (called in the 1st)
      Winning play: steal by Maya in the top of the 1st

      """
  })
}

test "a run past the cap takes no lead, and an announced game has a winning play" with scenarios {
  with_tool(() => {
    write_league(`{"innings": 3, "run_cap": 2}`, [
      [
        [row("walk,0,1,0", "Zoe"), row("home_run,0,,2", "Maya")],
        [row("walk,0,1,0", "Owen"), row("walk,0,12,0", "Ivy"), row("home_run,0,,3", "Luca")],
        strikeouts,
        [row("triple,0,3,0", "Noah"), row("double,0,2,1", "Ruby")] + announced,
      ],
    ])
    expect run_command("plays -r league.json plays.csv --game 1").stdout == """
      Inning    Play           Outs  Bases  Otters  Herons  Herons win
      top 1     walk              0      1       0       0         44%
      top 1     home run          0              2       0         31%
      bottom 1  walk              0      1       2       0         37%
      bottom 1  walk              0     12       2       0         42%
      bottom 1  home run          0              2       2         50%
      top 2     strikeout         1              2       2         59%
      top 2     strikeout         2              2       2         67%
      top 2     strikeout         3              2       2         73%
      bottom 2  triple            0      3       2       2         85%
      bottom 2  double            0      2       2       3         90%
      bottom 2  (last inning)                    2       3        100%

      Herons 3, Otters 2 (time limit in the 2nd)
      Winning play: double by Ruby in the bottom of the 2nd

      """
  })
}

test "a game's first play can win it by the mercy rule, in records with no names" with scenarios {
  with_tool(() => {
    write_league(`{"innings": 6, "mercy": [{"lead": 3, "after_inning": 1}]}`, [
      [
        homer + rows([
          "walk,0,1,0", "triple,0,3,1", "single,0,1,1", "strikeout,1,1,0", "strikeout,2,1,0",
          "strikeout,3,,0",
        ]),
        strikeouts,
      ],
    ])
    expect run_command("plays -r league.json plays.csv --game 1").stdout == """
      Inning    Play       Outs  Bases  Otters  Herons  Herons win
      top 1     home run      0              1       0         39%
      top 1     walk          0      1       1       0         32%
      top 1     triple        0      3       2       0         16%
      top 1     single        0      1       3       0         11%
      top 1     strikeout     1      1       3       0         14%
      top 1     strikeout     2      1       3       0         17%
      top 1     strikeout     3              3       0         19%
      bottom 1  strikeout     1              3       0         11%
      bottom 1  strikeout     2              3       0          4%
      bottom 1  strikeout     3              3       0          0%

      Otters 3, Herons 0 (mercy rule in the 1st)
      Winning play: home run in the top of the 1st

      """
  })
}

test "a winning hit with no batter's name isn't credited to its runner" with scenarios {
  with_tool(() => {
    write_league(`{"innings": 1, "extra_innings_bases": "2"}`, [
      [
        strikeouts,
        strikeouts,
        [row("single,0,1,1", "Maya")]
          + rows(["strikeout,1,1,0", "strikeout,2,1,0", "strikeout,3,,0"]),
        [row("double,0,2,1", "Luca"), row("single,0,1,1", runner: "Luca")],
      ],
    ])
    expect run_command("plays -r league.json plays.csv --game 1").stdout == """
      Inning    Play       Outs  Bases  Otters  Herons  Herons win
      top 1     strikeout     1              0       0         59%
      top 1     strikeout     2              0       0         66%
      top 1     strikeout     3              0       0         70%
      bottom 1  strikeout     1              0       0         61%
      bottom 1  strikeout     2              0       0         54%
      bottom 1  strikeout     3              0       0         50%
      top 2     single        0      1       1       0         35%
      top 2     strikeout     1      1       1       0         45%
      top 2     strikeout     2      1       1       0         54%
      top 2     strikeout     3              1       0         59%
      bottom 2  double        0      2       1       1         88%
      bottom 2  single        0      1       1       2        100%

      Herons 2, Otters 1 (walk-off in the 2nd)
      Winning play: single in the bottom of the 2nd

      """
  })
}

test "a tie has no winning play" with scenarios {
  with_tool(() => {
    write_league(`{"innings": 1, "extra_innings": 0}`, [
      [[row("home_run,0,,1", "Maya")] + strikeouts, [row("home_run,0,,1", "Luca")] + strikeouts],
    ])
    expect run_command("plays -r league.json plays.csv --game 1").stdout == """
      Inning    Play       Outs  Bases  Otters  Herons  Herons win
      top 1     home run      0              1       0         25%
      top 1     strikeout     1              1       0         29%
      top 1     strikeout     2              1       0         33%
      top 1     strikeout     3              1       0         35%
      bottom 1  home run      0              1       1         72%
      bottom 1  strikeout     1              1       1         64%
      bottom 1  strikeout     2              1       1         56%
      bottom 1  strikeout     3              1       1         50%

      Otters 1, Herons 1 (1 inning)

      """
  })
}

test "the chart has the winning play under its subtitle" with scenarios {
  with_tool(() => {
    write_league(`{"innings": 2}`, [seesaw])
    expect run_command("chart -r league.json plays.csv --game 1 --out game.svg") == CommandResult {}
    words = words_on(read_file("game.svg") else panic("it wasn't saved"))
    expect words.contains("Game 1, 2 innings|Winning play: triple by Theo in the top of the 2nd|")
  })
}
