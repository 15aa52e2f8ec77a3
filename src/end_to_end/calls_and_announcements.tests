// Tests games that an umpire calls, or whose last inning is announced, through the whole program.
import server/scenarios { CommandResult, read_file, run_command }
import /src/main { refused, with_tool, write_league }
import /src/picture { words_on }
import /src/scorer {
  Halves, announced, called, grand_slam, homer, row, rows, strikeouts, three_run_double, walks,
}

// In the first, the announcement ends the game. In the second, it comes in the middle of a half.
const announced_during: List<Halves> = [
  [strikeouts, homer + strikeouts, strikeouts, announced],
  [homer + strikeouts, strikeouts, strikeouts[..1] + announced + strikeouts[1..], strikeouts],
]

test "between halves, a `called` row may give the half that ended or the one that's next"
    with scenarios {
  with_tool(() => {
    write_league(`{"innings": 6}`, [
      [homer + strikeouts + [row("called,3,,0")]],
      [homer + strikeouts, [row("called,0,,0")]],
    ])
    expect run_command("games -r league.json plays.csv").stdout == """
      Game  Teams             Final score         Ending
      1     Otters at Herons  Otters 1, Herons 0  called in the 1st
      2     Otters at Herons  Otters 1, Herons 0  called in the 1st

      """
  })
}

test "going on where games are often called is a step of its own, and can get a caption"
    with scenarios {
  first_inning: Halves = [homer + strikeouts, strikeouts]
  went_on = first_inning + [walks[..1] + called]
  with_tool(() => {
    write_league(`{"innings": 6}`, [went_on] + List.filled(19, first_inning + [called]))
    listing = run_command("plays -r league.json plays.csv --game 1").stdout
    expect listing.lines()[8].words().list().join(" ").starts_with("top 2 (play goes on) 1 0 ")
    words = words_on(run_command("chart -r league.json plays.csv --game 1").stdout)
    expect words.contains("|Top of the 2nd, down 0–1|Play goes on.|")
    expect words.contains("|Top of the 2nd, down 0–1|The game is called.|The score stands.|")
  })
}

test "stopping a game that's out of reach doesn't put a close one at risk of being called"
    with scenarios {
  // Under a cap of 1, the Otters' two runs can't be matched in the one inning that's left.
  lopsided: Halves = [homer, strikeouts, homer, strikeouts, called]
  close: Halves = [homer] + List.filled(5, strikeouts)
  with_tool(() => {
    write_league(`{"innings": 3, "run_cap": 1}`, [lopsided, close])
    listing = run_command("plays -r league.json plays.csv --game 2").stdout
    expect listing.ends_with(
      "Otters 1, Herons 0 (3 innings)\nWinning play: home run in the top of the 1st\n"
    )
    expect not listing.contains("play goes on")
  })
}

test "an announced inning is the last, and a tie stands" with scenarios {
  with_tool(() => {
    write_league(`{"innings": 6}`, [
      [homer + strikeouts, strikeouts, announced + strikeouts, strikeouts],
      [strikeouts, homer + strikeouts, [row("last_inning,0,,0")] + strikeouts],
      [strikeouts, strikeouts, strikeouts, announced + three_run_double],
      [strikeouts, strikeouts, announced + strikeouts, strikeouts],
      [strikeouts, homer + homer + homer + rows(["walk,0,1,0", "last_inning,0,1,0"])],
      [homer + strikeouts, strikeouts, announced + strikeouts[..1] + called],
    ])
    expect run_command("games -r league.json plays.csv").stdout == """
      Game  Teams             Final score         Ending
      1     Otters at Herons  Otters 1, Herons 0  time limit in the 2nd
      2     Otters at Herons  Herons 1, Otters 0  time limit in the 2nd
      3     Otters at Herons  Herons 1, Otters 0  walk-off in the 2nd
      4     Otters at Herons  Otters 0, Herons 0  time limit in the 2nd
      5     Otters at Herons  Herons 3, Otters 0  time limit in the 1st
      6     Otters at Herons  Otters 1, Herons 0  called in the 2nd

      """
  })
}

test "an inning that's announced after its first play keeps its cap, in both halves"
    with scenarios {
  with_tool(() => {
    write_league(`{"innings": 6, "run_cap": 2, "uncapped_if_announced": true}`, [
      [
        grand_slam,
        strikeouts,
        announced + grand_slam + strikeouts,
        grand_slam + homer + strikeouts,
      ],
      [strikeouts, strikeouts, homer + announced + grand_slam, grand_slam],
      [strikeouts, strikeouts, announced + strikeouts, grand_slam],
      [strikeouts, strikeouts, strikeouts, announced + grand_slam],
    ])
    expect run_command("games -r league.json plays.csv").stdout == """
      Game  Teams             Final score         Ending
      1     Otters at Herons  Otters 6, Herons 5  time limit in the 2nd
      2     Otters at Herons  Otters 2, Herons 2  time limit in the 2nd
      3     Otters at Herons  Herons 4, Otters 0  walk-off in the 2nd
      4     Otters at Herons  Herons 2, Otters 0  walk-off in the 2nd

      """
  })
}

test "an extra inning can be announced, and keeps its starting runners" with scenarios {
  stranded = [1, 2, 3].map(outs => row("strikeout,{outs},2,0"))
  one_run = [row("single,0,1,1")] + [1, 2, 3].map(outs => row("strikeout,{outs},1,0"))
  with_tool(() => {
    write_league(`{"innings": 1, "run_cap": 2, "extra_innings": 3, "extra_innings_bases": "2"}`, [
      [
        strikeouts,
        strikeouts,
        rows(["last_inning,0,2,0", "home_run,0,,2"]),
        [row("home_run,0,,2")],
      ],
      [strikeouts, announced + strikeouts],
      [strikeouts, strikeouts, stranded, stranded, one_run, stranded],
    ])
    expect run_command("games -r league.json plays.csv").stdout == """
      Game  Teams             Final score         Ending
      1     Otters at Herons  Otters 2, Herons 2  time limit in the 2nd
      2     Otters at Herons  Otters 0, Herons 0  time limit in the 1st
      3     Otters at Herons  Otters 1, Herons 0  3 innings

      """
  })
}

test "an announcement in the inning that just ended, or a second one, is refused with its line"
    with scenarios {
  with_tool(() => {
    write_league(`{"innings": 6}`, [
      [homer + strikeouts, strikeouts + [row("last_inning,,,")], strikeouts, strikeouts],
    ])
    expect run_command("games -r league.json plays.csv") == refused(
      1,
      "plays.csv:9: a `last_inning` row can't add runs or differ from where the next play would start, in the top of the 2nd. Add any missing plays, or leave its cells blank",
    )

    write_league(`{"innings": 6}`, [
      [homer + strikeouts, strikeouts, announced + strikeouts, announced + strikeouts],
    ])
    expect run_command("games -r league.json plays.csv")
      == refused(1, "plays.csv:13: this game's last inning has already been announced")
  })
}

test "plays shows an announcement, and allows for one before it's made" with scenarios {
  with_tool(() => {
    write_league(`{"innings": 4, "run_cap": 2, "uncapped_if_announced": true}`, [
      [
        homer + homer,
        strikeouts,
        strikeouts,
        strikeouts,
        announced + strikeouts,
        walks + [row("triple,0,3,3")],
      ],
      [homer + strikeouts, strikeouts, announced + strikeouts, strikeouts],
      [strikeouts, homer + strikeouts, announced + strikeouts],
      [strikeouts, homer + strikeouts, strikeouts, strikeouts + called],
      [
        homer + strikeouts,
        strikeouts,
        strikeouts,
        strikeouts,
        announced + strikeouts[..1] + called,
      ],
    ])
    expect run_command("plays -r league.json plays.csv --game 1").stdout == """
      Inning    Play            Outs  Bases  Otters  Herons  Herons win
      top 1     home run           0              1       0         33%
      top 1     home run           0              2       0         22%
      bottom 1  strikeout          1              2       0         18%
      bottom 1  strikeout          2              2       0         15%
      bottom 1  strikeout          3              2       0         13%
      top 2     (play goes on)                    2       0         14%
      top 2     strikeout          1              2       0         16%
      top 2     strikeout          2              2       0         18%
      top 2     strikeout          3              2       0         19%
      bottom 2  strikeout          1              2       0         14%
      bottom 2  strikeout          2              2       0         11%
      bottom 2  strikeout          3              2       0         10%
      top 3     (last inning)                     2       0         11%
      top 3     strikeout          1              2       0         12%
      top 3     strikeout          2              2       0         13%
      top 3     strikeout          3              2       0         14%
      bottom 3  walk               0      1       2       0         42%
      bottom 3  walk               0     12       2       0         58%
      bottom 3  walk               0    123       2       0         74%
      bottom 3  triple             0      3       2       3        100%

      Herons 3, Otters 2 (walk-off in the 3rd)
      Winning play: triple in the bottom of the 3rd

      """
  })
}

test "an announcement that ends the game takes the line to the result" with scenarios {
  with_tool(() => {
    write_league(`{"innings": 4}`, announced_during)
    expect run_command("plays -r league.json plays.csv --game 1").stdout == """
      Inning    Play           Outs  Bases  Otters  Herons  Herons win
      top 1     strikeout         1              0       0         55%
      top 1     strikeout         2              0       0         58%
      top 1     strikeout         3              0       0         60%
      bottom 1  home run          0              0       1         74%
      bottom 1  strikeout         1              0       1         71%
      bottom 1  strikeout         2              0       1         69%
      bottom 1  strikeout         3              0       1         68%
      top 2     strikeout         1              0       1         75%
      top 2     strikeout         2              0       1         80%
      top 2     strikeout         3              0       1         82%
      bottom 2  (last inning)                    0       1        100%

      Herons 1, Otters 0 (time limit in the 2nd)
      Winning play: home run in the bottom of the 1st

      """
  })
}

test "an announcement is a step even if the line doesn't move, and a call can come right after it"
    with scenarios {
  with_tool(() => {
    write_league(`{"innings": 4}`, [[strikeouts, strikeouts, announced + called]])
    expect run_command("plays -r league.json plays.csv --game 1").stdout.ends_with("""
      bottom 1  strikeout         3              0       0         50%
      top 2     (last inning)                    0       0         50%
      top 2     (game called)                    0       0         50%

      Otters 0, Herons 0 (called in the 1st)

      """)
  })
}

test "the chart marks an announcement, and gives no figure for a half with no play" with scenarios {
  with_tool(() => {
    write_league(`{"innings": 4}`, announced_during)
    expect run_command("chart -r league.json plays.csv --game 1 --out game.svg") == CommandResult {}
    svg = read_file("game.svg") else panic("it wasn't saved")
    words = words_on(svg)
    expect svg.contains("stroke-dasharray") and words.contains("|Last inning|")
    expect words.contains(
      "Game 1, time limit in the 2nd|Winning play: home run in the bottom of the 1st|1st|0|1|2nd|0|Final|Otters|0|Herons|1|"
    )
    expect words.contains(
      "|82% → 100%|biggest|Bottom of the 2nd, up 1–0|The last inning is|announced.|That&#39;s the game.|"
    )

    write_league(`{"innings": 4}`, [[strikeouts, strikeouts, announced + called]])
    uncaptioned = words_on(run_command("chart -r league.json plays.csv --game 1").stdout)
    expect uncaptioned.contains("|1st|0|0|2nd|Final|") and uncaptioned.contains("|Last inning|")
    expect not uncaptioned.contains("announced")
  })
}
