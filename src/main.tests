// These tests run the real main on a simulated machine, and try its commands, options and exit
// codes. Those in end_to_end/ do the same for one topic each, with the helpers from here.
import server/scenarios { CommandResult, read_file, run_command, start_command, write_file }
import ./picture { words_on }
import ./scorer { Halves, called, header, strikeouts, three_run_double }

pub const two_games = """
  {header},batter,pitcher,fielder
  g1,Otters,Herons,1,top,strikeout,1,,0,Ana,Pia,
  g1,Otters,Herons,1,top,error,1,1,0,Bo,Pia,Fin
  g1,Otters,Herons,1,top,groundout,3,,0,Cy,Pia,Gus
  g1,Otters,Herons,1,bottom,home_run,0,,1,Dee,Quinn,
  g2,Herons,Otters,1,top,walk,0,1,0,Dee,Quinn,
  g2,Herons,Otters,,,called,,,,,,

  """

// Runs the scene on a machine that has `two_games` as plays.csv, in a league of one inning.
pub fn with_tool(scene: fn()) {
  files = [("league.json", `{"innings": 1}`), ("plays.csv", two_games)]
  scenarios.run(main, autostart: false, files: files.map(x => (x.0, x.1.bytes)), scene)
}

// Saves the rules as league.json, and the games as plays.csv.
pub fn write_league(rules: Str, season: [Halves], teams: Str = "Otters,Herons") {
  write_file("league.json", rules)
  write_file("plays.csv", scorer.write(season, teams))
}

pub fn refused(exit_code: u8, message: Str) -> CommandResult {
  CommandResult { exit_code, stderr: "swing: {message}\n" }
}

test "games lists each game with its result" with scenarios {
  with_tool(() => {
    expect run_command("games -r league.json plays.csv").stdout == """
      Game  Teams             Final score         Ending
      g1    Otters at Herons  Herons 1, Otters 0  walk-off in the 1st
      g2    Herons at Otters  Herons 0, Otters 0  called in the 1st

      """
  })
}

test "plays prints the chosen team's chance after every play" with scenarios {
  with_tool(() => {
    expect run_command("plays -r league.json plays.csv --game g1 --team otters").stdout == """
      Inning    Play       Outs  Bases  Otters  Herons  Otters win
      top 1     strikeout     1              0       0         40%
      top 1     error         1      1       0       0         46%
      top 1     groundout     3              0       0         28%
      bottom 1  home run      0              0       1          0%

      Herons 1, Otters 0 (walk-off in the 1st)
      Winning play: home run by Dee in the bottom of the 1st

      """
    expect run_command("plays -r league.json plays.csv --game g2").stdout.ends_with(
      "(game called)                    0       0         50%\n\nHerons 0, Otters 0 (called in the 1st)\n"
    )
    expect run_command("plays -r league.json plays.csv --game g3")
      == refused(2, "there's no game `g3`. `swing games` lists them")
    expect run_command("plays -r league.json plays.csv --game g1 --team Foxes")
      == refused(2, "--team must be Otters or Herons in this game")
  })
}

test "chart prints or saves a picture, and never overwrites an input" with scenarios {
  with_tool(() => {
    command = "chart -r league.json plays.csv --game g1"
    printed = run_command(command).stdout
    expect printed.starts_with("<svg ") and printed.contains(">Win<")
    expect run_command("{command} -o g1.svg") == CommandResult {}
    expect read_file("g1.svg") == printed

    expect run_command("{command} -o {each("plays.csv", "./league.json")}")
      == refused(2, "--out is one of the inputs")
    expect read_file("plays.csv") == two_games
    expect run_command("{command} --team Foxes -o g1.svg").exit_code == 2
    expect read_file("g1.svg") == printed
  })
}

// These are the chances that `plays` prints for the same team.
test "the visitors' chart tells the game from their side" with scenarios {
  with_tool(() => {
    words = words_on(run_command("chart -r league.json plays.csv --game g1 --team Otters").stdout)
    expect words.starts_with(
      "Herons 1, Otters 0|Otters: chance of winning after every play  ·  Game g1, walk-off in the 1st|"
    )
    expect words.contains("|1st|0|1|Final|Otters|0|Herons|1|") and words.contains("|Loss|")
    expect words.contains(
      each(
        "|50% → 40%|3rd biggest|Top of the 1st, tied 0–0|Pia pitches a strikeout.|Nobody on, one out.|",
        "|40% → 46%|4th biggest|Top of the 1st, tied 0–0|A batter reaches on an|error.|Runner on first, one out.|",
        "|46% → 28%|2nd biggest|Top of the 1st, tied 0–0|Gus gets the out.|Double play.|That&#39;s three outs.|",
        "|28% → 0%|biggest|Bottom of the 1st, down 0–1|Dee hits a home run.|A run scores.|It&#39;s a walk-off!|",
      )
    )
    expect words.ends_with("rules and 5 plays in 2 games. A tie counts as half a win.")
  })
}

test "the line score tells apart two teams whose names begin alike" with scenarios {
  teams = "Springfield 10U Blue,Springfield 10U Gold"
  with_tool(() => {
    write_league(`{"innings": 1}`, [[strikeouts, three_run_double]], teams)
    expect run_command("chart -r league.json plays.csv --game 1 --out game.svg") == CommandResult {}
    words = words_on(read_file("game.svg") else panic("it wasn't saved"))
    expect words.contains("|1st|0|1|Final|Springfield 10U Blue|0|Springfield 10U Gold|1|")
  })
}

test "a wrong record exits with 1, and a wrong file with 2" with scenarios {
  with_tool(() => {
    write_file("wrong.csv", two_games.replace("error,1,1,0", "error,1,1,1"))
    expect run_command("games -r league.json wrong.csv") == refused(
      1,
      "wrong.csv:3: the outs, bases and runs add up to more players than were in the play",
    )
    expect run_command("games -r league.json x") == refused(2, `"x": no such file or folder`)
    write_file("wrong.json", `{"innings": 0}`)
    expect run_command("games -r wrong.json plays.csv")
      == refused(2, `wrong.json: "innings": must be 1 to 99`)
    expect run_command("chart -r league.json plays.csv").exit_code == 2
    expect run_command("--help").stdout.contains("usage")
  })
}

test "no command passes a record's control characters on to the terminal" with scenarios {
  with_tool(() => {
    write_file("plays.csv", two_games.replace(each("Otters", "g2", "Dee"), "\u{1b}[2J\u{7}"))
    command = each("games", "plays --game g1", "chart --game g1", "plays --game g1 --team Foxes")
    ran = run_command("{command} -r league.json plays.csv")
    printed = ran.stdout + ran.stderr
    expect not printed.is_empty() and printed.bytes.all(byte => byte >= ' ' or byte == '\n')
  })
}

test "a reader that goes away ends the tool with 141" with scenarios {
  with_tool(() => {
    process = start_command("games -r league.json plays.csv")
    process.close_output()
    expect process.wait_for_exit(1m) == 141
  })
}
