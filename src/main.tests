// These tests run the real main on a simulated machine, and try its commands, options and exit
// codes. Those in end_to_end/ do the same for one topic each, with the helpers from here.
import server/scenarios { CommandResult, read_file, run_command, start_command, write_file }
import ./picture { words_on }
import ./scorer { Halves, called, header, not_utf8, row, rows, strikeouts, three_run_double, walks }

pub const two_games = """
  {header},batter,pitcher,fielder
  g1,Otters,Herons,1,top,strikeout,1,,0,Ana,Pia,
  g1,Otters,Herons,1,top,error,1,1,0,Bo,Pia,Fin
  g1,Otters,Herons,1,top,groundout,3,,0,Cy,Pia,Gus
  g1,Otters,Herons,1,bottom,home_run,0,,1,Dee,Quinn,
  g2,Herons,Otters,1,top,walk,0,1,0,Dee,Quinn,
  g2,Herons,Otters,,,called,,,,,,

  """

// Runs the scene on a machine that has `two_games` as plays.csv, in a league of one inning.
pub fn with_tool(scene: fn()) {
  files = [("league.json", `{"innings": 1}`), ("plays.csv", two_games)]
  scenarios.run(main, autostart: false, files: files.map(x => (x.0, x.1.bytes)), scene)
}

// Saves the rules as league.json, and the games as plays.csv.
pub fn write_league(rules: Str, season: [Halves], teams: Str = "Otters,Herons") {
  write_file("league.json", rules)
  write_file("plays.csv", scorer.write(season, teams))
}

pub fn refused(exit_code: u8, message: Str) -> CommandResult {
  CommandResult { exit_code, stderr: "swing: {message}\n" }
}

test "games lists each game with its result" with scenarios {
  with_tool(() => {
    expect run_command("games -r league.json plays.csv").stdout == """
      Game  Teams             Final score         Ending
      g1    Otters at Herons  Herons 1, Otters 0  walk-off in the 1st
      g2    Herons at Otters  Herons 0, Otters 0  called in the 1st

      """
  })
}

test "plays prints the chosen team's chance after every play" with scenarios {
  with_tool(() => {
    expect run_command("plays -r league.json plays.csv --game g1 --team otters").stdout == """
      Inning    Play       Outs  Bases  Otters  Herons  Otters win
      top 1     strikeout     1              0       0         40%
      top 1     error         1      1       0       0         46%
      top 1     groundout     3              0       0         28%
      bottom 1  home run      0              0       1          0%

      Herons 1, Otters 0 (walk-off in the 1st)
      Winning play: home run by Dee in the bottom of the 1st

      """
    expect run_command("plays -r league.json plays.csv --game g2").stdout.ends_with(
      "(game called)                    0       0         50%\n\nHerons 0, Otters 0 (called in the 1st)\n"
    )
    expect run_command("plays -r league.json plays.csv --game g3")
      == refused(2, "there's no game `g3`. `swing games` lists them")
    expect run_command("plays -r league.json plays.csv --game g1 --team Foxes")
      == refused(2, "--team must be Otters or Herons in this game")
  })
}

test "chart prints or saves a picture, and never overwrites an input" with scenarios {
  with_tool(() => {
    command = "chart -r league.json plays.csv --game g1"
    printed = run_command(command).stdout
    expect printed.starts_with("<svg ") and printed.contains(">Win<")
    expect run_command("{command} -o g1.svg") == CommandResult {}
    expect read_file("g1.svg") == printed

    expect run_command("{command} -o {each("plays.csv", "./league.json")}")
      == refused(2, "--out is one of the inputs")
    expect read_file("plays.csv") == two_games
    expect run_command("{command} --team Foxes -o g1.svg").exit_code == 2
    expect read_file("g1.svg") == printed
  })
}

// These are the chances that `plays` prints for the same team.
test "the visitors' chart tells the game from their side" with scenarios {
  with_tool(() => {
    words = words_on(run_command("chart -r league.json plays.csv --game g1 --team Otters").stdout)
    expect words.starts_with(
      "Herons 1, Otters 0|Otters: chance of winning after every play  ·  Game g1, walk-off in the 1st|"
    )
    expect words.contains("|1st|0|1|Final|Otters|0|Herons|1|") and words.contains("|Loss|")
    expect words.contains(
      each(
        "|50% → 40%|3rd biggest|Top of the 1st, tied 0–0|Pia pitches a strikeout.|Nobody on, one out.|",
        "|40% → 46%|4th biggest|Top of the 1st, tied 0–0|A batter reaches on an|error.|Runner on first, one out.|",
        "|46% → 28%|2nd biggest|Top of the 1st, tied 0–0|Gus gets the out.|Double play.|That&#39;s three outs.|",
        "|28% → 0%|biggest|Bottom of the 1st, down 0–1|Dee hits a home run.|A run scores.|It&#39;s a walk-off!|",
      )
    )
    expect words.ends_with("rules and 5 plays in 2 games. A tie counts as half a win.")
  })
}

test "the line score tells apart two teams whose names begin alike" with scenarios {
  teams = "Springfield 10U Blue,Springfield 10U Gold"
  with_tool(() => {
    write_league(`{"innings": 1}`, [[strikeouts, three_run_double]], teams)
    expect run_command("chart -r league.json plays.csv --game 1 --out game.svg") == CommandResult {}
    words = words_on(read_file("game.svg") else panic("it wasn't saved"))
    expect words.contains("|1st|0|1|Final|Springfield 10U Blue|0|Springfield 10U Gold|1|")
  })
}

test "a wrong record exits with 1, and a wrong file with 2" with scenarios {
  with_tool(() => {
    write_file("wrong.csv", two_games.replace("error,1,1,0", "error,1,1,1"))
    expect run_command("games -r league.json wrong.csv") == refused(
      1,
      "wrong.csv:3: the outs, bases and runs add up to more players than were in the play",
    )
    expect run_command("games -r league.json x") == refused(2, `"x": no such file or folder`)
    write_file("wrong.json", `{"innings": 0}`)
    expect run_command("games -r wrong.json plays.csv")
      == refused(2, `wrong.json: "innings": must be 1 to 99`)
    expect run_command("chart -r league.json plays.csv").exit_code == 2
    expect run_command("--help").stdout.contains("usage")
  })
}

test "no command passes a record's control characters on to the terminal" with scenarios {
  with_tool(() => {
    write_file("plays.csv", two_games.replace(each("Otters", "g2", "Dee"), "\u{1b}[2J\u{7}"))
    command = each("games", "plays --game g1", "chart --game g1", "plays --game g1 --team Foxes")
    ran = run_command("{command} -r league.json plays.csv")
    printed = ran.stdout + ran.stderr
    expect not printed.is_empty() and printed.bytes.all(byte => byte >= ' ' or byte == '\n')
  })
}

test "a reader that goes away ends the tool with 141" with scenarios {
  with_tool(() => {
    process = start_command("games -r league.json plays.csv")
    process.close_output()
    expect process.wait_for_exit(1m) == 141
  })
}

test "a wrong record in any game stops every command, and nothing is saved" with scenarios {
  (half, message) = each(
    (
      rows(["triple,0,1,0"]),
      "2: a double leaves nobody on first, and a triple nobody on first or second",
    ),
    (
      rows(["triple,0,3,0", "strikeout,1,3,0", "strikeout,2,3,0", "flyout,3,,1"]),
      "5: no run scores when the batter makes the third out",
    ),
  )

  with_tool(() => {
    write_file("more.csv", scorer.write([[half + called]]))
    command = each("games", "plays --game g1", "chart --game g1")
    expect run_command("{command} -r league.json plays.csv more.csv -o saved")
      == refused(1, "more.csv:{message}")
    expect read_file("saved") is none
  })
}

test "a record that isn't UTF-8 exits with 1, and gives its line" with scenarios {
  with_tool(() => {
    write_file("plays.csv", not_utf8(two_games.replace("Cy", "Jos~")))
    expect run_command("games -r league.json plays.csv")
      == refused(1, "plays.csv:4: this line isn't UTF-8. Save the file as CSV in UTF-8")
  })
}

test "whatever byte of the records is damaged, a refusal exits with 1 and gives a line" (
  position: u16,
  new_byte: u8,
) with scenarios {
  var damaged = copy two_games.bytes
  index = Int(position) % damaged.size
  damaged[index] = new_byte
  with_tool(() => {
    write_file("plays.csv", damaged)
    ran = run_command("games -r league.json plays.csv")
    expect ran.exit_code == if ran.stderr.is_empty() { 0 } else { 1 }

    places = ran.stderr.lines()
      .map(message => message.trim_prefix("swing: plays.csv:").cut(':').0.to_int())
    expect not places.has(none)
    if damaged.utf8() is none { expect places == [some(two_games[..index].count("\n") + 1)] }
  })
}

test "a walk-off's row has to account for the runners whose runs don't count" with scenarios {
  with_tool(() => {
    write_league(`{"innings": 1}`, [[strikeouts, walks + [row("double,0,23,1")]]])
    expect run_command("games -r league.json plays.csv")
      == refused(1, "plays.csv:8: a player in this play isn't out, on base or home")
  })
}

// Returns the file and line of each problem, in records that have to be refused.
fn blamed(files: Str) -> List<Text> {
  ran = run_command("games -r league.json {files}")
  expect ran.exit_code == 1 and ran.stdout.is_empty()
  ran.stderr.lines().map(message => "{message.trim_prefix("swing: ").cut_text(": ").0}")
}

test "each row with a blank `game` is listed, and the right row after it isn't" with scenarios {
  with_tool(() => {
    write_file(
      "plays.csv",
      """
        {header},batter
        1,Foxes,Comets,1,top,strikeout,1,,0,
        1,Foxes,Comets,1,top,fly,2,,0,
        2,Otters,Herons,1,top,walk,0,1,0,
        2,Otters,Herons,1,top,strikeout,1,1,0,
        ,Otters,Herons,1,top,walk,1,12,0,
        2,Otters,Herons,1,top,double,1,23,1,
        3,Owls,Hawks,1,top,strikeout,1,,0,
        ,Owls,Hawks,1,top,walk,1,1,0,
        3,Owls,Hawks,1,top,steal,1,2,0,
        2,Otters,Herons,,,called,,,,
        3,Owls,Hawks,,,called,,,,

        """,
    )
    expect blamed("plays.csv") == ["plays.csv:3", "plays.csv:6", "plays.csv:9"]
  })
}

type Fault = blank_game | unknown_play | extra_cell | stray_quote | bad_byte

// Three games of four rows take turns, and go on from a.csv to b.csv. Each fault comes with a
// number that picks its row. A long note takes two lines, and any bad byte is in the second.
test "just the rows at fault are listed, as far as the records can be followed" (
  faults: List<(u8, Fault)>,
  split: u8,
  has_long_notes: Bool,
) with scenarios {
  plays = ["top,strikeout,1,,0", "top,walk,1,1,0", "top,groundout,3,,0", "bottom,home_run,0,,1"]
  var files = List.filled(2, "{header},notes\n"), expected = List<Text>()
  var wrong_games = Set<Int>(), has_blank = false, has_stopped = false
  for index in 0..12 {
    own = faults.filter(fault => fault.0 % 12 == index).map(fault => fault.1)
    game = index % 3
    id: Text = if own.has(:blank_game) { ["", " ", "\u{a0}\u{200e}"][game] } else { "g{game}" }
    play = if own.has(:unknown_play) { "top,fly,1,,0" } else { plays[index / 3] }
    away = if own.has(:stray_quote) { `Ott"ers` } else { "Otters" }
    note = if own.has(:bad_byte) { "Jos~" } else { "windy" }
    var notes: Text = if has_long_notes { "\"cold\n{note}\"" } else { note }
    if own.has(:extra_cell) { notes.add(",wet") }

    file = if index < split % 13 { 0 } else { 1 }
    name = ["a.csv", "b.csv"][file]
    line = files[file].count("\n") + 1
    place = "{name}:{line}"
    files[file].add("{id},{away},Herons,1,{play},{notes}\n")
    if has_stopped { continue }

    if own.has(:bad_byte) and not own.has(:stray_quote) {
      expected.push("{name}:{if has_long_notes { line + 1 } else { line }}")
      has_stopped = true
    } else if own.has(:extra_cell) or own.has(:stray_quote) {
      expected.push(place)
      has_stopped = true
    } else if own.has(:blank_game) {
      expected.push(place)
      has_blank = true
    } else if own.has(:unknown_play) and not has_blank and wrong_games.add(game) {
      expected.push(place)
    }
  }

  with_tool(() => {
    write_file("a.csv", not_utf8(files[0]))
    write_file("b.csv", not_utf8(files[1]))
    if faults.is_empty() {
      expect run_command("games -r league.json a.csv b.csv").exit_code == 0
    } else {
      expect blamed("a.csv b.csv") == expected
    }
  })
}

test "a home run that makes the third out, scores no run or leaves a runner on is told so"
    with scenarios {
  (half, message) = each(
    (
      strikeouts[..2] + rows(["walk,2,1,0", "home_run,3,,1"]),
      "5: a home run can't make the third out",
    ),
    (walks[..1] + [row("home_run,2,,0")], "3: a home run scores at least one run"),
    (walks[..1] + [row("home_run,0,3,1")], "3: a home run leaves nobody on base"),
  )

  with_tool(() => {
    write_league(`{"innings": 1}`, [[half + called]])
    expect run_command("games -r league.json plays.csv") == refused(1, "plays.csv:{message}")
  })
}

test "a line that isn't UTF-8 is listed after the problems before it, and reading stops there"
    with scenarios {
  with_tool(() => {
    write_file("plays.csv", not_utf8(two_games.replace("error", "fly").replace("Quinn", "Jos~")))
    expect blamed("plays.csv") == ["plays.csv:3", "plays.csv:5"]

    write_file("first.csv", two_games.replace("error", "fly").replace("\ng", "\nh"))
    expect blamed("first.csv plays.csv missing.csv")
      == ["first.csv:3", "plays.csv:3", "plays.csv:5"]
  })
}

test "a line that isn't UTF-8 is told as that, unless a quote before it is never closed"
    with scenarios {
  message = "this line isn't UTF-8. Save the file as CSV in UTF-8"
  (text, problem) = each(
    (two_games.replace("away", "aw~y"), "1: {message}"),
    (two_games.replace("Cy", `"Cy"~`), "4: {message}"),
    (two_games.replace("Cy", `"Cy~`), "4: {message}"),
    ("{two_games}\n~", "9: {message}"),
    (two_games.replace("Bo", `"Bo`).replace("Dee", "D~e"), "3: a quote isn't closed"),
  )

  with_tool(() => {
    write_file("plays.csv", not_utf8(text))
    expect run_command("games -r league.json plays.csv") == refused(1, "plays.csv:{problem}")
  })
}
