// Tests which records are refused, and which lines are listed, through the whole program.
import server/scenarios { read_file, run_command, write_file }
import /src/main { refused, two_games, with_tool, write_league }
import /src/scorer { called, header, not_utf8, row, rows, strikeouts, walks }

// Returns the file and line of each problem, in records that have to be refused.
fn blamed(files: Str) -> List<Text> {
  ran = run_command("games -r league.json {files}")
  expect ran.exit_code == 1 and ran.stdout.is_empty()
  ran.stderr.lines().map(message => "{message.trim_prefix("swing: ").cut_text(": ").0}")
}

type Fault = blank_game | unknown_play | extra_cell | stray_quote | bad_byte

test "a wrong record in any game stops every command, and nothing is saved" with scenarios {
  (half, message) = each(
    (
      rows(["triple,0,1,0"]),
      "2: a double leaves nobody on first, and a triple nobody on first or second",
    ),
    (
      rows(["triple,0,3,0", "strikeout,1,3,0", "strikeout,2,3,0", "flyout,3,,1"]),
      "5: no run scores when the batter makes the third out",
    ),
  )

  with_tool(() => {
    write_file("more.csv", scorer.write([[half + called]]))
    command = each("games", "plays --game g1", "chart --game g1")
    expect run_command("{command} -r league.json plays.csv more.csv -o saved")
      == refused(1, "more.csv:{message}")
    expect read_file("saved") is none
  })
}

test "a walk-off's row has to account for the runners whose runs don't count" with scenarios {
  with_tool(() => {
    write_league(`{"innings": 1}`, [[strikeouts, walks + [row("double,0,23,1")]]])
    expect run_command("games -r league.json plays.csv")
      == refused(1, "plays.csv:8: a player in this play isn't out, on base or home")
  })
}

test "a home run that makes the third out, scores no run or leaves a runner on is told so"
    with scenarios {
  (half, message) = each(
    (
      strikeouts[..2] + rows(["walk,2,1,0", "home_run,3,,1"]),
      "5: a home run can't make the third out",
    ),
    (walks[..1] + [row("home_run,2,,0")], "3: a home run scores at least one run"),
    (walks[..1] + [row("home_run,0,3,1")], "3: a home run leaves nobody on base"),
  )

  with_tool(() => {
    write_league(`{"innings": 1}`, [[half + called]])
    expect run_command("games -r league.json plays.csv") == refused(1, "plays.csv:{message}")
  })
}

test "an unfinished game is blamed at its last row, in whichever file that is" with scenarios {
  with_tool(() => {
    write_file("league.json", `{"innings": 6}`)
    write_file(
      "plays.csv",
      """
        {header}
        1,Otters,Herons,1,top,walk,0,1,0

        """,
    )
    write_file(
      "more.csv",
      """
        {header}
        1,Otters,Herons,1,top,steal,0,2,0
        2,Foxes,Comets,1,top,walk,0,1,0
        2,Foxes,Comets,,,called,,,

        """,
    )
    expect blamed("plays.csv more.csv") == ["more.csv:2"]
  })
}

test "each row with a blank `game` is listed, and the right row after it isn't" with scenarios {
  with_tool(() => {
    write_file(
      "plays.csv",
      """
        {header},batter
        1,Foxes,Comets,1,top,strikeout,1,,0,
        1,Foxes,Comets,1,top,fly,2,,0,
        2,Otters,Herons,1,top,walk,0,1,0,
        2,Otters,Herons,1,top,strikeout,1,1,0,
        ,Otters,Herons,1,top,walk,1,12,0,
        2,Otters,Herons,1,top,double,1,23,1,
        3,Owls,Hawks,1,top,strikeout,1,,0,
        ,Owls,Hawks,1,top,walk,1,1,0,
        3,Owls,Hawks,1,top,steal,1,2,0,
        2,Otters,Herons,,,called,,,,
        3,Owls,Hawks,,,called,,,,

        """,
    )
    expect blamed("plays.csv") == ["plays.csv:3", "plays.csv:6", "plays.csv:9"]
  })
}

test "a row with a blank `game` is listed in a later file too" with scenarios {
  with_tool(() => {
    write_file("league.json", `{"innings": 6}`)
    write_file(
      "plays.csv",
      """
        {header}
        1,Otters,Herons,1,top,walk,0,1,0
        ,Otters,Herons,1,top,walk,0,12,0

        """,
    )
    write_file(
      "more.csv",
      """
        {header}
        1,Otters,Herons,1,top,walk,0,123,0
        ,Otters,Herons,,,called,,,

        """,
    )
    expect blamed("plays.csv more.csv") == ["plays.csv:3", "more.csv:3"]
  })
}

test "a record that isn't UTF-8 exits with 1, and gives its line" with scenarios {
  with_tool(() => {
    write_file("plays.csv", not_utf8(two_games.replace("Cy", "Jos~")))
    expect run_command("games -r league.json plays.csv")
      == refused(1, "plays.csv:4: this line isn't UTF-8. Save the file as CSV in UTF-8")
  })
}

test "a line that isn't UTF-8 is listed after the problems before it, and reading stops there"
    with scenarios {
  with_tool(() => {
    write_file("plays.csv", not_utf8(two_games.replace("error", "fly").replace("Quinn", "Jos~")))
    expect blamed("plays.csv") == ["plays.csv:3", "plays.csv:5"]

    write_file("first.csv", two_games.replace("error", "fly").replace("\ng", "\nh"))
    expect blamed("first.csv plays.csv missing.csv")
      == ["first.csv:3", "plays.csv:3", "plays.csv:5"]
  })
}

test "a line that isn't UTF-8 is told as that, unless a quote before it is never closed"
    with scenarios {
  message = "this line isn't UTF-8. Save the file as CSV in UTF-8"
  (text, problem) = each(
    (two_games.replace("away", "aw~y"), "1: {message}"),
    (two_games.replace("Cy", `"Cy"~`), "4: {message}"),
    (two_games.replace("Cy", `"Cy~`), "4: {message}"),
    ("{two_games}\n~", "9: {message}"),
    (two_games.replace("Bo", `"Bo`).replace("Dee", "D~e"), "3: a quote isn't closed"),
  )

  with_tool(() => {
    write_file("plays.csv", not_utf8(text))
    expect run_command("games -r league.json plays.csv") == refused(1, "plays.csv:{problem}")
  })
}

test "whatever byte of the records is damaged, a refusal exits with 1 and gives a line" (
  position: u16,
  new_byte: u8,
) with scenarios {
  var damaged = copy two_games.bytes
  index = Int(position) % damaged.size
  damaged[index] = new_byte
  with_tool(() => {
    write_file("plays.csv", damaged)
    ran = run_command("games -r league.json plays.csv")
    expect ran.exit_code == if ran.stderr.is_empty() { 0 } else { 1 }

    places = ran.stderr.lines()
      .map(message => message.trim_prefix("swing: plays.csv:").cut(':').0.to_int())
    expect not places.has(none)
    if damaged.utf8() is none { expect places == [some(two_games[..index].count("\n") + 1)] }
  })
}

// Three games of four rows take turns, and go on from a.csv to b.csv. Each fault comes with a
// number that picks its row. A long note takes two lines, and any bad byte is in the second.
test "just the rows at fault are listed, as far as the records can be followed" (
  faults: List<(u8, Fault)>,
  split: u8,
  has_long_notes: Bool,
) with scenarios {
  plays = ["top,strikeout,1,,0", "top,walk,1,1,0", "top,groundout,3,,0", "bottom,home_run,0,,1"]
  var files = List.filled(2, "{header},notes\n"), expected = List<Text>()
  var wrong_games = Set<Int>(), has_blank = false, has_stopped = false
  for index in 0..12 {
    own = faults.filter(fault => fault.0 % 12 == index).map(fault => fault.1)
    game = index % 3
    id: Text = if own.has(:blank_game) { ["", " ", "\u{a0}\u{200e}"][game] } else { "g{game}" }
    play = if own.has(:unknown_play) { "top,fly,1,,0" } else { plays[index / 3] }
    away = if own.has(:stray_quote) { `Ott"ers` } else { "Otters" }
    note = if own.has(:bad_byte) { "Jos~" } else { "windy" }
    var notes: Text = if has_long_notes { "\"cold\n{note}\"" } else { note }
    if own.has(:extra_cell) { notes.add(",wet") }

    file = if index < split % 13 { 0 } else { 1 }
    name = ["a.csv", "b.csv"][file]
    line = files[file].count("\n") + 1
    place = "{name}:{line}"
    files[file].add("{id},{away},Herons,1,{play},{notes}\n")
    if has_stopped { continue }

    if own.has(:bad_byte) and not own.has(:stray_quote) {
      expected.push("{name}:{if has_long_notes { line + 1 } else { line }}")
      has_stopped = true
    } else if own.has(:extra_cell) or own.has(:stray_quote) {
      expected.push(place)
      has_stopped = true
    } else if own.has(:blank_game) {
      expected.push(place)
      has_blank = true
    } else if own.has(:unknown_play) and not has_blank and wrong_games.add(game) {
      expected.push(place)
    }
  }

  with_tool(() => {
    write_file("a.csv", not_utf8(files[0]))
    write_file("b.csv", not_utf8(files[1]))
    if faults.is_empty() {
      expect run_command("games -r league.json a.csv b.csv").exit_code == 0
    } else {
      expect blamed("a.csv b.csv") == expected
    }
  })
}
