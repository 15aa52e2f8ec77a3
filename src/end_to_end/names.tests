// Tests that direction marks and odd spaces change no name, through the whole program.
import server/scenarios { CommandResult, read_file, run_command, write_file }
import /src/main { refused, two_games, with_tool }
import /src/scorer { Halves, header, row, strikeouts }

// The Comets win this in the bottom of the 1st.
const luca_singles: Halves = [
  strikeouts,
  [row("triple,0,3,0", "Owen"), row("single,0,1,1", "Luca")],
]

type Mark = left_to_right | right_to_left | arabic_letter

// Each mark comes with a number that picks its place.
fn with_marks(text: Str, marks: [(u16, Mark)]) -> Text {
  var chars = text.char_list()
  for (place, mark) in marks {
    chars.insert(Int(place) % (chars.size + 1), ['\u{200e}', '\u{200f}', '\u{61c}'][Int(mark)])
  }

  chars.map(c => "{c}").join("")
}

// What's typed before, between and after a name's two words. Each number picks a character.
data Spacing { before: List<u8>, between: List<u8>, after: List<u8> }

fn gap(picks: [u8]) -> Text {
  picks.map(pick => [" ", "\u{a0}", "\t", "\u{3000}", "\u{200e}"][pick % 5]).join("")
}

fn Spacing.around(self, first: Str, second: Str) -> Text {
  space = [" ", "\u{a0}"][@between.size % 2]
  "{gap(@before)}{first}{gap(@between)}{space}{second}{gap(@after)}"
}

test "a direction mark after a pasted name isn't shown, and needn't be typed" with scenarios {
  with_tool(() => {
    text = scorer.write([luca_singles], "Foxes,Comets")
    write_file("plays.csv", text)
    choice = "-r league.json plays.csv --game 1 --team Comets"
    unmarked_chart = run_command("chart {choice}").stdout

    marked = text.replace("Comets", "Comets\u{200e}").replace("Luca", "Luca\u{200e}")
    write_file("plays.csv", marked)
    expect run_command("plays {choice}").stdout == """
      Inning    Play       Outs  Bases  Foxes  Comets  Comets win
      top 1     strikeout     1             0       0         60%
      top 1     strikeout     2             0       0         68%
      top 1     strikeout     3             0       0         73%
      bottom 1  triple        0      3      0       0         95%
      bottom 1  single        0      1      0       1        100%

      Comets 1, Foxes 0 (walk-off in the 1st)
      Winning play: single by Luca in the bottom of the 1st

      """
    expect run_command("chart {choice} --out game.svg") == CommandResult {}
    expect read_file("game.svg") == unmarked_chart
  })
}

test "a direction mark in just one row doesn't change its game, its teams or its play"
    with scenarios {
  with_tool(() => {
    write_file(
      "plays.csv",
      """
        {header},batter
        May 3,Red Foxes,Comets,1,top,strikeout,1,,0,
        May 3,\u{200f}Red \u{200e} Foxes,Comets,1,top,strikeout,2,,0,
        May 3\u{61c},Red Foxes,Comets,1,top,strikeout,3,,0,
        May 3,Red Foxes,Comets,1,bottom,triple\u{200e},\u{200f}0,3,0,Owen
        May 3,Red Foxes,Comets,1,bottom,single,0,1,1,Luca

        """,
    )
    expect run_command("games -r league.json plays.csv").stdout == """
      Game   Teams                Final score            Ending
      May 3  Red Foxes at Comets  Comets 1, Red Foxes 0  walk-off in the 1st

      """
  })
}

test "direction marks change no answer, wherever they are in the records, --game or --team" (
  in_records: List<(u16, Mark)>,
  in_game: List<(u16, Mark)>,
  in_team: List<(u16, Mark)>,
) with scenarios {
  // This has what a spreadsheet adds: a byte-order mark, quotes, an empty row and CR LF.
  sheet = "\u{feff}{two_games},,,,,,,,,,,\n".replace("Dee", `"Dee, Jr."`).replace("\n", "\r\n")
  (command, text, game, team, exit_code) = each(
    ("plays", sheet, "g1", "otters", 0),
    ("chart", sheet, "g1", "Herons", 0),
    ("plays", sheet.replace("error,1,1,0", "error,1,1,1"), "g1", "Herons", 1),
    ("plays", sheet, "g3", "Herons", 2),
    ("plays", sheet, "g2", "Foxes", 2),
  )

  with_tool(() => {
    write_file("plays.csv", text)
    unmarked = run_command("{command} -r league.json plays.csv -g {game} -t {team}")
    expect unmarked.exit_code == exit_code

    write_file("plays.csv", with_marks(text, in_records))
    choice = "-g '{with_marks(game, in_game)}' -t '{with_marks(team, in_team)}'"
    expect run_command("{command} -r league.json plays.csv {choice}") == unmarked
  })
}

test "a game and a team can be given as the records have them, with their odd spaces"
    with scenarios {
  with_tool(() => {
    text = scorer.write([luca_singles], "Red\u{a0}Foxes,Comets")
    write_file("plays.csv", text.replace("\n1,", "\nMay  3,"))
    choice = "--game 'May  3 ' --team 'red\u{a0}foxes\u{200f}'"
    expect run_command("plays -r league.json plays.csv {choice}").stdout == """
      Inning    Play       Outs  Bases  Red Foxes  Comets  Red Foxes win
      top 1     strikeout     1                 0       0            40%
      top 1     strikeout     2                 0       0            32%
      top 1     strikeout     3                 0       0            27%
      bottom 1  triple        0      3          0       0             5%
      bottom 1  single        0      1          0       1             0%

      Comets 1, Red Foxes 0 (walk-off in the 1st)
      Winning play: single by Luca in the bottom of the 1st

      """
  })
}

// Each name has a neighbor that differs only by having no space, or by its capitals.
test "spacing never changes which game or team is meant, and capitals matter only in a game" (
  written: Spacing,
  typed: Spacing,
) with scenarios {
  text = """
    {header}
    May3,Red Foxes,RedFoxes,1,top,walk,0,1,0
    may 3,Red Foxes,RedFoxes,1,top,double,0,2,0
    May 3,Red Foxes,RedFoxes,1,top,triple,0,3,0
    May3,Red Foxes,RedFoxes,,,called,,,
    may 3,Red Foxes,RedFoxes,,,called,,,
    May 3,Red Foxes,RedFoxes,,,called,,,
    """
  with_tool(() => {
    command = "plays -r league.json plays.csv"
    write_file("plays.csv", text)
    plain = run_command("{command} -g 'May 3' -t 'Red Foxes'")
    expect plain.stdout.contains("triple") and plain.stdout.contains("Red Foxes win")

    respaced = text.replace("May 3", written.around("May", "3"))
    write_file("plays.csv", respaced.replace("Red Foxes", written.around("Red", "Foxes")))
    team = typed.around("RED", "foxes")
    expect run_command("{command} -g '{typed.around("May", "3")}' -t '{team}'") == plain
    expect run_command("{command} -g '{typed.around("MAY", "3")}'")
      == refused(2, "there's no game `MAY 3`. `swing games` lists them")
  })
}
