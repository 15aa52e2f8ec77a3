import csv
import ./sandlot
import ./scorer

const one_inning = Rules { innings: 1 }
const header = "{scorer.header},batter\n"

const walk_off = """
  g1,Otters,Herons,1,top,strikeout,1,,0,Ana
  g1,Otters,Herons,1,top,walk,1,1,0,Bo
  g1,Otters,Herons,1,top,groundout,3,,0,Cy
  g1,Otters,Herons,1,bottom,home_run,0,,1,"Dee, Jr."

  """

fn read_text(text: Str) -> List<Game> { scorer.read(text, one_inning) }

fn problems(text: Str) -> List<Text> {
  _ = read_text(text) catch e { return e.problems.map(problem => problem.text()) }
  []
}

// --- Columns and cells ---

test "a game is read with its players" {
  [game] = read_text(header + walk_off) else panic("there's one game")
  expect game.final_score() == "Herons 1, Otters 0"
  expect game.plays[3].players == Players { batter: "Dee, Jr." }
  expect game.plays[2].move.outs == 2
}

test "each name is read from its own column" {
  text = """
    fielder,pitcher,runner,batter,{scorer.header}
    Fin,Pia,Ray,Bea,g1,Otters,Herons,1,top,walk,0,1,0
    ,,,,g1,Otters,Herons,,,called,,,
    """
  expect read_text(text)[0].plays[0].players
    == Players { batter: "Bea", runner: "Ray", pitcher: "Pia", fielder: "Fin" }
}

test "a spreadsheet's capitals, spaces, line endings and empty rows are accepted" {
  text = "\u{feff}Game, Away,Home,Inning,Half,Play,Outs,Bases,Runs,Notes\r\n"
    + "g1,Otters,Herons,1,Top, Home run ,0,0,1,wow\r\n,,,,,,,,,\r\ng1,Otters,Herons,,,Called,,,,rain\r\n"
  expect read_text(text)[0].final_score() == "Otters 1, Herons 0"
}

test "a direction mark is ignored at every place in a file" {
  mark = each("\u{200e}", "\u{200f}", "\u{61c}")
  text = "{header}{walk_off},,,,,,,,,\n\n".replace("\n", "\r\n")
  [unmarked] = read_text(text) else panic("there's one game")
  for at in 0..=text.size {
    season = read_text("{text[..at]}{mark}{text[at..]}")
    expect season.map(game => (game.id, game.teams, game.plays))
      == [(unmarked.id, unmarked.teams, unmarked.plays)]
  }
}

test "two columns of notes may have the same heading" {
  text = "{scorer.header},Notes,{each("Notes", "notes")}\n"
    + "g1,Otters,Herons,1,top,home_run,0,,1,wow,far\ng1,Otters,Herons,,,called,,,,rain,\n"
  expect problems(text) == []
}

test "other columns change nothing, whatever they're called and wherever they are" (
  others: List<(u8, u8, Text)>,
) {
  var rows = csv.rows(header + walk_off, ',')
  for (place, heading, text) in others {
    at = Int(place) % (rows[0].size + 1)
    name = ["", " ", "#", "Notes", "notes ", "runs batted in"][heading % 6]
    for index, edit row in rows {
      row.insert(at, if index == 0 { name } else { text })
    }
  }

  var sheet = csv.Writer.for_programs(',')
  for row in rows { sheet.write_row(row) }
  expect read_text(sheet.take_text()).map(game => game.plays)
    == [read_text(header + walk_off)[0].plays]
}

test "a column that's read can't be there twice" {
  heading = each(header.trim().split(',').list() + ["runner", "pitcher", "fielder"])
  text = "{header.trim()},runner,pitcher,fielder, {heading.upper_ascii()}\n"
  expect problems(text)[0].starts_with("a.csv:1: two columns ")
}

test "a file that isn't a table of plays is refused" {
  expect problems("game,away\n") == ["a.csv:1: there's no column named `home`"]
  expect problems("") == ["a.csv:1: there's no column named `game`"]
  expect problems(header + "g1,Otters\n")[0].starts_with("a.csv:2: ")
  expect problems(header + walk_off.replace(`"`, ""))
    == ["a.csv:5: a row has a different number of cells than the header"]
}

test "each bad cell is named, with its line" {
  (good, bad, message) = each(
    ("1,top,walk", "0,top,walk", "`inning` starts at 1"),
    ("1,top,walk", "99999999999999999999,top,walk", "`inning` must be a number"),
    ("1,top,walk", "2,top,walk", "by the league's rules, the game is in the top of the 1st"),
    ("top,walk", "middle,walk", "`half` must be top or bottom"),
    ("walk,1,1,0", "walk,4,1,0", "`outs` must be 0 to 3"),
    ("walk,1,1,0", "walk,0,1,0", "there are fewer outs than before this play"),
    ("walk,1,1,0", "walk,1,4,0", "`bases` must be blank, 1, 2, 3, 12, 13, 23 or 123"),
    ("walk,1,1,0", "walk,1,1,5", "`runs` must be 0 to 4"),
    ("walk,1,1,0", "walk,1,1,-1", "`runs` must be a number"),
    ("walk,1,1,0", "walk,1,,0", "a player in this play isn't out, on base or home"),
    ("Herons,1,top,walk", "Hawks,1,top,walk", "the teams aren't those of this game's first row"),
  )

  expect problems(header + walk_off.replace(good, bad)) == ["a.csv:3: {message}"]
}

test "an unknown play gets the list of known ones" {
  expect problems(header + walk_off.replace("walk", "stroll"))[0].contains("one of single, double,")
}

test "damaged records are read or refused, and never panic" (position: u16, new_byte: u8?) {
  var input = copy (header + walk_off).bytes
  index = Int(position) % input.size
  if new_byte is some(byte) { input[index] = byte } else { input.truncate(index) }
  _ = problems(input.utf8_lossy())
}

// --- Games ---

test "a game's rows may be mixed with another's, and go on in the next file" {
  rows = walk_off.lines()
  first = "{header}{rows[0]}\ng2,Foxes,Comets,1,top,home_run,0,,1,Eli\n{rows[1]}\n"
  second = "{header}{rows[2]}\ng2,Foxes,Comets,,,called,,,,\n{rows[3]}\n"
  season = scorer.read_all([first, second], one_inning)
  expect season.map(game => game.final_score()) == ["Herons 1, Otters 0", "Foxes 1, Comets 0"]
  expect season[0].plays == read_text(header + walk_off)[0].plays
}

test "a game needs an id, and a play before it's called" {
  expect problems(header + walk_off.replace("g1", ""))
    == [2, 3, 4, 5].map(line => "a.csv:{line}: `game` is blank")
  expect problems(header + "g1,Otters,Herons,,,called,,,,\n")
    == ["a.csv:2: a game can't be called before its first play"]
}

test "the first problem of every game is reported" {
  unfinished = "g2,Otters,Herons,1,top,walk,0,1,0,Ana\n"
  alone = "g3,Otters,otters,1,top,walk,0,1,0,Ana\n"
  expect problems(header + walk_off + walk_off + unfinished + alone) == [
    "a.csv:6: the game was already over, at 0-1",
    "a.csv:11: `away` and `home` must name two different teams",
    "a.csv:10: the game isn't over. If it was stopped here, add a row whose play is `called`",
  ]
}

test "a game is refused if any half-inning's last play is lost or repeated" (
  seed: u64,
  small: sandlot.SmallRules,
) {
  rules = small.rules()
  season = sandlot.season(seed, 1, rules)
  rows = season.csv.lines().map(row => "{row}\n")
  for index, play in season.games[0].plays {
    if play.next is :same_half(_) { continue }
    for text in [
      (rows[..index + 1] + rows[index + 2..]).join(""),
      (rows[..index + 2] + rows[index + 1..]).join(""),
    ] {
      expect scorer.read(text, rules) fails Unreadable { .. }
    }
  }
}

// A game that's read without a problem has ended each half-inning just where the other umpire did.
test "games end as an independent umpire ends them" (seed: u64, small: sandlot.SmallRules) {
  style = each(sandlot.Style { calls: 0.2 }, sandlot.hurried)
  season = sandlot.season(seed, 4, small.rules(), style)
  expect season.games.map(game => (Int(game.score.away), Int(game.score.home))) == season.finals
}

// --- The umpire's rows ---

// A made-up game, for an umpire's row to be put into. `rows` start with the header, and `places`
// has each one's inning, half, outs, bases and runs.
data Sample { rows: List<Text>, places: List<List<Text>> }

fn Sample.new(seed: u64, rules: Rules) -> Sample {
  rows = sandlot.season(seed, 1, rules).csv.lines().map(row => "{row}")
  places = rows.map(row => [3, 4, 6, 7, 8].map(column => "{row.split(',').list()[column]}"))
  Sample { rows, places }
}

// Returns the place of the row at `index`, or of the last row if there aren't that many.
fn Sample.place_near(self, index: Int) -> List<Text> { @places[min(index, @places.size - 1)] }

// Returns the records as far as the row at `last`, and then `more`.
fn Sample.cut_after(self, last: Int, more: Str) -> Text { "{@rows[..=last].join("\n")}\n{more}" }

// Returns the place with just the chosen cells filled in.
fn partly(place: [Text], is_filled: [Bool; 5]) -> List<Text> {
  List.filled_by(5, at => if is_filled[at] { place[at] } else { "" })
}

fn umpire_row(play: Str, said: [Text]) -> Text {
  "1,Otters,Herons,{said[0]},{said[1]},{play},{said[2..].join(",")},,,,\n"
}

fn is_true_of(said: [Text], truth: [Text]) -> Bool {
  [0, 1, 2, 3, 4].all(at => said[at] == "" or said[at] == truth[at])
}

test "a `called` row can't bring in runs, or be in an inning that the plays never reached" {
  homer = "g1,Otters,Herons,1,top,home_run,0,,1,Ana\n"
  called = each("g1,Otters,Herons,,,called,,,2,\n", "g1,Otters,Herons,5,bottom,called,,,,\n")
  [problem] = problems(header + homer + called) else panic("it should have one problem")
  expect problem.starts_with("a.csv:3: a `called` row ")
}

// The row takes some of its cells from a later play, as if the plays between them were lost.
test "a `called` row is accepted just when all that it says is true of the game" (
  seed: u64,
  lost: u8,
  is_filled: [Bool; 5],
) {
  rules = Rules { innings: 2, run_cap: 3, extra_innings: 0 }
  game = Sample(seed, rules)
  for last in 1..game.rows.size - 1 {
    said = partly(game.place_near(last + Int(lost % 8)), is_filled)
    row = umpire_row("called", said)

    // Between half-innings, the game is as much in the next one as in the last.
    (here, next) = (game.places[last], game.places[last + 1])
    is_true = is_true_of(said, here[..4] + ["0"])
      or (next[1] != here[1] and is_true_of(said, next[..2] + ["0", "", "0"]))

    refused_at = scorer.read(game.cut_after(last, row), rules).map(_ => 0) catch e {
      e.problems.map(problem => Int(problem.line))
    }

    expect (row, refused_at) == (row, [if is_true { 0 } else { last + 2 }])
  }
}

test "a `last_inning` row is refused before the first play, after the end and a second time" {
  rows = walk_off.lines().map(row => "{row}\n")
  last = "g1,Otters,Herons,,,{each("last_inning", "Last inning")},,,,\n"
  expect problems(header + last + walk_off)
    == ["a.csv:2: the last inning can't be announced before a game's first play"]
  expect problems(header + walk_off + last) == ["a.csv:6: the game was already over, at 0-1"]
  expect problems(header + rows[0] + "g1,Otters,Herons,,,called,,,,\n" + last)
    == ["a.csv:4: the game was already over, at 0-0"]
  expect problems(header + rows[0] + last + last)
    == ["a.csv:4: this game's last inning has already been announced"]
}

// The row takes some of its cells from a nearby play. That says where the next play starts only if
// it's the play just before, in the same half-inning.
test "a `last_inning` row is accepted just when all that it says is true of the next play's start" (
  seed: u64,
  shift: u8,
  is_filled: [Bool; 5],
) {
  rules = Rules { innings: 3, run_cap: 3, extra_innings: 1, extra_innings_bases: "2" }
  game = Sample(seed, rules)
  for last in 1..game.rows.size - 1 {
    (here, next) = (game.places[last], game.places[last + 1])
    truth: List<Text> = if next[1] == here[1] {
      here[..4] + ["0"]
    } else {
      next[..2] + ["0", if next[0] == "4" { "2" } else { "" }, "0"]
    }

    source = if shift % 4 == 3 { truth } else { game.place_near(last + Int(shift % 4)) }
    said = partly(source, is_filled)
    row = umpire_row("last_inning", said)
    text = game.cut_after(last, row + umpire_row("called", List.filled(5, "")))

    // The `called` row may be refused, since the announcement can end the game.
    is_refused = scorer.read(text, rules).is_empty() catch e { e.problems[0].line == last + 2 }
    expect (row, is_refused) == (row, not is_true_of(said, truth))
  }
}
