// Reads play records, which are CSV files with a row for each play.
import csv
import unicode
import ./games { Call, Entry, Game, Players, Refusal, Scorebook, Teams }
import ./league { HalfInning, Rules, Side }
import ./plays { Bases, Kind, OutsMade, PlayRuns }

const required_columns: List<Text> = [
  "game", "away", "home", "inning", "half", "play", "outs", "bases", "runs",
]

const name_columns: List<Text> = ["batter", "runner", "pitcher", "fielder"]

// `bad_line` is the first line that isn't UTF-8. Only the rows that end before it are read.
pub data File { name: Text, text: Text, bad_line: Int? = none }
pub data Problem { file: Text, line: Int, message: Text }

// Has the first problem in each game, as far as the records can be followed, so that a scorer can
// mend them all at once.
pub data Unreadable { problems: List<Problem> }

pub fn Problem.text(self) -> Text { "{@file}:{@line}: {@message}" }

pub fn File.decode(name: Str, bytes: [u8]) -> File {
  claim (result.bad_line is none) == (bytes.utf8() is not none)

  if bytes.utf8() is some(text) { return File { name, text } }

  index = bytes.split('\n').list().find_where(line => line.utf8() is none)
    else panic("no character has a line break in it")
  File { name, text: bytes.utf8_lossy(), bad_line: index + 1 }
}

data BadRow { message: Text }

// A game's rows so far. `file` and `line` say where the latest was.
type Draft { teams: Teams, book: Scorebook, file: Text, line: Int, is_refused: Bool = false }

data Row { columns: [Text], cells: [Text] } where columns.size == cells.size

// Drops the invisible direction marks that come with pasted text.
fn without_marks(text: Str) -> Text {
  text.replace("\u{200e}", "").replace("\u{200f}", "").replace("\u{61c}", "")
}

fn single_spaced(text: Str) -> Text { unicode.words(text).join(" ") }

// Returns what a cell with this text reads as, so that a typed name can be compared with one.
pub fn as_cell(text: Str) -> Text { single_spaced(without_marks(text)) }

// A column that the file lacks reads as blank.
fn cell(row: Row, column: Str) -> Text {
  index = row.columns.find_where(name => name == column) else return ""
  single_spaced(row.cells[index])
}

fn number(row: Row, column: Str) -> Int {
  cell(row, column).parse_digits(10) else fail BadRow { message: "`{column}` must be a number" }
}

// Accepts "Fielder's choice" as well as "fielders_choice".
fn play_name(row: Row) -> Text {
  cell(row, "play").lower_ascii().replace(" ", "_").replace("'", "").replace("’", "")
}

fn read_inning(row: Row) -> league.Positive {
  league.Positive.of(number(row, "inning")) else fail BadRow { message: "`inning` starts at 1" }
}

fn read_batting(row: Row) -> Side {
  name = cell(row, "half").lower_ascii()
  Side.all.first_where(side => side.half_name() == name)
    else fail BadRow { message: "`half` must be top or bottom" }
}

fn read_outs(row: Row) -> OutsMade {
  OutsMade.of(number(row, "outs")) else fail BadRow { message: "`outs` must be 0 to 3" }
}

fn read_bases(row: Row) -> Bases {
  plays.parse_bases(cell(row, "bases"))
    else fail BadRow { message: "`bases` must be blank, 1, 2, 3, 12, 13, 23 or 123" }
}

fn read_runs(row: Row) -> PlayRuns {
  PlayRuns.of(number(row, "runs")) else fail BadRow { message: "`runs` must be 0 to 4" }
}

fn read_call(row: Row) -> Call {
  Call {
    inning: if cell(row, "inning").is_empty() { none } else { read_inning(row) },
    batting: if cell(row, "half").is_empty() { none } else { read_batting(row) },
    outs: if cell(row, "outs").is_empty() { none } else { read_outs(row) },
    bases: if cell(row, "bases").is_empty() { none } else { read_bases(row) },
    runs: if cell(row, "runs").is_empty() { none } else { read_runs(row) },
  }
}

fn read_entry(row: Row) -> Entry {
  half = HalfInning { inning: read_inning(row), batting: read_batting(row) }
  kind = Kind.from_name(play_name(row)) else {
    known = Kind.all.map(each_kind => each_kind.name).join(", ")
    fail BadRow { message: "`play` must be one of {known}, last_inning or called" }
  }

  players = Players {
    batter: cell(row, "batter"),
    runner: cell(row, "runner"),
    pitcher: cell(row, "pitcher"),
    fielder: cell(row, "fielder"),
  }

  Entry { half, kind, outs: read_outs(row), bases: read_bases(row), runs: read_runs(row), players }
}

fn read_teams(row: Row) -> Teams { Teams { away: cell(row, "away"), home: cell(row, "home") } }

fn Draft.add(edit self, row: Row) {
  claim @book.rules == old @book.rules

  if read_teams(row) != @teams {
    fail BadRow { message: "the teams aren't those of this game's first row" }
  }

  away = unicode.name_key(@teams.away)
  home = unicode.name_key(@teams.home)
  if away.is_empty() or home.is_empty() or away == home {
    fail BadRow { message: "`away` and `home` must name two different teams" }
  }

  {
    match play_name(row) {
      "called" => @book.call(read_call(row))
      "last_inning" => @book.announce(read_call(row))
      else => @book.add(read_entry(row))
    }
  } catch Refusal(why) {
    fail BadRow { message: why.message() }
  }
}

spec fn all_follow(drafts: Map<Text, Draft>, rules: Rules) -> Bool {
  every _, draft in drafts { draft.book.rules == rules }
}

// Reads the next row, and returns false if there's none. It fails at a line that isn't UTF-8.
fn next_row(file: File, edit reader: csv.Reader) -> Bool {
  line = file.bad_line else return reader.next()
  has_row = reader.next() catch bad {
    if bad.line < line { fail bad }
    false
  }

  // A quoted cell may run over several lines.
  if has_row and reader.line + reader.row.sum(text => text.count("\n")) < line { return true }
  message = "this line isn't UTF-8. Save the file as CSV in UTF-8"
  fail Problem { file: file.name, line, message }
}

// Returns the columns' names. Those that are ignored may repeat, which csv.named_reader refuses.
fn read_header(file: File, edit reader: csv.Reader) -> List<Text> {
  columns: List<Text> = if next_row(file, edit reader) {
    reader.row.map(name => name.trim().lower_ascii())
  } else {
    []
  }

  for name in required_columns + name_columns {
    count = columns.count(column => column == name)
    if count == 0 and required_columns.has(name) {
      fail Problem {
        file: file.name,
        line: reader.line,
        message: "there's no column named `{name}`",
      }
    }

    if count > 1 {
      fail Problem { file: file.name, line: reader.line, message: "two columns are named `{name}`" }
    }
  }

  columns
}

fn read_file(
  file: File,
  rules: Rules,
  edit drafts: Map<Text, Draft>,
  edit problems: List<Problem>,
  edit has_blank_game: Bool,
) {
  proved require all_follow(drafts, rules)
  claim all_follow(drafts, rules)
  claim if succeeds { file.bad_line is none }

  // The marks go first, since one may be in a heading, in an empty row or outside a cell's quotes.
  unmarked = without_marks(file.text)
  var reader = csv.reader(unmarked, ',')
  columns = read_header(file, edit reader)
  while next_row(file, edit reader) {
    invariant all_follow(drafts, rules)

    line = reader.line
    if reader.row.all(text => text.is_blank()) { continue }
    if reader.row.size != columns.size { fail csv.ParseError { line, kind: :wrong_cell_count } }
    row = Row { columns, cells: reader.row }
    id = cell(row, "game")
    if id.is_empty() {
      has_blank_game = true
      problems.push(Problem { file: file.name, line, message: "`game` is blank" })
    }

    // Any game may have lost that row, so no later one can be judged.
    if has_blank_game { continue }
    edit draft = drafts.get_or_insert_by(id, () => {
      Draft { teams: read_teams(row), book: Scorebook(rules), file: file.name, line }
    })

    if draft.is_refused { continue }
    draft.file = file.name
    draft.line = line
    draft.add(row) catch bad {
      draft.is_refused = true
      problems.push(Problem { file: file.name, line, message: bad.message })
    }
  }
}

// Returns every game, in the order of their first rows, or fails if any of them can't be right.
pub fn read(files: [File], rules: Rules) -> List<Game> {
  // Every game was replayed under this league's rules.
  claim if succeeds {
    every game in result { game.rules == rules }
  }

  // Nothing is charted or learned from if any file has a line that isn't UTF-8.
  claim if succeeds {
    every file in files { file.bad_line is none }
  }

  var drafts = Map<Text, Draft>(), problems = List<Problem>(), has_blank_game = false
  for file in files {
    read_file(file, rules, edit drafts, edit problems, edit has_blank_game) catch e {
      problems.push(match e {
        Problem(problem) => problem
        csv.ParseError(bad) => Problem {
          file: file.name,
          line: bad.line,
          message: "{bad.kind.message()}",
        }
      })

      // The rest of this file is unknown, so a game that looks unfinished may not be.
      fail Unreadable { problems }
    }
  }

  // A row with a blank `game` may be the end of any game that looks unfinished.
  if has_blank_game { fail Unreadable { problems } }

  var season = List<Game>()
  for id, draft in take drafts {
    if draft.is_refused { continue }
    game = (take draft.book).finish(id, draft.teams) catch why {
      problems.push(Problem { file: draft.file, line: draft.line, message: why.message() })
      continue
    }

    season.push(game)
  }

  if not problems.is_empty() { fail Unreadable { problems } }
  season
}
