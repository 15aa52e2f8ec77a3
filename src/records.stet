// Judges the rows of the play records, to get every game or else a list of problems.
//
// So that a scorer can mend them all at once, the list has the first problem of each game, and then
// each game that isn't over. But that needs every row. Once one is lost, by a blank `game` or where
// reading stops (see sheets.stet), only lost rows are added to the list.
import unicode
import ./games { Entry, Game, Players, Refusal, Scorebook, Teams, UmpireEntry }
import ./league { HalfInning, Rules, Side }
import ./plays { Bases, Kind, OutsMade, PlayRuns }
import ./sheets { File, Problem, Row }

pub data Unreadable { problems: List<Problem> }

data BadRow { message: Text }

// A game's rows so far. `file` and `line` say where the latest was.
type Draft { teams: Teams, book: Scorebook, file: Text, line: Int, is_refused: Bool = false }

// All that's known from the rows so far. `drafts` has the games by their ids.
type Reading {
  rules: Rules,
  drafts: Map<Text, Draft> = Map(),
  problems: List<Problem> = [],
  has_lost_row: Bool = false,
}
  claim every _, draft in @drafts { draft.book.rules == @rules }

fn number(row: Row, column: Str) -> Int {
  row.cell(column).parse_digits(10) else fail BadRow { message: "`{column}` must be a number" }
}

// Accepts "Fielder's choice" as well as "fielders_choice".
fn play_name(row: Row) -> Text {
  row.cell("play").lower_ascii().replace(" ", "_").replace("'", "").replace("’", "")
}

fn read_inning(row: Row) -> league.Positive {
  league.Positive.of(number(row, "inning")) else fail BadRow { message: "`inning` starts at 1" }
}

fn read_batting(row: Row) -> Side {
  name = row.cell("half").lower_ascii()
  Side.all.first_where(side => side.half_name() == name)
    else fail BadRow { message: "`half` must be top or bottom" }
}

fn read_outs(row: Row) -> OutsMade {
  OutsMade.of(number(row, "outs")) else fail BadRow { message: "`outs` must be 0 to 3" }
}

fn read_bases(row: Row) -> Bases {
  plays.parse_bases(row.cell("bases"))
    else fail BadRow { message: "`bases` must be blank, 1, 2, 3, 12, 13, 23 or 123" }
}

fn read_runs(row: Row) -> PlayRuns {
  PlayRuns.of(number(row, "runs")) else fail BadRow { message: "`runs` must be 0 to 4" }
}

fn read_umpire_entry(row: Row) -> UmpireEntry {
  UmpireEntry {
    inning: if row.cell("inning").is_empty() { none } else { read_inning(row) },
    batting: if row.cell("half").is_empty() { none } else { read_batting(row) },
    outs: if row.cell("outs").is_empty() { none } else { read_outs(row) },
    bases: if row.cell("bases").is_empty() { none } else { read_bases(row) },
    runs: if row.cell("runs").is_empty() { none } else { read_runs(row) },
  }
}

fn read_entry(row: Row, play: Str) -> Entry {
  half = HalfInning { inning: read_inning(row), batting: read_batting(row) }
  kind = Kind.from_name(play) else {
    known = Kind.all.map(each_kind => each_kind.name).join(", ")
    fail BadRow { message: "`play` must be one of {known}, last_inning or called" }
  }

  players = Players {
    batter: row.cell("batter"),
    runner: row.cell("runner"),
    pitcher: row.cell("pitcher"),
    fielder: row.cell("fielder"),
  }

  Entry { half, kind, outs: read_outs(row), bases: read_bases(row), runs: read_runs(row), players }
}

fn read_teams(row: Row) -> Teams { Teams { away: row.cell("away"), home: row.cell("home") } }

fn Draft.add(edit self, row: Row) {
  claim @book.rules == old @book.rules

  if read_teams(row) != @teams {
    fail BadRow { message: "the teams aren't those of this game's first row" }
  }

  away = unicode.name_key(@teams.away)
  home = unicode.name_key(@teams.home)
  if away.is_empty() or home.is_empty() or away == home {
    fail BadRow { message: "`away` and `home` must name two different teams" }
  }

  play = play_name(row)
  {
    match play {
      "called" => @book.call(read_umpire_entry(row))
      "last_inning" => @book.announce(read_umpire_entry(row))
      else => @book.add(read_entry(row, play))
    }
  } catch Refusal(why) {
    fail BadRow { message: why.message() }
  }
}

// Lists a row that can't be matched to its game. Any game may have lost it, so a later row that
// looks wrong may be right, and a game that looks unfinished may be over.
fn Reading.lose_row(edit self, take problem: Problem) {
  @problems.push(problem)
  @has_lost_row = true
}

fn Reading.add(edit self, row: Row) {
  claim @rules == old @rules

  id = row.cell("game")
  if id.is_empty() { @lose_row(row.problem("`game` is blank")) }
  if @has_lost_row { return }

  edit draft = @drafts.get_or_insert_by(id, () => {
    Draft { teams: read_teams(row), book: Scorebook(@rules), file: row.file, line: row.line }
  })

  if draft.is_refused { return }
  draft.file = row.file
  draft.line = row.line
  draft.add(row) catch bad {
    draft.is_refused = true
    @problems.push(row.problem(bad.message))
  }
}

fn Reading.finish(take self) -> List<Game> {
  claim if succeeds {
    not old @has_lost_row and every game in result { game.rules == old @rules }
  }

  var problems = take @problems
  if @has_lost_row { fail Unreadable { problems } }

  var season = List<Game>()
  for id, draft in take @drafts {
    if draft.is_refused { continue }
    game = (take draft.book).finish(id, draft.teams) catch why {
      problems.push(Problem { file: draft.file, line: draft.line, message: why.message() })
      continue
    }

    season.push(game)
  }

  if not problems.is_empty() { fail Unreadable { problems } }
  season
}

// Returns every game, in the order of their first rows, or fails if any of them can't be right.
pub fn read(files: [File], rules: Rules) -> List<Game> {
  // Every game was replayed under this league's rules.
  claim if succeeds {
    every game in result { game.rules == rules }
  }

  // Nothing is charted or learned from if any file has a line that isn't UTF-8.
  claim if succeeds {
    every file in files { file.bad_line is none }
  }

  var reading = Reading { rules }
  sheets.each_row(files, row => reading.add(row)) catch stop { reading.lose_row(stop) }
  reading.finish()
}
