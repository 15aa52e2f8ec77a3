// Writes play records for the tests, as a scorer would, and reads them back.
import ./games { Game }
import ./league { Rules }
import ./records
import ./sheets

// The header row of the columns that are required, and of those with all four names as well.
pub const header = "game,away,home,inning,half,play,outs,bases,runs"
pub const full_header = "{header},batter,runner,pitcher,fielder"

// `cells` are a row's play, outs, bases and runs. Its inning and half come from where it is in its
// game, unless they're left blank.
pub data Row { cells: Text, batter: Text = "", runner: Text = "", is_half_blank: Bool = false }

// The rows of each half-inning of one game, from the top of the 1st.
pub type Halves = List<List<Row>>

pub fn row(cells: Str, batter: Str = "", runner: Str = "") -> Row { Row { cells, batter, runner } }

// Returns a row with no names for each of these.
pub fn rows(all_cells: [Str]) -> List<Row> { all_cells.map(cells => row(cells)) }

pub const strikeouts = rows(["strikeout,1,,0", "strikeout,2,,0", "strikeout,3,,0"])
pub const walks = rows(["walk,0,1,0", "walk,0,12,0", "walk,0,123,0"])
pub const homer = rows(["home_run,0,,1"])
pub const grand_slam = walks + [row("home_run,0,,4")]
pub const three_run_double = walks + [row("double,0,2,3")]
pub const announced: List<Row> = [Row { cells: "last_inning,,,", is_half_blank: true }]
pub const called: List<Row> = [Row { cells: "called,,,", is_half_blank: true }]

fn Row.has_name(self) -> Bool { not @batter.is_empty() or not @runner.is_empty() }

// Returns the records of these games, whose ids count up from 1. There are columns for the batter
// and the runner only if some row has a name.
pub fn write(season: [Halves], teams: Str = "Otters,Herons") -> Text {
  has_names = season.any(halves => halves.any(half => half.any(entry => entry.has_name())))
  var text: Text = if has_names { "{header},batter,runner\n" } else { "{header}\n" }
  for game, halves in season {
    for index, half in halves {
      for entry in half {
        place: Text = if entry.is_half_blank {
          ","
        } else {
          "{index / 2 + 1},{["top", "bottom"][index % 2]}"
        }

        names: Text = if has_names { ",{entry.batter},{entry.runner}" } else { "" }
        text.add("{game + 1},{teams},{place},{entry.cells}{names}\n")
      }
    }
  }

  text
}

// Returns the text with each ~ as the byte E9, which is é as a spreadsheet on Windows saves it.
pub fn not_utf8(text: Str) -> List<u8> { text.bytes.replace("~", [0xe9]) }

// Reads these texts as the files a.csv, b.csv and so on.
pub fn read_all(texts: [Str], rules: Rules) -> List<Game> {
  files = List.filled_by(texts.size, index => {
    sheets.File { name: "{Char('a' + u8(index))}.csv", text: texts[index] }
  })

  records.read(files, rules)
}

pub fn read(text: Str, rules: Rules) -> List<Game> { read_all([text], rules) }
