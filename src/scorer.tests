// Writes play records for the tests, as a scorer would, and reads them back.
import ./games { Game }
import ./league { Rules }
import ./records

// The header row of the columns that are required, and of those with all four names as well.
pub const header = "game,away,home,inning,half,play,outs,bases,runs"
pub const full_header = "{header},batter,runner,pitcher,fielder"

// Returns the text with each ~ as the byte E9, which is é as a spreadsheet on Windows saves it.
pub fn not_utf8(text: Str) -> List<u8> { text.bytes.replace("~", [0xe9]) }

// Reads these texts as the files a.csv, b.csv and so on.
pub fn read_all(texts: [Str], rules: Rules) -> List<Game> {
  files = List.filled_by(texts.size, index => {
    records.File { name: "{Char('a' + u8(index))}.csv", text: texts[index] }
  })

  records.read(files, rules)
}

pub fn read(text: Str, rules: Rules) -> List<Game> { read_all([text], rules) }
