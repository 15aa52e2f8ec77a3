// Splits files of play records into rows and cells, and decides where reading stops.
//
// Reading stops for good, with a Problem, at the first of these:
// - a line that isn't UTF-8, or isn't CSV (`next_row`)
// - a header that lacks a column, or has one twice (`read_header`)
// - a row that doesn't have a cell for each column (`each_row`)
import csv
import unicode

const required_columns: List<Text> = [
  "game", "away", "home", "inning", "half", "play", "outs", "bases", "runs",
]

const name_columns: List<Text> = ["batter", "runner", "pitcher", "fielder"]

pub data Problem { file: Text, line: Int, message: Text }

pub fn Problem.text(self) -> Text { "{@file}:{@line}: {@message}" }

// `bad_line` is the first line that isn't UTF-8.
pub data File { name: Text, text: Text, bad_line: Int? = none }

pub fn File.decode(name: Str, bytes: [u8]) -> File {
  claim (result.bad_line is none) == (bytes.utf8() is not none)

  if bytes.utf8() is some(text) { return File { name, text } }

  index = bytes.split('\n').list().find_where(line => line.utf8() is none)
    else panic("no character has a line break in it")
  File { name, text: bytes.utf8_lossy(), bad_line: index + 1 }
}

fn File.problem(self, line: Int, message: Str) -> Problem { Problem { file: @name, line, message } }

// Opens the files in order, but none after one that isn't all UTF-8, since reading can't get past
// it.
pub fn open_all<T, E>(paths: [T], open: fn(T) -> File fails E) -> List<File> {
  var files = List<File>()
  for path in paths {
    file = open(path)
    is_last = file.bad_line is not none
    files.push(file)
    if is_last { break }
  }

  files
}

// The invisible direction marks that come with pasted text.
const marks: [Char; 3] = ['\u{200e}', '\u{200f}', '\u{61c}']

fn has_mark(text: Str) -> Bool {
  not text.bytes.is_ascii() and text.chars.any(c => marks.has(c))
}

fn without_marks(text: Str) -> Text {
  text.replace("{marks[0]}", "").replace("{marks[1]}", "").replace("{marks[2]}", "")
}

fn single_spaced(text: Str) -> Text { unicode.words(text).join(" ") }

// Returns what a cell with this text reads as: it has no direction marks, no spaces at either end,
// and one plain space for any run of them. A typed name is read this way too, so that it matches.
pub fn as_cell(text: Str) -> Text {
  // This runs for every cell, so it looks before it makes a copy.
  if has_mark(text) { single_spaced(without_marks(text)) } else { single_spaced(text) }
}

// `line` is where the row starts in its file.
pub type Row { pub readonly file: Str, pub readonly line: Int, columns: [Text], cells: [Text] }
  where columns.size == cells.size

// A column that the file lacks reads as blank.
pub fn Row.cell(self, column: Str) -> Text {
  index = @columns.find_where(name => name == column) else return ""
  as_cell(@cells[index])
}

pub fn Row.problem(self, message: Str) -> Problem { Problem { file: @file, line: @line, message } }

// Moves the reader to the next row, and returns false if there's none. It fails at a line that
// isn't CSV or isn't UTF-8, whichever comes first.
fn next_row(file: File, edit reader: csv.Reader) -> Bool {
  has_row = reader.next() catch bad {
    if file.bad_line is some(line) and line <= bad.line { fail not_utf8(file, line) }
    fail file.problem(bad.line, "{bad.kind.message()}")
  }

  // A quoted cell may run over several lines, and its row counts only if all of them are good.
  if file.bad_line is some(line)
      and (not has_row or line <= reader.line + reader.row.sum(text => text.count("\n"))) {
    fail not_utf8(file, line)
  }

  has_row
}

fn not_utf8(file: File, line: Int) -> Problem {
  file.problem(line, "this line isn't UTF-8. Save the file as CSV in UTF-8")
}

// Returns the columns' names. Those that are ignored may repeat, which csv.named_reader refuses.
fn read_header(file: File, edit reader: csv.Reader) -> List<Text> {
  columns: List<Text> = if next_row(file, edit reader) {
    reader.row.map(name => name.trim().lower_ascii())
  } else {
    []
  }

  for name in required_columns + name_columns {
    count = columns.count(column => column == name)
    if count == 0 and required_columns.has(name) {
      fail file.problem(reader.line, "there's no column named `{name}`")
    }

    if count > 1 {
      fail file.problem(reader.line, "two columns are named `{name}`")
    }
  }

  columns
}

// Passes on each row of the files that isn't empty, in order. If reading has to stop, it fails with
// the reason.
pub fn each_row(files: [File], visit: fn(Row)) {
  claim if succeeds {
    every file in files { file.bad_line is none }
  }

  for file in files {
    // A mark may be outside any cell's text too: in a heading, in an empty row or beside a quote.
    unmarked = without_marks(file.text)
    var reader = csv.reader(unmarked, ',')
    columns = read_header(file, edit reader)
    while next_row(file, edit reader) {
      if reader.row.all(text => text.is_blank()) { continue }
      if reader.row.size != columns.size {
        fail file.problem(reader.line, "{csv.ErrorKind.wrong_cell_count.message()}")
      }

      visit(Row { file: file.name, line: reader.line, columns, cells: reader.row })
    }
  }
}
