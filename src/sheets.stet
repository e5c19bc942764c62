// Reads a CSV file by its column names, and gathers the mistakes in it.
import csv
import unicode
import ./notation { Mistake }

// Each message begins with the file's name.
pub data InvalidFile { messages: List<Text> }

pub type Row { cells: Map<Text, Text> }

// Passes each row that isn't blank to `accept`, with just the given columns. It goes on past a row
// with a mistake, so that one run reports them all.
pub fn each_row(file: Str, text: Str, columns: [Str], accept: fn(Row) fails Mistake) {
  var messages = List<Text>()
  {
    var reader = csv.named_reader(text, ',')
    reader.rename_columns(name => unicode.trim(name).lower_ascii())
    missing = columns.filter(column => not reader.names.has(column))
    if not missing.is_empty() {
      fail InvalidFile { messages: ["{file}:1: the header lacks {missing.join(", ")}"] }
    }

    while reader.next() {
      if reader.row.all(cell => cell.is_blank()) { continue }
      accept(read_row(reader, columns)) catch Mistake(mistake) {
        messages.push("{file}:{reader.line}: {mistake.message}")
      }
    }
  } catch csv.ParseError(e) {
    messages.push("{file}:{e.line}: {e.kind.message()}")
  }

  if not messages.is_empty() { fail InvalidFile { messages } }
}

fn read_row(reader: csv.Reader, columns: [Str]) -> Row {
  var cells = Map<Text, Text>()
  for column in columns {
    cell = unicode.trim(reader.get(column) else panic("the header was checked"))

    // Cells are printed, so one mustn't be able to forge a line or to control the terminal.
    if cell.chars.any(c => c.is_unsafe_to_print()) {
      fail Mistake { message: "{column} has a line break or another control character" }
    }

    cells[column] = cell
  }

  Row { cells }
}

pub fn Row.cell(self, column: Str) -> Str {
  @cells.get(column) else panic("each_row was given this column")
}

pub fn Row.required(self, column: Str) -> Str {
  text = @cell(column)
  if text.is_empty() { fail Mistake { message: "{column} is blank" } }
  text
}

// Reads a cell that lists names, with semicolons between them.
pub fn Row.names(self, column: Str) -> List<Text> {
  var names = List<Text>()
  for part in @cell(column).split(';') {
    name = unicode.trim(part)
    if not name.is_empty() { names.push_unique(name) }
  }

  names
}
