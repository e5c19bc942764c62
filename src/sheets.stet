// Reads a CSV file by its column names, and gathers the mistakes in it.
import csv
import unicode
import ./notation { Mistake }

// Each message begins with the file's name.
pub data InvalidFile { messages: List<Text> }

// The columns that are read. A header may lack an `optional` one, but can't have its letters and
// digits in another spelling.
pub data Columns { required: List<Text>, optional: List<Text> = [] }

pub type Row { cells: Map<Text, Text> }

// CSV allows a line break between quotes, but two stray quotes would then swallow the rows between.
const line_break_message =
  `a cell has a line break, but a row has to be one line: a stray " may be the cause`

// Passes each row that isn't blank to `accept`, with just the given columns. It goes on past a row
// with a mistake, so that one run reports them all.
pub fn each_row(file: Str, text: Str, columns: Columns, accept: fn(Row) fails Mistake) {
  var messages = List<Text>()

  // A named_reader would stop at a row of the wrong length, even a blank one.
  var reader = csv.reader(text, ',')
  {
    header = read_header(file, text, edit reader, columns)
    while next_filled_row(edit reader) {
      accept(read_row(reader.row, header)) catch Mistake(mistake) {
        messages.push("{file}:{reader.line}: {mistake.message}")
      }
    }
  } catch csv.ParseError(e) {
    // If the row got past its first line, that's its first mistake.
    message: Text = if e.line > reader.line { line_break_message } else { "{e.kind.message()}" }
    messages.push("{file}:{reader.line}: {message}")
  }

  if not messages.is_empty() { fail InvalidFile { messages } }
}

fn next_filled_row(edit reader: csv.Reader) -> Bool {
  while reader.next() {
    is_blank = reader.row.all(cell => unicode.trim(cell).is_empty())
    if not is_blank or has_line_break(reader.row) { return true }
  }

  false
}

fn has_line_break(row: [Text]) -> Bool { row.any(cell => cell.has('\n') or cell.has('\r')) }

// `positions` has only the columns that are read.
type Header { width: Int, positions: Map<Text, Int> }

fn read_header(file: Str, text: Str, edit reader: csv.Reader, columns: Columns) -> Header {
  has_header = next_filled_row(edit reader) catch e {
    // A lone CR, or another line end beside a quote, isn't valid CSV.
    check_header_line(file, text, reader.line)
    fail e
  }

  var names = List<Text>(), line = 1
  if has_header {
    check_header_line(file, text, reader.line)
    names = reader.row.map(name => unicode.trim(name).lower_ascii())
    line = reader.line
    if has_line_break(reader.row) {
      fail InvalidFile { messages: ["{file}:{line}: {line_break_message}"] }
    }
  }

  var positions = Map<Text, Int>(), missing = List<Text>()
  for column in columns.required {
    if names.find(column) is some(at) { positions[column] = at } else { missing.push(column) }
  }

  for column in columns.optional {
    if names.find(column) is some(at) { positions[column] = at }
  }

  if not missing.is_empty() {
    fail InvalidFile { messages: ["{file}:{line}: the header lacks {missing.join(", ")}"] }
  }

  if names.count(name => positions.has(name)) > positions.size {
    fail InvalidFile { messages: ["{file}:{line}: two columns have the same name"] }
  }

  for at, name in names {
    if positions.has(name) { continue }
    letters = letters_and_digits(name)
    if columns.optional.first_where(column => letters_and_digits(column) == letters)
        is some(column) {
      message = "column \"{unicode.trim(reader.row[at])}\" has to be spelled {column}"
      fail InvalidFile { messages: ["{file}:{line}: {message}"] }
    }
  }

  Header { width: names.size, positions }
}

// With line ends that CSV doesn't know, a whole file could pass for a header with no rows.
fn check_header_line(file: Str, text: Str, line: Int) {
  found = text.lines()[line - 1].chars.first_where(c => {
    c != '\t' and unicode.category(c) is :control | :line_separator | :paragraph_separator
  }) else return

  message = "the header has a line break or another control character "
    + "(U+{Int(found).hex(4).upper_ascii()}): use LF or CRLF line ends"
  fail InvalidFile { messages: ["{file}:{line}: {message}"] }
}

// The result is the same in whatever case the name is written.
fn letters_and_digits(name: Str) -> List<Char> {
  unicode.fold_full(name).chars.filter(c => unicode.is_letter(c) or unicode.is_digit(c))
}

fn read_row(row: [Text], header: Header) -> Row {
  if has_line_break(row) { fail Mistake { message: line_break_message } }
  if row.size != header.width {
    fail Mistake { message: "a row has a different number of cells than the header" }
  }

  var cells = Map<Text, Text>()
  for column, at in header.positions {
    cell = unicode.trim(row[at])

    // Cells are printed, so one mustn't be able to forge a line or to control the terminal.
    if cell.chars.any(c => c.is_unsafe_to_print()) {
      fail Mistake { message: "{column} has a line break or another control character" }
    }

    cells[column] = cell
  }

  Row { cells }
}

pub fn Row.cell(self, column: Str) -> Str {
  @cells.get(column) else panic("each_row was given this column")
}

// Returns none if the cell is blank, or the file has no such column.
pub fn Row.optional(self, column: Str) -> Str? {
  text = try @cells.get(column)
  if text.is_empty() { none } else { text }
}

pub fn Row.required(self, column: Str) -> Str {
  text = @cell(column)
  if text.is_empty() { fail Mistake { message: "{column} is blank" } }
  text
}

// Reads a cell that lists names, with semicolons between them.
pub fn Row.names(self, column: Str) -> List<Text> {
  var names = List<Text>()
  for part in @cell(column).split(';') {
    name = unicode.trim(part)
    if not name.is_empty() { names.push_unique(name) }
  }

  names
}
