// Reads a CSV file by its column names, and gathers the mistakes in it.
import csv
import unicode
import ./notation { Mistake }

// Each message begins with the file's name.
pub data InvalidFile { messages: List<Text> }

// The columns that are read. A header may lack an `optional` one, but can't have its letters and
// digits in another spelling.
pub data Columns { required: List<Text>, optional: List<Text> = [] }

pub type Row { cells: Map<Text, Text> }

// CSV allows a line break between quotes, but two stray quotes would then swallow the rows between.
const line_break_message =
  `a cell has a line break, but a row has to be one line: a stray " may be the cause`

// Passes each row that isn't blank to `accept`, with just the given columns. It goes on past a row
// with a mistake, so that one run reports them all.
pub fn each_row(file: Str, text: Str, columns: Columns, accept: fn(Row) fails Mistake) {
  mistakes = read_rows(text, columns, accept)
  messages = mistakes.map(((line, mistake)) => "{file}:{line}: {mistake.message}")
  if not messages.is_empty() { fail InvalidFile { messages } }
}

// Returns the mistakes, each with the number of its line.
fn read_rows(text: Str, columns: Columns, accept: fn(Row) fails Mistake) -> List<(Int, Mistake)> {
  var reader = csv.reader(text, ',')
  first = next_filled_row(edit reader) else return [(1, header_lacks(columns.required))]
  header = {
    // This comes first, since a lone CR, or another line end beside a quote, also breaks the CSV.
    check_line_ends(text.lines()[reader.line - 1])
    if first is :broken(mistake) { fail mistake }
    read_header(reader.row, columns)
  } catch mistake {
    return [(reader.line, mistake)]
  }

  var mistakes = List<(Int, Mistake)>()
  while next_filled_row(edit reader) is some(parsed) {
    // The rows after broken CSV can't be told apart.
    if parsed is :broken(mistake) {
      mistakes.push((reader.line, mistake))
      break
    }

    accept(read_row(reader.row, header)) catch mistake { mistakes.push((reader.line, mistake)) }
  }

  mistakes
}

// Whether a row is valid CSV. If it is, the reader has its cells.
type Parsed = valid | broken(Mistake)

// Returns none at the end of the file.
fn next_filled_row(edit reader: csv.Reader) -> Parsed? {
  loop {
    has_row = reader.next() catch e {
      // If the row got past its first line, that's its first mistake.
      message: Text = if e.line > reader.line { line_break_message } else { "{e.kind.message()}" }
      return :broken(Mistake { message })
    }

    if not has_row { return none }
    is_blank = reader.row.all(cell => unicode.trim(cell).is_empty())
    if not is_blank or has_line_break(reader.row) { return :valid }
  }
}

fn has_line_break(row: [Text]) -> Bool { row.any(cell => cell.has('\n') or cell.has('\r')) }

// With line ends that CSV doesn't know, a whole file could pass for a header with no rows.
fn check_line_ends(header_line: Str) {
  found = header_line.chars.first_where(c => {
    c != '\t' and unicode.category(c) is :control | :line_separator | :paragraph_separator
  }) else return

  fail Mistake {
    message: "the header has a line break or another control character "
      + "(U+{Int(found).hex(4).upper_ascii()}): use LF or CRLF line ends",
  }
}

// `positions` has only the columns that are read, in the order in which their cells are checked.
type Header { width: Int, positions: Map<Text, Int> }

fn read_header(row: [Text], columns: Columns) -> Header {
  if has_line_break(row) { fail Mistake { message: line_break_message } }

  names = row.map(cell => column_name(cell))
  missing = columns.required.filter(column => not names.has(column))
  if not missing.is_empty() { fail header_lacks(missing) }

  positions = place_columns(names, columns.required + columns.optional)
  for cell in row { check_spelling(cell, columns.optional) }
  Header { width: row.size, positions }
}

fn column_name(cell: Str) -> Text { unicode.trim(cell).lower_ascii() }

fn header_lacks(missing: [Text]) -> Mistake {
  Mistake { message: "the header lacks {missing.join(", ")}" }
}

// A wanted column can't come twice, since one of the two would be ignored. Any other may.
fn place_columns(names: [Text], wanted: [Text]) -> Map<Text, Int> {
  var positions = Map<Text, Int>()
  for column in wanted {
    at = names.find(column) else continue
    if names[at + 1..].has(column) { fail Mistake { message: "two columns have the same name" } }
    positions[column] = at
  }

  positions
}

// A misspelled optional column would be ignored, as if the file had left it out.
fn check_spelling(cell: Str, optional: [Text]) {
  name = column_name(cell)
  letters = letters_and_digits(name)
  meant = optional.first_where(column => letters_and_digits(column) == letters) else return
  if name != meant {
    fail Mistake { message: "column \"{unicode.trim(cell)}\" has to be spelled {meant}" }
  }
}

// The result is the same in whatever case the name is written.
fn letters_and_digits(name: Str) -> List<Char> {
  unicode.fold_full(name).chars.filter(c => unicode.is_letter(c) or unicode.is_digit(c))
}

fn read_row(row: [Text], header: Header) -> Row {
  if has_line_break(row) { fail Mistake { message: line_break_message } }
  if row.size != header.width {
    fail Mistake { message: "a row has a different number of cells than the header" }
  }

  var cells = Map<Text, Text>()
  for column, at in header.positions {
    cell = unicode.trim(row[at])

    // Cells are printed, so one mustn't be able to forge a line or to control the terminal.
    if cell.chars.any(c => c.is_unsafe_to_print()) {
      fail Mistake { message: "{column} has a line break or another control character" }
    }

    cells[column] = cell
  }

  Row { cells }
}

pub fn Row.cell(self, column: Str) -> Str {
  @cells.get(column) else panic("each_row was given this column")
}

// Returns none if the cell is blank, or the file has no such column.
pub fn Row.optional(self, column: Str) -> Str? {
  text = try @cells.get(column)
  if text.is_empty() { none } else { text }
}

pub fn Row.required(self, column: Str) -> Str {
  text = @cell(column)
  if text.is_empty() { fail Mistake { message: "{column} is blank" } }
  text
}

// Reads a cell that lists names, with semicolons between them.
pub fn Row.names(self, column: Str) -> List<Text> {
  var names = List<Text>()
  for part in @cell(column).split(';') {
    name = unicode.trim(part)
    if not name.is_empty() { names.push_unique(name) }
  }

  names
}
