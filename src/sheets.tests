import ./samples { line_break, wrong_line_end }

fn read(text: Str) -> List<Text> {
  var rows = List<Text>()
  each_row("f.csv", text, Columns { required: ["id", "tags"] }, row => {
    rows.push("{row.required("id")}={row.names("tags").join("+")}")
  })

  rows
}

test "a spreadsheet's export is read, with its extra columns and blank rows" {
  expect read("\u{feff}Tags, ID ,note\r\na; b;a;,1,x\r\n,,\r\n,\" 2,3\",\"y, z\"\r\n")
    == ["1=a+b", "2,3="]
}

test "a blank row is skipped, whatever its length and wherever it is" {
  blank = each("  ", ",", ",,,", "\u{a0},")
  expect read("{blank}\nid,tags\n{blank}\n1,a\n{blank}\n") == ["1=a"]
}

test "columns that aren't read may share a name" {
  expect read("id,Notes,tags,notes\n1,x,a,y\n") == ["1=a"]
}

test "a missing column is refused, and isn't taken as blank" {
  expect read("id,tgs\n") fails InvalidFile { messages: ["f.csv:1: the header lacks tags"] }
  expect read("") fails InvalidFile { .. }
}

test "a column that's given twice is refused, so that neither is ignored" {
  expect read("id,tags, Tags\n1,a,b\n") fails InvalidFile {
    messages: ["f.csv:1: two columns have the same name"],
  }
}

test "a mistake in the header is reported at the header's line" {
  expect read("\n\nid\n") fails InvalidFile { messages: ["f.csv:3: the header lacks tags"] }
}

test "a row with too few or too many cells doesn't hide the mistakes after it" {
  expect read("id,tags\n1\n2,a,b\n,c\n") fails InvalidFile {
    messages: [
      "f.csv:2: a row has a different number of cells than the header",
      "f.csv:3: a row has a different number of cells than the header",
      "f.csv:4: id is blank",
    ],
  }
}

test "of two bad cells in a row, the same one is named whatever the order of the columns" {
  expect read("{each("id,tags", "tags,id")}\nx\u{1b},y\u{1b}\n") fails InvalidFile {
    messages: ["f.csv:2: id has a line break or another control character"],
  }
}

test "every row's mistake is reported, up to one that breaks the CSV" {
  _ = read("id,tags\n,a\n1,b\n\"2\n\u{1b}\",c\n3\u{1b},d\n4,\"e\n") catch e {
    expect e.messages == [
      "f.csv:2: id is blank",
      "f.csv:4: {line_break}",
      "f.csv:6: id has a line break or another control character",
      "f.csv:7: a quote isn't closed",
    ]
    return
  }

  expect false
}

type Width = Int where 1 <= it <= 6

table Filler | cell: Str {
  nothing    | ""
  spaces     | "  "
  hard_space | "\u{a0}"
}

table Heading | title: Str | cell: Str {
  id          | "id"       | "7"
  padded_id   | " ID "     | "7"
  tags        | "Tags"     | "a;b"
  note        | "note"     | "x"
  padded_note | " Note"    | "y"
  unnamed     | ""         | "z"
}

type Headings = List<Heading> where 1 <= it.size <= 5
data Blank { filler: Filler, width: Width }
type Line = blank(Blank) | good | without_id | resized(Width)

fn Blank.text(self) -> Text { List.filled(@width, @filler.cell).join(",") }

fn Heading.is_id(self) -> Bool { self is :id | :padded_id }

// Returns the rows that were read, or else the mistakes.
fn outcome(lines: [Text]) -> List<Text> {
  read(lines.join("\n")) catch e { e.messages }
}

test "a header is accepted just when it has each column that's read once" (
  above: List<Blank>,
  others: Headings,
) {
  header = others + [Heading.note]
  lines = above.map(blank => blank.text()) + [header.map(heading => heading.title).join(",")]
  counts = [
    ("id", header.count(heading => heading.is_id())),
    ("tags", header.count(heading => heading == :tags)),
  ]
  missing = counts.filter(((_, count)) => count == 0).map(((name, _)) => name)
  expected: List<Text> = if not missing.is_empty() {
    ["f.csv:{lines.size}: the header lacks {missing.join(", ")}"]
  } else if counts.any(((_, count)) => count > 1) {
    ["f.csv:{lines.size}: two columns have the same name"]
  } else {
    []
  }

  expect outcome(lines) == expected
}

test "every row is read, reported at its own line, or blank" (
  above: List<Blank>,
  before: Headings,
  after: Headings,
  body: List<Line>,
) {
  header = before.filter(heading => not heading.is_id() and heading != :tags)
    + [Heading.tags, :id]
    + after.filter(heading => not heading.is_id() and heading != :tags)
  var lines = above.map(blank => blank.text()), rows = List<Text>(), mistakes = List<Text>()
  lines.push(header.map(heading => heading.title).join(","))
  for line in body {
    place = "f.csv:{lines.size + 1}"
    match line {
      :blank(blank) => lines.push(blank.text())
      :good => {
        lines.push(header.map(heading => heading.cell).join(","))
        rows.push("7=a+b")
      }
      :without_id => {
        lines.push(header.map(heading => if heading.is_id() { "" } else { heading.cell }).join(","))
        mistakes.push("{place}: id is blank")
      }
      :resized(width) => {
        lines.push(List.filled(if width < header.size { width } else { width + 1 }, "7").join(","))
        mistakes.push("{place}: a row has a different number of cells than the header")
      }
    }
  }

  expect outcome(lines) == if mistakes.is_empty() { rows } else { mistakes }
}

test "a line break is refused in any cell, at the line on which its row begins" {
  gap = each("\n", "\r\n", "\r")
  row = each(
    "\"1{gap}2\",a,x",
    "1,a,\"x{gap}y\"",
    "1,a,\"x{gap}\"",     // Trimming the cell would hide it.
    ",,\"{gap}\"",        // The row is otherwise blank.
    "1,\"a{gap}2,b,x\"",  // The row is a cell short as well.
  )
  expect outcome(["id,tags,note", "", row, "3,c,z"]) == ["f.csv:3: {line_break}"]
}

test "a line break is refused in the header, and above it" {
  header = each("id,tags,\"\n1,a,\"", "\"id\n\",tags", "\"\n\"\nid,tags")
  expect outcome(["", header]) == ["f.csv:2: {line_break}"]
}

// How a line's quotes are left at its end.
type Quoting = closed | open | never_opened

table Note | cell: Str       | quoting: Quoting {
  empty    | ""              | :closed
  plain    | "x"             | :closed
  comma    | `"bent, faded"` | :closed
  inches   | `"12"" plate"`  | :closed
  ditto    | `"`             | :open
  opening  | `"moved by`     | :open
  closing  | `the council"`  | :never_opened
}

data NotedLine { is_filled: Bool, note: Note }

test "every line that isn't blank is read as its own row, or the file is refused there" (
  heading: Note,
  body: List<NotedLine>,
  is_crlf: Bool,
) {
  var lines: List<Text> = ["id,tags,{heading.cell}"], rows = List<Text>()
  for line in body {
    // A line with only a note would be refused for its blank id, unless it's a stray quote.
    is_filled = line.is_filled or (line.note.quoting == :closed and line.note != :empty)
    id = lines.size
    lines.push("{if is_filled { "{id},a" } else { "," }},{line.note.cell}")
    if is_filled { rows.push("{id}=a") }
  }

  found = outcome([lines.join(if is_crlf { "\r\n" } else { "\n" })])
  notes = List.filled(1, heading) + body.map(line => line.note)
  if notes.find_where(note => note.quoting != :closed) is some(at) {
    message = if notes[at].quoting == :never_opened {
      "an unquoted cell contains a quote"
    } else if lines[at + 1..].any(line => line.has('"')) {
      line_break
    } else {
      "a quote isn't closed"
    }

    expect found.first_items(1) == ["f.csv:{at + 1}: {message}"]
  } else {
    expect found == rows
  }
}

table LineEnd | written: Str | code: Str {
  lf          | "\n"         | "000A"
  crlf        | "\r\n"       | "000D"
  cr          | "\r"         | "000D"
  form_feed   | "\u{c}"      | "000C"
  next_line   | "\u{85}"     | "0085"
  line        | "\u{2028}"   | "2028"
  paragraph   | "\u{2029}"   | "2029"
}

test "whatever its line ends, a file keeps all of its rows or is told which ends to use" (
  above: List<Blank>,
  end: LineEnd,
  quoted: [Bool; 3],
  rotation: u8,
  has_mark: Bool,
) {
  var text: Text = if has_mark { "\u{feff}" } else { "" }
  for blank in above { text.add("{blank.text()}\n") }
  for at, row in [["id", "tags", "note"], ["1", "a", "x"], ["2", "b", "y"]] {
    quote = if quoted[at] { `"` } else { "" }
    cells = List.filled_by(3, column => "{quote}{row[(column + Int(rotation)) % 3]}{quote}")
    text.add(cells.join(",") + end.written)
  }

  if end is :lf | :crlf {
    expect outcome([text]) == ["1=a", "2=b"]
  } else {
    expect outcome([text]) == ["f.csv:{above.size + 1}: {wrong_line_end(end.code)}"]
  }
}

// These codes take in the marks of direction, which a header may have though a name may not.
test "a header may have any character but U+2028, U+2029 and the controls other than a tab" {
  for code in 0..0x2100 {
    c = Char.of(u32(code)) else panic("that's below the surrogates")
    found = outcome(["id,tags,\"note{"{c}".replace(`"`, `""`)}\"", "1,a,x"])
    match code {
      0x0a => expect found == ["f.csv:1: {line_break}"]
      0..=0x08 | 0x0b..=0x1f | 0x7f..=0x9f | 0x2028 | 0x2029 =>
        expect found == ["f.csv:1: {wrong_line_end(code.hex(4).upper_ascii())}"]
      else => expect found == ["1=a"]
    }
  }
}

test "a blank line or an ignored cell may still have what a header can't" {
  odd = each("\u{2028}", "\u{2029}", "\u{85}", "\u{c}")
  expect outcome([odd, "id,tags,note", "1,a,x{odd}y", odd]) == ["1=a"]
}
