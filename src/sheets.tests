fn read(text: Str) -> List<Text> {
  var rows = List<Text>()
  each_row("f.csv", text, ["id", "tags"], row => {
    rows.push("{row.required("id")}={row.names("tags").join("+")}")
  })

  rows
}

test "a spreadsheet's export is read, with its extra columns and blank rows" {
  expect read("\u{feff}Tags, ID ,note\r\na; b;a;,1,x\r\n,,\r\n,\" 2,3\",\"y\nz\"\r\n")
    == ["1=a+b", "2,3="]
}

test "a blank row is skipped, whatever its length and wherever it is" {
  blank = each("  ", ",", ",,,", "\u{a0},")
  expect read("{blank}\nid,tags\n{blank}\n1,a\n{blank}\n") == ["1=a"]
}

test "columns that aren't read may share a name" {
  expect read("id,Notes,tags,notes\n1,x,a,y\n") == ["1=a"]
}

test "a missing column is refused, and isn't taken as blank" {
  expect read("id,tgs\n") fails InvalidFile { messages: ["f.csv:1: the header lacks tags"] }
  expect read("") fails InvalidFile { .. }
}

test "a column that's given twice is refused, so that neither is ignored" {
  expect read("id,tags, Tags\n1,a,b\n") fails InvalidFile {
    messages: ["f.csv:1: two columns have the same name"],
  }
}

test "a mistake in the header is reported at the header's line" {
  expect read("\n\nid\n") fails InvalidFile { messages: ["f.csv:3: the header lacks tags"] }
}

test "a row with too few or too many cells doesn't hide the mistakes after it" {
  expect read("id,tags\n1\n2,a,b\n,c\n") fails InvalidFile {
    messages: [
      "f.csv:2: a row has a different number of cells than the header",
      "f.csv:3: a row has a different number of cells than the header",
      "f.csv:4: id is blank",
    ],
  }
}

test "every row's mistake is reported, up to one that breaks the CSV" {
  _ = read("id,tags\n,a\n1,b\n\"2\n\u{1b}\",c\n3,\"d\n") catch e {
    expect e.messages == [
      "f.csv:2: id is blank",
      "f.csv:4: id has a line break or another control character",
      "f.csv:6: a quote isn't closed",
    ]
    return
  }

  expect false
}
