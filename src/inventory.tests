import unicode
import ./samples { date, respelled, wrong_line_end }

fn sample() -> Files {
  Files {
    curbs: "curb,length\nOak,50\nElm,100\n",
    precedence: "kind,rank\ncleaning,1\nlimit,2\n",
    zones: "zone,curb,from,to\nA,Elm,0,60.5\ndisabled,*,,\n",
    holidays: "date,holiday\n2027-12-25,Christmas\n",
    signs: """
      id,curb,from,to,kind,rule,when,except_permits,except_holidays
      S2,Elm,0,100,limit,park 2h,Mon-Fri 08:00-18:00,A; disabled,all
      S1,Elm,10,20,cleaning,no parking,Sun 22:00-06:00,,Christmas

      """,
  }
}

fn mistakes(files: Files) -> Text {
  _ = load(files) catch e { return e.messages.join("\n") }
  "none"
}

test "curbs and signs are sorted, and each sign has its kind's rank" {
  city = load(sample())
  expect city.curbs.map(curb => curb.name) == ["Elm", "Oak"]
  expect city.curbs[0].signs.map(sign => (sign.id, sign.rank, sign.except_holidays))
    == [("S1", 1, :named(["Christmas"])), ("S2", 2, :every_holiday)]
  expect city.curbs[0].signs[1].except_permits == ["A", "disabled"]
  expect city.curbs[0].zones.map(zone => (zone.name, zone.span.to))
    == [("A", 60.5), ("disabled", 100)]
  expect city.curbs[1].zones == []
}

test "ids are compared character by character, and all may be in any case" {
  city = load(Files { ..sample(), signs: sample().signs + "S10,Elm,0,9,limit,park,daily,,ALL" })
  expect city.curbs[0].signs.map(sign => sign.id) == ["S1", "S10", "S2"]
  expect city.curbs[0].signs[1].except_holidays == :every_holiday
}

test "citywide zones don't multiply with the curbs" {
  var files = sample()
  for n in 0..100 {
    files.curbs.add("curb {n},10\n")
    files.zones.add("zone {n},*,,\n")
  }

  expect load(files).curbs.sum(curb => curb.zones.size) == 2  // A and disabled, which S2 excepts
}

test "a sign with a mistake is refused" {
  (row, message) = each(
    ("S1,Elm,0,9,limit,park,daily,,", `sign "S1" is listed twice`),
    ("X,elm,0,9,limit,park,daily,,", `curb "elm" isn't in curbs.csv`),
    ("X,Elm,9,9,limit,park,daily,,", "from has to be less than to"),
    ("X,Elm,0,100.01,limit,park,daily,,", "to is past the end of the curb, at 100"),
    (
      "X,Elm,-1,9,limit,park,daily,,",
      `from has to be a distance, such as 40 or 12.25, and not "-1"`,
    ),
    ("X,Oak,0,51,limit,park,daily,,", "to is past the end of the curb, at 50"),
    (
      "X,Elm,0,9.005,limit,park,daily,,",
      `to has to be a distance, such as 40 or 12.25, and not "9.005"`,
    ),
    ("X,Elm,0,9,limit,no,daily,,", `"no" isn't a rule: write no parking, park, or park 2h`),
    ("X,Elm,0,9,limit,park,Tue, Thu,,", "a row has a different number of cells than the header"),
    ("X,Elm,0,9,meter,park,daily,,", `kind "meter" isn't in precedence.csv`),
    ("X,Elm,0,9,limit,park,,,", "when is blank"),
    ("X,Elm,0,9,limit,park,daily,B,", `zone "B" isn't in zones.csv`),
    ("X,Elm,0,9,limit,park,daily,,Xmas", `holiday "Xmas" isn't in holidays.csv`),
  )
  expect mistakes(Files { ..sample(), signs: sample().signs + row }) == "signs.csv:4: {message}"
}

fn with_dates(columns: Str, cells: Str) -> Files {
  signs = "{sample().signs.lines()[0]},{columns}\nS1,Elm,0,9,limit,park,daily,,,{cells}\n"
  Files { ..sample(), signs }
}

test "a missing column or a blank cell sets no limit on a sign's dates" {
  day = date("2027-03-08")
  (columns, cells, dates) = each(
    ("season,first_date,last_date", ", ,", Dates {}),
    ("Last_Date", "2027-03-08", Dates { last: day }),
    ("last_date,first_date", ",2027-03-08", Dates { first: day }),
    ("first_date,last_date", "2027-03-08,2027-03-08", Dates { first: day, last: day }),
    ("SEASON", " dec 1 to mar 31 ", Dates { season: parse_season("Dec 1 to Mar 31") }),
  )
  expect load(with_dates(columns, cells)).curbs[0].signs[0].dates == dates
}

test "a mistake in a sign's dates is refused" {
  (cells, message) = each(
    ("winter,,", `"winter" isn't a season, such as Apr 1 to Nov 30`),
    ("Apr 1 to Nov 31,,", `"Nov 31" isn't a day of the year, such as Apr 1`),
    (",2027-02-29,", `"2027-02-29" isn't a date, such as 2027-01-18`),
    (",,2027-3-8", `"2027-3-8" isn't a date, such as 2027-01-18`),
    (",2027-03-08,2027-03-07", "last_date is before first_date"),
  )
  expect mistakes(with_dates("season,first_date,last_date", cells)) == "signs.csv:2: {message}"
}

test "a repeated column is named ahead of a misspelled one" {
  expect mistakes(with_dates("last date,season,season", ",,"))
    == "signs.csv:1: two columns have the same name"
}

test "an optional column that's given twice is refused, so that neither is ignored" {
  expect mistakes(with_dates("season,Season", ",")) == "signs.csv:1: two columns have the same name"
}

table Limit  | cell: Str {
  season     | "Apr 1 to Nov 30"
  first_date | "2027-03-08"
  last_date  | "2027-03-08"
}

table Stray  | written: Str | is_letter_or_digit: Bool {
  space      | " "          | false
  hard_space | "\u{a0}"     | false
  underscore | "_"          | false
  hyphen     | "-"          | false
  dash       | "–"          | false
  invisible  | "\u{200b}"   | false
  letter     | "s"          | true
  accented   | "é"          | true
  digit      | "2"          | true
}

type Strays = List<(u8, Stray)> where it.size <= 3

test "a column with a limit's letters sets that limit or is refused, and any other is ignored" (
  limit: Limit,
  keeps_underscore: Bool,
  capitals: [Bool; 10],
  strays: Strays,
  has_right_column: Bool,
  position: u8,
) {
  var pieces = List<Text>()
  for at, c in limit.name.char_list() {
    if c != '_' or keeps_underscore {
      pieces.push("{if capitals[at] { c.upper_ascii() } else { c }}")
    }
  }

  for (at, stray) in strays { pieces.insert(Int(at) % (pieces.size + 1), stray.written) }
  title = pieces.join("")

  without = with_dates(if has_right_column { limit.name } else { "end_date" }, limit.cell)
  var signs = ""
  for at, line in without.signs.lines() {
    var cells = line.split(',').map(cell => "{cell}")
    cells.insert(Int(position) % (cells.size + 1), if at == 0 { title } else { limit.cell })
    signs.add("{cells.join(",")}\n")
  }

  files = Files { ..without, signs }
  bare = unicode.trim(title)
  if strays.any(((_, stray)) => stray.is_letter_or_digit) {
    expect load(files) == load(without)
  } else if bare.lower_ascii() != limit.name {
    expect mistakes(files) == "signs.csv:1: column \"{bare}\" has to be spelled {limit.name}"
  } else if has_right_column {
    expect mistakes(files) == "signs.csv:1: two columns have the same name"
  } else {
    expect load(files) == load(with_dates(limit.name, limit.cell))
  }
}

test "a curb has one name and a length" {
  expect mistakes(Files { ..sample(), curbs: sample().curbs + "Elm,5\nAsh,0\n*,5" }) == """
    curbs.csv:4: curb "Elm" is listed twice
    curbs.csv:5: length has to be above 0
    curbs.csv:6: * can't name a curb, as it means every curb
    """
}

test "a kind has one rank" {
  expect mistakes(Files { ..sample(), precedence: sample().precedence + "limit,1\nmeter,0" }) == """
    precedence.csv:4: kind "limit" is listed twice
    precedence.csv:5: rank has to be a whole number, from 1
    """
}

test "a zone lies on declared curbs" {
  expect mistakes(Files { ..sample(), zones: sample().zones + "B,Ash,0,5\nB,*,0,5\nB;C,*,," })
    == """
      zones.csv:4: curb "Ash" isn't in curbs.csv
      zones.csv:5: a zone on every curb has no from or to
      zones.csv:6: a zone's name can't have a semicolon
      """
}

test "a zone stays within its curb, and a citywide one has neither end" {
  expect mistakes(Files { ..sample(), zones: sample().zones + "B,Oak,0,51\nB,*,5,\nB,*,,5" }) == """
    zones.csv:4: to is past the end of the curb, at 50
    zones.csv:5: a zone on every curb has no from or to
    zones.csv:6: a zone on every curb has no from or to
    """
}

test "each of the five files is refused for its line ends" {
  good = sample()
  end = "\u{2029}"
  for (name, files) in [
    ("curbs", Files { ..good, curbs: good.curbs.replace("\n", end) }),
    ("precedence", Files { ..good, precedence: good.precedence.replace("\n", end) }),
    ("zones", Files { ..good, zones: good.zones.replace("\n", end) }),
    ("holidays", Files { ..good, holidays: good.holidays.replace("\n", end) }),
    ("signs", Files { ..good, signs: good.signs.replace("\n", end) }),
  ] {
    expect mistakes(files) == "{name}.csv:1: {wrong_line_end("2029")}"
  }
}

test "only the first bad file is reported" {
  files = Files { ..sample(), precedence: "", zones: "", holidays: "", signs: "" }
  expect mistakes(files) == "precedence.csv:1: the header lacks kind, rank"
}

test "a holiday has a real date and its own name" {
  expect mistakes(Files { ..sample(), holidays: "date,holiday\n2027-02-29,Leap\n2027-11-01,All" })
    == """
      holidays.csv:2: "2027-02-29" isn't a date, such as 2027-01-18
      holidays.csv:3: all can't name a holiday, as it means every holiday
      """
}

// Spellings with the same number are one name.
table Spelling   | written: Str              | number: Int {
  plain          | "King's Fête"             | 1
  padded         | " King's Fête\u{a0}"      | 1
  other_case     | "kING'S fêTE"             | 1
  three_spaces   | "King's   Fête"           | 1
  hard_space     | "King's\u{a0}Fête"        | 1
  curly          | "King’s Fête"             | 1
  all_at_once    | "king’s \u{a0}\u{a0}fête" | 1
  point          | "King's Fête."            | 2
  curly_point    | "King’s Fête."            | 2
  no_space       | "King'sFête"              | 3
  thin_space     | "King's\u{202f}Fête"      | 4
  no_apostrophe  | "Kings Fête"              | 5
  opening_quote  | "King‘s Fête"             | 6
  accent_capital | "King's FÊte"             | 7
}

type Spellings = List<Spelling> where it.size <= 6

test "a name is declared in its first spelling or refused, and other names stay apart" (
  rows: Spellings,
) {
  for column in ["curb", "zone", "holiday"] {
    var files = sample(), expected = List<Text>()
    edit text = if column == "curb" {
      files.curbs
    } else if column == "zone" {
      files.zones
    } else {
      files.holidays
    }

    for at, row in rows {
      text.add(match column {
        "curb" => "{row.written},10\n"
        "zone" => "{row.written},{if at % 2 == 0 { "Elm,0,5" } else { "*,," }}\n"
        else => "{2027 + at}-01-18,{row.written}\n"
      })

      place = "{column}s.csv:{text.lines().size}"
      earlier = rows[..at].first_where(other => other.number == row.number) else continue
      (name, first) = (unicode.trim(row.written), unicode.trim(earlier.written))
      if name != first {
        expected.push("{place}: {respelled(column, name, first)}")
      } else if column == "curb" {
        expected.push("{place}: curb \"{name}\" is listed twice")
      }
    }

    expect mistakes(files) == if expected.is_empty() { "none" } else { expected.join("\n") }
  }
}

test "a row with another mistake still gives a name its first spelling" {
  files = sample()
  expect mistakes(Files { ..files, curbs: files.curbs + "Ash,0\nash,5" })
    .ends_with("curbs.csv:5: {respelled("curb", "ash", "Ash")}")
  expect mistakes(Files { ..files, zones: files.zones + "B,Ash,0,5\nb,*,," })
    .ends_with("zones.csv:5: {respelled("zone", "b", "B")}")
  expect mistakes(Files { ..files, holidays: files.holidays + "2027-02-29,Leap\n2028-02-29,leap" })
    .ends_with("holidays.csv:4: {respelled("holiday", "leap", "Leap")}")
}

test "kinds, ids and the names in different files may differ only in case" {
  var files = sample()
  files.precedence.add("Limit,3\n")
  files.zones.add("elm,*,,\n")
  files.holidays.add("2027-04-30,ELM\n")
  files.signs.add("s1,Elm,0,9,Limit,park,daily,elm,ELM\n")
  expect load(files).curbs[0].signs.map(sign => (sign.id, sign.rank))
    == [("S1", 1), ("S2", 2), ("s1", 3)]
}

type Zone = a | b | c
type Scope = on_elm | on_oak | citywide
data Excepting { is_on_elm: Bool, zones: List<Zone> }

// So a loaded city is no larger than its files, and has every zone that could lift a sign.
test "a curb has its own zones, and each citywide one that its signs except, once" (
  scopes: List<(Zone, Scope)>,
  posted: List<Excepting>,
) {
  var files = sample()
  files.curbs.add("Ash,5\n")
  files.zones = "zone,curb,from,to\na,Ash,0,5\nb,Ash,0,5\nc,Ash,0,5\n"
  for (zone, scope) in scopes {
    place = match scope {
      :on_elm => "Elm,1,2"
      :on_oak => "Oak,1,2"
      :citywide => "*,,"
    }

    files.zones.add("{zone.name},{place}\n")
  }

  files.signs = "{files.signs.lines()[0]}\n"
  for id, sign in posted {
    permits = sign.zones.map(zone => zone.name).join(";")
    files.signs.add(
      "{id},{if sign.is_on_elm { "Elm" } else { "Oak" }},0,9,limit,park,daily,{permits},\n"
    )
  }

  for curb in load(files).curbs.filter(curb => curb.name != "Ash") {
    is_elm = curb.name == "Elm"
    own: Scope = if is_elm { :on_elm } else { :on_oak }
    var expected = scopes.filter(row => row.1 == own).map(row => "{row.0.name} 1.00-2.00")
    for zone in Zone.all {
      is_excepted = posted.any(sign => sign.is_on_elm == is_elm and sign.zones.has(zone))
      if is_excepted and scopes.has((zone, :citywide)) {
        expected.push("{zone.name} 0.00-{curb.span.to}")
      }
    }

    parts = curb.zones.map(part => "{part.name} {part.span.from}-{part.span.to}")
    expect parts.sorted() == expected.sorted()
  }
}
