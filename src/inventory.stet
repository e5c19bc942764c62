// Reads the city's five files, and checks that they agree with each other. A name that isn't
// declared is refused, because a misspelled one could hide a ban.
import time
import ./calendar { Holiday }
import ./curbs { Curb, ZonePart }
import ./dates { Dates }
import ./notation { Mistake, distance_text, parse_rule, parse_season, parse_when }
import ./sheets { Columns, Row, each_row }
import ./signs { Distance, HolidayException, Sign, Span }

// The text of each file.
pub data Files { curbs: Text, precedence: Text, zones: Text, holidays: Text, signs: Text }

// The curbs are sorted by name and their signs by id, so the order of the rows leaves no trace.
pub data City { curbs: List<Curb>, permits: Set<Text>, holidays: List<Holiday> }

const every_curb = "*"
const every_holiday = "all"

// Stops after the first file that has mistakes, since the later ones refer to it.
pub fn load(files: Files) -> City {
  var curbs = read_curbs(files.curbs)
  ranks = read_precedence(files.precedence)
  (permits, citywide) = read_zones(files.zones, edit curbs)
  holidays = read_holidays(files.holidays)
  holiday_names = Set.of(holidays.map(holiday => holiday.name))
  read_signs(files.signs, Declared { ranks, permits, holiday_names }, edit curbs)

  var sorted = curbs.values()
  sorted.sort_by(curb => curb.name[..])
  for edit curb in sorted {
    curb.signs.sort_by(sign => sign.id[..])
    add_citywide_zones(edit curb, citywide)
  }

  City { curbs: sorted, permits, holidays }
}

fn read_curbs(text: Str) -> Map<Text, Curb> {
  var curbs = Map<Text, Curb>(), spellings = FirstSpellings {}
  each_row("curbs.csv", text, Columns { required: ["curb", "length"] }, row => {
    spellings.add(row, "curb")
    name = row.required("curb")
    if name == every_curb {
      fail Mistake { message: "* can't name a curb, as it means every curb" }
    }

    if curbs.has(name) { fail listed_twice("curb", name) }
    length = read_distance(row, "length")
    if length == 0 { fail Mistake { message: "length has to be above 0" } }
    curbs[name] = Curb { name, span: Span { from: 0, to: length } }
  })

  curbs
}

fn read_precedence(text: Str) -> Map<Text, Int> {
  var ranks = Map<Text, Int>()
  each_row("precedence.csv", text, Columns { required: ["kind", "rank"] }, row => {
    kind = row.required("kind")
    if ranks.has(kind) { fail listed_twice("kind", kind) }
    rank = row.required("rank").to_int()
    if rank is some(number) and number >= 1 {
      ranks[kind] = number
    } else {
      fail Mistake { message: "rank has to be a whole number, from 1" }
    }
  })

  ranks
}

// Adds each row that names a curb to that curb. Returns the names of all the zones, and then those
// of the citywide ones.
fn read_zones(text: Str, edit curbs: Map<Text, Curb>) -> (Set<Text>, Set<Text>) {
  var names = Set<Text>(), citywide = Set<Text>(), spellings = FirstSpellings {}
  each_row("zones.csv", text, Columns { required: ["zone", "curb", "from", "to"] }, row => {
    spellings.add(row, "zone")
    name = read_listable_name(row, "zone")
    names.add(name)
    curb_name = row.required("curb")
    if curb_name != every_curb {
      edit curb = curbs.get(curb_name) else fail undeclared("curb", curb_name, "curbs.csv")
      curb.zones.push(ZonePart { name, span: read_span(row, curb.span) })
    } else if row.cell("from").is_empty() and row.cell("to").is_empty() {
      citywide.add(name)
    } else {
      fail Mistake { message: "a zone on every curb has no from or to" }
    }
  })

  (names, citywide)
}

// Adds just those that the curb's signs except. No other makes a difference there, and all of them
// on every curb would take far more memory than the files do.
fn add_citywide_zones(edit curb: Curb, citywide: Set<Text>) {
  for name in Set.of(curb.signs.flat_map(sign => sign.except_permits)) {
    if citywide.has(name) { curb.zones.push(ZonePart { name, span: curb.span }) }
  }
}

fn read_holidays(text: Str) -> List<Holiday> {
  var holidays = Set<Holiday>(), spellings = FirstSpellings {}
  each_row("holidays.csv", text, Columns { required: ["date", "holiday"] }, row => {
    spellings.add(row, "holiday")
    date = parse_date(row.required("date"))
    name = read_listable_name(row, "holiday")
    if name.equals_no_case_ascii(every_holiday) {
      fail Mistake { message: "all can't name a holiday, as it means every holiday" }
    }

    holidays.add(Holiday { date, name })
  })

  holidays.keys()
}

// The names that a sign may use.
type Declared { ranks: Map<Text, Int>, permits: Set<Text>, holiday_names: Set<Text> }

fn read_signs(text: Str, declared: Declared, edit curbs: Map<Text, Curb>) {
  var ids = Set<Text>()
  columns = Columns {
    required: [
      "id", "curb", "from", "to", "kind", "rule", "when", "except_permits", "except_holidays",
    ],
    optional: ["season", "first_date", "last_date"],
  }

  each_row("signs.csv", text, columns, row => {
    id = row.required("id")
    if ids.has(id) { fail listed_twice("sign", id) }
    ids.add(id)
    curb_name = row.required("curb")
    edit curb = curbs.get(curb_name) else fail undeclared("curb", curb_name, "curbs.csv")
    kind = row.required("kind")
    sign = Sign {
      id,
      span: read_span(row, curb.span),
      kind,
      rank: declared.ranks.get(kind) else fail undeclared("kind", kind, "precedence.csv"),
      rule: parse_rule(row.required("rule")),
      when: row.cell("when"),
      windows: parse_when(row.required("when")),
      dates: read_dates(row),
      except_permits: read_except_permits(row, declared.permits),
      except_holidays: read_except_holidays(row, declared.holiday_names),
    }

    curb.signs.push(Frozen.of(sign))
  })
}

fn read_dates(row: Row) -> Dates {
  dates = Dates {
    season: row.optional("season").map(text => parse_season(text)),
    first: row.optional("first_date").map(text => parse_date(text)),
    last: row.optional("last_date").map(text => parse_date(text)),
  }

  if dates.first is some(first) and dates.last is some(last) and last < first {
    fail Mistake { message: "last_date is before first_date" }
  }

  dates
}

fn parse_date(text: Str) -> time.Date {
  time.Date.parse(text) else fail Mistake { message: "\"{text}\" isn't a date, such as 2027-01-18" }
}

fn read_except_permits(row: Row, permits: Set<Text>) -> List<Text> {
  names = row.names("except_permits")
  for name in names {
    if not permits.has(name) { fail undeclared("zone", name, "zones.csv") }
  }

  names
}

fn read_except_holidays(row: Row, holiday_names: Set<Text>) -> HolidayException {
  if row.cell("except_holidays").equals_no_case_ascii(every_holiday) { return :every_holiday }
  names = row.names("except_holidays")
  for name in names {
    if not holiday_names.has(name) { fail undeclared("holiday", name, "holidays.csv") }
  }

  :named(names)
}

fn read_span(row: Row, whole_curb: Span) -> Span {
  from = read_distance(row, "from")
  to = read_distance(row, "to")
  if from >= to { fail Mistake { message: "from has to be less than to" } }
  if to > whole_curb.to {
    fail Mistake { message: "to is past the end of the curb, at {distance_text(whole_curb.to)}" }
  }

  Span { from, to }
}

fn read_distance(row: Row, column: Str) -> Distance {
  text = row.required(column)
  if Distance.read(text) is some(distance) and distance >= 0 { return distance }
  fail Mistake { message: "{column} has to be a distance, such as 40 or 12.25, and not \"{text}\"" }
}

// Reads a name that a sign may list among its exceptions.
fn read_listable_name(row: Row, column: Str) -> Text {
  name = row.required(column)
  if name.has(';') {
    fail Mistake { message: "a {column}'s name can't have a semicolon" }
  }

  name
}

// How each name that a file declares was first spelled there.
type FirstSpellings { by_key: Map<Text, Text> = Map() }

// Refuses a second spelling of a name. Call it first, so that a row with another mistake counts
// too.
fn FirstSpellings.add(edit self, row: Row, column: Str) {
  name = row.cell(column)
  first = @by_key.get_or_insert(spelling_key(name), name)
  if first != name {
    fail Mistake {
      message: "{column} \"{name}\" differs from \"{first}\" above "
        + "only in case, spaces or apostrophes",
    }
  }
}

// unicode.name_key would also join names that have to stay apart, such as É and é.
fn spelling_key(name: Str) -> Text {
  name.lower_ascii().replace("\u{a0}", " ").replace("’", "'").words().list().join(" ")
}

fn listed_twice(what: Str, name: Str) -> Mistake {
  Mistake { message: "{what} \"{name}\" is listed twice" }
}

fn undeclared(what: Str, name: Str, file: Str) -> Mistake {
  Mistake { message: "{what} \"{name}\" isn't in {file}" }
}
