// A slow model of the rules, which shares nothing with the program. Its city has one curb of four
// units, and its day has six slots of four hours. Day 0 is the Sunday before the week.
type Unit = Int where 0 <= it <= 3
type Slot = Int where 0 <= it <= 5
type DayOfWeek = Int where 0 <= it <= 6
type Rank = Int where 1 <= it <= 3
type Feast = ordinary | spring | fall

table Wording | written: Str | printed: Str {
  ban         | "no parking" | "no parking"
  one_hour    | "park 60m"   | "park 1h"
  two_hours   | "park 2h"    | "park 2h"
  free        | "park"       | "park, no limit"
}

table Lift    | written: Str {
  on_no_day   | ""
  on_holidays | "all"
  in_spring   | "spring"
}

data ModelSign {
  ends: (Unit, Unit),
  rank: Rank,
  wording: Wording,
  first_day: DayOfWeek,
  last_day: DayOfWeek,
  start: Slot,
  end: Slot,  // All day, if it's the same as `start`.
  excepts_a: Bool,
  excepts_b: Bool,
  lift: Lift,
}

type ModelSigns = List<ModelSign> where it.size <= 8

// Zone A covers part of the curb, and zone B the whole city.
pub data Town { signs: ModelSigns, zone_a: (Unit, Unit), feasts: [Feast; 8] }

const day_names: List<Text> = ["Mon", "Tue", "Wed", "Thu", "Fri", "Sat", "Sun"]

fn has_unit(ends: (Unit, Unit), unit: Int) -> Bool {
  min(ends.0, ends.1) <= unit <= max(ends.0, ends.1)
}

fn ends_cells(ends: (Unit, Unit)) -> Text { "{min(ends.0, ends.1)},{max(ends.0, ends.1) + 1}" }

fn ModelSign.row(self, id: Int) -> Text {
  var when = "{day_names[@first_day]}"
  if @last_day != @first_day { when.add("-{day_names[@last_day]}") }
  if @start != @end {
    when.add(" {(@start * 4).zero_pad(2)}:00-{(@end * 4).zero_pad(2)}:00")
  }

  permits = "{if @excepts_a { "A" } else { "" }};{if @excepts_b { "B" } else { "" }}"
  "S{id},Elm,{ends_cells(@ends)},k{@rank},{@wording.written},{when},{permits},{@lift.written}"
}

// Returns each file's name and text, with the rows in order or backward.
pub fn Town.files(self, backward: Bool) -> List<(Text, Text)> {
  var holidays: List<Text> = ["date,holiday", "2026-04-01,spring"]
  for day, feast in @feasts {
    if feast != :ordinary { holidays.push("2027-01-{10 + day},{feast.name}") }
  }

  var signs: List<Text> = ["id,curb,from,to,kind,rule,when,except_permits,except_holidays"]
  for id, sign in @signs { signs.push(sign.row(id)) }
  var sheets: List<(Text, List<Text>)> = [
    ("curbs.csv", ["curb,length", "Elm,4"]),
    ("precedence.csv", ["kind,rank", "k1,1", "k2,2", "k3,3"]),
    ("zones.csv", ["zone,curb,from,to", "A,Elm,{ends_cells(@zone_a)}", "B,*,,"]),
    ("holidays.csv", holidays),
    ("signs.csv", signs),
  ]
  if backward {
    for edit sheet in sheets { sheet.1[1..].reverse() }
  }

  sheets.map(((name, rows)) => (name, rows.join("\n")))
}

// Paints the slots in which a sign applies, by walking on from each day that it starts on.
fn Town.paint(self, sign: ModelSign) -> Set<Int> {
  var weekdays: List<Int> = [sign.first_day], painted = Set<Int>()
  while not weekdays.has(sign.last_day) { weekdays.push((sign.first_day + weekdays.size) % 7) }
  for day, feast in @feasts {
    if not weekdays.has((day + 6) % 7) { continue }
    if sign.lift == :on_holidays and feast != :ordinary { continue }
    if sign.lift == :in_spring and feast == :spring { continue }
    (start, end) = if sign.start == sign.end { (0, 0) } else { (sign.start, sign.end) }
    var slot = day * 6 + start
    loop {
      painted.add(slot)
      slot += 1
      if slot % 6 == end { break }
    }
  }

  painted
}

fn Town.applying(self, painted: [Set<Int>], unit: Int, slot: Int, permits: Str) -> List<Int> {
  var ids = List<Int>()
  for id, sign in @signs {
    if sign.excepts_a and permits.has('A') and has_unit(@zone_a, unit) { continue }
    if sign.excepts_b and permits.has('B') { continue }
    if has_unit(sign.ends, unit) and painted[id].has(slot) { ids.push(id) }
  }

  ids
}

fn Town.clash(self, a: Int, b: Int) -> Bool {
  @signs[a].rank == @signs[b].rank and @signs[a].wording != @signs[b].wording
}

fn Town.answer(self, ids: [Int]) -> Text {
  clashing = ids.filter(a => ids.any(b => @clash(a, b)))
  for rank in 1..=3 {
    top = ids.filter(id => @signs[id].rank == rank)
    if top.is_empty() { continue }
    if clashing.size > 0 and top.any(id => @signs[id].wording != :ban) {
      return "CONFLICT: do not park/{clashing.map(id => "S{id}").join(", ")}"
    }

    return "{@signs[top[0]].wording.printed}/{top.map(id => "S{id}").join(", ")}"
  }

  "park, no limit/no sign"
}

// Returns a line for each unit and slot, with each driver's answer and each two signs that clash.
// `drivers` gives the permits of the drivers to answer for, at a unit.
pub fn Town.facts(self, drivers: fn(Int) -> List<Text>) -> List<Text> {
  painted = @signs.map(sign => @paint(sign))
  var facts = List<Text>()
  for unit in 0..4 {
    for slot in 6..48 {
      for permits in drivers(unit) {
        facts.push("{unit} {slot} [{permits}] {@answer(@applying(painted, unit, slot, permits))}")
      }

      ids = @applying(painted, unit, slot, "")
      for a in ids {
        for b in ids {
          if a < b and @clash(a, b) { facts.push("{unit} {slot} S{a} and S{b}") }
        }
      }
    }
  }

  facts.sorted()
}

// The drivers who get a timetable when no permit is asked about.
pub fn Town.usual_drivers(self, unit: Int) -> List<Text> {
  here = @signs.filter(sign => has_unit(sign.ends, unit))
  var drivers: List<Text> = [""]
  if has_unit(@zone_a, unit) and here.any(sign => sign.excepts_a) { drivers.push("A") }
  if here.any(sign => sign.excepts_b) { drivers.push("B") }
  drivers
}

fn number(text: Str) -> Int { text.to_int() else panic("expected a number") }

fn day_number(name: Str) -> Int { (day_names.find(name) else panic("expected a day")) + 1 }

// Reads the program's output back into the same lines.
pub fn printed_facts(output: Str) -> List<Text> {
  var facts = List<Text>(), units = (0, 0), subject = "", days = List<Int>()
  for line in output.lines() {
    if line.cut_text("Elm, ").1 is some(rest) {
      words = rest.split_in(ascii_set(" :"))
      units = (number(words[0]), number(words[2]))
      subject = rest.cut_text(": ").1 else ""
    } else if line.strip_prefix("  With permit") is some(names) {
      subject = "[{["A", "B"].filter(name => names.contains(name)).join("")}]"
    } else if line.starts_with("  Without") or line.starts_with("  Every") {
      subject = "[]"
    } else if line.starts_with("    ") {
      var cells = line.split_text("  ").map(cell => cell.trim()).filter(cell => cell.size > 0)
      if not cells[0][0].is_digit() {
        days.clear()
        for run in cells.remove(0).split(',') {
          for day in day_number(run.first_bytes(3))..=day_number(run.last_bytes(3)) {
            days.push(day)
          }
        }
      }

      answer = if cells.size > 1 { " {cells[1]}/{cells[2].cut_text(" (").0}" } else { "" }
      (start, end) = (number(cells[0][..2]) / 4, number(cells[0][6..8]) / 4)
      expect cells[0] == "{(start * 4).zero_pad(2)}:00-{(end * 4).zero_pad(2)}:00"
      for unit in units.0..units.1 {
        for day in days {
          for slot in start..end { facts.push("{unit} {day * 6 + slot} {subject}{answer}") }
        }
      }
    }
  }

  facts.sorted()
}
