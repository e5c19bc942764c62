// A slow model of the rules, which shares nothing with the program. Its city has two curbs of four
// units, and its day has six slots of uneven lengths. The week is days 1 to 7. Day 0 is the Sunday
// before it, where Monday's grace period may begin, and day -1 the Saturday whose night runs into
// that.
import ./model_dates { Limits, Nth, Week, no_limits }

type Unit = Int where 0 <= it <= 3
type Slot = Int where 0 <= it <= 5
type DayOfWeek = Int where 0 <= it <= 6
type Morning = Int where 2 <= it < 719
type Afternoon = Int where 720 <= it < 1439
type Rank = Int where 1 <= it <= 3
type Feast = ordinary | spring | fall

// One name begins with the other, and the units have uneven lengths. These are in order of name.
table Street | title: Str | ends: Str {
  elm        | "Elm"      | "0 1 2 3 4"
  elm_east   | "Elm east" | "0 0.01 2 9.5 10"
}

// The units from one of these to the other, in either order.
data Place { street: Street, units: (Unit, Unit) }

table Wording | written: Str | printed: Str {
  ban         | "no parking" | "no parking"
  one_hour    | "park 60m"   | "park 1h"
  two_hours   | "park 2h"    | "park 2h"
  free        | "park"       | "park, no limit"
}

table Lift    | written: Str   | printed: Str {
  on_no_day   | ""             | ""
  on_holidays | "all"          | "holidays"
  in_spring   | "spring"       | "spring"
  on_both     | "spring; fall" | "spring, fall"
}

type Days = daily | range(DayOfWeek, DayOfWeek) | two(DayOfWeek, DayOfWeek)

// The slots from `first` to `last`, through midnight if need be.
data Run { first: Slot, last: Slot, writes_24: Bool }

type Runs = List<Run> where it.size <= 2  // All day, if there are none.
type Nths = List<Nth> where it.size <= 3  // Every week, if there are none.
data Clause { nths: Nths, days: Days, runs: Runs }
type Clauses = List<Clause> where 1 <= it.size <= 3

data ModelSign {
  place: Place,
  rank: Rank,
  wording: Wording,
  clauses: Clauses,
  limits: Limits,
  excepts_a: Bool,
  excepts_b: Bool,
  lift: Lift,
}

type ModelSigns = List<ModelSign> where it.size <= 12
type Places = List<Place> where 1 <= it.size <= 3

// Zone A covers some places, which may overlap, and zone B the whole city.
pub data Town {
  signs: ModelSigns,
  zone_a: Places,
  week: Week,
  feasts: [Feast; 9],  // for days -1 to 7
  morning: Morning,
  afternoon: Afternoon,
}

pub type TimeToMove = Int where 1 <= it <= 60

// What the command line asks for.
pub data Request {
  day: DayOfWeek = 0,
  street: Street? = none,
  holds_a: Bool = false,
  holds_b: Bool = false,
  only_conflicts: Bool = false,
  grace: TimeToMove? = none,
}

// An audit's first day and its number of days, which may run on for weeks after the town's own.
type AuditStart = Int where 1 <= it <= 8
type AuditLength = Int where 1 <= it <= 70
pub data Audit { start: AuditStart, length: AuditLength }

const day_names: List<Text> = ["Mon", "Tue", "Wed", "Thu", "Fri", "Sat", "Sun"]

fn Place.has(self, street: Street, unit: Int) -> Bool {
  @street == street and min(@units.0, @units.1) <= unit <= max(@units.0, @units.1)
}

fn Place.cells(self) -> Text {
  ends = @street.ends.words().list()
  "{@street.title},{ends[min(@units.0, @units.1)]},{ends[max(@units.0, @units.1) + 1]}"
}

fn Audit.last(self) -> Int { @start + @length - 1 }

pub fn Request.options(self, town: Town, audit: Audit? = none) -> Text {
  var options = if audit is some(range) {
    "--from {town.week.date_text(range.start)} --to {town.week.date_text(range.last())}"
  } else {
    "--week {town.week.date_text(1 + @day)}"
  }

  if @street is some(street) { options.add(" --curb '{street.title}'") }
  if @holds_a { options.add(" --permit A") }
  if @holds_b { options.add(" --permit B") }
  if @only_conflicts { options.add(" --conflicts") }
  if @grace is some(minutes) { options.add(" --grace {minutes}") }
  options
}

fn id_text(id: Int) -> Text { "S{id.zero_pad(2)}" }

// Returns each day that's a holiday, with its feast.
fn Town.holidays(self) -> Map<Int, Feast> {
  var holidays = Map<Int, Feast>()
  for at, feast in @feasts {
    if feast != :ordinary { holidays[at - 1] = feast }
  }

  holidays
}

// The times at which the slots begin and end. Three slots last a minute, so that a slip of one
// shows.
fn Town.edges(self) -> List<Int> { [0, 1, @morning, @morning + 1, @afternoon, 1439, 1440] }

fn Town.times(self) -> List<Text> {
  @edges().map(minute => "{(minute / 60).zero_pad(2)}:{(minute % 60).zero_pad(2)}")
}

// Names a slot, or the part of it between these minutes of its day.
fn Town.slot_text(self, slot: Int, from: Int, to: Int) -> Text {
  edges = @edges()
  if (from, to) == (edges[slot % 6], edges[slot % 6 + 1]) { "{slot}" } else { "{slot}:{from}-{to}" }
}

fn Days.text(self) -> Text {
  match self {
    :daily => "daily"
    :range(first, last) if first == last => day_names[first]
    :range(first, last) => "{day_names[first]}-{day_names[last]}"
    :two(one, other) => "{day_names[one]} {day_names[other]}"
  }
}

fn Days.has(self, day: Int) -> Bool {
  match self {
    :daily => true
    :range(first, last) if first <= last => first <= day <= last
    :range(first, last) => day >= first or day <= last
    :two(one, other) => day == one or day == other
  }
}

// Ordinals can't go with daily, so it's written as a range there.
fn Clause.days_text(self) -> Text {
  if @nths.is_empty() { return @days.text() }
  "{@nths.map(nth => nth.word).join(" ")} {@days.text().replace("daily", "Mon-Sun")}"
}

fn Clause.begins_on(self, week: Week, day: Int) -> Bool {
  @days.has((day + 6) % 7) and (@nths.is_empty() or @nths.any(nth => nth.has(week.date(day))))
}

// A run of all six slots can't be written unless it begins at midnight, so it's moved there. Nor
// can one that ends at 23:59, so it goes on to 24:00.
fn Run.writable(self) -> Run {
  if (@last + 1) % 6 == @first { return Run { first: 0, last: 5, writes_24: true } }
  if @last == 4 { Run { first: @first, last: 5, writes_24: true } } else { self }
}

fn ModelSign.when(self, times: [Text]) -> Text {
  var clauses = List<Text>()
  for at, clause in @clauses {
    var text = clause.days_text()

    // All day has to be written out if a later clause has hours.
    if clause.runs.is_empty() and @clauses[at + 1..].any(later => not later.runs.is_empty()) {
      text.add(" 00:00-24:00")
    }

    for run in clause.runs.map(run => run.writable()) {
      end = if run.last == 5 and not run.writes_24 { 0 } else { run.last + 1 }
      text.add(" {times[run.first]}-{times[end]}")
    }

    clauses.push(text)
  }

  clauses.join("; ")
}

fn ModelSign.row(self, id: Int, times: [Text]) -> Text {
  when = @when(times)
  permits = "{if @excepts_a { "A" } else { "" }};{if @excepts_b { "B" } else { "" }}"
  "{id_text(id)},{@place.cells()},k{@rank},{@wording.written},{when},{permits},{@lift.written}"
}

// Dates keep many of a drawn town's signs apart, so this takes them all off.
pub fn Town.undated(self) -> Town {
  signs = @signs.map(sign => {
    clauses = sign.clauses.map(clause => Clause { ..clause, nths: [] })
    ModelSign { ..sign, clauses, limits: no_limits }
  })

  Town { ..self, signs }
}

// Rival permit signs are rare in a drawn town, so this makes two in three of its signs bans of the
// middle rank on one curb, which except A and B by turns.
pub fn Town.with_permit_bans(self) -> Town {
  var signs = copy @signs
  for id in 0..signs.size {
    if id % 3 == 2 { continue }
    sign = signs[id]
    signs[id] = ModelSign {
      ..sign,
      place: Place { ..sign.place, street: :elm },
      rank: 2,
      wording: :ban,
      excepts_a: sign.excepts_a or id % 3 == 0,
      excepts_b: sign.excepts_b or id % 3 == 1,
    }
  }

  Town { ..self, signs }
}

// A grace period seldom spans a drawn town's long slots, so this moves all but one to within half
// an hour of midnight.
pub fn Town.near_midnight(self) -> Town {
  Town { ..self, morning: 2 + @morning % 28, afternoon: 1438 - @afternoon % 28 }
}

// Returns each file's name and text, with the rows in order or backward.
pub fn Town.files(self, backward: Bool) -> List<(Text, Text)> {
  var holidays: List<Text> = ["date,holiday", "2026-04-01,spring", "2029-01-12,fall"]
  for day, feast in @holidays() { holidays.push("{@week.date_text(day)},{feast.name}") }

  var signs: List<Text> = ["id,curb,from,to,kind,rule,when,except_permits,except_holidays"]
  for id, sign in @signs { signs.push(sign.row(id, @times())) }
  if @signs.any(sign => sign.limits != no_limits) {
    signs[0].add(",season,first_date,last_date")
    for id, sign in @signs { signs[id + 1].add(",{sign.limits.cells(@week).join(",")}") }
  }

  var zones: List<Text> = ["zone,curb,from,to", "B,*,,"]
  for place in @zone_a { zones.push("A,{place.cells()}") }
  var sheets: List<(Text, List<Text>)> = [
    ("curbs.csv", ["curb,length", "Elm east,10", "Elm,4"]),
    ("precedence.csv", ["kind,rank", "k1,1", "k2,2", "k3,3"]),
    ("zones.csv", zones),
    ("holidays.csv", holidays),
    ("signs.csv", signs),
  ]
  if backward {
    for edit sheet in sheets { sheet.1[1..].reverse() }
  }

  sheets.map(((name, rows)) => (name, rows.join("\n")))
}

// Paints the slots in which a sign applies, by walking on from each day that it starts on.
fn Town.paint(self, sign: ModelSign, last_day: Int = 7) -> Set<Int> {
  holidays = @holidays()
  var painted = Set<Int>()
  for day in -1..=last_day {
    feast = holidays.get(day) else Feast.ordinary
    if sign.lift is :on_holidays | :on_both and feast != :ordinary { continue }
    if sign.lift == :in_spring and feast == :spring { continue }
    if not sign.limits.have(@week, day) { continue }
    for clause in sign.clauses.filter(clause => clause.begins_on(@week, day)) {
      if clause.runs.is_empty() {
        for slot in 0..6 { painted.add(day * 6 + slot) }
      }

      for run in clause.runs.map(run => run.writable()) {
        var slot = day * 6 + run.first
        painted.add(slot)
        while slot.floor_mod(6) != run.last {
          slot += 1
          painted.add(slot)
        }
      }
    }
  }

  painted
}

fn Town.posted(self, street: Street, unit: Int) -> List<Int> {
  var ids = List<Int>()
  for id, sign in @signs {
    if sign.place.has(street, unit) { ids.push(id) }
  }

  ids
}

fn Town.is_in_zone_a(self, street: Street, unit: Int) -> Bool {
  @zone_a.any(place => place.has(street, unit))
}

fn Town.is_excused(self, id: Int, street: Street, unit: Int, permits: Str) -> Bool {
  (@signs[id].excepts_a and permits.has('A') and @is_in_zone_a(street, unit))
    or (@signs[id].excepts_b and permits.has('B'))
}

fn Town.clash(self, a: Int, b: Int) -> Bool {
  pair = [a, b].map(id => (@signs[id].wording, @signs[id].excepts_a, @signs[id].excepts_b))
  are_rivals = pair.has((:ban, true, false)) and pair.has((:ban, false, true))
  @signs[a].rank == @signs[b].rank and (@signs[a].wording != @signs[b].wording or are_rivals)
}

// Returns the verdict, and the signs that say so.
fn Town.answer(self, ids: [Int]) -> (Text, List<Int>) {
  clashing = ids.filter(a => ids.any(b => @clash(a, b)))
  for rank in 1..=3 {
    top = ids.filter(id => @signs[id].rank == rank)
    if top.is_empty() { continue }
    if clashing.size > 0 and top.any(id => @signs[id].wording != :ban) {
      return ("CONFLICT: do not park", clashing)
    }

    return (@signs[top[0]].wording.printed, top)
  }

  ("park, no limit", [])
}

// Words the answer for a slot in which the hours of these signs are running.
fn Town.answer_text(self, running: [Int], excused: [Int], on_holiday: [Int]) -> Text {
  (verdict, named) = @answer(running.filter(id => not excused.has(id) and not on_holiday.has(id)))
  var notes = List<Text>()
  for id in running {
    if named.any(other => @signs[other].rank < @signs[id].rank) { continue }
    if excused.has(id) {
      notes.push("permit lifts {id_text(id)}")
    } else if on_holiday.has(id) {
      notes.push("holiday lifts {id_text(id)}")
    }
  }

  reason: Text = if named.is_empty() { "no sign" } else { named.map(id_text).join(", ") }
  if notes.is_empty() { "{verdict}/{reason}" } else { "{verdict}/{reason} ({notes.join(", ")})" }
}

// Returns how many minutes of each slot are a grace period, given the signs that bind the driver in
// each. It goes through every minute from the Sunday before.
fn Town.grace_minutes(self, binding: [List<Int>], grace: Int) -> List<Int> {
  edges = @edges()
  var counts = List.filled(48, 0), since_parking: Int? = none
  for slot, ids in binding {
    may_park = @answer(ids).0.starts_with("park")
    is_flagged = ids.any(a => ids.any(b => @clash(a, b)))
    for _ in edges[slot % 6]..edges[slot % 6 + 1] {
      if is_flagged {
        since_parking = none
      } else if may_park {
        since_parking = 0
      } else if since_parking is some(minutes) {
        since_parking = minutes + 1
        if minutes < grace { counts[slot] += 1 }
      }
    }
  }

  counts
}

// The line that describes a sign, above a timetable or a conflict.
fn Town.description(self, id: Int, is_outside_zone_a: Bool) -> Text {
  sign = @signs[id]
  var exceptions = List<Text>()
  if sign.excepts_a {
    exceptions.push(if is_outside_zone_a { "permit A (not valid here)" } else { "permit A" })
  }

  if sign.excepts_b { exceptions.push("permit B") }
  if sign.lift != :on_no_day { exceptions.push(sign.lift.printed) }
  when = sign.when(@times()) + sign.limits.printed(@week)
  text = "{id_text(id)} (k{sign.rank}, rank {sign.rank}): {sign.wording.printed}, {when}"
  if exceptions.is_empty() { text } else { "{text}, except {exceptions.join(", ")}" }
}

// The drivers who get a timetable when no permit is asked about.
fn Town.usual_drivers(self, street: Street, unit: Int) -> List<Text> {
  here = @posted(street, unit).map(id => @signs[id])
  var drivers: List<Text> = [""]
  if @is_in_zone_a(street, unit) and here.any(sign => sign.excepts_a) { drivers.push("A") }
  if here.any(sign => sign.excepts_b) { drivers.push("B") }
  drivers
}

// Returns a line for each stretch, in order, and one for each driver's answer at each unit and
// slot.
fn Town.timetable_facts(self, streets: [Street], held: Str, grace: Int) -> List<Text> {
  painted = @signs.map(sign => @paint(sign))
  scheduled = @signs.map(sign => @paint(ModelSign { ..sign, lift: :on_no_day }))
  edges = @edges()
  var facts = List<Text>(), stretch_count = 0
  for street in streets {
    for unit in 0..4 {
      here = @posted(street, unit)
      usual = @usual_drivers(street, unit)
      if unit == 0
          or here != @posted(street, unit - 1)
          or usual != @usual_drivers(street, unit - 1) {
        stretch_count += 1
      }

      spot = "{street.title} {unit}"
      facts.push("{spot} is in stretch {stretch_count}")
      for id in here {
        remark = if scheduled[id].any(slot => 6 <= slot < 48) { "" } else { " (not this week)" }
        facts.push("{spot} has {@description(id, not @is_in_zone_a(street, unit))}{remark}")
      }

      drivers: List<Text> = if held.is_empty() { usual } else { [held] }
      for permits in drivers {
        excused = here.filter(id => @is_excused(id, street, unit, permits))
        binding = List.filled_by(48, slot => {
          here.filter(id => painted[id].has(slot) and not excused.has(id))
        })

        graced = @grace_minutes(binding, grace)
        for slot in 6..48 {
          running = here.filter(id => scheduled[id].has(slot))
          on_holiday = running.filter(id => not painted[id].has(slot))
          answer = @answer_text(running, excused, on_holiday)
          (from, to) = (edges[slot % 6], edges[slot % 6 + 1])
          cut = from + graced[slot]
          if from < cut {
            in_grace = answer.replace("no parking", "park, grace period")
            facts.push("{spot} {@slot_text(slot, from, cut)} [{permits}] {in_grace}")
          }

          if cut < to {
            facts.push("{spot} {@slot_text(slot, cut, to)} [{permits}] {answer}")
          }
        }
      }
    }
  }

  facts
}

// Returns the count of conflicts, and a line for each unit and slot of each, numbered in order.
fn Town.conflict_facts(self, streets: [Street]) -> (Int, List<Text>) {
  painted = @signs.map(sign => @paint(sign))
  var facts = List<Text>(), count = 0
  for street in streets {
    for a in 0..@signs.size {
      for b in a + 1..@signs.size {
        if not @clash(a, b) { continue }
        facts_before = facts.size
        for unit in 0..4 {
          if not @signs[a].place.has(street, unit) or not @signs[b].place.has(street, unit) {
            continue
          }

          for slot in 6..48 {
            if painted[a].has(slot) and painted[b].has(slot) {
              facts.push(
                "{street.title} {unit} {slot} conflict {count + 1}: {id_text(a)} and {id_text(b)}"
              )
            }
          }
        }

        if facts.size == facts_before { continue }
        count += 1
        for id in [a, b] { facts.push("conflict {count} has {@description(id, false)}") }
      }
    }
  }

  (count, facts)
}

// Returns all that the program should say, and its exit code.
pub fn Town.facts(self, request: Request) -> List<Text> {
  streets = Street.all.filter(street => street == (request.street else street))
  (count, conflicts) = @conflict_facts(streets)
  var facts = conflicts + ["{count} conflicts", "exit code {min(count, 1)}"]
  facts.push("Week of Mon {@week.date_text(1)} to Sun {@week.date_text(7)}")
  for day, feast in @holidays() {
    if day < 0 { continue }  // The heading goes back only as far as the Sunday.
    date: Text = if day == 0 {
      "the Sunday before"
    } else {
      "{day_names[day - 1]} {@week.date_text(day)}"
    }

    facts.push("Holiday on {date}: {feast.name}")
  }

  if not request.only_conflicts {
    held = "{if request.holds_a { "A" } else { "" }}{if request.holds_b { "B" } else { "" }}"
    facts.append(@timetable_facts(streets, held, request.grace else 0))
  }

  facts.sorted()
}

// Returns the years that should get a warning. The two holidays that every town has are in years
// that no week or audit reaches.
pub fn Town.warned_years(self, request: Request, audit: Audit? = none) -> List<Int> {
  reported = @signs.filter(sign => sign.place.street == (request.street else sign.place.street))
  if reported.all(sign => sign.lift == :on_no_day) { return [] }

  range = audit else Audit { start: 1, length: 7 }
  var years = List<Int>()
  for day in range.start..=range.last() { years.push_unique(@week.date(day).0) }
  for day, _ in @holidays() { years.retain(year => year != @week.date(day).0) }
  years
}

fn Town.date_text(self, day: Int) -> Text { "{day_names[(day + 6) % 7]} {@week.date_text(day)}" }

// Writes a day and its runs of hours.
fn Town.runs_text(self, day: Int, slots: [Int]) -> Text {
  times = @times()
  var text = "{@date_text(day)} "
  for slot in slots {
    if not slots.has(slot - 1) { text.add(" {times[slot % 6]}") }
    if not slots.has(slot + 1) { text.add("-{times[slot % 6 + 1]}") }
  }

  text
}

// Returns all that an audit should print, and its exit code.
pub fn Town.audit_report(self, request: Request, audit: Audit) -> (Text, Int) {
  painted = @signs.map(sign => @paint(sign, audit.last()))
  all_slots = List.filled_by(audit.length * 6, offset => audit.start * 6 + offset)
  var text = "", count = 0
  for street in Street.all.filter(street => street == (request.street else street)) {
    for a in 0..@signs.size {
      for b in a + 1..@signs.size {
        units = [0, 1, 2, 3].filter(unit => [a, b].all(id => @signs[id].place.has(street, unit)))
        slots = all_slots.filter(slot => painted[a].has(slot) and painted[b].has(slot))
        if not @clash(a, b) or units.is_empty() or slots.is_empty() { continue }

        count += 1
        ends = street.ends.words().list()
        place = "{street.title}, {ends[units[0]]} to {ends[units[0] + units.size]}"
        text.add("\nCONFLICT at {place}: {id_text(a)} and {id_text(b)}\n")
        for id in [a, b] { text.add("  {@description(id, false)}\n") }
        dates = slots.group_by(slot => slot / 6).map((day, its_slots) => @runs_text(day, its_slots))
        text.add("  They disagree on {dates.size} date{if dates.size > 1 { "s" } else { "" }}:\n")
        text.add("    first  {dates[0]}\n")
        if dates.size > 1 { text.add("    last   {dates[dates.size - 1]}\n") }
      }
    }
  }

  summary: Text = match count {
    0 => "No conflicts on these dates."
    1 => "1 conflict on these dates:"
    else => "{count} conflicts on these dates:"
  }

  heading = "Audit of {@date_text(audit.start)} to {@date_text(audit.last())}"
  ("{heading}\n\n{summary}\n{text}", min(count, 1))
}

fn day_number(name: Str) -> Int { (day_names.find(name) else panic("expected a day")) + 1 }

fn read_minute(clock: Str) -> Int {
  (some(hour), some(minute)) =
    (clock[..2].to_int(), clock[3..].to_int()) else panic("expected a time")
  expect clock.size == 5 and minute < 60
  hour * 60 + minute
}

// Reads a place such as "Elm, 0 to 2" into a name for each of its units.
fn read_spots(place: Str) -> List<Text> {
  (title, span) = place.cut_text(", ")
  street = Street.all.first_where(street => street.title == title) else panic("expected a curb")
  ends = street.ends.words().list()
  words = (span else "").words().list()
  (some(from), some(to)) =
    (ends.find(words[0]), ends.find(words[2])) else panic("expected a unit's end")
  List.filled_by(to - from, offset => "{title} {from + offset}")
}

// Reads the program's output back into the same lines.
pub fn Town.printed_facts(self, output: Str, exit_code: Int) -> List<Text> {
  edges = @edges()
  var facts: List<Text> = ["exit code {exit_code}"]
  var spots = List<Text>(), subject = "", days = List<Int>(), stretch_count = 0, conflict_count = 0
  for line in output.lines() {
    if line.starts_with("Elm") {
      spots = read_spots(line)
      stretch_count += 1
      for spot in spots { facts.push("{spot} is in stretch {stretch_count}") }
    } else if line.strip_prefix("CONFLICT at ") is some(rest) {
      (place, pair) = rest.cut_text(": ")
      spots = read_spots(place)
      conflict_count += 1
      subject = "conflict {conflict_count}: {pair else ""}"
    } else if line.ends_with(" this week:") or line == "No conflicts this week." {
      facts.push("{line.cut(' ').0.replace("No", "0")} conflicts")
    } else if line.starts_with("Week of") or line.starts_with("Holiday on") {
      facts.push(line)
    } else if line.starts_with("  S") and conflict_count > 0 {
      facts.push("conflict {conflict_count} has {line.trim()}")
    } else if line.starts_with("  S") {
      for spot in spots { facts.push("{spot} has {line.trim()}") }
    } else if line.strip_prefix("  With permit") is some(names) {
      subject = "[{["A", "B"].filter(name => names.contains(name)).join("")}]"
    } else if line.starts_with("  Without") or line.starts_with("  Every") {
      subject = "[]"
    } else if line.starts_with("    ") {
      var cells = line.split_text("  ").map(cell => cell.trim()).filter(cell => cell.size > 0)
      if not cells[0][0].is_digit() {
        days.clear()
        for run in cells.remove(0).split(',') {
          for day in day_number(run.first_bytes(3))..=day_number(run.last_bytes(3)) {
            days.push(day)
          }
        }
      }

      answer = if cells.size > 1 { " {cells[1]}/{cells[2]}" } else { "" }
      (start, end) = (read_minute(cells[0][..5]), read_minute(cells[0][6..]))
      expect 0 <= start < end <= 1440
      for spot in spots {
        for day in days {
          for slot in 0..6 {
            (from, to) = (max(start, edges[slot]), min(end, edges[slot + 1]))
            if from < to {
              facts.push("{spot} {@slot_text(day * 6 + slot, from, to)} {subject}{answer}")
            }
          }
        }
      }
    } else {
      expect line == "" or line == "  They disagree:"
    }
  }

  facts.sorted()
}
