// The towns that the slow model is tried on, and the files and options that describe them to the
// program. A town has two curbs of four units, and its day has six slots of uneven lengths.
//
// The week is days 1 to 7. Day 0 is the Sunday before it, where Monday's grace period may begin,
// and day -1 is the Saturday whose night runs into that.
import ./dates { Limits, Nth, Week, no_limits }

type Unit = Int where 0 <= it <= 3
type Slot = Int where 0 <= it <= 5
type DayOfWeek = Int where 0 <= it <= 6
type Morning = Int where 2 <= it < 719
type Afternoon = Int where 720 <= it < 1439
type Rank = Int where 1 <= it <= 3
pub type Feast = ordinary | spring | fall

// One name begins with the other, and the units have uneven lengths. These are in order of name.
pub table Street | title: Str | ends: Str {
  elm            | "Elm"      | "0 1 2 3 4"
  elm_east       | "Elm east" | "0 0.01 2 9.5 10"
}

// The units from one of these to the other, in either order.
pub data Place { street: Street, units: (Unit, Unit) }

pub table Wording | written: Str | printed: Str {
  ban             | "no parking" | "no parking"
  one_hour        | "park 60m"   | "park 1h"
  two_hours       | "park 2h"    | "park 2h"
  free            | "park"       | "park, no limit"
}

pub table Lift | written: Str   | printed: Str {
  on_no_day    | ""             | ""
  on_holidays  | "all"          | "holidays"
  in_spring    | "spring"       | "spring"
  on_both      | "spring; fall" | "spring, fall"
}

type Days = daily | range(DayOfWeek, DayOfWeek) | two(DayOfWeek, DayOfWeek)

// The slots from `first` to `last`, through midnight if need be.
pub data Run { first: Slot, last: Slot, writes_24: Bool }

type Runs = List<Run> where it.size <= 2  // All day, if there are none.
type Nths = List<Nth> where it.size <= 3  // Every week, if there are none.
pub data Clause { nths: Nths, days: Days, runs: Runs }
type Clauses = List<Clause> where 1 <= it.size <= 3

pub data ModelSign {
  place: Place,
  rank: Rank,
  wording: Wording,
  clauses: Clauses,
  limits: Limits,
  excepts_a: Bool,
  excepts_b: Bool,
  lift: Lift,
}

type ModelSigns = List<ModelSign> where it.size <= 12
type Places = List<Place> where 1 <= it.size <= 3

// Zone A covers some places, which may overlap, and zone B the whole city.
pub data Town {
  signs: ModelSigns,
  zone_a: Places,
  week: Week,
  feasts: [Feast; 9],  // for days -1 to 7
  morning: Morning,
  afternoon: Afternoon,
}

pub type TimeToMove = Int where 1 <= it <= 60

// What the command line asks for.
pub data Request {
  day: DayOfWeek = 0,
  street: Street? = none,
  holds_a: Bool = false,
  holds_b: Bool = false,
  only_conflicts: Bool = false,
  grace: TimeToMove? = none,
}

// An audit's first day and its number of days, which may run on for weeks after the town's own.
type AuditStart = Int where 1 <= it <= 8
type AuditLength = Int where 1 <= it <= 70
pub data Audit { start: AuditStart, length: AuditLength }

pub const day_names: List<Text> = ["Mon", "Tue", "Wed", "Thu", "Fri", "Sat", "Sun"]

pub fn Place.has(self, street: Street, unit: Int) -> Bool {
  @street == street and min(@units.0, @units.1) <= unit <= max(@units.0, @units.1)
}

fn Place.cells(self) -> Text {
  ends = @street.ends.words().list()
  "{@street.title},{ends[min(@units.0, @units.1)]},{ends[max(@units.0, @units.1) + 1]}"
}

pub fn Audit.last(self) -> Int { @start + @length - 1 }

pub fn Request.options(self, town: Town, audit: Audit? = none) -> Text {
  var options = if audit is some(range) {
    "--from {town.week.date_text(range.start)} --to {town.week.date_text(range.last())}"
  } else {
    "--week {town.week.date_text(1 + @day)}"
  }

  if @street is some(street) { options.add(" --curb '{street.title}'") }
  if @holds_a { options.add(" --permit A") }
  if @holds_b { options.add(" --permit B") }
  if @only_conflicts { options.add(" --conflicts") }
  if @grace is some(minutes) { options.add(" --grace {minutes}") }
  options
}

pub fn id_text(id: Int) -> Text { "S{id.zero_pad(2)}" }

// Returns each day that's a holiday, with its feast.
pub fn Town.holidays(self) -> Map<Int, Feast> {
  var holidays = Map<Int, Feast>()
  for at, feast in @feasts {
    if feast != :ordinary { holidays[at - 1] = feast }
  }

  holidays
}

// The times at which the slots begin and end. Three slots last a minute, so that a slip of one
// shows.
pub fn Town.edges(self) -> List<Int> { [0, 1, @morning, @morning + 1, @afternoon, 1439, 1440] }

pub fn Town.times(self) -> List<Text> {
  @edges().map(minute => "{(minute / 60).zero_pad(2)}:{(minute % 60).zero_pad(2)}")
}

// Names a slot, or the part of it between these minutes of its day.
pub fn Town.slot_text(self, slot: Int, from: Int, to: Int) -> Text {
  edges = @edges()
  if (from, to) == (edges[slot % 6], edges[slot % 6 + 1]) { "{slot}" } else { "{slot}:{from}-{to}" }
}

fn Days.text(self) -> Text {
  match self {
    :daily => "daily"
    :range(first, last) if first == last => day_names[first]
    :range(first, last) => "{day_names[first]}-{day_names[last]}"
    :two(one, other) => "{day_names[one]} {day_names[other]}"
  }
}

fn Days.has(self, day: Int) -> Bool {
  match self {
    :daily => true
    :range(first, last) if first <= last => first <= day <= last
    :range(first, last) => day >= first or day <= last
    :two(one, other) => day == one or day == other
  }
}

// Ordinals can't go with daily, so it's written as a range there.
fn Clause.days_text(self) -> Text {
  if @nths.is_empty() { return @days.text() }
  "{@nths.map(nth => nth.word).join(" ")} {@days.text().replace("daily", "Mon-Sun")}"
}

pub fn Clause.begins_on(self, week: Week, day: Int) -> Bool {
  @days.has((day + 6) % 7) and (@nths.is_empty() or @nths.any(nth => nth.has(week.date(day))))
}

// A run of all six slots can't be written unless it begins at midnight, so it's moved there. Nor
// can one that ends at 23:59, so it goes on to 24:00.
pub fn Run.writable(self) -> Run {
  if (@last + 1) % 6 == @first { return Run { first: 0, last: 5, writes_24: true } }
  if @last == 4 { Run { first: @first, last: 5, writes_24: true } } else { self }
}

pub fn ModelSign.when(self, times: [Text]) -> Text {
  var clauses = List<Text>()
  for at, clause in @clauses {
    var text = clause.days_text()

    // All day has to be written out if a later clause has hours.
    if clause.runs.is_empty() and @clauses[at + 1..].any(later => not later.runs.is_empty()) {
      text.add(" 00:00-24:00")
    }

    for run in clause.runs.map(run => run.writable()) {
      end = if run.last == 5 and not run.writes_24 { 0 } else { run.last + 1 }
      text.add(" {times[run.first]}-{times[end]}")
    }

    clauses.push(text)
  }

  clauses.join("; ")
}

fn ModelSign.row(self, id: Int, times: [Text]) -> Text {
  when = @when(times)
  permits = "{if @excepts_a { "A" } else { "" }};{if @excepts_b { "B" } else { "" }}"
  "{id_text(id)},{@place.cells()},k{@rank},{@wording.written},{when},{permits},{@lift.written}"
}

// Dates keep many of a drawn town's signs apart, so this takes them all off.
pub fn Town.undated(self) -> Town {
  signs = @signs.map(sign => {
    clauses = sign.clauses.map(clause => Clause { ..clause, nths: [] })
    ModelSign { ..sign, clauses, limits: no_limits }
  })

  Town { ..self, signs }
}

// Rival permit signs are rare in a drawn town, so this makes two in three of its signs bans of the
// middle rank on one curb, which except A and B by turns.
pub fn Town.with_permit_bans(self) -> Town {
  var signs = copy @signs
  for id in 0..signs.size {
    if id % 3 == 2 { continue }
    sign = signs[id]
    signs[id] = ModelSign {
      ..sign,
      place: Place { ..sign.place, street: :elm },
      rank: 2,
      wording: :ban,
      excepts_a: sign.excepts_a or id % 3 == 0,
      excepts_b: sign.excepts_b or id % 3 == 1,
    }
  }

  Town { ..self, signs }
}

// A grace period seldom spans a drawn town's long slots, so this moves all but one to within half
// an hour of midnight.
pub fn Town.near_midnight(self) -> Town {
  Town { ..self, morning: 2 + @morning % 28, afternoon: 1438 - @afternoon % 28 }
}

// Returns each file's name and text, with the rows in order or backward.
pub fn Town.files(self, backward: Bool) -> List<(Text, Text)> {
  var holidays: List<Text> = ["date,holiday", "2026-04-01,spring", "2029-01-12,fall"]
  for day, feast in @holidays() { holidays.push("{@week.date_text(day)},{feast.name}") }

  var signs: List<Text> = ["id,curb,from,to,kind,rule,when,except_permits,except_holidays"]
  for id, sign in @signs { signs.push(sign.row(id, @times())) }
  if @signs.any(sign => sign.limits != no_limits) {
    signs[0].add(",season,first_date,last_date")
    for id, sign in @signs { signs[id + 1].add(",{sign.limits.cells(@week).join(",")}") }
  }

  var zones: List<Text> = ["zone,curb,from,to", "B,*,,"]
  for place in @zone_a { zones.push("A,{place.cells()}") }
  var sheets: List<(Text, List<Text>)> = [
    ("curbs.csv", ["curb,length", "Elm east,10", "Elm,4"]),
    ("precedence.csv", ["kind,rank", "k1,1", "k2,2", "k3,3"]),
    ("zones.csv", zones),
    ("holidays.csv", holidays),
    ("signs.csv", signs),
  ]
  if backward {
    for edit sheet in sheets { sheet.1[1..].reverse() }
  }

  sheets.map(((name, rows)) => (name, rows.join("\n")))
}
