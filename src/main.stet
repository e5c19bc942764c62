// curbs FOLDER --week DATE
// curbs FOLDER --from DATE --to DATE
//
// Reads a city's files, prints the week's timetable for each stretch of curb, and then flags the
// signs that contradict each other. An audit of a range of dates only flags them.
import cli
import io
import system
import time
import unicode
import ./audit
import ./calendar { Day, Holiday }
import ./conflicts
import ./curbs { Curb }
import ./grace { DayWithGrace, GraceMinutes }
import ./inventory { City }
import ./report
import ./sheets

// Prints a week's parking timetable for each stretch of curb, and exits with 1 if signs conflict.
data Options {
  folder: cli.File,      // has curbs.csv, precedence.csv, zones.csv, holidays.csv and signs.csv
  week: time.Date?,      // any date in the week, which runs from Monday to Sunday
  from: time.Date?,      // in place of --week, list the conflicts from this date
  to: time.Date?,        // the last date of that audit
  curb: Text?,           // show only this curb
  permit: List<Text>,    // answer only for a driver who has all of these permits
  grace: GraceMinutes?,  // show this many minutes at the start of a ban as a grace period
  conflicts: Bool,       // leave out the timetables
}

Options is cli.Cli {
  folder as "FOLDER",
  week as "--week YYYY-MM-DD",
  from as "--from YYYY-MM-DD",
  to as "--to YYYY-MM-DD",
  curb as "--curb NAME",
  permit as "--permit ZONE",
  grace as "--grace MINUTES"
}

type Failure = bad_input(List<Text>) | output_lost(Text)

type Scope = week(time.Date) | range(time.Date, time.Date)

const max_audit_dates = 3660

fn Options.scope(self) -> Scope {
  problem: Text = match (@week, @from, @to) {
    (some(date), none, none) => return :week(date)
    (some(_), _, _) => "--week can't go with --from or --to"
    (none, none, none) => "--week is needed, or --from and --to"
    (none, some(_), none) => "--from needs --to"
    (none, none, some(_)) => "--to needs --from"
    (none, some(from), some(to)) if to < from => "--to is before --from"
    (none, some(from), some(to)) if time.days_between(from, to) >= max_audit_dates =>
      "--from and --to can cover at most {max_audit_dates.with_commas()} dates"
    (none, some(from), some(to)) => return :range(from, to)
  }

  fail Failure.bad_input(["{problem} (see --help)"])
}

// What --curb and --permit choose from a city.
type Selection { curbs: List<Curb>, permits: List<Text> }

fn Options.select(self, take curbs: List<Curb>, zones: Set<Text>) -> Selection {
  permits: List<Text> = @permit.map(permit => "{unicode.trim(permit)}")
  for permit in permits {
    if not zones.has(permit) {
      fail Failure.bad_input(["--permit: zone \"{permit}\" isn't in zones.csv"])
    }
  }

  if @curb is some(given) {
    name = unicode.trim(given)
    curbs.retain(curb => curb.name == name)
    if curbs.is_empty() {
      fail Failure.bad_input(["--curb: \"{name}\" isn't in curbs.csv"])
    }
  }

  Selection { curbs, permits }
}

fn read_city(folder: Path) -> City {
  files = inventory.Files {
    curbs: read_file("{folder}/curbs.csv"),
    precedence: read_file("{folder}/precedence.csv"),
    zones: read_file("{folder}/zones.csv"),
    holidays: read_file("{folder}/holidays.csv"),
    signs: read_file("{folder}/signs.csv"),
  }

  inventory.load(files) catch sheets.InvalidFile(file) { fail Failure.bad_input(file.messages) }
}

fn read_file(path: Path) -> Text {
  io.read_text(path) catch e { fail Failure.bad_input([e.unquoted()]) }
}

fn run(options: Options) -> u8 {
  scope = options.scope()
  city = read_city(options.folder.path())
  conflict_count = match scope {
    :week(date) => run_week(options, city, date)
    :range(from, to) => run_audit(options, city, from, to)
  } catch io.Error(e) {
    fail Failure.output_lost("the output is incomplete: {e}")
  }

  if conflict_count == 0 { 0 } else { 1 }
}

// Returns the number of conflicts.
fn run_week(options: Options, take city: City, date: time.Date) -> Int {
  days = calendar.week_of(date, city.holidays)
    else fail Failure.bad_input(["--week: that week isn't all within the years 0 to 9999"])
  week = days.map(day => DayWithGrace(day, options.grace, city.holidays))
  selection = options.select(take city.curbs, city.permits)
  warn_of_unlisted_years(selection.curbs, days, city.holidays)
  print_week(selection, week, options.conflicts)
}

// Returns the number of conflicts.
fn run_audit(options: Options, take city: City, from: time.Date, to: time.Date) -> Int {
  days = calendar.days_through(from, to, city.holidays)
  selection = options.select(take city.curbs, city.permits)
  warn_of_unlisted_years(selection.curbs, days, city.holidays)
  print_audit(selection.curbs, days)
}

// Call this after every refusal, since a refused run has no warning.
fn warn_of_unlisted_years(curbs: [Curb], days: [Day], holidays: [Holiday]) {
  if not curbs.any(curb => curb.signs.any(sign => sign.has_holiday_exception())) { return }
  for year in calendar.years_without_holidays(days, holidays) {
    Log.line("curbs: warning: holidays.csv lists no holiday in {year}")
  }
}

// Returns the number of conflicts.
fn print_week(selection: Selection, week: [DayWithGrace], only_conflicts: Bool) -> Int {
  Selection { curbs, permits } = selection
  days = week.map(today => today.day)
  flagged = curbs.map(curb => conflicts.find(curb.signs, days))
  conflict_count = flagged.sum(found => found.size)
  io.with_stdout(add => {
    add(report.heading(days))
    if not only_conflicts {
      for curb in curbs {
        for stretch in curb.stretches() {
          add(report.stretch_text(curb.name, stretch, week, permits))
        }
      }
    }

    add(report.conflict_count_text(conflict_count, "this week"))
    for index, curb in curbs {
      for conflict in flagged[index] { add(report.conflict_text(curb.name, conflict)) }
    }
  })

  conflict_count
}

// Returns the number of conflicts.
fn print_audit(curbs: [Curb], days: [Day]) -> Int {
  flagged = curbs.map(curb => audit.findings(curb.signs, days))
  conflict_count = flagged.sum(found => found.size)
  io.with_stdout(add => {
    add(report.audit_heading(days))
    add(report.conflict_count_text(conflict_count, "on these dates"))
    for index, curb in curbs {
      for finding in flagged[index] { add(report.finding_text(curb.name, finding)) }
    }
  })

  conflict_count
}

fn report_errors(exit_code: u8, messages: [Text]) -> u8 {
  for message in messages {
    _ = io.report(exit_code, "curbs: {system.unquoted_line(message)}")
  }

  exit_code
}

fn main() -> u8 {
  options = cli.read<Options>("curbs", reject_repeats: true) catch e { return cli.report(e) }
  run(options) catch failure {
    match failure {
      :bad_input(messages) => report_errors(2, messages)
      :output_lost(message) => report_errors(3, [message])
    }
  }
}
