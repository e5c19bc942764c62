// curbs FOLDER --week DATE
//
// Reads a city's files, prints the week's timetable for each stretch of curb, and then flags the
// signs that contradict each other.
import cli
import io
import system
import time
import unicode
import ./calendar
import ./conflicts
import ./inventory
import ./report
import ./sheets

// Prints a week's parking timetable for each stretch of curb, and exits with 1 if signs conflict.
data Options {
  folder: cli.File,    // has curbs.csv, precedence.csv, zones.csv, holidays.csv and signs.csv
  week: time.Date,     // any date in the week, which runs from Monday to Sunday
  curb: Text?,         // show only this curb
  permit: List<Text>,  // answer only for a driver who has all of these permits
  conflicts: Bool,     // leave out the timetables
}

Options is cli.Cli {
  folder as "FOLDER", week as "--week YYYY-MM-DD", curb as "--curb NAME", permit as "--permit ZONE"
}

type Failure = bad_input(List<Text>) | output_lost(Text)

fn read_city(folder: Path) -> inventory.City {
  files = inventory.Files {
    curbs: read_file("{folder}/curbs.csv"),
    precedence: read_file("{folder}/precedence.csv"),
    zones: read_file("{folder}/zones.csv"),
    holidays: read_file("{folder}/holidays.csv"),
    signs: read_file("{folder}/signs.csv"),
  }

  inventory.load(files) catch sheets.InvalidFile(file) { fail Failure.bad_input(file.messages) }
}

fn read_file(path: Path) -> Text {
  io.read_text(path) catch e { fail Failure.bad_input([e.unquoted()]) }
}

fn run(options: Options) -> u8 {
  var city = read_city(options.folder.path())
  week = calendar.week_of(options.week, city.holidays)
    else fail Failure.bad_input(["--week: that week isn't all within the years 0 to 9999"])
  permits: List<Text> = options.permit.map(permit => "{unicode.trim(permit)}")
  for permit in permits {
    if not city.permits.has(permit) {
      fail Failure.bad_input(["--permit: zone \"{permit}\" isn't in zones.csv"])
    }
  }

  if options.curb is some(given) {
    name = unicode.trim(given)
    city.curbs.retain(curb => curb.name == name)
    if city.curbs.is_empty() {
      fail Failure.bad_input(["--curb: \"{name}\" isn't in curbs.csv"])
    }
  }

  flagged = city.curbs.map(curb => conflicts.find(curb.signs, week))
  conflict_count = flagged.sum(found => found.size)
  io.with_stdout(add => {
    add(report.heading(week))
    if not options.conflicts {
      for curb in city.curbs {
        for stretch in curb.stretches() {
          add(report.stretch_text(curb.name, stretch, week, permits))
        }
      }
    }

    add(report.conflict_count_text(conflict_count))
    for index, curb in city.curbs {
      for conflict in flagged[index] { add(report.conflict_text(curb.name, conflict)) }
    }
  }) catch e {
    fail Failure.output_lost("the output is incomplete: {e}")
  }

  if conflict_count == 0 { 0 } else { 1 }
}

fn report_errors(exit_code: u8, messages: [Text]) -> u8 {
  for message in messages {
    _ = io.report(exit_code, "curbs: {system.unquoted_line(message)}")
  }

  exit_code
}

fn main() -> u8 {
  options = cli.read<Options>("curbs", reject_repeats: true) catch e { return cli.report(e) }
  run(options) catch failure {
    match failure {
      :bad_input(messages) => report_errors(2, messages)
      :output_lost(message) => report_errors(3, [message])
    }
  }
}
