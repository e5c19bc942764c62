// These tests run the real main on a simulated machine, which has a city's files in city/.
import server/scenarios { CommandResult, run_command, start_command, write_file }
import ./model { Audit, Request, TimeToMove, Town }

const example = embed "../example/"

fn with_empty_folder(scene: fn()) {
  scenarios.run(main, autostart: false, files: [("city/README", "")], scene)
}

// The city in example/.
pub fn with_example(scene: fn()) {
  with_empty_folder(() => {
    for (name, contents) in example { write_file("city/{name}", contents) }
    scene()
  })
}

const elm_precedence = """
  kind,rank
  event,1
  fire,1
  temporary,1
  cleaning,2
  loading,2
  overnight,2
  resident,2
  limit,3

  """

// A city with one curb, on all of which permits A and B are valid. It has no holidays, and the test
// writes its signs.
pub fn with_elm(scene: fn()) {
  with_empty_folder(() => {
    write_file("city/curbs.csv", "curb,length\nElm,100\n")
    write_file("city/precedence.csv", elm_precedence)
    write_file("city/zones.csv", "zone,curb,from,to\nA,Elm,0,100\nB,*,,\n")
    write_file("city/holidays.csv", "date,holiday\n")
    scene()
  })
}

pub fn write_signs(rows: [Str], more_columns: Str = "") {
  header = "id,curb,from,to,kind,rule,when,except_permits,except_holidays"
  write_file("city/signs.csv", "{header}{more_columns}\n{rows.join("\n")}\n")
}

pub fn refusal(message: Str) -> CommandResult {
  CommandResult { exit_code: 2, stderr: "curbs: {message}\n" }
}

pub fn warnings(years: [Int]) -> Text {
  years.map(year => "curbs: warning: holidays.csv lists no holiday in {year}\n").join("")
}

test "a year that holidays.csv leaves out gets a warning, beside the same report" with scenarios {
  with_elm(() => {
    write_file("city/holidays.csv", "date,holiday\n2027-01-01,New Year's Day\n")
    write_signs(["B1,Elm,0,100,cleaning,no parking,Sat 09:00-11:00,,all"])
    expect run_command("city --week 2027-12-29") == CommandResult {
      stderr: warnings([2028]),
      stdout: """
        Week of Mon 2027-12-27 to Sun 2028-01-02

        Elm, 0 to 100
          B1 (cleaning, rank 2): no parking, Sat 09:00-11:00, except holidays
          Every driver:
            Mon-Fri,Sun  00:00-24:00  park, no limit  no sign
            Sat          00:00-09:00  park, no limit  no sign
                         09:00-11:00  no parking      B1
                         11:00-24:00  park, no limit  no sign

        No conflicts this week.

        """,
    }
  })
}

type Year = Int where 2026 <= it <= 2030

// 2029 begins on a Monday, and 2034 ends on a Sunday.
table Asked     | options: Str                        | first: Int | last: Int {
  summer_week   | "--week 2027-07-07"                 | 2027       | 2027
  new_year_week | "--week 2028-01-01"                 | 2027       | 2028
  first_week    | "--week 2029-01-03 --grace 5"       | 2029       | 2029
  last_week     | "--week 2034-12-31"                 | 2034       | 2034
  conflicts     | "--week 2026-12-28 --conflicts"     | 2026       | 2027
  whole_year    | "--from 2028-01-01 --to 2028-12-31" | 2028       | 2028
  five_years    | "--from 2026-12-31 --to 2030-01-01" | 2026       | 2030
}

table Exception | cell: Str {
  nothing       | " ; "
  by_name       | "Fair"
  every_one     | "all"
}

test "if a sign that's reported excepts a holiday, each year has a row or gets a warning" (
  asked: Asked,
  listed: List<Year>,
  on_elm: Exception,
  on_oak: Exception,
  only_elm: Bool,
) with scenarios {
  with_elm(() => {
    rows = listed.map(year => "{year}-05-01,May Day\n").join("")
    write_file("city/holidays.csv", "date,holiday\n2020-06-01,Fair\n{rows}")
    write_file("city/curbs.csv", "curb,length\nElm,100\nOak,80\n")

    // A sign counts even though it has expired.
    write_signs(
      [
        "E1,Elm,0,100,cleaning,no parking,daily,,{on_elm.cell},2020-12-31",
        "O1,Oak,0,80,cleaning,no parking,daily,,{on_oak.cell},",
        "O2,Oak,0,80,loading,park 1h,daily,,,",
      ],
      more_columns: ",last_date",
    )

    var years = List<Int>()
    if on_elm != :nothing or (on_oak != :nothing and not only_elm) {
      for year in asked.first..=asked.last {
        if listed.all(other => other != year) { years.push(year) }
      }
    }

    outcome = run_command("city {asked.options}{if only_elm { " --curb Elm" } else { "" }}")
    expect outcome.stderr == warnings(years)
    expect outcome.exit_code == if only_elm { 0 } else { 1 }
  })
}

test "a refused run has no warning" with scenarios {
  with_elm(() => {
    write_signs(["B1,Elm,0,100,cleaning,no parking,daily,,all"])
    expect run_command("city --week 2027-01-13").stderr == warnings([2027])
    expect run_command("city --week 2027-01-13 --permit a")
      == refusal(`--permit: zone "a" isn't in zones.csv`)
    expect run_command("city --week 2027-01-13 --curb elm")
      == refusal(`--curb: "elm" isn't in curbs.csv`)
  })
}

test "a reader that goes away ends the tool with 141" with scenarios {
  with_example(() => {
    process = start_command("city --week 2027-01-06")
    process.close_output()
    expect process.wait_for_exit(1m) == 141
  })
}

fn run_in(
  town: Town,
  request: Request,
  audit: Audit? = none,
  backward: Bool = false,
) -> CommandResult {
  for (name, text) in town.files(backward) { write_file("city/{name}", text) }
  run_command("city {request.options(town, audit)}")
}

fn expect_model(town: Town, request: Request) {
  outcome = run_in(town, request)
  expect town.printed_facts(outcome.stdout, outcome.exit_code) == town.facts(request)
  expect outcome.stderr == warnings(town.warned_years(request))
}

test "every answer and every flag matches the model" (town: Town) with scenarios {
  with_empty_folder(() => {
    expect_model(town.undated(), Request {})
    expect_model(town.undated(), Request { holds_a: true, holds_b: true })
  })
}

test "any mix of options matches the model" (town: Town, request: Request) with scenarios {
  with_empty_folder(() => expect_model(town.undated(), request))
}

test "a town of permit bans matches the model" (town: Town, request: Request) with scenarios {
  with_empty_folder(() => expect_model(town.undated().with_permit_bans(), request))
}

test "a town of calendar signs matches the model" (town: Town, request: Request) with scenarios {
  with_empty_folder(() => {
    expect_model(town, request)
    expect_model(town.with_permit_bans(), Request {})
  })
}

test "grace periods match the model" (drawn: Town, grace: TimeToMove) with scenarios {
  with_empty_folder(() => {
    town = drawn.near_midnight()
    expect_model(town, Request { grace })
    expect_model(town.undated(), Request { grace })
  })
}

test "grace periods match the model in a town of permit bans" (drawn: Town, grace: TimeToMove)
    with scenarios {
  with_empty_folder(() => {
    expect_model(drawn.near_midnight().undated().with_permit_bans(), Request { grace })
  })
}

test "an audit matches the model, in whichever order the rows are" (
  drawn: Town,
  request: Request,
  audit: Audit,
  backward: Bool,
) with scenarios {
  with_empty_folder(() => {
    for town in [drawn, drawn.with_permit_bans(), drawn.undated().with_permit_bans()] {
      outcome = run_in(town, request, audit, backward)
      expect (outcome.stdout, Int(outcome.exit_code)) == town.audit_report(request, audit)
      expect outcome.stderr == warnings(town.warned_years(request, audit))
    }
  })
}

test "the order of the rows makes no difference to what's printed" (town: Town) with scenarios {
  with_empty_folder(() => {
    for listed in [town.undated(), town] {
      expect run_in(listed, Request {}, backward: true) == run_in(listed, Request {})
    }
  })
}
