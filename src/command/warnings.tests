// The warning of a year that holidays.csv has no row for.
import server/scenarios { CommandResult, run_command, write_file }
import ../main { refusal, warnings, with_elm, write_signs }

type Year = Int where 2026 <= it <= 2030

// 2029 begins on a Monday, and 2034 ends on a Sunday.
table Asked     | options: Str                        | first: Int | last: Int {
  summer_week   | "--week 2027-07-07"                 | 2027       | 2027
  new_year_week | "--week 2028-01-01"                 | 2027       | 2028
  first_week    | "--week 2029-01-03 --grace 5"       | 2029       | 2029
  last_week     | "--week 2034-12-31"                 | 2034       | 2034
  conflicts     | "--week 2026-12-28 --conflicts"     | 2026       | 2027
  whole_year    | "--from 2028-01-01 --to 2028-12-31" | 2028       | 2028
  five_years    | "--from 2026-12-31 --to 2030-01-01" | 2026       | 2030
}

table Exception | cell: Str {
  nothing       | " ; "
  by_name       | "Fair"
  every_one     | "all"
}

test "a year that holidays.csv leaves out gets a warning, beside the same report" with scenarios {
  with_elm(() => {
    write_file("city/holidays.csv", "date,holiday\n2027-01-01,New Year's Day\n")
    write_signs(["B1,Elm,0,100,cleaning,no parking,Sat 09:00-11:00,,all"])
    expect run_command("city --week 2027-12-29") == CommandResult {
      stderr: warnings([2028]),
      stdout: """
        Week of Mon 2027-12-27 to Sun 2028-01-02

        Elm, 0 to 100
          B1 (cleaning, rank 2): no parking, Sat 09:00-11:00, except holidays
          Every driver:
            Mon-Fri,Sun  00:00-24:00  park, no limit  no sign
            Sat          00:00-09:00  park, no limit  no sign
                         09:00-11:00  no parking      B1
                         11:00-24:00  park, no limit  no sign

        No conflicts this week.

        """,
    }
  })
}

test "if a sign that's reported excepts a holiday, each year has a row or gets a warning" (
  asked: Asked,
  listed: List<Year>,
  on_elm: Exception,
  on_oak: Exception,
  only_elm: Bool,
) with scenarios {
  with_elm(() => {
    rows = listed.map(year => "{year}-05-01,May Day\n").join("")
    write_file("city/holidays.csv", "date,holiday\n2020-06-01,Fair\n{rows}")
    write_file("city/curbs.csv", "curb,length\nElm,100\nOak,80\n")

    // A sign counts even though it has expired.
    write_signs(
      [
        "E1,Elm,0,100,cleaning,no parking,daily,,{on_elm.cell},2020-12-31",
        "O1,Oak,0,80,cleaning,no parking,daily,,{on_oak.cell},",
        "O2,Oak,0,80,loading,park 1h,daily,,,",
      ],
      more_columns: ",last_date",
    )

    var years = List<Int>()
    if on_elm != :nothing or (on_oak != :nothing and not only_elm) {
      for year in asked.first..=asked.last {
        if listed.all(other => other != year) { years.push(year) }
      }
    }

    outcome = run_command("city {asked.options}{if only_elm { " --curb Elm" } else { "" }}")
    expect outcome.stderr == warnings(years)
    expect outcome.exit_code == if only_elm { 0 } else { 1 }
  })
}

test "a refused run has no warning" with scenarios {
  with_elm(() => {
    write_signs(["B1,Elm,0,100,cleaning,no parking,daily,,all"])
    expect run_command("city --week 2027-01-13").stderr == warnings([2027])
    expect run_command("city --week 2027-01-13 --permit a")
      == refusal(`--permit: zone "a" isn't in zones.csv`)
    expect run_command("city --week 2027-01-13 --curb elm")
      == refusal(`--curb: "elm" isn't in curbs.csv`)
  })
}
