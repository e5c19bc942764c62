// Runs the real main on a simulated machine, which has a city's files in city/. The tests that use
// these helpers are in command/, by subject.
import server/scenarios { CommandResult, start_command, write_file }

const example = embed "../example/"

pub fn with_empty_folder(scene: fn()) {
  scenarios.run(main, autostart: false, files: [("city/README", "")], scene)
}

// The city in example/.
pub fn with_example(scene: fn()) {
  with_empty_folder(() => {
    for (name, contents) in example { write_file("city/{name}", contents) }
    scene()
  })
}

const elm_precedence = """
  kind,rank
  event,1
  fire,1
  temporary,1
  cleaning,2
  loading,2
  overnight,2
  resident,2
  limit,3

  """

// A city with one curb, on all of which permits A and B are valid. It has no holidays, and the test
// writes its signs.
pub fn with_elm(scene: fn()) {
  with_empty_folder(() => {
    write_file("city/curbs.csv", "curb,length\nElm,100\n")
    write_file("city/precedence.csv", elm_precedence)
    write_file("city/zones.csv", "zone,curb,from,to\nA,Elm,0,100\nB,*,,\n")
    write_file("city/holidays.csv", "date,holiday\n")
    scene()
  })
}

pub fn write_signs(rows: [Str], more_columns: Str = "") {
  header = "id,curb,from,to,kind,rule,when,except_permits,except_holidays"
  write_file("city/signs.csv", "{header}{more_columns}\n{rows.join("\n")}\n")
}

pub fn refusal(message: Str) -> CommandResult {
  CommandResult { exit_code: 2, stderr: "curbs: {message}\n" }
}

pub fn warnings(years: [Int]) -> Text {
  years.map(year => "curbs: warning: holidays.csv lists no holiday in {year}\n").join("")
}

test "a reader that goes away ends the tool with 141" with scenarios {
  with_example(() => {
    process = start_command("city --week 2027-01-06")
    process.close_output()
    expect process.wait_for_exit(1m) == 141
  })
}
