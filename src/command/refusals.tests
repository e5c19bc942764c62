// Mistakes in the options and the files, and then input that's odd but has to be accepted.
import server/scenarios { CommandResult, run_command, write_file }
import ../main { refusal, with_elm, with_example, write_signs }
import ../samples { line_break, respelled, wrong_line_end }

test "a wrong option or file is refused before anything is printed" with scenarios {
  with_example(() => {
    expect run_command("city").exit_code == 2
    expect run_command("city --week 2027-02-30").exit_code == 2
    expect run_command("city --week 9999-12-31")
      == refusal("--week: that week isn't all within the years 0 to 9999")
    expect run_command("city --week 2027-01-06 --permit B")
      == refusal(`--permit: zone "B" isn't in zones.csv`)
    expect run_command("city --week 2027-01-06 --curb Oak")
      == refusal(`--curb: "Oak" isn't in curbs.csv`)
    expect run_command("town --week 2027-01-06")
      == refusal("town/curbs.csv: no such file or folder")

    write_signs(["X,Oak,0,9,time limit,park,daily,,", "Y,Elm St north,0,9,time limit,park,,,"])
    expect run_command("city --week 2027-01-06")
      == refusal("signs.csv:2: curb \"Oak\" isn't in curbs.csv\ncurbs: signs.csv:3: when is blank")
  })
}

test "a second curb or week is refused, so that the first one's conflicts can't be dropped"
    with scenarios {
  with_example(() => {
    expect run_command("city --week 2027-01-06 --curb 'Market St east' --curb 'Elm St north'")
      == refusal("--curb was given twice (see --help)")
    expect run_command("city --week 2027-01-06 --week 2027-01-20")
      == refusal("--week was given twice (see --help)")
  })
}

test "an audit's options are refused unless they give one range" with scenarios {
  with_elm(() => {
    write_signs(["S1,Elm,0,100,limit,park 1h,daily,,all", "S2,Elm,0,100,limit,park,daily,,"])
    for (options, message) in [
      ("", "--week is needed, or --from and --to"),
      ("--week 2027-01-06 --from 2027-01-01", "--week can't go with --from or --to"),
      ("--week 2027-01-06 --to 2027-01-09", "--week can't go with --from or --to"),
      (
        "--week 2027-01-06 --from 2027-01-01 --to 2027-01-09",
        "--week can't go with --from or --to",
      ),
      ("--from 2027-01-01", "--from needs --to"),
      ("--to 2027-01-09", "--to needs --from"),
      ("--from 2027-01-01 --from 2027-01-01 --to 2027-01-09", "--from was given twice"),
      ("--from 2027-01-01 --to 2027-01-09 --to 2027-01-10", "--to was given twice"),
      ("--from 2027-12-31 --to 2027-01-01", "--to is before --from"),
      ("--from 2027-01-02 --to 2027-01-01", "--to is before --from"),
      ("--from 2027-01-01 --to 2037-01-08", "--from and --to can cover at most 3,660 dates"),
    ] {
      expect run_command("city {options}") == refusal("{message} (see --help)")
    }

    expect run_command("city --from 2027-01-01 --to 2027-02-29").exit_code == 2
    expect run_command("city --from 2027-01-01 --to 2027-01-01 --permit Z")
      == refusal(`--permit: zone "Z" isn't in zones.csv`)
  })
}

test "--grace is refused unless it's one whole number from 1 to 60" with scenarios {
  with_example(() => {
    scope = each("--week 2027-01-12", "--from 2027-01-01 --to 2027-01-31")
    for (minutes, message) in [
      ("0", "must be 1 to 60"),
      ("61", "must be 1 to 60"),
      ("-5", "must be 1 to 60"),
      ("2.5", "has to be an integer"),
      ("5m", "has to be an integer"),
      ("5 --grace 5", "was given twice"),
    ] {
      expect run_command("city {scope} --grace {minutes}")
        == refusal("--grace {message} (see --help)")
    }
  })
}

test "other line ends are refused, and don't make every sign vanish" with scenarios {
  with_elm(() => {
    (end, code) = each(("\u{2028}", "2028"), ("\u{85}", "0085"))
    lines = [
      "id,curb,from,to,kind,rule,when,except_permits,except_holidays,season,first_date,last_date",
      "B1,Elm,0,100,cleaning,no parking,daily,,,,,",
      "T1,Elm,0,100,temporary,park,daily,,,,,2026-12-31",
    ]
    write_file("city/signs.csv", lines.join(end) + end)
    expect run_command("city --week 2027-01-13") == refusal("signs.csv:1: {wrong_line_end(code)}")
  })
}

test "a missing column is named ahead of a misspelled one" with scenarios {
  with_elm(() => {
    write_file(
      "city/signs.csv",
      "\n\nid,curb,from,to,kind,rule,when,except_permits,last date\n"
        + "L1,Elm,0,100,limit,park 2h,daily,,\n",
    )
    expect run_command("city --week 2027-01-13")
      == refusal("signs.csv:3: the header lacks except_holidays")
  })
}

test "a header that says last date is refused, and doesn't keep an expired sign alive"
    with scenarios {
  with_elm(() => {
    write_signs(
      [
        "B1,Elm,0,100,cleaning,no parking,daily,,,,,",
        "T1,Elm,0,100,temporary,park,daily,,,,,2026-12-31",
      ],
      more_columns: ",season,first_date,last date",
    )
    expect run_command("city --week 2027-01-13")
      == refusal(`signs.csv:1: column "last date" has to be spelled last_date`)
  })
}

test "two ditto marks are refused, and don't swallow the ban between them" with scenarios {
  with_elm(() => {
    write_signs(
      [
        "S1,Elm,0,100,limit,park 1h,daily,,,checked 2026",
        `S2,Elm,0,50,resident,no parking,Thu 09:00-11:00,,,"`,
        `S3,Elm,0,20,fire,no parking,daily,,,"`,
      ],
      more_columns: ",notes",
    )
    expect run_command("city --week 2027-01-12") == refusal("signs.csv:3: {line_break}")
  })
}

test "a real note of two lines is refused too" with scenarios {
  with_elm(() => {
    write_file(
      "city/holidays.csv",
      "date,notes,holiday\n2027-01-01,\"moved by\nthe council\",New Year\n",
    )
    write_signs(["S1,Elm,0,100,limit,park 1h,daily,,all"])
    expect run_command("city --week 2027-01-12") == refusal("holidays.csv:2: {line_break}")
  })
}

test "Mon;Wed 08:00-10:00 is refused, and doesn't make all of Monday legal" with scenarios {
  with_elm(() => {
    write_signs([
      "S1,Elm,0,100,event,park 2h,Mon;Wed 08:00-10:00,,",
      "S2,Elm,0,100,resident,no parking,daily,,",
    ])
    expect run_command("city --week 2027-01-12") == refusal(
      `signs.csv:2: "Mon;Wed 08:00-10:00" has days with no hours before days with hours: `
        + "write the days together, as in Mon Wed 08:00-10:00, or write 00:00-24:00 for all day"
    )
  })
}

test "an ordinal after a day is refused" with scenarios {
  with_elm(() => {
    write_signs(
      [
        "C1,Elm,0,100,cleaning,no parking,1st 3rd Tue 09:00-11:00,,,,,",
        "C2,Elm,0,100,cleaning,no parking,1st Tue 3rd Thu 09:00-11:00,,,,,",
      ],
      more_columns: ",season,first_date,last_date",
    )
    expect run_command("city --week 2027-03-08") == refusal(
      `signs.csv:3: "3rd" comes after a day or hours: `
        + "write it first, as in 1st 3rd Tue, or begin another part with a semicolon"
    )
  })
}

test "00:00-23:59 is refused, and doesn't open a fire lane every night" with scenarios {
  with_elm(() => {
    write_signs(["F1,Elm,0,100,temporary,no parking,daily 00:00-23:59,,"])
    expect run_command("city --week 2027-01-13 --grace 15") == refusal(
      `signs.csv:2: "00:00-23:59" stops a minute before midnight: write 24:00 as its end`
    )
  })
}

test "a curb that's spelled two ways is refused, and doesn't hide a conflict" with scenarios {
  with_elm(() => {
    write_file("city/curbs.csv", "curb,length\nElm St,100\nElm,100\nElm  St,100\n")
    write_signs(["L1,Elm St,0,100,limit,park 1h,daily,,", "L2,Elm  St,0,100,limit,park 2h,daily,,"])
    expect run_command("city --week 2027-01-13 --conflicts")
      == refusal("curbs.csv:4: {respelled("curb", "Elm  St", "Elm St")}")
  })
}

test "a zone that's spelled two ways is refused, and doesn't shrink a permit" with scenarios {
  with_elm(() => {
    write_file("city/zones.csv", "zone,curb,from,to\nA,Elm,0,30\nA,Elm,30,50\na,Elm,50,100\n")
    write_signs(["B1,Elm,0,100,cleaning,no parking,daily,A,"])
    expect run_command("city --week 2027-01-13")
      == refusal("zones.csv:4: {respelled("zone", "a", "A")}")
  })
}

test "a holiday that's spelled two ways is refused, and doesn't leave a ban running"
    with scenarios {
  with_elm(() => {
    write_file("city/holidays.csv", "date,holiday\n2027-01-18,King's Day\n2028-01-17,King’s Day\n")
    write_signs(["B1,Elm,0,100,cleaning,no parking,Mon,,King's Day"])
    expect run_command("city --week 2028-01-17")
      == refusal("holidays.csv:3: {respelled("holiday", "King’s Day", "King's Day")}")
  })
}

test "spaces around a name are ignored in an option, as they are in a file" with scenarios {
  with_example(() => {
    expect run_command("city --week 2027-01-06 --curb ' Elm St north ' --permit 'A '")
      == run_command("city --week 2027-01-06 --curb 'Elm St north' --permit A")
  })
}

test "a spreadsheet's export is read, whatever its columns' order and case" with scenarios {
  with_elm(() => {
    write_file(
      "city/signs.csv",
      "\u{feff}Rule, ID ,when,curb,to,from,kind,notes,except_holidays,except_permits\r\n"
        + ",,\r\nPark 90m,L1,Fri-Mon 08:00-18:00, Elm ,100,0,limit,faded,,\r\n\r\n",
    )
    expect run_command("city --week 2027-01-13") == CommandResult {
      stdout: """
        Week of Mon 2027-01-11 to Sun 2027-01-17

        Elm, 0 to 100
          L1 (limit, rank 3): park 1h30m, Fri-Mon 08:00-18:00
          Every driver:
            Mon,Fri-Sun  00:00-08:00  park, no limit  no sign
                         08:00-18:00  park 1h30m      L1
                         18:00-24:00  park, no limit  no sign
            Tue-Thu      00:00-24:00  park, no limit  no sign

        No conflicts this week.

        """,
    }
  })
}

test "a quoted note on one line may have commas and doubled quotes" with scenarios {
  with_elm(() => {
    write_signs([`S1,Elm,0,100,fire,no parking,daily,,,"bent, 12"" plate"`], more_columns: ",notes")
    expect run_command("city --week 2027-01-12") == CommandResult {
      stdout: """
        Week of Mon 2027-01-11 to Sun 2027-01-17

        Elm, 0 to 100
          S1 (fire, rank 1): no parking, daily
          Every driver:
            Mon-Sun  00:00-24:00  no parking  S1

        No conflicts this week.

        """,
    }
  })
}

test "files that only come close to a slip get their report, with no warning" with scenarios {
  with_elm(() => {
    write_file("city/curbs.csv", "curb,length\nElm,100\nElm.,50\n")
    write_file("city/holidays.csv", "date,holiday\n2027-01-18,King's Day\n2028-01-17,King's Day\n")
    write_signs(
      [
        "N1,Elm,0,100,overnight,no parking,Tue 23:59-06:00; Fri 22:00-24:00,,King's Day,,2020-01-01",
        "T1,Elm.,0,50,temporary,no parking,daily,,,2026-12-31,",
      ],
      more_columns: ",Last_Date,end_date",
    )
    expect run_command("city --week 2027-01-13") == CommandResult {
      stdout: """
        Week of Mon 2027-01-11 to Sun 2027-01-17

        Elm, 0 to 100
          N1 (overnight, rank 2): no parking, Tue 23:59-06:00; Fri 22:00-24:00, except King's Day
          Every driver:
            Mon,Thu,Sat-Sun  00:00-24:00  park, no limit  no sign
            Tue              00:00-23:59  park, no limit  no sign
                             23:59-24:00  no parking      N1
            Wed              00:00-06:00  no parking      N1
                             06:00-24:00  park, no limit  no sign
            Fri              00:00-22:00  park, no limit  no sign
                             22:00-24:00  no parking      N1

        Elm., 0 to 50
          T1 (temporary, rank 1): no parking, daily, until 2026-12-31 (not this week)
          Every driver:
            Mon-Sun  00:00-24:00  park, no limit  no sign

        No conflicts this week.

        """,
    }
  })
}
