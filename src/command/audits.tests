// Audits of a range of dates.
import server/scenarios { CommandResult, run_command, write_file }
import ../main { refusal, warnings, with_elm, write_signs }

fn write_oak_and_elm() {
  write_file("city/curbs.csv", "curb,length\nElm,100\nOak,80\n")
  write_file("city/holidays.csv", "date,holiday\n2027-11-02,Election Day\n")
  write_signs(
    [
      "C1,Elm,0,100,cleaning,no parking,1st 3rd Tue 09:00-11:00,,all,Apr 1 to Nov 30,,",
      "L1,Elm,0,40,loading,park 30m,Mon-Fri 07:00-16:00,,,,,",
      "L2,Elm,60,100,loading,park 30m,2nd 4th Tue 08:00-12:00,,,,,",
      "O1,Oak,0,80,limit,park 2h,Mon-Sat 08:00-18:00,,,,,2027-06-15",
      "O2,Oak,0,80,limit,park 1h,Mon-Sat 09:00-20:00,,,,2027-06-15,",
    ],
    more_columns: ",season,first_date,last_date",
  )
}

test "an audit gives each pair's count of dates, and the first and last of them" with scenarios {
  with_elm(() => {
    write_oak_and_elm()
    expect run_command("city --from 2027-01-01 --to 2027-12-31") == CommandResult {
      exit_code: 1,
      stdout: """
        Audit of Fri 2027-01-01 to Fri 2027-12-31

        2 conflicts on these dates:

        CONFLICT at Elm, 0 to 40: C1 and L1
          C1 (cleaning, rank 2): no parking, 1st 3rd Tue 09:00-11:00, Apr 1 to Nov 30, except holidays
          L1 (loading, rank 2): park 30m, Mon-Fri 07:00-16:00
          They disagree on 15 dates:
            first  Tue 2027-04-06  09:00-11:00
            last   Tue 2027-11-16  09:00-11:00

        CONFLICT at Oak, 0 to 80: O1 and O2
          O1 (limit, rank 3): park 2h, Mon-Sat 08:00-18:00, until 2027-06-15
          O2 (limit, rank 3): park 1h, Mon-Sat 09:00-20:00, from 2027-06-15
          They disagree on 1 date:
            first  Tue 2027-06-15  09:00-18:00

        """,
    }
  })
}

test "an audit covers only the chosen curb and dates" with scenarios {
  with_elm(() => {
    write_oak_and_elm()
    expect run_command("city --from 2027-06-16 --to 2028-06-15 --curb Oak") == CommandResult {
      stdout: """
        Audit of Wed 2027-06-16 to Thu 2028-06-15

        No conflicts on these dates.

        """,
    }
  })
}

test "a night across midnight is two dates in an audit, whatever the permit" with scenarios {
  with_elm(() => {
    write_signs(
      [
        "P1,Elm,0,70,overnight,no parking,daily 22:00-06:00,A,,Dec 1 to Feb 29,2027-12-01,2030-01-31",
        "P2,Elm,60,100,overnight,no parking,daily 23:00-07:00,B,,,,",
      ],
      more_columns: ",season,first_date,last_date",
    )
    expect run_command("city --from 2028-02-29 --to 2028-03-31 --permit A") == CommandResult {
      exit_code: 1,
      stdout: """
        Audit of Tue 2028-02-29 to Fri 2028-03-31

        1 conflict on these dates:

        CONFLICT at Elm, 60 to 70: P1 and P2
          P1 (overnight, rank 2): no parking, daily 22:00-06:00, Dec 1 to Feb 29, from 2027-12-01, until 2030-01-31, except permit A
          P2 (overnight, rank 2): no parking, daily 23:00-07:00, except permit B
          They disagree on 2 dates:
            first  Tue 2028-02-29  00:00-06:00 23:00-24:00
            last   Wed 2028-03-01  00:00-06:00

        """,
    }
  })
}

test "an audit may have 3,660 dates" with scenarios {
  with_elm(() => {
    write_signs(["S1,Elm,0,100,limit,park,daily,,", "S2,Elm,0,100,limit,park 1h,daily,,"])
    expect run_command("city --from 2027-01-01 --to 2037-01-07").stdout.lines()[7..] == [
      "  They disagree on 3,660 dates:",
      "    first  Fri 2027-01-01  00:00-24:00",
      "    last   Wed 2037-01-07  00:00-24:00",
    ]
  })
}

test "the longest audit finds each leap day, and one more date is refused" with scenarios {
  with_elm(() => {
    write_file("city/holidays.csv", "date,holiday\n2027-01-01,New Year\n")
    write_signs(
      [
        "L1,Elm,0,60,limit,park 2h,daily 08:00-18:00,,all,Feb 29 to Feb 29,,",
        "L2,Elm,40,100,limit,park 1h,daily 17:00-20:00,,,,,",
      ],
      more_columns: ",season,first_date,last_date",
    )
    expect run_command("city --from 2027-01-01 --to 2037-01-07") == CommandResult {
      exit_code: 1,
      stderr: warnings(List.filled_by(10, offset => 2028 + offset)),
      stdout: """
        Audit of Fri 2027-01-01 to Wed 2037-01-07

        1 conflict on these dates:

        CONFLICT at Elm, 40 to 60: L1 and L2
          L1 (limit, rank 3): park 2h, daily 08:00-18:00, Feb 29 to Feb 29, except holidays
          L2 (limit, rank 3): park 1h, daily 17:00-20:00
          They disagree on 3 dates:
            first  Tue 2028-02-29  17:00-18:00
            last   Fri 2036-02-29  17:00-18:00

        """,
    }

    expect run_command("city --from 2027-01-01 --to 2037-01-08")
      == refusal("--from and --to can cover at most 3,660 dates (see --help)")
  })
}
