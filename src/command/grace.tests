// Grace periods.
import server/scenarios { CommandResult, run_command, write_file }
import ../main { with_elm, with_example, write_signs }

test "a ban's first minutes are a grace period" with scenarios {
  with_elm(() => {
    write_signs([
      "C1,Elm,0,100,cleaning,no parking,Tue 09:00-11:00,,",
      "L1,Elm,0,100,limit,park 2h,Tue 08:00-18:00,,",
    ])
    expect run_command("city --week 2027-01-12 --grace 5") == CommandResult {
      stdout: """
        Week of Mon 2027-01-11 to Sun 2027-01-17

        Elm, 0 to 100
          C1 (cleaning, rank 2): no parking, Tue 09:00-11:00
          L1 (limit, rank 3): park 2h, Tue 08:00-18:00
          Every driver:
            Mon,Wed-Sun  00:00-24:00  park, no limit      no sign
            Tue          00:00-08:00  park, no limit      no sign
                         08:00-09:00  park 2h             L1
                         09:00-09:05  park, grace period  C1
                         09:05-11:00  no parking          C1
                         11:00-18:00  park 2h             L1
                         18:00-24:00  park, no limit      no sign

        No conflicts this week.

        """,
    }
  })
}

test "each driver has their own grace periods, and a ban that follows a ban has none"
    with scenarios {
  with_elm(() => {
    write_signs([
      "C1,Elm,0,100,cleaning,no parking,Wed 06:00-08:00,,",
      "N1,Elm,0,100,overnight,no parking,Tue 22:00-06:00,A,",
    ])
    expect run_command("city --week 2027-01-12 --grace 10") == CommandResult {
      stdout: """
        Week of Mon 2027-01-11 to Sun 2027-01-17

        Elm, 0 to 100
          C1 (cleaning, rank 2): no parking, Wed 06:00-08:00
          N1 (overnight, rank 2): no parking, Tue 22:00-06:00, except permit A
          Without permit A:
            Mon,Thu-Sun  00:00-24:00  park, no limit      no sign
            Tue          00:00-22:00  park, no limit      no sign
                         22:00-22:10  park, grace period  N1
                         22:10-24:00  no parking          N1
            Wed          00:00-06:00  no parking          N1
                         06:00-08:00  no parking          C1
                         08:00-24:00  park, no limit      no sign
          With permit A:
            Mon,Thu-Sun  00:00-24:00  park, no limit      no sign
            Tue          00:00-22:00  park, no limit      no sign
                         22:00-24:00  park, no limit      no sign (permit lifts N1)
            Wed          00:00-06:00  park, no limit      no sign (permit lifts N1)
                         06:00-06:10  park, grace period  C1
                         06:10-08:00  no parking          C1
                         08:00-24:00  park, no limit      no sign

        No conflicts this week.

        """,
    }
  })
}

test "a grace period may be all of a short ban, or go on under another sign" with scenarios {
  with_elm(() => {
    write_signs([
      "C1,Elm,0,100,cleaning,no parking,Mon 09:00-09:30; Thu 09:00-11:00,,",
      "T1,Elm,0,100,temporary,no parking,Thu 09:20-12:00,,",
      "T2,Elm,0,100,temporary,no parking,Mon 09:00-09:30,A,",
    ])
    expect run_command("city --week 2027-01-12 --grace 60 --permit A") == CommandResult {
      stdout: """
        Week of Mon 2027-01-11 to Sun 2027-01-17

        Elm, 0 to 100
          C1 (cleaning, rank 2): no parking, Mon 09:00-09:30; Thu 09:00-11:00
          T1 (temporary, rank 1): no parking, Thu 09:20-12:00
          T2 (temporary, rank 1): no parking, Mon 09:00-09:30, except permit A
          With permit A:
            Mon              00:00-09:00  park, no limit      no sign
                             09:00-09:30  park, grace period  C1 (permit lifts T2)
                             09:30-24:00  park, no limit      no sign
            Tue-Wed,Fri-Sun  00:00-24:00  park, no limit      no sign
            Thu              00:00-09:00  park, no limit      no sign
                             09:00-09:20  park, grace period  C1
                             09:20-10:00  park, grace period  T1
                             10:00-12:00  no parking          T1
                             12:00-24:00  park, no limit      no sign

        No conflicts this week.

        """,
    }
  })
}

test "a ban has a grace period on its first date, and after a holiday" with scenarios {
  with_elm(() => {
    write_file("city/holidays.csv", "date,holiday\n2027-01-20,Fair Day\n")
    write_signs(
      [
        "T1,Elm,0,50,temporary,no parking,daily,,,,2027-01-18,2027-01-20",
        "T2,Elm,50,100,temporary,no parking,daily,,all,,,",
      ],
      more_columns: ",season,first_date,last_date",
    )
    expect run_command("city --week 2027-01-18 --grace 5") == CommandResult {
      stdout: """
        Week of Mon 2027-01-18 to Sun 2027-01-24
        Holiday on Wed 2027-01-20: Fair Day

        Elm, 0 to 50
          T1 (temporary, rank 1): no parking, daily, from 2027-01-18, until 2027-01-20
          Every driver:
            Mon      00:00-00:05  park, grace period  T1
                     00:05-24:00  no parking          T1
            Tue-Wed  00:00-24:00  no parking          T1
            Thu-Sun  00:00-24:00  park, no limit      no sign

        Elm, 50 to 100
          T2 (temporary, rank 1): no parking, daily, except holidays
          Every driver:
            Mon-Tue,Fri-Sun  00:00-24:00  no parking          T2
            Wed              00:00-24:00  park, no limit      no sign (holiday lifts T2)
            Thu              00:00-00:05  park, grace period  T2
                             00:05-24:00  no parking          T2

        No conflicts this week.

        """,
    }
  })
}

test "a grace period runs across the start of the week, and an endless ban has none"
    with scenarios {
  with_elm(() => {
    write_signs([
      "H1,Elm,0,20,temporary,no parking,daily,,",
      "N1,Elm,20,100,overnight,no parking,Sun 23:50-06:00,,",
    ])
    expect run_command("city --week 2027-01-12 --grace 15") == CommandResult {
      stdout: """
        Week of Mon 2027-01-11 to Sun 2027-01-17

        Elm, 0 to 20
          H1 (temporary, rank 1): no parking, daily
          Every driver:
            Mon-Sun  00:00-24:00  no parking  H1

        Elm, 20 to 100
          N1 (overnight, rank 2): no parking, Sun 23:50-06:00
          Every driver:
            Mon      00:00-00:05  park, grace period  N1
                     00:05-06:00  no parking          N1
                     06:00-24:00  park, no limit      no sign
            Tue-Sat  00:00-24:00  park, no limit      no sign
            Sun      00:00-23:50  park, no limit      no sign
                     23:50-24:00  park, grace period  N1

        No conflicts this week.

        """,
    }
  })
}

test "a holiday on the Saturday before the week can give Monday a grace period" with scenarios {
  with_elm(() => {
    write_signs([
      "N1,Elm,0,100,overnight,no parking,Sat 23:59-23:58,,all",
      "N2,Elm,0,100,overnight,no parking,Sun 23:58-06:00,,",
    ])
    command = "city --week 2027-01-12 --grace 5"
    expect run_command(command).stdout.lines()[6]
      == "    Mon      00:00-06:00  no parking          N2"

    write_file("city/holidays.csv", "date,holiday\n2027-01-09,Fair Day\n")
    expect run_command(command).stdout.lines()[6]
      == "    Mon      00:00-00:03  park, grace period  N2"
  })
}

test "the calendar's first week has a Sunday before it" with scenarios {
  with_elm(() => {
    write_signs(["N1,Elm,0,100,overnight,no parking,Mon 00:00-06:00,,"])
    expect run_command("city --week 0000-01-03 --grace 1").stdout.lines()[5]
      == "    Mon      00:00-00:01  park, grace period  N1"
  })
}

test "flagged time has no grace period, even where it reads no parking" with scenarios {
  with_elm(() => {
    write_signs([
      "C1,Elm,0,100,cleaning,no parking,daily 09:02-09:03,A,",
      "D1,Elm,0,100,loading,park 30m,daily 09:02-09:03,,",
      "T1,Elm,0,100,temporary,no parking,daily 09:00-24:00,,",
    ])
    outcome = run_command("city --week 2027-01-12 --grace 5")
    expect outcome.exit_code == 1
    expect outcome.stdout.lines()[6..14] == [
      "  Without permit A:",
      "    Mon-Sun  00:00-09:00  park, no limit      no sign",
      "             09:00-09:02  park, grace period  T1",
      "             09:02-24:00  no parking          T1",
      "  With permit A:",
      "    Mon-Sun  00:00-09:00  park, no limit      no sign",
      "             09:00-09:05  park, grace period  T1",
      "             09:05-24:00  no parking          T1",
    ]
  })
}

test "a grace period doesn't resume after flagged time" with scenarios {
  with_elm(() => {
    write_signs([
      "T1,Elm,0,100,temporary,no parking,Tue 09:00-12:00,,",
      "C1,Elm,0,100,cleaning,no parking,Tue 09:03-09:05,A,",
      "D1,Elm,0,100,loading,park 30m,Tue 09:03-09:05,,",
    ])
    expect run_command("city --week 2027-01-13 --grace 10") == CommandResult {
      exit_code: 1,
      stdout: """
        Week of Mon 2027-01-11 to Sun 2027-01-17

        Elm, 0 to 100
          C1 (cleaning, rank 2): no parking, Tue 09:03-09:05, except permit A
          D1 (loading, rank 2): park 30m, Tue 09:03-09:05
          T1 (temporary, rank 1): no parking, Tue 09:00-12:00
          Without permit A:
            Mon,Wed-Sun  00:00-24:00  park, no limit      no sign
            Tue          00:00-09:00  park, no limit      no sign
                         09:00-09:03  park, grace period  T1
                         09:03-12:00  no parking          T1
                         12:00-24:00  park, no limit      no sign
          With permit A:
            Mon,Wed-Sun  00:00-24:00  park, no limit      no sign
            Tue          00:00-09:00  park, no limit      no sign
                         09:00-09:10  park, grace period  T1
                         09:10-12:00  no parking          T1
                         12:00-24:00  park, no limit      no sign

        1 conflict this week:

        CONFLICT at Elm, 0 to 100: C1 and D1
          C1 (cleaning, rank 2): no parking, Tue 09:03-09:05, except permit A
          D1 (loading, rank 2): park 30m, Tue 09:03-09:05
          They disagree:
            Tue  09:03-09:05

        """,
    }
  })
}

test "--grace changes nothing in an audit" with scenarios {
  with_elm(() => {
    write_signs([
      "C1,Elm,0,100,cleaning,no parking,Tue 09:00-11:00,,",
      "D1,Elm,0,100,loading,park 30m,Tue 10:00-12:00,,",
    ])
    expect run_command("city --from 2027-01-01 --to 2027-01-31 --grace 5") == CommandResult {
      exit_code: 1,
      stdout: """
        Audit of Fri 2027-01-01 to Sun 2027-01-31

        1 conflict on these dates:

        CONFLICT at Elm, 0 to 100: C1 and D1
          C1 (cleaning, rank 2): no parking, Tue 09:00-11:00
          D1 (loading, rank 2): park 30m, Tue 10:00-12:00
          They disagree on 4 dates:
            first  Tue 2027-01-05  10:00-11:00
            last   Tue 2027-01-26  10:00-11:00

        """,
    }
  })
}

test "--grace changes nothing with --conflicts" with scenarios {
  with_example(() => {
    expect run_command("city --week 2027-01-20 --conflicts --grace 5")
      == run_command("city --week 2027-01-20 --conflicts")
  })
}
