// Signs that follow the calendar: ordinals, seasons, and first and last dates.
import server/scenarios { CommandResult, run_command, write_file }
import ../main { warnings, with_elm, write_signs }

test "ordinals pick a month's days, and a sign with no hours this week says so" with scenarios {
  with_elm(() => {
    write_signs(
      [
        "C1,Elm,0,100,cleaning,no parking,1st 3rd Mon Tue 09:00-11:00; Fri 09:00-10:00,,,Apr 1 to Nov 30,,",
        "C2,Elm,0,100,cleaning,no parking,2nd 4th Thu 09:00-11:00,,all,Apr 1 to Nov 30,,",
        "C3,Elm,0,100,cleaning,no parking,5th Mon Wed 13:00-14:00,,,,,",
        "T1,Elm,60,100,temporary,park 30m,daily,,,,2027-03-08,2027-03-19",
      ],
      more_columns: ",season,first_date,last_date",
    )
    expect run_command("city --week 2027-06-01") == CommandResult {
      stderr: warnings([2027]),
      stdout: """
        Week of Mon 2027-05-31 to Sun 2027-06-06

        Elm, 0 to 60
          C1 (cleaning, rank 2): no parking, 1st 3rd Mon Tue 09:00-11:00; Fri 09:00-10:00, Apr 1 to Nov 30
          C2 (cleaning, rank 2): no parking, 2nd 4th Thu 09:00-11:00, Apr 1 to Nov 30, except holidays (not this week)
          C3 (cleaning, rank 2): no parking, 5th Mon Wed 13:00-14:00
          Every driver:
            Mon              00:00-13:00  park, no limit  no sign
                             13:00-14:00  no parking      C3
                             14:00-24:00  park, no limit  no sign
            Tue              00:00-09:00  park, no limit  no sign
                             09:00-11:00  no parking      C1
                             11:00-24:00  park, no limit  no sign
            Wed-Thu,Sat-Sun  00:00-24:00  park, no limit  no sign
            Fri              00:00-09:00  park, no limit  no sign
                             09:00-10:00  no parking      C1
                             10:00-24:00  park, no limit  no sign

        Elm, 60 to 100
          C1 (cleaning, rank 2): no parking, 1st 3rd Mon Tue 09:00-11:00; Fri 09:00-10:00, Apr 1 to Nov 30
          C2 (cleaning, rank 2): no parking, 2nd 4th Thu 09:00-11:00, Apr 1 to Nov 30, except holidays (not this week)
          C3 (cleaning, rank 2): no parking, 5th Mon Wed 13:00-14:00
          T1 (temporary, rank 1): park 30m, daily, from 2027-03-08, until 2027-03-19 (not this week)
          Every driver:
            Mon              00:00-13:00  park, no limit  no sign
                             13:00-14:00  no parking      C3
                             14:00-24:00  park, no limit  no sign
            Tue              00:00-09:00  park, no limit  no sign
                             09:00-11:00  no parking      C1
                             11:00-24:00  park, no limit  no sign
            Wed-Thu,Sat-Sun  00:00-24:00  park, no limit  no sign
            Fri              00:00-09:00  park, no limit  no sign
                             09:00-10:00  no parking      C1
                             10:00-24:00  park, no limit  no sign

        No conflicts this week.

        """,
    }
  })
}

test "not this week goes by a sign's hours, before any exception" with scenarios {
  with_elm(() => {
    write_file("city/holidays.csv", "date,holiday\n2027-02-28,Fair\n")
    write_signs(
      [
        "S1,Elm,0,100,limit,park,Sun 22:00-00:00,,,2027-02-28",
        "S2,Elm,0,100,limit,park,Sun 22:00-00:01,A,all,2027-02-28",
        "S3,Elm,0,100,limit,park,Tue,,,2027-03-01",
      ],
      more_columns: ",last_date",
    )
    expect run_command("city --week 2027-03-01 --permit A").stdout.lines()[4..7] == [
      "  S1 (limit, rank 3): park, no limit, Sun 22:00-00:00, until 2027-02-28 (not this week)",
      "  S2 (limit, rank 3): park, no limit, Sun 22:00-00:01, until 2027-02-28, except permit A, holidays",
      "  S3 (limit, rank 3): park, no limit, Tue, until 2027-03-01 (not this week)",
    ]
  })
}

test "a winter ban runs on from its last evening, and isn't lifted after that" with scenarios {
  with_elm(() => {
    write_file("city/holidays.csv", "date,holiday\n2027-04-02,Founders Day\n")
    write_signs(
      ["W1,Elm,0,100,overnight,no parking,daily 22:00-06:00,A,all,Dec 1 to Mar 31"],
      more_columns: ",season",
    )
    expect run_command("city --week 2027-03-31") == CommandResult {
      stdout: """
        Week of Mon 2027-03-29 to Sun 2027-04-04
        Holiday on Fri 2027-04-02: Founders Day

        Elm, 0 to 100
          W1 (overnight, rank 2): no parking, daily 22:00-06:00, Dec 1 to Mar 31, except permit A, holidays
          Without permit A:
            Mon-Wed  00:00-06:00  no parking      W1
                     06:00-22:00  park, no limit  no sign
                     22:00-24:00  no parking      W1
            Thu      00:00-06:00  no parking      W1
                     06:00-24:00  park, no limit  no sign
            Fri-Sun  00:00-24:00  park, no limit  no sign
          With permit A:
            Mon-Wed  00:00-06:00  park, no limit  no sign (permit lifts W1)
                     06:00-22:00  park, no limit  no sign
                     22:00-24:00  park, no limit  no sign (permit lifts W1)
            Thu      00:00-06:00  park, no limit  no sign (permit lifts W1)
                     06:00-24:00  park, no limit  no sign
            Fri-Sun  00:00-24:00  park, no limit  no sign

        No conflicts this week.

        """,
    }
  })
}

test "overnight hours belong to the date on which they begin" with scenarios {
  with_elm(() => {
    write_file("city/holidays.csv", "date,holiday\n2027-03-01,Founders Day\n")
    write_signs(
      [
        "N1,Elm,0,100,overnight,no parking,last Sun 22:00-06:00,,all,,2027-02-28",
        "T1,Elm,0,100,temporary,no parking,daily 20:00-05:00,,,2027-03-04,2027-03-05",
      ],
      more_columns: ",first_date,last_date",
    )
    expect run_command("city --week 2027-03-01") == CommandResult {
      stdout: """
        Week of Mon 2027-03-01 to Sun 2027-03-07
        Holiday on Mon 2027-03-01: Founders Day

        Elm, 0 to 100
          N1 (overnight, rank 2): no parking, last Sun 22:00-06:00, until 2027-02-28, except holidays
          T1 (temporary, rank 1): no parking, daily 20:00-05:00, from 2027-03-04, until 2027-03-05
          Every driver:
            Mon          00:00-06:00  no parking      N1
                         06:00-24:00  park, no limit  no sign
            Tue-Wed,Sun  00:00-24:00  park, no limit  no sign
            Thu          00:00-20:00  park, no limit  no sign
                         20:00-24:00  no parking      T1
            Fri          00:00-05:00  no parking      T1
                         05:00-20:00  park, no limit  no sign
                         20:00-24:00  no parking      T1
            Sat          00:00-05:00  no parking      T1
                         05:00-24:00  park, no limit  no sign

        No conflicts this week.

        """,
    }
  })
}
