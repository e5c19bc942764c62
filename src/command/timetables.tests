// A week's timetables: the stretches, the drivers, and what permits and holidays lift.
import server/scenarios { CommandResult, run_command, write_file }
import ../main { with_elm, with_example, write_signs }

test "a curb has a timetable for each stretch, and for each permit that counts there"
    with scenarios {
  with_example(() => {
    write_signs([
      "E1,Elm St north,15,120,time limit,park 2h,Mon-Fri,A,all",
      "E2,Elm St north,0,90,overnight ban,no parking,Sun 22:00-06:00,,all",
    ])
    expect run_command("city --week 2027-01-20 --curb 'Elm St north'") == CommandResult {
      stdout: """
        Week of Mon 2027-01-18 to Sun 2027-01-24
        Holiday on Mon 2027-01-18: Martin Luther King Day

        Elm St north, 0 to 15
          E2 (overnight ban, rank 2): no parking, Sun 22:00-06:00, except holidays
          Every driver:
            Mon      00:00-06:00  no parking      E2
                     06:00-24:00  park, no limit  no sign
            Tue-Sat  00:00-24:00  park, no limit  no sign
            Sun      00:00-22:00  park, no limit  no sign
                     22:00-24:00  no parking      E2

        Elm St north, 15 to 90
          E1 (time limit, rank 3): park 2h, Mon-Fri, except permit A, holidays
          E2 (overnight ban, rank 2): no parking, Sun 22:00-06:00, except holidays
          Without permit A:
            Mon      00:00-06:00  no parking      E2
                     06:00-24:00  park, no limit  no sign (holiday lifts E1)
            Tue-Fri  00:00-24:00  park 2h         E1
            Sat      00:00-24:00  park, no limit  no sign
            Sun      00:00-22:00  park, no limit  no sign
                     22:00-24:00  no parking      E2
          With permit A:
            Mon      00:00-06:00  no parking      E2
                     06:00-24:00  park, no limit  no sign (permit lifts E1)
            Tue-Fri  00:00-24:00  park, no limit  no sign (permit lifts E1)
            Sat      00:00-24:00  park, no limit  no sign
            Sun      00:00-22:00  park, no limit  no sign
                     22:00-24:00  no parking      E2

        Elm St north, 90 to 120
          E1 (time limit, rank 3): park 2h, Mon-Fri, except permit A (not valid here), holidays
          Every driver:
            Mon      00:00-24:00  park, no limit  no sign (holiday lifts E1)
            Tue-Fri  00:00-24:00  park 2h         E1
            Sat-Sun  00:00-24:00  park, no limit  no sign

        No conflicts this week.

        """,
    }
  })
}

test "a curb is cut at a zone's edge only under a sign that excepts it, and a bare one is shown"
    with scenarios {
  with_elm(() => {
    write_file("city/curbs.csv", "curb,length\nElm,100\nAsh,30.25\n")
    write_file("city/zones.csv", "zone,curb,from,to\nA,Elm,0,60.75\nB,Elm,20,40\n")
    write_signs([
      "S2,Elm,12.5,100,limit,park 2h,daily,A,",
      "S10,Elm,80,100,cleaning,no parking,Thu,,",
    ])
    expect run_command("city --week 2027-01-13") == CommandResult {
      stdout: """
        Week of Mon 2027-01-11 to Sun 2027-01-17

        Ash, 0 to 30.25
          Every driver:
            Mon-Sun  00:00-24:00  park, no limit  no sign

        Elm, 0 to 12.5
          Every driver:
            Mon-Sun  00:00-24:00  park, no limit  no sign

        Elm, 12.5 to 60.75
          S2 (limit, rank 3): park 2h, daily, except permit A
          Without permit A:
            Mon-Sun  00:00-24:00  park 2h  S2
          With permit A:
            Mon-Sun  00:00-24:00  park, no limit  no sign (permit lifts S2)

        Elm, 60.75 to 80
          S2 (limit, rank 3): park 2h, daily, except permit A (not valid here)
          Every driver:
            Mon-Sun  00:00-24:00  park 2h  S2

        Elm, 80 to 100
          S10 (cleaning, rank 2): no parking, Thu
          S2 (limit, rank 3): park 2h, daily, except permit A (not valid here)
          Every driver:
            Mon-Wed,Fri-Sun  00:00-24:00  park 2h     S2
            Thu              00:00-24:00  no parking  S10

        No conflicts this week.

        """,
    }
  })
}

test "days with no hours are all day if no later part has hours" with scenarios {
  with_elm(() => {
    write_signs(["S1,Elm,0,100,resident,no parking,Mon 00:00-24:00; Wed 08:00-10:00; Sat; Sun,,"])
    expect run_command("city --week 2027-01-12") == CommandResult {
      stdout: """
        Week of Mon 2027-01-11 to Sun 2027-01-17

        Elm, 0 to 100
          S1 (resident, rank 2): no parking, Mon 00:00-24:00; Wed 08:00-10:00; Sat; Sun
          Every driver:
            Mon,Sat-Sun  00:00-24:00  no parking      S1
            Tue,Thu-Fri  00:00-24:00  park, no limit  no sign
            Wed          00:00-08:00  park, no limit  no sign
                         08:00-10:00  no parking      S1
                         10:00-24:00  park, no limit  no sign

        No conflicts this week.

        """,
    }
  })
}

test "each timetable says whose it is, and a third permit counts too" with scenarios {
  with_example(() => {
    write_file("city/zones.csv", "zone,curb,from,to\nC,*,,\nB,*,,\nA,*,,\n")
    write_signs(["E1,Elm St north,0,120,fire access,no parking,daily,C;B,"])
    elm = "city --week 2027-01-06 --curb 'Elm St north'"
    expect run_command(elm).stdout.lines()[4..10] == [
      "  Without permit B or C:",
      "    Mon-Sun  00:00-24:00  no parking  E1",
      "  With permit B alone:",
      "    Mon-Sun  00:00-24:00  park, no limit  no sign (permit lifts E1)",
      "  With permit C alone:",
      "    Mon-Sun  00:00-24:00  park, no limit  no sign (permit lifts E1)",
    ]

    write_signs(["E1,Elm St north,0,120,fire access,no parking,daily,C,"])
    expect run_command("{elm} --permit A --permit B --permit C").stdout.lines()[4..6] == [
      "  With permit A and B and C:",
      "    Mon-Sun  00:00-24:00  park, no limit  no sign (permit lifts E1)",
    ]
  })
}

test "a driver may hold several permits, and each counts only in its zone" with scenarios {
  with_example(() => {
    write_signs([
      "E1,Elm St north,0,120,time limit,park 2h,daily,A,",
      "E2,Elm St north,0,120,overnight ban,no parking,daily,truck,",
    ])
    printed = run_command("city --week 2027-01-06 --permit A --permit truck").stdout
    expect printed.lines().filter(line => line.contains("Mon-Sun")) == [
      "    Mon-Sun  00:00-24:00  park, no limit  no sign (permit lifts E1, permit lifts E2)",
      "    Mon-Sun  00:00-24:00  park 2h  E1 (permit lifts E2)",
      "    Mon-Sun  00:00-24:00  park, no limit  no sign",
    ]
  })
}

test "a permit may expose a lower ban, and permits are named in the order given" with scenarios {
  with_elm(() => {
    write_signs([
      "T1,Elm,0,100,temporary,park 30m,Mon,A,",
      "C1,Elm,0,100,cleaning,no parking,Mon 09:00-11:00,,",
      "L1,Elm,0,100,limit,park 2h,Tue,B,",
    ])
    expect run_command("city --week 2027-01-13 --permit B --permit A") == CommandResult {
      stdout: """
        Week of Mon 2027-01-11 to Sun 2027-01-17

        Elm, 0 to 100
          C1 (cleaning, rank 2): no parking, Mon 09:00-11:00
          L1 (limit, rank 3): park 2h, Tue, except permit B
          T1 (temporary, rank 1): park 30m, Mon, except permit A
          With permit B and A:
            Mon      00:00-09:00  park, no limit  no sign (permit lifts T1)
                     09:00-11:00  no parking      C1 (permit lifts T1)
                     11:00-24:00  park, no limit  no sign (permit lifts T1)
            Tue      00:00-24:00  park, no limit  no sign (permit lifts L1)
            Wed-Sun  00:00-24:00  park, no limit  no sign

        No conflicts this week.

        """,
    }
  })
}

test "the heading lists holidays by date and name, from the Sunday before" with scenarios {
  with_elm(() => {
    write_file(
      "city/holidays.csv",
      "date,holiday\n2027-07-07,Parade\n2027-07-04,Independence Day\n2027-07-07,Fair\n",
    )
    write_signs([
      "N1,Elm,0,100,overnight,no parking,Sun 22:00-06:00,,all",
      "C1,Elm,0,100,cleaning,no parking,Wed 09:00-11:00,,Fair",
    ])
    expect run_command("city --week 2027-07-07") == CommandResult {
      stdout: """
        Week of Mon 2027-07-05 to Sun 2027-07-11
        Holiday on the Sunday before: Independence Day
        Holiday on Wed 2027-07-07: Fair
        Holiday on Wed 2027-07-07: Parade

        Elm, 0 to 100
          C1 (cleaning, rank 2): no parking, Wed 09:00-11:00, except Fair
          N1 (overnight, rank 2): no parking, Sun 22:00-06:00, except holidays
          Every driver:
            Mon          00:00-06:00  park, no limit  no sign (holiday lifts N1)
                         06:00-24:00  park, no limit  no sign
            Tue,Thu-Sat  00:00-24:00  park, no limit  no sign
            Wed          00:00-09:00  park, no limit  no sign
                         09:00-11:00  park, no limit  no sign (holiday lifts C1)
                         11:00-24:00  park, no limit  no sign
            Sun          00:00-22:00  park, no limit  no sign
                         22:00-24:00  no parking      N1

        No conflicts this week.

        """,
    }
  })
}

test "two holidays on one date both count, in whichever order they're listed" with scenarios {
  with_example(() => {
    rows = each("2027-01-06,Epiphany\n2027-01-06,Fair", "2027-01-06,Fair\n2027-01-06,Epiphany")
    write_file("city/holidays.csv", "date,holiday\n{rows}\n")
    write_signs([
      "E1,Elm St north,0,120,fire access,no parking,Wed,,Epiphany",
      "E2,Elm St north,0,120,fire access,no parking,Wed,,Fair",
    ])
    printed = run_command("city --week 2027-01-06").stdout
    expect printed.lines()[1..3]
      == ["Holiday on Wed 2027-01-06: Epiphany", "Holiday on Wed 2027-01-06: Fair"]
    expect printed.contains("park, no limit  no sign (holiday lifts E1, holiday lifts E2)\n")
  })
}

test "a holiday on the Sunday before the week lifts Monday's small hours" with scenarios {
  with_example(() => {
    printed = run_command("city --week 2027-07-05").stdout
    expect printed.contains("Holiday on the Sunday before: Independence Day\n")
    expect printed.contains("Mon      00:00-06:00  park, no limit  no sign (holiday lifts M1)\n")
  })
}
