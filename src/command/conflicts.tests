// The conflicts that a week's report flags.
import server/scenarios { CommandResult, run_command, write_file }
import ../main { with_elm, with_example, write_signs }

test "a conflict is flagged with its place, hours and signs" with scenarios {
  with_example(() => {
    expect run_command("city --week 2027-01-20 --conflicts") == CommandResult {
      exit_code: 1,
      stdout: """
        Week of Mon 2027-01-18 to Sun 2027-01-24
        Holiday on Mon 2027-01-18: Martin Luther King Day

        1 conflict this week:

        CONFLICT at Market St east, 50 to 80: M2 and M3
          M2 (time limit, rank 3): park 1h, Mon-Sat 09:00-18:00, except holidays
          M3 (loading zone, rank 3): no parking, Mon-Fri 07:00-10:00, except permit truck
          They disagree:
            Tue-Fri  09:00-10:00

        """,
    }

    expect run_command("city --week 2027-01-20").stdout
      .contains("09:00-10:00  CONFLICT: do not park  M2, M3\n")
  })
}

test "a conflict is still flagged for a driver whose permit avoids it" with scenarios {
  with_example(() => {
    outcome = run_command("city --week 2027-01-20 --permit truck")
    expect outcome.exit_code == 1 and outcome.stdout.contains("CONFLICT at Market St east")
    expect not outcome.stdout.contains("do not park")
  })
}

test "rival permit signs are flagged, even where one of the permits isn't valid" with scenarios {
  with_elm(() => {
    write_file("city/zones.csv", "zone,curb,from,to\nA,Elm,0,60\nB,Elm,60,100\n")
    write_file("city/holidays.csv", "date,holiday\n2027-01-18,MLK\n")
    write_signs([
      "P1,Elm,0,70,resident,no parking,Mon-Fri 08:00-18:00,A,all",
      "P2,Elm,60,100,resident,no parking,daily 17:00-09:00,B,",
    ])
    expect run_command("city --week 2027-01-20 --conflicts") == CommandResult {
      exit_code: 1,
      stdout: """
        Week of Mon 2027-01-18 to Sun 2027-01-24
        Holiday on Mon 2027-01-18: MLK

        1 conflict this week:

        CONFLICT at Elm, 60 to 70: P1 and P2
          P1 (resident, rank 2): no parking, Mon-Fri 08:00-18:00, except permit A, holidays
          P2 (resident, rank 2): no parking, daily 17:00-09:00, except permit B
          They disagree:
            Tue-Fri  08:00-09:00
                     17:00-18:00

        """,
    }
  })
}

test "rival permit signs show as a ban, which a higher sign doesn't make legal" with scenarios {
  with_elm(() => {
    write_signs([
      "P1,Elm,0,100,resident,no parking,daily,A,",
      "P2,Elm,0,100,resident,no parking,daily,B,",
      "V1,Elm,0,100,event,park 2h,Sun,,",
    ])
    expect run_command("city --week 2027-01-12") == CommandResult {
      exit_code: 1,
      stdout: """
        Week of Mon 2027-01-11 to Sun 2027-01-17

        Elm, 0 to 100
          P1 (resident, rank 2): no parking, daily, except permit A
          P2 (resident, rank 2): no parking, daily, except permit B
          V1 (event, rank 1): park 2h, Sun
          Without permit A or B:
            Mon-Sat  00:00-24:00  no parking             P1, P2
            Sun      00:00-24:00  CONFLICT: do not park  P1, P2
          With permit A alone:
            Mon-Sat  00:00-24:00  no parking  P2 (permit lifts P1)
            Sun      00:00-24:00  park 2h     V1
          With permit B alone:
            Mon-Sat  00:00-24:00  no parking  P1 (permit lifts P2)
            Sun      00:00-24:00  park 2h     V1

        1 conflict this week:

        CONFLICT at Elm, 0 to 100: P1 and P2
          P1 (resident, rank 2): no parking, daily, except permit A
          P2 (resident, rank 2): no parking, daily, except permit B
          They disagree:
            Mon-Sun  00:00-24:00

        """,
    }
  })
}

test "bans agree if one excepts all that the other does, and so do equal stays" with scenarios {
  with_elm(() => {
    write_signs([
      "P1,Elm,0,100,resident,no parking,daily,A,",
      "P2,Elm,0,100,resident,no parking,daily,A;B,",
      "P3,Elm,0,100,resident,no parking,Thu,,",
      "F1,Elm,0,100,fire,no parking,Fri,B,",
      "L1,Elm,0,100,limit,park 2h,daily,A,",
      "L2,Elm,0,100,limit,park 2h,daily,B,",
    ])
    expect run_command("city --week 2027-01-12 --conflicts") == CommandResult {
      stdout: "Week of Mon 2027-01-11 to Sun 2027-01-17\n\nNo conflicts this week.\n",
    }
  })
}
