# Curb Sign Resolver

Turns overlapping parking signs into a weekly timetable for each stretch of curb, and flags the
signs that contradict each other.

    stet build
    tmp/main example --week 2027-01-20
    tmp/main example --week 2027-01-20 --curb "Elm St north" --permit A
    tmp/main example --week 2027-01-20 --conflicts

| Option | Meaning |
|-|-|
| `--week DATE` | Any date in the week, which runs from Monday to Sunday. Required. |
| `--curb NAME` | Only this curb. |
| `--permit ZONE` | Answer for a driver with this permit. Repeat it for one who has several. Without it, a stretch has a timetable for no permit, and one for each permit that counts there. |
| `--conflicts` | Only the conflicts, without the timetables. |

A row has the days, the hours, the answer and the signs that say so. The conflicts come last.

    Wed-Fri  00:00-07:00  park, no limit         no sign
             07:00-09:00  no parking             M3
             09:00-10:00  CONFLICT: do not park  M2, M3
             10:00-18:00  park 1h                M2
             18:00-24:00  park, no limit         no sign

    CONFLICT at Market St east, 50 to 80: M2 and M3
      M2 (time limit, rank 3): park 1h, Mon-Sat 09:00-18:00, except holidays
      M3 (loading zone, rank 3): no parking, Mon-Fri 07:00-10:00, except permit truck
      They disagree:
        Tue-Fri  09:00-10:00

It exits with 0 if there are no conflicts, 1 if there are, 2 for a mistake in an option or a file,
and 3 if the output couldn't be written.

## The files
The folder has five CSV files in UTF-8, like those in [example/](example). Each needs its header,
even if it has no rows. Columns may be in any order, and other columns are ignored.

| File | Columns | Meaning |
|-|-|-|
| curbs.csv | curb, length | One side of a block. Distances run from one end, in any one unit, with up to two decimals. |
| precedence.csv | kind, rank | Rank 1 beats rank 2. Kinds may share a rank. |
| zones.csv | zone, curb, from, to | Where a permit is valid, in as many rows as it takes. For a citywide permit, such as a disabled placard, write `*` as the curb and leave from and to blank. |
| holidays.csv | date, holiday | A date such as `2027-01-18`, and a name, which may recur. |
| signs.csv | id, curb, from, to, kind, rule, when, except_permits, except_holidays | See below. |

- **rule** is `no parking`, `park`, or `park` with a limit, such as `park 15m` or `park 1h30m`.
  "Permit holders only" is `no parking` with the permit as an exception.
- **when** is days and then any hours: `daily`, `Mon-Fri 08:00-18:00; Sat 08:00-12:00` or
  `Tue Thu 07:00-09:00 16:00-18:00`. Hours have two digits, on a 24-hour clock. With no hours, it's
  all day. `Sun 22:00-06:00` begins on Sunday and ends on Monday.
- **except_permits** lists zones, with `;` between them. A permit counts only inside its zone.
- **except_holidays** is `all`, or lists holidays by name, with `;` between them.

## How a minute is settled
1. Signs that except the driver's permit, or the holiday, are set aside. **Overnight hours belong to
   the day they begin:** a ban that began the evening before runs on into a holiday, and one that
   would begin on the holiday's evening is lifted for that whole night.
2. Of the rest, the highest rank decides. With no sign, parking has no limit.
3. If any two of the rest have equal rank and different rules, even just different limits, they're
   flagged and the answer is a conflict. If the highest rank bans parking anyway, the answer is that
   ban, and the two are still flagged.

## What's proved, and what's only tested
Proved, for all signs, once the files have been read:
- A curb's stretches cover it with no gap or overlap. Each has exactly the signs that govern it and
  the zones whose permits count there, and differs from the next.
- A day's periods cover it with no gap or overlap, and each one's answer holds for its every minute.
- A sign is in force throughout its hours, past midnight and the end of the week, unless a permit or
  a holiday that it names lifts it.
- An answer is what the highest-ranking signs in force say, and names them. While signs of equal
  rank disagree it's never legal parking. A minute's answer doesn't depend on the signs' order.
- Any two signs of equal rank that disagree are found, with the place and every minute they share.

Only tested: reading the files and options, picking the week's seven days, matching `--permit` to a
stretch's zones, the notes on lifted signs, that nothing else is flagged, and the printing. For
generated towns, the printed answers and flags are compared with an independent model's, and the
output has to be the same when the rows are reversed. A city of 100,000 signs takes a few seconds.
Indexes and arithmetic that aren't proved safe are checked at run time.
