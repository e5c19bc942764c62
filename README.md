# Curb Sign Resolver

Turns overlapping parking signs into a weekly timetable for each stretch of curb, and flags the
signs that contradict each other.

    stet build
    tmp/main example --week 2027-01-20
    tmp/main example --week 2027-01-20 --curb "Elm St north" --permit A
    tmp/main example --week 2027-01-20 --conflicts

| Option | Meaning |
|-|-|
| `--week DATE` | Any date in the week, which runs from Monday to Sunday. Required. |
| `--curb NAME` | Only this curb. |
| `--permit ZONE` | Answer for a driver with this permit. Repeat it for one who has several. Without it, a stretch has a timetable for no permit, and one for each permit that counts there. |
| `--conflicts` | Only the conflicts, without the timetables. |

A row has the days, the hours, the answer and the signs that say so. The conflicts come last.

    Wed-Fri  00:00-07:00  park, no limit         no sign
             07:00-09:00  no parking             M3
             09:00-10:00  CONFLICT: do not park  M2, M3
             10:00-18:00  park 1h                M2
             18:00-24:00  park, no limit         no sign

    CONFLICT at Market St east, 50 to 80: M2 and M3
      M2 (time limit, rank 3): park 1h, Mon-Sat 09:00-18:00, except holidays
      M3 (loading zone, rank 3): no parking, Mon-Fri 07:00-10:00, except permit truck
      They disagree:
        Tue-Fri  09:00-10:00

It exits with 0 if there are no conflicts, 1 if there are, 2 for a mistake in an option or a file,
3 if the output couldn't be written, and 141 if its reader stopped early, as `head` does.

## The files
The folder has five CSV files in UTF-8, like those in [example/](example). Each needs its header,
even if it has no rows. Columns may be in any order, and other columns are ignored.

**A row is one line.** A cell may be quoted, to hold commas or doubled quotes, but a line break in
any cell is refused, even in the header or an ignored column. A stray `"`, such as a ditto mark, can
cause that, so write the note out. If your export has notes of several lines, replace their line
breaks with spaces in the spreadsheet, or leave that column out, and export it again.

| File | Columns | Meaning |
|-|-|-|
| curbs.csv | curb, length | One side of a block. Distances run from one end, in any one unit, with up to two decimals. |
| precedence.csv | kind, rank | Rank 1 beats rank 2. Kinds may share a rank. |
| zones.csv | zone, curb, from, to | Where a permit is valid, in as many rows as it takes. For a citywide permit, such as a disabled placard, write `*` as the curb and leave from and to blank. |
| holidays.csv | date, holiday | A date such as `2027-01-18`, and a name, which may recur. |
| signs.csv | id, curb, from, to, kind, rule, when, except_permits, except_holidays | See below. |

- **rule** is `no parking`, `park`, or `park` with a limit, such as `park 15m` or `park 1h30m`.
  "Permit holders only" is `no parking` with the permit as an exception.
- **when** is days and then any hours: `daily`, `Mon-Fri 08:00-18:00; Sat 08:00-12:00` or
  `Tue Thu 07:00-09:00 16:00-18:00`. Hours have two digits, on a 24-hour clock. `Sun 22:00-06:00`
  begins on Sunday and ends on Monday. Days with no hours mean all day, as in `Sat; Sun` and
  `Mon-Fri 18:00-08:00; Sat Sun`, but are refused if any later part has hours. So in place of
  `Mon;Wed 08:00-10:00`, write `Mon Wed 08:00-10:00` or `Mon 00:00-24:00; Wed 08:00-10:00`.
- **except_permits** lists zones, with `;` between them. A permit counts only inside its zone.
- **except_holidays** is `all`, or lists holidays by name, with `;` between them.

## How a minute is settled
1. Signs that except the driver's permit, or the holiday, are set aside. **Overnight hours belong to
   the day they begin:** a ban that began the evening before runs on into a holiday, and one that
   would begin on the holiday's evening is lifted for that whole night.
2. Of the rest, the highest rank decides. With no sign, parking has no limit.
3. If any two of the rest have equal rank and disagree, they're flagged and the answer is a
   conflict. If the highest rank bans parking anyway, the answer is that ban, and the two are still
   flagged.

Two signs disagree if their rules differ, even just in their limits. Two bans also disagree if each
excepts a permit that the other doesn't, as "permit A only" and "permit B only" do, whether or not
the permits are valid there. Other exceptions make no disagreement: a ban that excepts A agrees with
one that excepts A and B, or nobody, and so do bans that differ only in their holidays.

## What's proved, and what's only tested
The proofs begin once the files have been read, and stop before anything is put into words. They
hold for any signs, zones, holidays and permits, in every run that finishes.
[src/guarantees.stet](src/guarantees.stet) joins them into rules about one driver, place and minute.
- A curb's stretches cover it with no gap or overlap. Each has exactly the signs that govern it and
  the zones whose permits count there, and differs from the next in one of those.
- The week is the Monday to Sunday that has the date, and each day has exactly its own holidays and
  those of the day before. Any date in the years 1 to 9998 is accepted.
- A day's periods cover it with no gap or overlap, and each one's answer holds for its every minute.
- A sign is in force in its hours and no others, unless a permit or a holiday that it names lifts
  it. A permit does so only inside its zone. Overnight hours that are in force at 23:59 run to their
  end on the next date, even if that's a holiday or a Monday.
- At every point and minute, the answer and the signs that it names follow from exactly the signs in
  force there, as "How a minute is settled" says. The order of the signs and zones can't change it.
- Nobody is told that they may park under a ban, or outstay a limit, unless a sign in force outranks
  it. Nobody is given a ban or a limit that no sign in force states.
- Any two signs of equal rank that disagree in that week are flagged, with just the place and the
  minutes in which both bind a driver with no permit. Nothing else is flagged, and no pair is flagged
  twice, provided that no sign is listed twice.
- Two bans of equal rank that each except a permit that the other doesn't are flagged wherever and
  whenever in that week both are in force.
- If any driver is shown a conflict, each sign in it is flagged there and then. Flagged time is never
  shown as legal parking, except to a driver whose permit lifts one of the two signs.
- In every minute of a period, the signs noted as lifted are just those that are within their hours,
  out of force, and not outranked by a sign in the answer. The note says "permit" if a permit of the
  driver's lifts the sign there, and otherwise "holiday".

Only tested:
- Reading the files and the options, which includes turning `when` into hours, giving each sign and
  zone to its curb, and refusing mistakes.
- The code that chooses the curbs and the drivers, passes them to the proved functions, prints the
  results in order, and sets the exit code.

For generated towns and options, what's printed is read back and compared with an independent model,
and has to be the same when the rows are reversed. A town has two curbs, two zones and up to 12
signs, each with up to three clauses, and hours that can differ by a minute. The model's week is
always the same one, so other weeks, the layout and the error messages are tested by examples. The
reading of headers, rows, quotes, zones and the parts of `when` is also tested on generated input.

A city of 100,000 signs takes a few seconds. Time grows with the square of the signs on any one
curb, so that 10,000 on a single curb take about a second, and 40,000 about 15.

Indexes and arithmetic that aren't proved safe are checked at run time, as is the rule that a span
or a run of hours begins before it ends.
