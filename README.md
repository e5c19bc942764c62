# Curb Sign Resolver

This is a command for a city's parking staff, whose signs often overlap. It reads the city's
inventory, cuts each curb into stretches wherever the rules change, and prints a week's timetable for
each stretch: who may park when, for how long, and which signs say so. It also flags the signs that
contradict each other, in one week or over a range of dates.

## Print a week's timetable
The folder [example/](example) describes a small city. From the top of this project, build the
program, and ask what a driver with permit A may do on one curb in the week of January 20:

    stet build
    tmp/main example --week 2027-01-20 --curb "Market St east" --permit A

The second command prints this, and exits with 1 because it found a conflict:

    Week of Mon 2027-01-18 to Sun 2027-01-24
    Holiday on Mon 2027-01-18: Martin Luther King Day

    Market St east, 0 to 50
      M1 (overnight ban, rank 2): no parking, Sun-Mon 22:00-06:00, except holidays
      M2 (time limit, rank 3): park 1h, Mon-Sat 09:00-18:00, except holidays
      With permit A:
        Mon      00:00-06:00  no parking      M1
                 06:00-09:00  park, no limit  no sign
                 09:00-18:00  park, no limit  no sign (holiday lifts M2)
                 18:00-22:00  park, no limit  no sign
                 22:00-24:00  park, no limit  no sign (holiday lifts M1)
        Tue      00:00-06:00  park, no limit  no sign (holiday lifts M1)
                 06:00-09:00  park, no limit  no sign
                 09:00-18:00  park 1h         M2
                 18:00-24:00  park, no limit  no sign
        Wed-Sat  00:00-09:00  park, no limit  no sign
                 09:00-18:00  park 1h         M2
                 18:00-24:00  park, no limit  no sign
        Sun      00:00-22:00  park, no limit  no sign
                 22:00-24:00  no parking      M1

    Market St east, 50 to 80
      M1 (overnight ban, rank 2): no parking, Sun-Mon 22:00-06:00, except holidays
      M2 (time limit, rank 3): park 1h, Mon-Sat 09:00-18:00, except holidays
      M3 (loading zone, rank 3): no parking, Mon-Fri 07:00-10:00, except permit truck
      With permit A:
        Mon      00:00-06:00  no parking             M1
                 06:00-07:00  park, no limit         no sign
                 07:00-09:00  no parking             M3
                 09:00-10:00  no parking             M3 (holiday lifts M2)
                 10:00-18:00  park, no limit         no sign (holiday lifts M2)
                 18:00-22:00  park, no limit         no sign
                 22:00-24:00  park, no limit         no sign (holiday lifts M1)
        Tue      00:00-06:00  park, no limit         no sign (holiday lifts M1)
                 06:00-07:00  park, no limit         no sign
                 07:00-09:00  no parking             M3
                 09:00-10:00  CONFLICT: do not park  M2, M3
                 10:00-18:00  park 1h                M2
                 18:00-24:00  park, no limit         no sign
        Wed-Fri  00:00-07:00  park, no limit         no sign
                 07:00-09:00  no parking             M3
                 09:00-10:00  CONFLICT: do not park  M2, M3
                 10:00-18:00  park 1h                M2
                 18:00-24:00  park, no limit         no sign
        Sat      00:00-09:00  park, no limit         no sign
                 09:00-18:00  park 1h                M2
                 18:00-24:00  park, no limit         no sign
        Sun      00:00-22:00  park, no limit         no sign
                 22:00-24:00  no parking             M1

    1 conflict this week:

    CONFLICT at Market St east, 50 to 80: M2 and M3
      M2 (time limit, rank 3): park 1h, Mon-Sat 09:00-18:00, except holidays
      M3 (loading zone, rank 3): no parking, Mon-Fri 07:00-10:00, except permit truck
      They disagree:
        Tue-Fri  09:00-10:00

Each stretch lists its signs, and each row has the days, the hours, the answer and the signs that say
so. The conflicts come last. Leave out `--curb` and `--permit` to see the whole city. For your own
city, put [the five files](#the-files) in a folder and name that in place of `example`.

## What's proved, and what's only tested
The compiler proves these rules for any signs, zones, holidays, permits and dates, in every run that
finishes. [src/guarantees.stet](src/guarantees.stet) is the place to start reading the proofs.

- **Stretches** cover a curb with no gap or overlap. Each has exactly the signs that govern it and
  the zones whose permits count there, and differs from the next in one of those.
- **The week** is the Monday to Sunday that has the date, for the years 1 to 9998. Each day goes by
  exactly the holidays listed for it, and by those of the day before for overnight hours. The years
  with no holidays are found exactly, each once and in order.
- **A sign is in force** in just the hours that begin on a date that its days, season and dates
  allow, and to their end, even past midnight or into the next week. Only a permit or a holiday that
  it names lifts it, and a permit only inside its zone.
- **Every minute has one answer,** which follows from exactly the signs in force, as
  [How a minute is settled](#how-a-minute-is-settled) says. So do the signs that a row names and its
  notes. The order of the signs and zones can't change the answer.
- **Nobody is told that they may park under a ban,** or outstay a limit, unless a sign in force
  outranks it or it's a grace period. Nobody is given a ban or a limit that no sign in force states.
- **Grace periods** are just the minutes that [Grace periods](#grace-periods) describes.
- **Any two signs that disagree are flagged,** once, with just the place and the minutes in which both
  bind a driver with no permit. Nothing else is flagged. If any driver is shown a conflict, each sign
  in it is flagged there and then.
- **Flagged time is never shown as legal parking** or a grace period, except to a driver whose permit
  lifts one of the two signs.
- **An audit agrees with the weeks.** It lists a pair, and counts a date in its range, exactly when
  that date's week flags the pair on that date. Each pair comes once, in order of id, with just the
  place that the two share, their first and last dates, and the flagged minutes of both.
- **No hours are read as ending at 23:59.**

Apart from the last, the proofs begin once the files have been read, and stop before anything is put
into words. So these jobs are only tested:

- Reading the files and the options, and refusing mistakes. That includes turning `when` into hours,
  giving each sign its rank, and giving each sign and zone to its curb.
- Sorting the signs by id, and refusing one that's listed twice. The proofs that pairs come once and
  in order rely on that.
- Choosing the curbs and the drivers, passing on `--grace`, and pairing each day with the one before.
- Printing the report, `(not this week)` and the warning, and setting the exit code.

The tests compare what's printed with an independent model, for generated towns of two curbs and up to
12 signs, in seven chosen weeks and in audits of up to 70 dates. Reading the files is tested on
generated input too. Other dates, the layout and the error messages are tested by examples. Indexes
and arithmetic that aren't proved safe are checked at run time, as is the rule that a span or a run of
hours begins before it ends.

To check it all, run `stet prove --thorough` and `stet test --thorough --scripts`.

## Options and exit codes
| Option | Meaning |
|-|-|
| `--week DATE` | Any date in the week, which runs from Monday to Sunday. |
| `--from DATE --to DATE` | In place of `--week`, [audit](#audits) these dates. Both are included, and there may be up to 3,660. |
| `--curb NAME` | Only this curb. |
| `--permit ZONE` | Answer for a driver with this permit. Repeat it for one who has several. Without it, a stretch has a timetable for no permit, and one for each permit that counts there. |
| `--grace MINUTES` | Show the first 1 to 60 minutes of a ban as a [grace period](#grace-periods). |
| `--conflicts` | Only the conflicts, without the timetables. |

The command exits with 0 if there are no conflicts, 1 if there are, 2 for a mistake in an option or a
file, 3 if the output couldn't be written, and 141 if its reader stopped early, as `head` does.

## The files
A city is five CSV files in UTF-8. Each needs its header, even if it has no rows. Columns may be in
any order, and other columns are ignored.

| File | Columns | Meaning |
|-|-|-|
| curbs.csv | curb, length | One side of a block. Distances run from one end, in any one unit, with up to two decimals. |
| precedence.csv | kind, rank | Rank 1 beats rank 2. Kinds may share a rank. |
| zones.csv | zone, curb, from, to | Where a permit is valid, in as many rows as it takes. For a citywide permit, such as a disabled placard, write `*` as the curb and leave from and to blank. |
| holidays.csv | date, holiday | A date such as `2027-01-18`, and a name, which may recur. |
| signs.csv | id, curb, from, to, kind, rule, when, except_permits, except_holidays, and optionally season, first_date, last_date | See below. |

A row is one line. A cell may be quoted, to hold commas or doubled quotes, but a line break is refused
in any cell, even an ignored one. So replace those in your notes with spaces before you export. A
stray `"`, such as a ditto mark, can also cause that refusal.

### A sign's columns
- **rule** is `no parking`, `park`, or `park` with a limit, such as `park 15m` or `park 1h30m`.
  "Permit holders only" is `no parking` with the permit as an exception.
- **when** is days and then any hours: `daily`, `Mon-Fri 08:00-18:00; Sat 08:00-12:00` or
  `Tue Thu 07:00-09:00 16:00-18:00`.
  - Hours have two digits, on a 24-hour clock. `Sun 22:00-06:00` begins on Sunday and ends on Monday.
  - Days with no hours mean all day, but are refused if any later part has hours. So in place of
    `Mon;Wed 08:00-10:00`, write `Mon Wed 08:00-10:00` or `Mon 00:00-24:00; Wed 08:00-10:00`.
  - A part may begin with any of `1st` to `5th` and `last`, as in `1st 3rd Tue 07:00-10:00`. They
    apply to every day in that part alone, and can't go with `daily`. Each weekday is counted on its
    own, so the 2nd Tue falls on the 8th to the 14th of the month.
- **except_permits** lists zones, with `;` between them.
- **except_holidays** is `all`, or lists holidays by name, with `;` between them.
- **season** comes round every year and includes both ends. It may cross New Year, as
  `Dec 1 to Mar 31` does, or be one day, as `Dec 24 to Dec 24` is. In a year with no Feb 29, a season
  that ends on it ends on Feb 28, and one that starts on it starts on Mar 1.
- **first_date** and **last_date** are both included.

In the last three, a blank cell or a missing column sets no limit. Outside its dates a sign still cuts
the curb and is listed, with `(not this week)` if none of its hours fall in the week.

### Slips that are caught, and those that aren't
These four are refused like any other mistake, with the file and line and no report.

- **A column of signs.csv that's nearly `season`, `first_date` or `last_date`** has the same letters
  and digits, as `last date` and `FirstDate` do. It's refused even beside the right column, but
  `Last_Date` differs only in case, and is read. One with other letters, such as `end_date` or
  `lats_date`, is ignored, so check your header.
- **Hours that end at 23:59** should say 24:00. Hours may begin at 23:59. Other small gaps aren't
  caught, such as those left by `00:01-24:00` and `00:00-23:58`.
- **A second spelling of a curb, zone or holiday,** in the file that declares it, differs from the
  first only in the case of A to Z, how many spaces stand between two words, a no-break space
  (U+00A0) for a space, or `’` for `'`. Any other difference makes two names, as in `Elm St` and
  `Elm St.`, or `École` and `école`. Kinds and sign ids aren't checked.
- **A header with U+2028, U+2029 or any control character but a tab** suggests line ends that would
  make the whole file one header. Save it with LF or CRLF. Other rows aren't checked for such line
  ends, and a file that was cut short or lost its rows in some other way can pass as whole.

**A year with no row in holidays.csv** gets a warning, if any sign on the curbs reported excepts any
holiday. Standard error has a line for each such year that the week or the audit touches, also with
`--conflicts`. The report and the exit code stay the same, and a refused run has no warning. One row
is enough, so a year that's only partly listed isn't caught. Nor does the day before the first date
count, though its night runs into that date.

## How a minute is settled
1. Signs that except the driver's permit, or the holiday, are lifted. That can expose a lower ban, so
   two permits may be worse than either alone.
2. Of the rest, the highest rank decides. With no sign, parking has no limit.
3. If any two of the rest disagree, they're flagged and the answer is a conflict. If the highest rank
   bans parking anyway, the answer is that ban, and the two are still flagged.

**Two signs disagree** if they have equal rank and their rules differ, even just in their limits. Two
bans of equal rank also disagree if each excepts a permit that the other doesn't, as "permit A only"
and "permit B only" do, whether or not the permits are valid there. Other exceptions make no
disagreement: a ban that excepts A agrees with one that excepts A and B, or nobody, and so do bans that
differ only in their holidays.

**Overnight hours belong to the date on which they begin.** A ban that began the evening before runs
on into a holiday, and one that would begin on the holiday's evening is lifted for that whole night.
Likewise, a sign's last night runs on past its season or last date, and no night reaches into its
first morning.

**A row notes the signs that are lifted** during it, leaving out any that a sign in its answer
outranks. The note says "permit" if the driver's permit lifts the sign, and otherwise "holiday".

### Grace periods
With `--grace 5`, when a driver's answer changes from parking to `no parking`, the first five minutes
read `park, grace period`, with the ban's signs and notes. A ban that follows straight on from another
gets no new grace period, though one that's running goes on. Midnight neither starts nor ends one,
even at the start of the week.

It ends early only if the answer stops being `no parking`, or two signs that bind the driver disagree,
and then it doesn't resume. If two disagree from the start, there's none.

## Audits
An audit lists each pair that conflicts in a range of dates. It has no timetables, so `--permit`,
`--grace` and `--conflicts` change nothing in it.

    tmp/main example --from 2027-01-01 --to 2027-12-31

For each pair, it gives the number of dates on which they disagree, and the first and last of them
with their hours. Any minute makes a date count, so a night across midnight is two dates.

## How long it takes
A city of 100,000 signs takes a few seconds. Time grows with the square of the signs on any one
curb, so that 10,000 on a single curb take about a second, and 40,000 about 15. `--grace` adds
about two fifths to a week's report, but much more on a stretch with hundreds of bans: 1,000 that
begin a minute apart take about 20 seconds.

With four signs on each curb, an audit of 100,000 takes about a second for a year, and 6 for ten. It
takes longer with more conflicts: about 8 seconds if 450,000 pairs disagree all year. It's much slower
with many calendar signs on each stretch, even if none conflict. With 20 on each, in alternate weeks
and with different limits, 100,000 take about 15 seconds for a year, and 2 to 3 minutes for ten.
