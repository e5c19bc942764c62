# Curb Sign Resolver

Turns overlapping parking signs into a weekly timetable for each stretch of curb, and flags the
signs that contradict each other, in one week or over a range of dates.

    stet build
    tmp/main example --week 2027-01-20
    tmp/main example --week 2027-01-20 --curb "Elm St north" --permit A
    tmp/main example --week 2027-01-20 --grace 5
    tmp/main example --week 2027-01-20 --conflicts
    tmp/main example --from 2027-01-01 --to 2027-12-31 --curb "Elm St north"

| Option | Meaning |
|-|-|
| `--week DATE` | Any date in the week, which runs from Monday to Sunday. |
| `--from DATE --to DATE` | In place of `--week`, audit these dates. Both are included, and there may be up to 3,660. |
| `--curb NAME` | Only this curb. |
| `--permit ZONE` | Answer for a driver with this permit. Repeat it for one who has several. Without it, a stretch has a timetable for no permit, and one for each permit that counts there. |
| `--grace MINUTES` | Show the first 1 to 60 minutes of a ban as a [grace period](#grace-periods). |
| `--conflicts` | Only the conflicts, without the timetables. |

A row has the days, the hours, the answer and the signs that say so. The conflicts come last.

    Wed-Fri  00:00-07:00  park, no limit         no sign
             07:00-09:00  no parking             M3
             09:00-10:00  CONFLICT: do not park  M2, M3
             10:00-18:00  park 1h                M2
             18:00-24:00  park, no limit         no sign

    CONFLICT at Market St east, 50 to 80: M2 and M3
      M2 (time limit, rank 3): park 1h, Mon-Sat 09:00-18:00, except holidays
      M3 (loading zone, rank 3): no parking, Mon-Fri 07:00-10:00, except permit truck
      They disagree:
        Tue-Fri  09:00-10:00

An **audit** lists each pair that conflicts in the range once, with no timetables, so `--permit`,
`--grace` and `--conflicts` change nothing in it. A date counts if the two disagree in any minute of
it, which makes a night across midnight two dates. The last command above prints:

    Audit of Fri 2027-01-01 to Fri 2027-12-31

    1 conflict on these dates:

    CONFLICT at Elm St north, 90 to 120: E2 and E4
      E2 (time limit, rank 3): park 2h, Mon-Fri 08:00-18:00, except permit A, holidays
      E4 (loading zone, rank 3): no parking, 1st 3rd Tue 07:00-10:00, Apr 1 to Nov 30, from 2027-03-08
      They disagree on 16 dates:
        first  Tue 2027-04-06  08:00-10:00
        last   Tue 2027-11-16  08:00-10:00

It exits with 0 if there are no conflicts, 1 if there are, 2 for a mistake in an option or a file,
3 if the output couldn't be written, and 141 if its reader stopped early, as `head` does.

## The files
The folder has five CSV files in UTF-8, like those in [example/](example). Each needs its header,
even if it has no rows. Columns may be in any order, and other columns are ignored.

**A row is one line.** A cell may be quoted, to hold commas or doubled quotes, but a line break in
any cell is refused, even in the header or an ignored column. A stray `"`, such as a ditto mark, can
cause that, so write the note out. If your export has notes of several lines, replace their line
breaks with spaces in the spreadsheet, or leave that column out, and export it again.

| File | Columns | Meaning |
|-|-|-|
| curbs.csv | curb, length | One side of a block. Distances run from one end, in any one unit, with up to two decimals. |
| precedence.csv | kind, rank | Rank 1 beats rank 2. Kinds may share a rank. |
| zones.csv | zone, curb, from, to | Where a permit is valid, in as many rows as it takes. For a citywide permit, such as a disabled placard, write `*` as the curb and leave from and to blank. |
| holidays.csv | date, holiday | A date such as `2027-01-18`, and a name, which may recur. |
| signs.csv | id, curb, from, to, kind, rule, when, except_permits, except_holidays, and optionally season, first_date, last_date | See below. |

- **rule** is `no parking`, `park`, or `park` with a limit, such as `park 15m` or `park 1h30m`.
  "Permit holders only" is `no parking` with the permit as an exception.
- **when** is days and then any hours: `daily`, `Mon-Fri 08:00-18:00; Sat 08:00-12:00` or
  `Tue Thu 07:00-09:00 16:00-18:00`. Hours have two digits, on a 24-hour clock. `Sun 22:00-06:00`
  begins on Sunday and ends on Monday. Days with no hours mean all day, as in `Sat; Sun` and
  `Mon-Fri 18:00-08:00; Sat Sun`, but are refused if any later part has hours. So in place of
  `Mon;Wed 08:00-10:00`, write `Mon Wed 08:00-10:00` or `Mon 00:00-24:00; Wed 08:00-10:00`.
- **except_permits** lists zones, with `;` between them. A permit counts only inside its zone.
- **except_holidays** is `all`, or lists holidays by name, with `;` between them.

### Signs that follow the calendar
This one runs on the 1st and 3rd Tuesday of each month from April to November, starting in 2027:

    id,curb,from,to,kind,rule,when,except_permits,except_holidays,season,first_date,last_date
    E4,Elm St north,90,120,loading zone,no parking,1st 3rd Tue 07:00-10:00,,,Apr 1 to Nov 30,2027-03-08,

- A part of **when** may begin with any of `1st` to `5th` and `last`. They apply to every day in
  that part and to no other part, and can't go with `daily`. Each weekday is counted on its own, so
  the 2nd Tue falls on the 8th to the 14th.
- **season** comes round every year and includes both ends. It may cross New Year, as
  `Dec 1 to Mar 31` does, or be one day, as `Dec 24 to Dec 24` is. In a year with no Feb 29, a season
  that ends on it ends on Feb 28, and one that starts on it starts on Mar 1.
- **first_date** and **last_date** are both included.

A sign runs only on dates that meet all of these. A blank cell or a missing column sets no limit, so
check the header: `last date` is refused, but `end_date` is ignored like any other. The limits go by
the date on which hours begin, so a ban's last night runs on to its end, and none reaches into its
first morning. Outside its dates a sign still cuts the curb and is listed, with `(not this week)` if
none of its hours fall in the week.

### Slips that are caught
Four are refused like any other mistake, with the file and line, exit code 2 and no report.

- **A column of signs.csv that's nearly `season`, `first_date` or `last_date`.** It has the same
  letters and digits, in any case, as `last date`, `First-Date` and `LastDate` do. It's refused even
  if the right column is there too. `Last_Date` differs only in case, and is read. A column with
  other letters, such as `end_date` or `lats_date`, isn't caught, and is ignored.
- **Hours that end at 23:59,** whatever their start or the sign's rule. Write 24:00. Hours may begin
  at 23:59. Other small gaps aren't caught, such as those left by `00:01-24:00` and `00:00-23:58`.
- **A second spelling of a curb, zone or holiday,** in the file that declares it. It differs from the
  first only in the case of A to Z, how many spaces stand between two words, a no-break space
  (U+00A0) for a space, or `’` for `'`. A zone or holiday may recur in the same spelling. Any other
  difference isn't caught, and makes two names, as in `Elm St`, `Elm St.` and `ElmSt`, or `École` and
  `école`. Kinds and sign ids aren't checked. Where a name is used, it has to match exactly.
- **A header with U+2028, U+2029 or any control character but a tab,** in any of the five files. With
  such line ends, the whole file would be one header. Save it with LF or CRLF. Other rows aren't
  checked for this, so one of these in an ignored cell isn't caught. Nor is a file that has lost its
  rows in some other way.

**A year with no row in holidays.csv** gets a warning, if any sign on the curbs reported excepts any
holiday. Standard error has a line for each such year that the week or the audit touches, in order,
also with `--conflicts`. The report and the exit code stay the same, and a refused run has no warning.

    curbs: warning: holidays.csv lists no holiday in 2028

That doesn't catch a year that's only partly listed, since one row is enough, even for a holiday that
no sign excepts. Nor does the day before the first date count, though its night runs into that date.

## How a minute is settled
1. Signs that except the driver's permit, or the holiday, are set aside. **Overnight hours belong to
   the day they begin:** a ban that began the evening before runs on into a holiday, and one that
   would begin on the holiday's evening is lifted for that whole night.
2. Of the rest, the highest rank decides. With no sign, parking has no limit.
3. If any two of the rest have equal rank and disagree, they're flagged and the answer is a
   conflict. If the highest rank bans parking anyway, the answer is that ban, and the two are still
   flagged.

Two signs disagree if their rules differ, even just in their limits. Two bans also disagree if each
excepts a permit that the other doesn't, as "permit A only" and "permit B only" do, whether or not
the permits are valid there. Other exceptions make no disagreement: a ban that excepts A agrees with
one that excepts A and B, or nobody, and so do bans that differ only in their holidays.

### Grace periods
With `--grace 5`, when a driver's answer changes from parking to `no parking`, the first five minutes
are a grace period. Its row has the signs and notes that it would have had without the option.

    08:00-09:00  park 2h             E2
    09:00-09:05  park, grace period  E3
    09:05-11:00  no parking          E3

It ends early if the ban does. A ban that follows straight on from another gets no new one, though
one that's running goes on. Midnight neither starts nor ends one, even at the start of the week.

**Flagged time is never a grace period,** even where it reads `no parking`, unless the driver's
permit lifts one of the two signs. A grace period ends where such time begins, and doesn't resume.

## What's proved, and what's only tested
It's proved that `when` is never read as hours that end at 23:59. The other proofs begin once the
files have been read, and stop before anything is put into words. They hold for any signs, zones,
holidays, permits and dates, in every run that finishes.
[src/guarantees.stet](src/guarantees.stet) joins them into rules about one driver, place and minute.

Places and dates:
- A curb's stretches cover it with no gap or overlap. Each has exactly the signs that govern it and
  the zones whose permits count there, and differs from the next in one of those.
- The week is the Monday to Sunday that has the date, for any date in the years 1 to 9998. Each day
  goes by exactly the holidays listed for it, and by those of the day before for overnight hours.
- The years found to have no holidays are just those that the dates touch and that have none listed.
  Each comes once, in order.
- `1st` to `5th`, `last`, seasons, and first and last dates allow just the dates described above,
  in leap years and in others.
- A sign is in force only in hours that begin on a date that its days, season and dates all allow.
  It's in force for all of those hours, unless a permit or a holiday that it names lifts it. A permit
  does so only inside its zone.
- Overnight hours run to their end on the next date, even if that's a holiday, a Monday or past the
  sign's dates.

Timetables:
- A day's rows cover it with no gap or overlap, and each row's answer holds for all of its minutes.
- At every place and minute, the answer and the signs that it names follow from exactly the signs in
  force there, as "How a minute is settled" says. The order of the signs and zones can't change it.
- Nobody is told that they may park under a ban, or outstay a limit, unless a sign in force outranks
  it or it's a grace period. Nobody is given a ban or a limit that no sign in force states.
- A row notes just the signs that are lifted during it, leaving out any that a sign in its answer
  outranks. The note says "permit" if the driver's permit lifts the sign, and otherwise "holiday".
- A grace period begins when a driver's answer changes from parking to `no parking`, and at no other
  time. It lasts for the minutes given, even past midnight, and keeps the ban's signs and notes. It
  stops early only if the answer stops being `no parking`, or two signs that bind the driver
  disagree. If two disagree from the start, there's none. Nor is there one unless it's asked for.

Conflicts:
- Any two signs of equal rank that disagree in that week are flagged, with just the place and the
  minutes in which both bind a driver with no permit. That includes two bans that each except a
  permit that the other doesn't. Nothing else is flagged, and no pair is flagged twice.
- If any driver is shown a conflict, each sign in it is flagged there and then.
- Flagged time is never shown as legal parking or a grace period, except to a driver whose permit
  lifts one of the two signs.
- An audit covers every date in its range. It lists a pair, and counts a date, exactly when that
  date's week flags the pair on that date. Each pair comes once, in order of id, with just the place
  that the two share, the first and last of those dates, and the flagged minutes of both.

Only tested:
- Reading the files and the options, which includes turning `when` into hours, giving each sign its
  rank, giving each sign and zone to its curb, and refusing mistakes.
- Sorting the signs by id, and refusing one that's listed twice. The proofs that pairs come once and
  in order rely on that.
- Choosing the curbs and the drivers, and passing them to the proved functions. That includes passing
  on `--grace`, and pairing each day with the one before so that a grace period crosses midnight.
- Warning of the years with no holidays, and only if a sign on those curbs excepts one.
- Printing the results in order, and setting the exit code. That includes adding `(not this week)`,
  though whether a sign has hours on a given day is proved.

For generated towns and options, what's printed is read back and compared with an independent model,
and has to be the same when the rows are reversed. A town has two curbs, two zones and up to 12
signs, each with up to three clauses, and hours that can differ by a minute. It's in one of seven
weeks, which take in New Year and both ends of February, and is audited for up to 70 dates from
there. Other dates, a week's layout and the error messages are tested by examples. The reading of
headers, line ends, rows, quotes, names, zones and the parts of `when` is also tested on generated
input.

A city of 100,000 signs takes a few seconds. Time grows with the square of the signs on any one
curb, so that 10,000 on a single curb take about a second, and 40,000 about 15. `--grace` adds
about two fifths to a week's report, but much more on a stretch with hundreds of bans: 1,000 that
begin a minute apart take about 20 seconds.

With four signs on each curb, an audit of 100,000 takes about a second for a year, and 6 for ten. It
takes longer with more conflicts: about 8 seconds if 450,000 pairs disagree all year. It's much slower
with many calendar signs on each stretch, even if none conflict. With 20 on each, in alternate weeks
and with different limits, 100,000 take about 15 seconds for a year, and 2 to 3 minutes for ten.

Indexes and arithmetic that aren't proved safe are checked at run time, as is the rule that a span
or a run of hours begins before it ends.
