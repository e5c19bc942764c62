# Notes

## Rules that must always hold
1. Every minute on every stretch has exactly one answer for a given driver.
2. The order in which the signs were listed makes no difference.
3. The stretches of a curb cover all of it, and the rules never change within one. They and their
   drivers are the same in every week, whatever the signs' dates.
4. A sign is in force only in hours that begin on a date that its days, season and dates all allow.
   Unless it's lifted, it's in force for all of those hours, even past midnight and from Sunday into
   Monday. Outside them it decides nothing, disagrees with nothing and isn't noted as lifted.
5. A permit or a holiday lifts only the signs that say it does, and a permit only inside its zone. A
   lifted sign counts as absent, which may expose a lower ban.
6. The answer comes from the highest-ranking signs in force, and names them. A conflict names the
   signs that disagree instead, whatever their rank.
7. Signs of equal rank disagree if their rules differ, or if they're bans that each except a permit
   that the other doesn't, valid there or not. Wherever and whenever both are in force, the place,
   hours and signs are flagged, and nothing else is. That time is never shown as legal parking: under
   a higher ban the timetable shows the ban, and under any other higher sign it shows a conflict. But
   a driver whose permit lifts one of the two gets the answer of the signs that remain.
8. A week's report, and its exit code, cover that week alone. So a holiday can hide a conflict
   that's there in other weeks.
9. An audit agrees with the weekly reports: it lists a pair, and counts a date in its range, exactly
   when that date's week flags the pair on that date.
10. A grace period is only ever the first minutes of a ban in a timetable, straight after time in
    which that driver could park. It keeps the ban's signs and notes, and never lasts longer than
    `--grace` gives. Flagged time is never one, even where it reads `no parking`, unless the driver's
    permit lifts one of the two signs. Such time ends a grace period for good, so a ban that begins
    in it or straight after it has none.
11. Every line of a file that isn't blank is read as its own row, or the file is refused.
12. Files with any of these slips never yield a report, whatever the order of their rows and columns.
    README.md says just what counts as each.
    - A column of signs.csv that's nearly `season`, `first_date` or `last_date`.
    - Hours that end at 23:59.
    - A curb, zone or holiday that's declared in two spellings.
    - A header with U+2028, U+2029 or any control character but a tab.

## Other rules
Times and dates:
- Times are those on the city's clocks, so every day has 24 hours, even when the clocks change.
- Hours include their start and not their end, and so do distances. Signs that only touch don't
  conflict.
- A holiday counts only on the dates that are listed.
- A sign whose days, season and dates never meet is accepted, and is `(not this week)` every week.
- The calendar begins on 0000-01-01, so no overnight hours run into that morning.

The report:
- Curbs are printed in order of name, and signs in order of id, compared character by character.
- A curb is cut where one sign gives way to another, even if both say the same. A zone's edge is a
  cut only under a sign that excepts that zone.
- A sign may except a permit outside that permit's zone, where the stretch says "not valid here". The
  list of conflicts quotes the sign without that remark.
- A time limit is shown as the sign states it. It isn't shortened because a ban is about to begin.
- Monday's grace period is the rest of the one that the week before shows on its Sunday, so it can
  depend on a holiday on that Saturday, which the heading doesn't list.
- Conflicts are listed for a driver with no permit, whatever `--permit` says. `--curb` narrows them,
  and the exit code with them.
- The warning of a year with no holidays comes before the report. Even a sign that doesn't run on
  those dates can cause it.

Options and names:
- Giving `--curb`, `--week`, `--from`, `--to` or `--grace` twice is refused. A wrong `--grace` is
  refused even with `--conflicts` or in an audit. `05` and `+5` are read as 5.
- Names have to match exactly, apart from spaces around them, in the files and in the options. One
  that isn't declared is refused, even after `--permit` in an audit. So is a curb, kind or sign
  that's listed twice, or a column that's read. Headers, days, `1st` to `last`, seasons, rules and
  `all` may be in any case.
- In a column's name, letters and digits of any script count, so `season é` is ignored.
- A row with a wrong value in another cell still gives a name its first spelling.

The files:
- A file that's a link to somewhere outside the folder is refused.
- Blank rows are skipped. Any other row needs as many cells as the header.
- A line break in a cell is an LF or a CR, and is refused even in a row that's otherwise blank.
- A point is always a decimal point: a distance of `1.200` is 1.2, and `park 1.30h` is 1h18m.
- Hours that end when they start, and a range of days such as Mon-Mon, are refused as unclear.
- A season's month has three letters and its day one or two digits. It's quoted as `Apr 1 to Nov 30`
  however it was written. `Feb 29 to Feb 29` runs on that day in a leap year.
- Files are checked in the order curbs, precedence, zones, holidays, signs, stopping at the first bad
  one. But one that can't be read, or isn't UTF-8, is reported before any is checked.
- If a file has mistakes, nothing is printed but the first mistake in its header, or else the first
  in each of its rows. A quote that isn't valid CSV ends a file's checking there, since the rows
  after it can't be told apart. The lines that a pair of quotes joins count as one row.
