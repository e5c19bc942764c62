# Reviews

## 2027-01-06, at b5cf6da
**No bug found.**

### What I tried, on the built program
- 2,000 random cities against a minute-by-minute model of my own, with shuffled signs, overnight
  hours, holidays, partial zones, rival bans, calendar signs and `--grace`, in seven years from 2 to
  9997. Every answer, note, conflict and exit code matched, as did an audit of part of each week.
- Odd rules, distances, hours, seasons, dates and options, and both ends of the calendar.
- Files with a byte order mark, other line ends or another encoding; given twice over; cut at every
  byte; replaced during runs; reached through links; and a report given as signs.csv. None panicked.
- 100,000 signs with 2,000 holidays: 6 s for a week, 7 s with `--grace 60`, and 8 s for the longest
  audit. README's slow case, 1,000 bans a minute apart on one stretch, took 22 s with `--grace 60`.

### For the owner to decide
Each of these keeps to the rules as they're written, but could mislead staff. I ran them all, and
none gets a warning. The worst is first.

1. **A misspelled optional header keeps an expired sign alive.** Take a rank 1 `park` that ended on
   2026-12-31, over a rank 2 `no parking`, both `daily`. With the header `last_date`, the week of
   2027-01-13 reads `no parking`. With `last date`, it reads `park, no limit` and exits with 0.
   README.md warns of this. Should a header so close to a real one be refused?
2. **A ban that begins in flagged time has no grace period.** Take a rank 2 ban for 09:00-11:00, over
   `park 2h` for 08:00-18:00 and `park 1h` for 09:00-18:00, both rank 3. With `--grace 5`, `park 2h`
   is followed at 09:00 by `no parking`, so an appeal against a ticket from 09:02 could be turned
   down. The request for `--grace` would give those minutes, and SPEC.md forbids it. This is the
   open question in NOTES.md.
3. **A year that's missing from holidays.csv has no holidays.** With only 2027's listed, a ban that
   excepts `all` reads `no parking` on 2028-01-17, which is that year's Martin Luther King Day.
   Should such a year get a warning?
4. **A file that's cut short can pass as whole,** if it ends at the end of a row or just after a row's
   last comma. Cutting the final `2026-12-31` off the correct file in 1 also turns `no parking` into
   `park, no limit`. The program can't tell this from a blank cell. Should it warn when a file's last
   line has no line end?
5. **Some slips in a cell are read as something else.** Should any of these be refused?
   - A ban to `1.200`, meant as 1,200, ends at 1.2, and the rest reads `park, no limit`.
   - `park 1.30h` is 1h18m.
   - `Mon-Fri 08:00-06:00`, meant as 8 am to 6 pm, runs all night. On a `park 2h`, it hides a lower
     ban all night.
   - `2nd last Tue` is the 2nd and the last Tuesday, so that ban doesn't run on 2027-01-19.
6. **A limit isn't shortened before a ban.** 08:00-09:00 reads `park 2h` though a ban begins at 09:00.
7. **Monday's grace period can depend on a holiday that the report doesn't list.** Take bans for
   `Sat 23:59-23:58`, except holidays, and `Sun 23:58-06:00`. With `--grace 5`, Mon 2027-01-11 has
   grace until 00:03 only if 2027-01-09 is a holiday. The answer is right, and the case is rare.

Three more work as the owner has already settled them (rules 5, 6 and 10 in NOTES.md): a permit or a
holiday can expose a lower ban, a driver whose permit lifts one of two flagged signs may be shown
legal parking, and a holiday can hide a conflict for its week.

## 2027-01-06, at 56c8d4e
**No bug found.** The code is the same as in the review above, so I looked where that one didn't.

### What I tried, on the built program
- 600 random cities against a new model that writes the whole report, compared byte for byte: the
  headings, quoted signs, order and layout too. They had up to four `--permit`s, `--curb`, `--grace`
  and audits of up to 3,660 dates. All matched.
- 8,000 signs.csv files with stray quotes, commas or invisible characters. Each kept all of its signs,
  or was refused with the right line number.
- Other spellings of limits, hours, distances and dates, odd folder names, and options in any order.
- Output that's closed, read slowly or stopped by a file size limit, and signals in mid-report. A
  report that was cut short never exited with 0 or 1. All of 100,000 mistakes were printed.
- Ten years of expired signs, signs that except 1,000 permits, and a cell of 100 MB. The only slow
  cases are in 7 below.

### For the owner to decide
These are new, and keep to the written rules. I ran each, and none gets a warning. The worst is first.

1. **`00:00-23:59`, written for "all day", gives a permanent ban a grace period every night.** A fire
   lane with `no parking`, `daily 00:00-23:59` reads `park, no limit` for 23:59-24:00. With
   `--grace 15`, it then reads `park, grace period` for 00:00-00:15. Should those hours be refused, as
   `00:00-00:00` is?
2. **A misspelled name in holidays.csv or zones.csv makes a new holiday or zone.** List `King's Day`
   for 2027-01-18 and `King’s Day`, with a curly apostrophe, for 2028-01-17. A Monday ban that
   excepts the first reads `no parking` on 2028-01-17, though the heading names that holiday.
   Likewise a row for zone `a` leaves permit `A` "not valid here". And if curbs.csv has `Elm St` with
   one space and again with two, contradictory signs on the two aren't flagged. Should names that
   differ only in case, spaces or punctuation be refused?
3. **A sign that can never run is accepted.** A ban for `Tue 08:00-18:00` whose first and last dates
   are both Wed 2027-01-13 reads `park, no limit` all that week. It's marked `(not this week)`, as it
   is in every week. NOTES.md says so, but it's surely a slip. Should it be refused?
4. **Three ways to write `when` may not mean what staff intend.**
   - `Mon 08:00-10:00;Wed` is all of Wednesday, so a `park 2h` hides a lower ban all that day. It's
     the mirror of `Mon;Wed 08:00-10:00`, which is refused.
   - `Fri-Mon 18:00-06:00`, meant as Friday evening to Monday morning, is four nights. Saturday and
     Sunday read `park, no limit` for 06:00-18:00, and Monday night is banned.
   - A night that's split as `Sun 22:00-24:00; Mon 00:00-06:00` is lifted at midnight by a Monday
     holiday, while `Sun 22:00-06:00` runs on.
5. **A signs.csv whose lines end in U+2028 or U+0085 is read as a header with no signs,** if its last
   column is optional or ignored. Saved that way, the example reads `park, no limit` everywhere and
   exits with 0. NOTES.md counts only LF and CR as line breaks, and such files are rare. Should an
   inventory with no signs get a warning?
6. **Two permits can be worse than either, and the default report doesn't show it.** Take a rank 1
   `park 2h` except A, a rank 2 `park 4h` except B and a rank 3 ban, all `daily`. All three timetables
   allow parking, but `--permit A --permit B` reads `no parking`. This follows from rule 5.
7. **100,000 signs can take much longer than README.md says, if they're piled up.** With 20 on each
   stretch, half for `1st 3rd` and half for `2nd 4th Mon-Sun`, with different limits and three runs of
   hours a day, a year's audit took 12 s and ten years' took 2 minutes, to find no conflict. A likelier
   city, with a summer and a winter limit on each curb, took 1 s and 7 s. With 100 overlapping
   temporary signs on each curb, nearly all out of date, a week took 38 s and printed 500 MB.

One harmless difference from NOTES.md: a file that isn't UTF-8 is reported ahead of mistakes in
the files that are checked before it.
