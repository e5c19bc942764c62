# Reviews

## 2027-01-06, at b5cf6da
**No bug found.**

### What I tried, on the built program
- 2,000 random cities against a minute-by-minute model of my own, with shuffled signs, overnight
  hours, holidays, partial zones, rival bans, calendar signs and `--grace`, in seven years from 2 to
  9997. Every answer, note, conflict and exit code matched, as did an audit of part of each week.
- Odd rules, distances, hours, seasons, dates and options, and both ends of the calendar.
- Files with a byte order mark, other line ends or another encoding; given twice over; cut at every
  byte; replaced during runs; reached through links; and a report given as signs.csv. None panicked.
- 100,000 signs with 2,000 holidays: 6 s for a week, 7 s with `--grace 60`, and 8 s for the longest
  audit. README's slow case, 1,000 bans a minute apart on one stretch, took 22 s with `--grace 60`.

### For the owner to decide
Each of these keeps to the rules as they're written, but could mislead staff. I ran them all, and
none gets a warning. The worst is first.

1. **A misspelled optional header keeps an expired sign alive.** Take a rank 1 `park` that ended on
   2026-12-31, over a rank 2 `no parking`, both `daily`. With the header `last_date`, the week of
   2027-01-13 reads `no parking`. With `last date`, it reads `park, no limit` and exits with 0.
   README.md warns of this. Should a header so close to a real one be refused?
2. **A ban that begins in flagged time has no grace period.** Take a rank 2 ban for 09:00-11:00, over
   `park 2h` for 08:00-18:00 and `park 1h` for 09:00-18:00, both rank 3. With `--grace 5`, `park 2h`
   is followed at 09:00 by `no parking`, so an appeal against a ticket from 09:02 could be turned
   down. The request for `--grace` would give those minutes, and SPEC.md forbids it. This is the
   open question in NOTES.md.
3. **A year that's missing from holidays.csv has no holidays.** With only 2027's listed, a ban that
   excepts `all` reads `no parking` on 2028-01-17, which is that year's Martin Luther King Day.
   Should such a year get a warning?
4. **A file that's cut short can pass as whole,** if it ends at the end of a row or just after a row's
   last comma. Cutting the final `2026-12-31` off the correct file in 1 also turns `no parking` into
   `park, no limit`. The program can't tell this from a blank cell. Should it warn when a file's last
   line has no line end?
5. **Some slips in a cell are read as something else.** Should any of these be refused?
   - A ban to `1.200`, meant as 1,200, ends at 1.2, and the rest reads `park, no limit`.
   - `park 1.30h` is 1h18m.
   - `Mon-Fri 08:00-06:00`, meant as 8 am to 6 pm, runs all night. On a `park 2h`, it hides a lower
     ban all night.
   - `2nd last Tue` is the 2nd and the last Tuesday, so that ban doesn't run on 2027-01-19.
6. **A limit isn't shortened before a ban.** 08:00-09:00 reads `park 2h` though a ban begins at 09:00.
7. **Monday's grace period can depend on a holiday that the report doesn't list.** Take bans for
   `Sat 23:59-23:58`, except holidays, and `Sun 23:58-06:00`. With `--grace 5`, Mon 2027-01-11 has
   grace until 00:03 only if 2027-01-09 is a holiday. The answer is right, and the case is rare.

Three more work as the owner has already settled them (rules 5, 6 and 10 in NOTES.md): a permit or a
holiday can expose a lower ban, a driver whose permit lifts one of two flagged signs may be shown
legal parking, and a holiday can hide a conflict for its week.
