import ./notation { parse_season }
import ./samples { date }

// These 28 years have every kind of month, starting on every weekday, and 2100 isn't a leap year.
test "an ordinal picks the date that counting a month's weekdays does" {
  all = date("2085-01-01").through(date("2112-12-31"))
  for _, same in all.group_by(day => (day.year, day.month, day.weekday())) {
    for index, day in same {
      for nth in 0..5 {
        var ordinals = Ordinals { numbered: [false; 5], last: false }
        ordinals.numbered[nth] = true
        expect ordinals.allow(day) == (index == nth)
      }

      expect Ordinals { numbered: [false; 5], last: true }.allow(day) == (index == same.size - 1)
      expect every_week.allow(day)
    }
  }
}

// Returns the runs of dates in a year that are allowed.
fn allowed_in(year: Int, dates: Dates) -> List<Text> {
  date("{year}-01-01")
    .through(date("{year}-12-31"))
    .split_where(day => not dates.allow(day))
    .filter(run => not run.is_empty())
    .map(run => "{run[0].month}/{run[0].day}-{run[run.size - 1].month}/{run[run.size - 1].day}")
}

test "a season includes both ends, in a leap year and in others" {
  (text, leap, other) = each(
    ("Apr 1 to Nov 30", "4/1-11/30", "4/1-11/30"),
    ("Dec 1 to Mar 31", "1/1-3/31 12/1-12/31", "1/1-3/31 12/1-12/31"),
    ("Dec 24 to Dec 24", "12/24-12/24", "12/24-12/24"),
    ("Jun 20 to Jun 10", "1/1-6/10 6/20-12/31", "1/1-6/10 6/20-12/31"),
    ("Feb 1 to Feb 28", "2/1-2/28", "2/1-2/28"),
    ("Feb 1 to Feb 29", "2/1-2/29", "2/1-2/28"),
    ("Feb 29 to Mar 5", "2/29-3/5", "3/1-3/5"),
    ("Feb 29 to Feb 29", "2/29-2/29", ""),
    ("Feb 29 to Feb 28", "1/1-12/31", "1/1-12/31"),
    ("Mar 1 to Feb 28", "1/1-2/28 3/1-12/31", "1/1-12/31"),
  )
  dates = Dates { season: parse_season(text) }
  expect allowed_in(each(2000, 2028), dates).join(" ") == leap
  expect allowed_in(each(2027, 2100), dates).join(" ") == other
}

test "a date has to meet the season, the first date and the last" {
  dates = Dates {
    season: parse_season("Dec 1 to Mar 31"),
    first: date("2027-03-08"),
    last: date("2028-12-02"),
  }

  expect allowed_in(each(2026, 2029), dates) == []
  expect allowed_in(2027, dates) == ["3/8-3/31", "12/1-12/31"]
  expect allowed_in(2028, dates) == ["1/1-3/31", "12/1-12/2"]
}
