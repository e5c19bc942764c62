import ./samples { date }

test "any of its days chooses a week, even across New Year" {
  week = week_of(date(each("2026-12-28", "2027-01-01", "2027-01-03")), []) else panic("no week")
  expect week.map(day => "{day.name()} {day.date.day}").join(", ")
    == "Mon 28, Tue 29, Wed 30, Thu 31, Fri 1, Sat 2, Sun 3"
}

test "Monday knows of a holiday on the Sunday before the week" {
  holidays = [Holiday { date: date("2027-07-04"), name: "Independence Day" }]
  week = week_of(date("2027-07-07"), holidays) else panic("no week")
  expect week[0].holidays_yesterday == ["Independence Day"]
  expect week.all(day => day.holidays.is_empty())
}

test "a week that runs off the calendar is refused" {
  expect week_of(date(each("0000-01-01", "9999-12-31")), []) is none
}

test "the first and last whole weeks are accepted, and no day beyond them" {
  expect week_of(date(each("0000-01-03", "9999-12-26")), []) is not none
  expect week_of(date(each("0000-01-02", "9999-12-27")), []) is none
}
