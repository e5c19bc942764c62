// The days of the chosen week or range, and the holidays that bear on them.
import time

pub const minutes_per_day = 1440

pub type Minute = Int where 0 <= it < minutes_per_day  // counted from midnight
pub type Weekday = Int where 1 <= it <= 7              // Monday is 1.

pub const weekday_names: List<Text> = ["Mon", "Tue", "Wed", "Thu", "Fri", "Sat", "Sun"]

pub data Holiday { date: time.Date, name: Text }

// A day knows the day before, since that day's overnight hours run into it.
pub data Day {
  date: time.Date,
  yesterday: time.Date?,  // Only 0000-01-01 has none.
  weekday: Weekday,
  holidays: List<Text>,
  holidays_yesterday: List<Text>,
}

pub fn Day.name(self) -> Str { weekday_names[@weekday - 1] }

pub fn Day.weekday_yesterday(self) -> Weekday {
  if @weekday == 1 { 7 } else { @weekday - 1 }
}

fn names_on(holidays: [Holiday], day_number: Int) -> List<Text> {
  holidays
    .filter(holiday => holiday.date.day_number() == day_number)
    .map(holiday => holiday.name)
    .sorted()
}

pub fn Day.new(date: time.Date, holidays: [Holiday]) -> Day {
  claim result.date == date and is_true_to_calendar(result, holidays)

  Day {
    date,
    yesterday: date.plus_days(-1),
    weekday: date.weekday(),
    holidays: names_on(holidays, date.day_number()),
    holidays_yesterday: names_on(holidays, date.day_number() - 1),
  }
}

// Returns Monday to Sunday of the week that has `date`, or none if part of that week is outside the
// years 0 to 9999.
pub fn week_of(date: time.Date, holidays: [Holiday]) -> List<Day>? {
  claim if 0 < date.year < 9999 { result is not none }

  // There are seven dates in a row, from a Monday, and `date` is one of them.
  claim if result is some(week) { week.size == 7 and week[date.weekday() - 1].date == date }
  claim if result is some(week) {
    every i, day in week {
      day.weekday == i + 1 and day.date.day_number() == week[0].date.day_number() + i
    }
  }

  claim if result is some(week) {
    every day in week {
      is_true_to_calendar(day, holidays) and day == Day(day.date, holidays)
    }
  }

  monday = try date.plus_days(1 - date.weekday())
  sunday = try monday.plus_days(6)
  days_through(monday, sunday, holidays)
}

pub fn days_through(first: time.Date, last: time.Date, holidays: [Holiday]) -> List<Day> {
  claim result.size == max(0, last.day_number() - first.day_number() + 1)
  claim every i, day in result { day.date.day_number() == first.day_number() + i }
  claim every day in result {
    is_true_to_calendar(day, holidays) and day == Day(day.date, holidays)
  }

  first.through(last).map(date => Day(date, holidays))
}

// Returns the years that these days touch and that have no holiday.
pub fn years_without_holidays(days: [Day], holidays: [Holiday]) -> List<Int> {
  claim every year: Int {
    result.has(year)
      == ((any day in days { day.date.year == year })
        and every holiday in holidays { holiday.date.year != year })
  }

  claim result.strictly_sorted((a, b) => a < b)

  var years: List<Int> = days.map(day => Int(day.date.year)).sorted()
  years.dedup()
  years.filter(year => not holidays.any(holiday => holiday.date.year == year))
}

// The day has its date's weekday, the date before, and exactly the holidays of those two dates.
pub spec fn is_true_to_calendar(day: Day, holidays: [Holiday]) -> Bool {
  day.weekday == day.date.weekday()
    and day.yesterday == day.date.plus_days(-1)
    and are_names_on(day.holidays, holidays, day.date.day_number())
    and are_names_on(day.holidays_yesterday, holidays, day.date.day_number() - 1)
}

spec fn are_names_on(names: [Text], holidays: [Holiday], day_number: Int) -> Bool {
  every name: Text {
    names.has(name) == any holiday in holidays {
      holiday.name == name and holiday.date.day_number() == day_number
    }
  }
}
