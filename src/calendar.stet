// The days of the chosen week, and the holidays that bear on them.
import time

pub const minutes_per_day = 1440

pub type Minute = Int where 0 <= it < minutes_per_day  // counted from midnight
pub type Weekday = Int where 1 <= it <= 7              // Monday is 1.

pub const weekday_names: List<Text> = ["Mon", "Tue", "Wed", "Thu", "Fri", "Sat", "Sun"]

pub data Holiday { date: time.Date, name: Text }

// A day knows the holidays of the day before, since that day's overnight hours run into it.
pub data Day {
  date: time.Date,
  weekday: Weekday,
  holidays: List<Text>,
  holidays_yesterday: List<Text>,
}

pub fn Day.name(self) -> Str { weekday_names[@weekday - 1] }

pub fn Day.weekday_yesterday(self) -> Weekday {
  if @weekday == 1 { 7 } else { @weekday - 1 }
}

fn names_on(holidays: [Holiday], day_number: Int) -> List<Text> {
  holidays
    .filter(holiday => holiday.date.day_number() == day_number)
    .map(holiday => holiday.name)
    .sorted()
}

pub fn Day.new(date: time.Date, holidays: [Holiday]) -> Day {
  claim result.date == date and result.weekday == date.weekday()
  claim every name: Text {
    result.holidays.has(name) == any holiday in holidays {
      holiday.name == name and holiday.date.day_number() == date.day_number()
    }
  }

  claim every name: Text {
    result.holidays_yesterday.has(name) == any holiday in holidays {
      holiday.name == name and holiday.date.day_number() + 1 == date.day_number()
    }
  }

  Day {
    date,
    weekday: date.weekday(),
    holidays: names_on(holidays, date.day_number()),
    holidays_yesterday: names_on(holidays, date.day_number() - 1),
  }
}

// Returns Monday to Sunday of the week that has `date`, or none if part of that week is outside the
// years 0 to 9999.
pub fn week_of(date: time.Date, holidays: [Holiday]) -> List<Day>? {
  monday = try date.plus_days(1 - date.weekday())
  sunday = try monday.plus_days(6)
  monday.through(sunday).map(each_date => Day(each_date, holidays))
}
