// The dates on which a sign's hours may begin.
import time

// Which of a month's Mondays, Tuesdays and so on are meant. `numbered` is for the 1st to the 5th.
pub data Ordinals { numbered: [Bool; 5], last: Bool }

pub const every_week = Ordinals { numbered: [true; 5], last: false }

// Each weekday is counted on its own, so the 2nd Tuesday falls on the 8th to the 14th.
pub fn Ordinals.allow(self, date: time.Date) -> Bool {
  claim result == (is_numbered(self, date) or (@last and is_last(date)))

  @numbered[(date.day - 1) / 7]
    or (@last and date.day + 7 > time.days_in_month(date.year, date.month))
}

claim every date: time.Date { every_week.allow(date) }

// A day of the year, which may be Feb 29.
pub data MonthDay { month: time.Month, day: time.Day }

// It includes both ends, and crosses New Year if `to` is before `from`.
pub data Season { from: MonthDay, to: MonthDay }

fn MonthDay.is_after(self, other: MonthDay) -> Bool { (@month, @day) > (other.month, other.day) }

// Feb 29 needs no case of its own: in a year without one, it lies between Feb 28 and Mar 1.
fn Season.has(self, date: time.Date) -> Bool {
  claim result == is_in_season(self, date)

  today = MonthDay { month: date.month, day: date.day }
  has_begun = not @from.is_after(today)
  is_not_over = not today.is_after(@to)
  if @from.is_after(@to) { has_begun or is_not_over } else { has_begun and is_not_over }
}

// A sign's limits in the calendar. `first` and `last` are both included.
pub data Dates { season: Season? = none, first: time.Date? = none, last: time.Date? = none }

pub fn Dates.allow(self, date: time.Date) -> Bool {
  claim result == is_within(self, date)

  if @first is some(first) and date < first { return false }
  if @last is some(last) and date > last { return false }
  if @season is some(season) { season.has(date) } else { true }
}

spec fn is_numbered(ordinals: Ordinals, date: time.Date) -> Bool {
  any n in 1..=5 { ordinals.numbered[n - 1] and 7 * n - 6 <= date.day <= 7 * n }
}

// The month has no such weekday after this one.
spec fn is_last(date: time.Date) -> Bool {
  time.Date.of(date.year, date.month, date.day + 7) is none
}

spec fn is_within(dates: Dates, date: time.Date) -> Bool {
  (if dates.first is some(first) { first.day_number() <= date.day_number() } else { true })
    and (if dates.last is some(last) { date.day_number() <= last.day_number() } else { true })
    and (if dates.season is some(season) { is_in_season(season, date) } else { true })
}

// The date is in the season that began in its own year, or in the one that began the year before.
spec fn is_in_season(season: Season, date: time.Date) -> Bool {
  is_in_season_of(season, date.year, date) or is_in_season_of(season, date.year - 1, date)
}

// In a year with no Feb 29, a season starts on Mar 1 in place of it, or ends on Feb 28.
spec fn is_in_season_of(season: Season, year: Int, date: time.Date) -> Bool {
  from = season.from.month * 100 + season.from.day
  to = season.to.month * 100 + season.to.day
  end_year = if to < from { year + 1 } else { year }
  start = if from == 229 and time.days_in_month(year, 2) == 28 { 301 } else { from }
  end = if to == 229 and time.days_in_month(end_year, 2) == 28 { 228 } else { to }
  year * 10000 + start <= date.year * 10000 + date.month * 100 + date.day <= end_year * 10000 + end
}
