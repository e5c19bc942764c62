// The dates on which a sign's hours may begin.
import time

// Which of a month's Mondays, Tuesdays and so on are meant. `numbered` is for the 1st to the 5th.
pub data Ordinals { numbered: [Bool; 5], last: Bool }

pub const every_week = Ordinals { numbered: [true; 5], last: false }

// Each weekday is counted on its own, so the 2nd Tuesday falls on the 8th to the 14th.
pub fn Ordinals.allow(self, date: time.Date) -> Bool {
  @numbered[(date.day - 1) / 7]
    or (@last and date.day + 7 > time.days_in_month(date.year, date.month))
}

// A day of the year, which may be Feb 29.
pub data MonthDay { month: time.Month, day: time.Day }

// It includes both ends, and crosses New Year if `to` is before `from`.
pub data Season { from: MonthDay, to: MonthDay }

fn MonthDay.is_after(self, other: MonthDay) -> Bool { (@month, @day) > (other.month, other.day) }

// Feb 29 needs no case of its own: in a year without one, it lies between Feb 28 and Mar 1.
fn Season.has(self, date: time.Date) -> Bool {
  today = MonthDay { month: date.month, day: date.day }
  has_begun = not @from.is_after(today)
  is_not_over = not today.is_after(@to)
  if @from.is_after(@to) { has_begun or is_not_over } else { has_begun and is_not_over }
}

// A sign's limits in the calendar. `first` and `last` are both included.
pub data Dates { season: Season? = none, first: time.Date? = none, last: time.Date? = none }

pub fn Dates.allow(self, date: time.Date) -> Bool {
  if @first is some(first) and date < first { return false }
  if @last is some(last) and date > last { return false }
  if @season is some(season) { season.has(date) } else { true }
}
