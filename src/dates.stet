// The dates on which a sign's hours may begin.
import time

// Which of a month's Mondays, Tuesdays and so on are meant. `numbered` is for the 1st to the 5th.
pub data Ordinals { numbered: [Bool; 5], last: Bool }

pub const every_week = Ordinals { numbered: [true; 5], last: false }

// Each weekday is counted on its own, so the 2nd Tuesday falls on the 8th to the 14th.
pub fn Ordinals.allow(self, date: time.Date) -> Bool {
  @numbered[(date.day - 1) / 7]
    or (@last and date.day + 7 > time.days_in_month(date.year, date.month))
}
