// The slow model's calendar, which shares nothing with the program's or with std's.
const month_names: List<Text> = [
  "Jan", "Feb", "Mar", "Apr", "May", "Jun", "Jul", "Aug", "Sep", "Oct", "Nov", "Dec",
]

pub type Ymd = (Int, Int, Int)

// The weeks that a town may be in, each by the Sunday before it.
pub table Week | year: Int | month: Int | day: Int {
  mid_january  | 2027      | 1          | 10
  after_feb_28 | 2027      | 2          | 28
  leap_day     | 2028      | 2          | 27
  new_year     | 2027      | 12         | 26
  late_april   | 2027      | 4          | 18
  into_june    | 2027      | 5          | 30
  june_8       | 2027      | 6          | 6
}

fn month_length(year: Int, month: Int) -> Int {
  [31, if year % 4 == 0 { 29 } else { 28 }, 31, 30, 31, 30, 31, 31, 30, 31, 30, 31][month - 1]
}

fn later(date: Ymd, days: Int) -> Ymd {
  var year = date.0, month = date.1, day = date.2 + days
  while day > month_length(year, month) {
    day -= month_length(year, month)
    year += month / 12
    month = month % 12 + 1
  }

  (year, month, day)
}

// Day 0 is the Sunday before the week.
pub fn Week.date(self, day: Int) -> Ymd { later((@year, @month, @day), day) }

pub fn Week.date_text(self, day: Int) -> Text {
  date = @date(day)
  "{date.0}-{date.1.zero_pad(2)}-{date.2.zero_pad(2)}"
}

pub table Nth | word: Str {
  first       | "1st"
  second      | "2nd"
  third       | "3rd"
  fourth      | "4th"
  fifth       | "5th"
  last        | "last"
}

pub fn Nth.has(self, date: Ymd) -> Bool {
  if self == :last { return later(date, 7).1 != date.1 }
  7 * Int(self) + 1 <= date.2 <= 7 * Int(self) + 7
}

// Limits fall in the week or just outside it, where they make a difference.
type Nearby = Int where 0 <= it <= 8
type SeasonEnd = nearby(Nearby) | feb_29
pub data Limits { season: (SeasonEnd, SeasonEnd)?, first: Nearby?, last: Nearby? }

pub const no_limits = Limits { season: none, first: none, last: none }

fn SeasonEnd.month_day(self, week: Week) -> (Int, Int) {
  :nearby(day) = self else return (2, 29)
  (week.date(day).1, week.date(day).2)
}

// A last date can't be written before the first, so it's moved there.
fn Limits.last_day(self) -> Int? { max(try @last, @first else 0) }

pub fn Limits.have(self, week: Week, day: Int) -> Bool {
  if day < (@first else day) or day > (@last_day() else day) { return false }
  (one, other) = @season else return true
  (from, to) = (one.month_day(week), other.month_day(week))
  date = week.date(day)
  [date.0 - 1, date.0].any(year => {
    end_year = if to < from { year + 1 } else { year }
    start = if from == (2, 29) and year % 4 != 0 { (year, 3, 1) } else { (year, from.0, from.1) }
    end = if to == (2, 29) and end_year % 4 != 0 {
      (end_year, 2, 28)
    } else {
      (end_year, to.0, to.1)
    }

    start <= date <= end
  })
}

// Returns the cells for season, first_date and last_date.
pub fn Limits.cells(self, week: Week) -> List<Text> {
  var cells: List<Text> = ["", "", ""]
  if @season is some((one, other)) {
    ends = [one, other].map(end => end.month_day(week))
    cells[0] = ends.map(((month, day)) => "{month_names[month - 1]} {day}").join(" to ")
  }

  if @first is some(day) { cells[1] = week.date_text(day) }
  if @last_day() is some(day) { cells[2] = week.date_text(day) }
  cells
}

// What follows `when` where a sign is quoted.
pub fn Limits.printed(self, week: Week) -> Text {
  var text = ""
  for at, cell in @cells(week) {
    if not cell.is_empty() { text.add(", {["", "from ", "until "][at]}{cell}") }
  }

  text
}
