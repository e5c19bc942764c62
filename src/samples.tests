// Values that several modules' tests are built from.
import time
import ./calendar { Day, Weekday }
import ./signs { Rule, Sign, Span, Window }

pub fn date(text: Str) -> time.Date { time.Date.parse(text) else panic("that's a date") }

// A day in the week that begins on Monday 2027-01-04.
pub fn day(
  weekday: Weekday,
  take holidays: List<Text> = [],
  take yesterday: List<Text> = [],
) -> Day {
  Day {
    ..Day(date("2027-01-{(3 + weekday).zero_pad(2)}"), []),
    holidays,
    holidays_yesterday: yesterday,
  }
}

// Hours past 24 are on the next day.
pub fn hours(weekday: Weekday, start: Int, end: Int) -> Window {
  Window { weekday, start: start * 60, end: end * 60 }
}

// A sign from 0 to 100 that's always in force.
pub fn sign(id: Str, rank: Int, rule: Rule) -> Sign {
  windows = List.filled_by(7, index => hours(index + 1, 0, 24))
  Sign { id, span: Span { from: 0, to: 100 }, kind: "sample", rank, rule, when: "daily", windows }
}

pub const line_break =
  `a cell has a line break, but a row has to be one line: a stray " may be the cause`

pub fn respelled(column: Str, name: Str, first: Str) -> Text {
  "{column} \"{name}\" differs from \"{first}\" above only in case, spaces or apostrophes"
}

pub fn wrong_line_end(code: Str) -> Text {
  "the header has a line break or another control character (U+{code}): use LF or CRLF line ends"
}
