// Reads and writes the wording of a sign: its rule, its days, its hours and its season.
import time
import ./calendar { Minute, Weekday, minutes_per_day, weekday_names }
import ./dates { MonthDay, Ordinals, Season, every_week }
import ./signs { Distance, Minutes, Rule, Window }

// Something that the author of a file has to correct.
pub data Mistake { message: Text }

pub fn parse_rule(text: Str) -> Rule {
  words = text.lower_ascii().words().list().join(" ")
  if words == "no parking" { return :no_parking }
  if words == "park" { return :unlimited }
  limit = words.strip_prefix("park ")
    else fail Mistake { message: "\"{text}\" isn't a rule: write no parking, park, or park 2h" }
  minutes = parse_limit(limit)
    else fail Mistake { message: "\"{limit}\" isn't a time limit, such as 15m, 2h or 1h30m" }
  :limited(minutes)
}

fn parse_limit(text: Str) -> Minutes? {
  duration = try time.parse_duration(text)
  minutes = duration.seconds() / 60
  if Duration.from_seconds(minutes * 60) != duration { return none }
  Minutes.of(minutes)
}

pub fn rule_text(rule: Rule) -> Text {
  match rule {
    :no_parking => "no parking"
    :unlimited => "park, no limit"
    :limited(minutes) if minutes < 60 => "park {minutes}m"
    :limited(minutes) if minutes % 60 == 0 => "park {minutes / 60}h"
    :limited(minutes) => "park {minutes / 60}h{minutes % 60}m"
  }
}

const word_separators = ascii_set(" ,")

// Reads clauses such as "Mon-Fri 07:00-09:00 16:00-18:00; 1st 3rd Sat". Days with no hours mean all
// day, and have to come last, since "Mon;Wed 08:00-10:00" may be meant to give both days those
// hours.
pub fn parse_when(text: Str) -> List<Window> {
  // No hours leave a gap of one minute before midnight, on their own day or the next.
  claim if succeeds {
    every window in result { (window.end + 1) % minutes_per_day != 0 }
  }

  var windows = List<Window>(), has_days_without_hours = false
  for clause in text.split(';') {
    all_words = clause.split_in(word_separators).filter(word => not word.is_empty())
    (ordinals, words) = split_ordinals(all_words)
    day_count = words.find_where(word => word[0].is_digit()) else words.size
    if day_count == 0 {
      fail Mistake {
        message: "\"{text}\" lacks its days: write them first, as in Mon-Fri or daily",
      }
    }

    var hours = words[day_count..].map(word => parse_hours(word))
    if hours.is_empty() {
      has_days_without_hours = true
      hours.push((0, minutes_per_day))
    } else if has_days_without_hours {
      fail Mistake {
        message: "\"{text}\" has days with no hours before days with hours: "
          + "write the days together, as in Mon Wed 08:00-10:00, or write 00:00-24:00 for all day",
      }
    }

    for word in words[..day_count] {
      weekdays = parse_days(word)
        else fail Mistake { message: "\"{word}\" isn't a day, such as Sat, Mon-Fri or daily" }
      for weekday in weekdays {
        for (start, end) in hours { windows.push(Window { weekday, start, end, ordinals }) }
      }
    }
  }

  windows
}

const ordinal_names: List<Text> = ["1st", "2nd", "3rd", "4th", "5th"]

// Returns the ordinals that a clause begins with, and the rest of its words.
fn split_ordinals(words: [Str]) -> (Ordinals, [Str]) {
  count = words.find_where(word => not is_ordinal(word)) else words.size
  rest = words[count..]
  if rest.first_where(is_ordinal) is some(word) {
    fail Mistake {
      message: "\"{word}\" comes after a day or hours: "
        + "write it first, as in 1st 3rd Tue, or begin another part with a semicolon",
    }
  }

  if count == 0 { return (every_week, rest) }
  if rest.any(word => word.equals_no_case_ascii("daily")) {
    fail Mistake { message: "\"{words[0]}\" can't go with daily: name the days, as in 1st Tue" }
  }

  var ordinals = Ordinals { numbered: [false; 5], last: false }
  for word in words[..count] {
    if word.equals_no_case_ascii("last") {
      ordinals.last = true
    } else {
      index = ordinal_names.find_where(name => name.equals_no_case_ascii(word))
        else fail Mistake { message: "\"{word}\" isn't 1st, 2nd, 3rd, 4th, 5th or last" }
      ordinals.numbered[index] = true
    }
  }

  (ordinals, rest)
}

// This takes in 6th and 2st too, so that they're refused as ordinals and not as hours.
fn is_ordinal(word: Str) -> Bool {
  if not word[0].is_digit() { return word.equals_no_case_ascii("last") }
  ordinal_names.any(name => word.last_bytes(2).equals_no_case_ascii(name[1..]))
}

// A range may cross the end of the week, as Fri-Mon does.
fn parse_days(word: Str) -> List<Weekday>? {
  if word.equals_no_case_ascii("daily") { return [1, 2, 3, 4, 5, 6, 7] }
  (first_name, last_name) = word.cut('-')
  first = try parse_weekday(first_name)
  last = try parse_weekday(last_name else return [first])
  if first == last { return none }  // Mon-Mon could mean one day or all seven.
  List.filled_by((last - first).floor_mod(7) + 1, offset => (first - 1 + offset) % 7 + 1)
}

fn parse_weekday(word: Str) -> Weekday? {
  (try weekday_names.find_where(name => name.equals_no_case_ascii(word))) + 1
}

// Returns a window's start and end. An end that's before the start is on the next day.
fn parse_hours(word: Str) -> (Minute, Int) {
  claim if succeeds { result.0 < result.1 <= result.0 + minutes_per_day }
  claim if succeeds { (result.1 + 1) % minutes_per_day != 0 }

  (start_text, end_text) = word.cut('-')
  (some(start), some(end)) = (parse_clock(start_text), parse_clock(end_text else ""))
    else fail Mistake { message: "\"{word}\" isn't hours on a 24-hour clock, such as 08:00-18:00" }
  if end == minutes_per_day - 1 {
    fail Mistake { message: "\"{word}\" stops a minute before midnight: write 24:00 as its end" }
  }

  if start == minutes_per_day {
    fail Mistake { message: "\"{word}\" starts at 24:00: write 00:00 on the next day" }
  }

  if start == end {
    fail Mistake { message: "\"{word}\" ends when it starts: for all day, write 00:00-24:00" }
  }

  (start, if end < start { end + minutes_per_day } else { end })
}

// The hour needs both digits, or 8:00-6:00 would be taken for a ban that ends the next morning.
fn parse_clock(text: Str) -> Int? {
  claim if result is some(minute) { 0 <= minute <= minutes_per_day }

  (hour_text, some(minute_text)) = text.cut(':') else return none
  if hour_text.size != 2 or minute_text.size != 2 { return none }
  hour = try hour_text.parse_digits(10)
  minute = try minute_text.parse_digits(10)
  if minute > 59 or hour > 24 or (hour == 24 and minute > 0) { return none }
  hour * 60 + minute
}

pub fn parse_season(text: Str) -> Season {
  words = text.words().list()
  if words.size != 5 or not words[2].equals_no_case_ascii("to") {
    fail Mistake { message: "\"{text}\" isn't a season, such as Apr 1 to Nov 30" }
  }

  Season { from: parse_month_day(words[0], words[1]), to: parse_month_day(words[3], words[4]) }
}

const leap_year = 2000

fn parse_month_day(month: Str, day: Str) -> MonthDay {
  if time.month_names.find_where(name => name[..3].equals_no_case_ascii(month)) is some(index)
      and day.size <= 2
      and day.parse_digits(10) is some(number)
      and time.Date.of(leap_year, index + 1, number) is some(date) {
    return MonthDay { month: date.month, day: date.day }
  }

  fail Mistake { message: "\"{month} {day}\" isn't a day of the year, such as Apr 1" }
}

pub fn season_text(season: Season) -> Text {
  [season.from, season.to]
    .map(end => "{time.month_names[end.month - 1][..3]} {end.day}")
    .join(" to ")
}

pub fn hours_text(start: Int, end: Int) -> Text { "{clock_text(start)}-{clock_text(end)}" }

fn clock_text(minute: Int) -> Text { "{(minute / 60).zero_pad(2)}:{(minute % 60).zero_pad(2)}" }

// Writes days that are in order, as in "Mon-Wed,Fri".
pub fn days_text(weekdays: [Weekday]) -> Text {
  var runs = List<(Weekday, Weekday)>()
  for weekday in weekdays {
    if edit runs.last() is some(run) and run.1 + 1 == weekday {
      run.1 = weekday
    } else {
      runs.push((weekday, weekday))
    }
  }

  runs
    .map(((first, last)) => {
      if first == last {
        "{weekday_names[first - 1]}"
      } else {
        "{weekday_names[first - 1]}-{weekday_names[last - 1]}"
      }
    })
    .join(",")
}

pub fn distance_text(distance: Distance) -> Text { distance.text().without_trailing_zeros() }
