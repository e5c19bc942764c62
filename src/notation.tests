import ./samples { hours }

expect parse_rule("No  Parking") == :no_parking
expect parse_rule("park") == :unlimited
expect parse_rule("park 90m") == parse_rule("park 1h30m")
expect rule_text(parse_rule("park 90m")) == "park 1h30m"

test "a limit is a whole number of minutes, above zero" {
  limit = each("0m", "-1h", "90s", "2", "soon", "99999999999999999999h")
  expect parse_rule("park {limit}") fails Mistake { .. }
}

test "a limit reads back as it's written" (minutes: u16) {
  rule = Rule.limited(Int(minutes) + 1)
  expect parse_rule(rule_text(rule)) == rule
}

expect parse_when("Sun 22:00-06:00") == [hours(7, 22, 30)]
expect parse_when("sun 22:00-00:00") == parse_when("SUN 22:00-24:00")
expect parse_when("Sat-Mon") == [hours(6, 0, 24), hours(7, 0, 24), hours(1, 0, 24)]
expect parse_when("daily") == parse_when("Mon-Sun 00:00-24:00")

expect parse_when("Tue, Thu 07:00-09:00 16:00-18:00; Sat")
  == [hours(2, 7, 9), hours(2, 16, 18), hours(4, 7, 9), hours(4, 16, 18), hours(6, 0, 24)]

expect parse_when("DAILY") == parse_when("daily")

test "every minute of the day is read and written exactly" {
  for minute in 1..1440 {
    clock = "{(minute / 60).zero_pad(2)}:{(minute % 60).zero_pad(2)}"
    if clock == "23:59" {
      expect parse_when("Wed 00:00-{clock}") fails Mistake { .. }
    } else {
      expect parse_when("Wed 00:00-{clock}") == [Window { weekday: 3, start: 0, end: minute }]
    }

    expect parse_when("Wed {clock}-00:00") == [Window { weekday: 3, start: minute, end: 1440 }]
    expect hours_text(minute, minute) == "{clock}-{clock}"
  }
}

test "hours that reach a day's last minute take it in, or are refused" (start: Minute) {
  from = "{(start / 60).zero_pad(2)}:{(start % 60).zero_pad(2)}"
  for form in ["Wed #", "last Wed # 07:00-09:00", "Mon 07:00-09:00; Wed 07:00-09:00 #; Sat"] {
    for midnight in ["24:00", "00:00"].filter(end => end != from) {
      windows = parse_when(form.replace("#", "{from}-{midnight}"))
      expect windows.any(window => (window.weekday, window.start, window.end) == (3, start, 1440))
    }

    message = { "read as {parse_when(form.replace("#", "{from}-23:59"))}" } catch e { e.message }
    expect message == "\"{from}-23:59\" stops a minute before midnight: write 24:00 as its end"
  }
}

test "days that are missing or unclear are refused" {
  text = each("", "08:00-09:00", "Mon;", "Mon-Mon", "Mon-", "Mo", "Mon 08:00-09:00 Tue")
  expect parse_when(text) fails Mistake { .. }
}

test "hours that are impossible or unclear are refused" {
  text = each("8:00-6:00", "08:00", "08:00-08:00", "24:00-06:00", "08:60-10:00", "08:00-24:01")
  expect parse_when("Mon {text}") fails Mistake { .. }
}

expect hours_text(5, 1440) == "00:05-24:00"
expect days_text([1, 2, 3, 5, 7]) == "Mon-Wed,Fri,Sun"
expect distance_text(100) == "100" and distance_text(0) == "0" and distance_text(12.5) == "12.5"

type StartHour = Int where 0 <= it <= 23

// A day, with the hours from `from` to midnight or else with none.
data Part { weekday: Weekday, from: StartHour? }
type Parts = List<Part> where 1 <= it.size <= 5

fn Part.text(self) -> Text {
  day = weekday_names[@weekday - 1]
  if @from is some(hour) { "{day} {hour.zero_pad(2)}:00-24:00" } else { "{day}" }
}

test "a day gets the hours written with it, or all day if none come later, or is refused" (
  parts: Parts,
  is_spaced: Bool,
) {
  text = parts.map(part => part.text()).join(if is_spaced { "; " } else { ";" })
  last_with_hours = parts.find_last_where(part => part.from is not none) else 0
  if parts[..last_with_hours].any(part => part.from is none) {
    expect parse_when(text) fails Mistake { .. }
  } else {
    expect parse_when(text) == parts.map(part => hours(part.weekday, part.from else 0, 24))
  }
}

test "ordinals apply to every day and run of hours in their part, and to no other part" {
  ordinals = Ordinals { numbered: [true, false, true, false, false], last: true }
  first_part = [hours(2, 7, 9), hours(2, 16, 18), hours(3, 7, 9), hours(3, 16, 18)]
  text = each("1st 3rd last Tue Wed", "LAST, 3RD,1St tue-wed", "1st 1st 3rd last Tue Wed")
  expect parse_when("{text} 07:00-09:00 16:00-18:00; Sat")
    == first_part.map(window => Window { ..window, ordinals }) + [hours(6, 0, 24)]
}

expect parse_when("1st 2nd 3rd 4th 5th Tue") == parse_when("Tue")

test "an ordinal that's misplaced or unknown is refused" {
  misplaced = "comes after a day or hours: "
    + "write it first, as in 1st 3rd Tue, or begin another part with a semicolon"
  no_days = "lacks its days: write them first, as in Mon-Fri or daily"
  (text, quoted, message) = each(
    ("1st Tue 3rd Thu 09:00-11:00", "3rd", misplaced),
    ("Tue last", "last", misplaced),
    ("Tue 09:00-11:00 2nd", "2nd", misplaced),
    ("1st daily", "1st", "can't go with daily: name the days, as in 1st Tue"),
    ("last Mon DAILY", "last", "can't go with daily: name the days, as in 1st Tue"),
    ("1st", "1st", no_days),
    ("last 09:00-11:00", "last 09:00-11:00", no_days),
    ("1st; 3rd Tue", "1st; 3rd Tue", no_days),
    ("6th Tue", "6th", "isn't 1st, 2nd, 3rd, 4th, 5th or last"),
    ("1st 2st Tue", "2st", "isn't 1st, 2nd, 3rd, 4th, 5th or last"),
    ("first Tue", "first", "isn't a day, such as Sat, Mon-Fri or daily"),
  )
  _ = parse_when(text) catch Mistake(mistake) {
    expect mistake.message == "\"{quoted}\" {message}"
    return
  }

  expect false
}

expect parse_when("1st Mon; 2nd Wed 08:00-10:00") fails Mistake { .. }

expect season_text(parse_season("APR  01 To nov 30")) == "Apr 1 to Nov 30"

test "a season may begin or end on any day that exists, and reads back as it's written" {
  names = ["Jan", "Feb", "Mar", "Apr", "May", "Jun", "Jul", "Aug", "Sep", "Oct", "Nov", "Dec"]
  for index, length in [31, 29, 31, 30, 31, 30, 31, 31, 30, 31, 30, 31] {
    for day in 0..=32 {
      for text in ["{names[index]} {day} to Jul 4", "Jul 4 to {names[index]} {day}"] {
        if 1 <= day <= length {
          expect season_text(parse_season(text)) == text
        } else {
          expect parse_season(text) fails Mistake { .. }
        }
      }
    }
  }
}

test "a season in any other form is refused" {
  text = each(
    "Apr 1",
    "Apr to Nov",
    "April 1 to Nov 30",
    "1 Apr to 30 Nov",
    "Apr 1 - Nov 30",
    "Apr 1st to Nov 30",
    "Apr +1 to Nov 30",
    "Apr 001 to Nov 30",
    "Apr 1 to Nov 30 2027",
    "Apr 1 to May 1; Sep 1 to Nov 30",
  )
  expect parse_season(text) fails Mistake { .. }
}
