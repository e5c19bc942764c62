// Words the timetables and the conflicts for people to read.
import time
import unicode
import ./answers { Verdict }
import ./audit { DatedHours, Finding }
import ./calendar { Day, Weekday, weekday_names }
import ./conflicts { Conflict, Pair }
import ./curbs { Posting, Stretch }
import ./drivers { Driver, drivers_for }
import ./grace { DayWithGrace }
import ./notation { days_text, distance_text, hours_text, rule_text, season_text }
import ./signs { Sign, Span }
import ./timetable { Period, periods_for }

pub fn heading(week: [Day]) -> Text {
  monday = week[0]
  var text = "Week of Mon {monday.date} to Sun {week[6].date}\n"
  for name in monday.holidays_yesterday { text.add("Holiday on the Sunday before: {name}\n") }
  for day in week {
    for name in day.holidays { text.add("Holiday on {day.name()} {day.date}: {name}\n") }
  }

  text
}

pub fn audit_heading(days: [Day]) -> Text {
  "Audit of {date_text(days[0].date)} to {date_text(days[days.size - 1].date)}\n"
}

fn date_text(date: time.Date) -> Text { "{weekday_names[date.weekday() - 1]} {date}" }

pub fn stretch_text(curb: Str, stretch: Stretch, week: [DayWithGrace], permits: [Text]) -> Text {
  posting = stretch.posting
  var text = "\n{place_text(curb, stretch.span)}\n"
  for sign in posting.signs {
    remark = if week.any(today => sign.has_hours_on(today.day)) { "" } else { " (not this week)" }
    text.add("  {sign_text(sign, posting.zones)}{remark}\n")
  }

  for driver in drivers_for(posting, permits) { text.add(week_text(driver, posting, week)) }
  text
}

pub fn conflict_count_text(count: Int, when: Str) -> Text {
  if count == 0 { return "\nNo conflicts {when}.\n" }
  "\n{count.with_noun("conflict", "conflicts")} {when}:\n"
}

fn pair_text(curb: Str, pair: Pair) -> Text {
  Pair { first, second, span } = pair
  "\nCONFLICT at {place_text(curb, span)}: {first.id} and {second.id}\n"
    + "  {sign_text(first, first.except_permits)}\n"
    + "  {sign_text(second, second.except_permits)}\n"
}

pub fn conflict_text(curb: Str, conflict: Conflict) -> Text {
  var days = List<DayRows>()
  for weekday, parts in conflict.hours.group_by(hours => hours.weekday) {
    days.push(DayRows { weekday, rows: parts.map(hours => [hours_text(hours.start, hours.end)]) })
  }

  pair_text(curb, conflict.pair) + table_text("They disagree", days)
}

pub fn finding_text(curb: Str, finding: Finding) -> Text {
  var text = pair_text(curb, finding.pair)
  text.add("  They disagree on {finding.date_count.with_noun("date")}:\n")
  text.add("    first  {dated_hours_text(finding.earliest)}\n")
  if finding.date_count > 1 { text.add("    last   {dated_hours_text(finding.latest)}\n") }
  text
}

fn dated_hours_text(dated: DatedHours) -> Text {
  runs = dated.hours.map(hours => hours_text(hours.start, hours.end))
  "{date_text(dated.date)}  {runs.join(" ")}"
}

fn place_text(curb: Str, span: Span) -> Text {
  "{curb}, {distance_text(span.from)} to {distance_text(span.to)}"
}

fn sign_text(sign: Sign, valid_permits: [Text]) -> Text {
  var exceptions = sign.except_permits.map(permit => {
    if valid_permits.has(permit) { "permit {permit}" } else { "permit {permit} (not valid here)" }
  })

  match sign.except_holidays {
    :every_holiday => exceptions.push("holidays")
    :named(names) => exceptions.extend(names)
  }

  var when = copy sign.when
  if sign.dates.season is some(season) { when.add(", {season_text(season)}") }
  if sign.dates.first is some(date) { when.add(", from {date}") }
  if sign.dates.last is some(date) { when.add(", until {date}") }
  except = if exceptions.is_empty() { "" } else { ", except {exceptions.join(", ")}" }
  "{sign.id} ({sign.kind}, rank {sign.rank}): {rule_text(sign.rule)}, {when}{except}"
}

fn week_text(driver: Driver, posting: Posting, week: [DayWithGrace]) -> Text {
  held = driver.permits()
  days = week.map(today => {
    periods = periods_for(posting, held, today.day, today.grace)
    DayRows { weekday: today.day.weekday, rows: periods.map(period => period_cells(period)) }
  })

  table_text(driver_text(driver), days)
}

fn driver_text(driver: Driver) -> Text {
  match driver {
    :anyone => "Every driver"
    :without(permits) => "Without permit {permits.join(" or ")}"
    :holding(permits) => "With permit {permits.join(" and ")}"
    :holding_alone(permit) => "With permit {permit} alone"
  }
}

type DayRows { weekday: Weekday, rows: List<List<Text>> }

// Days that read the same share their rows.
fn table_text(title: Str, take days: List<DayRows>) -> Text {
  var days_by_rows = Map<List<List<Text>>, List<Weekday>>()
  for day in take days { days_by_rows.get_or_insert(day.rows, []).push(day.weekday) }

  var rows = List<List<Text>>()
  for day_rows, weekdays in days_by_rows {
    for index, cells in day_rows {
      var row: List<Text> = [if index == 0 { days_text(weekdays) } else { "" }]
      row.extend(cells)
      rows.push(row)
    }
  }

  var text = "  {title}:\n"
  for line in unicode.format_table(rows, []).lines() { text.add("    {line}\n") }
  text
}

fn period_cells(period: Period) -> List<Text> {
  ids = period.answer.signs.map(sign => sign.id)
  var reason = if ids.is_empty() { "no sign" } else { ids.join(", ") }
  lifts = period.lifted.map(lift => "{lift.cause.name} lifts {lift.sign.id}")
  if not lifts.is_empty() { reason.add(" ({lifts.join(", ")})") }

  verdict: Text = if period.is_grace {
    "park, grace period"
  } else {
    verdict_text(period.answer.verdict)
  }

  [hours_text(period.start, period.end), verdict, reason]
}

fn verdict_text(verdict: Verdict) -> Text {
  match verdict {
    :settled(rule) => rule_text(rule)
    :conflict => "CONFLICT: do not park"
  }
}
