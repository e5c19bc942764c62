// Words the timetables and the conflicts for people to read.
import time
import unicode
import ./answers { Verdict }
import ./audit { DatedHours, Finding }
import ./calendar { Day, Weekday, weekday_names }
import ./conflicts { Conflict }
import ./curbs { Posting, Stretch }
import ./grace { Grace }
import ./notation { days_text, distance_text, hours_text, rule_text, season_text }
import ./signs { Sign, Span }
import ./timetable { Period, periods_for }

pub fn heading(week: [Day]) -> Text {
  monday = week[0]
  var text = "Week of Mon {monday.date} to Sun {week[6].date}\n"
  for name in monday.holidays_yesterday { text.add("Holiday on the Sunday before: {name}\n") }
  for day in week {
    for name in day.holidays { text.add("Holiday on {day.name()} {day.date}: {name}\n") }
  }

  text
}

pub fn audit_heading(days: [Day]) -> Text {
  "Audit of {date_text(days[0].date)} to {date_text(days[days.size - 1].date)}\n"
}

fn date_text(date: time.Date) -> Text { "{weekday_names[date.weekday() - 1]} {date}" }

// With no `permits`, there's a timetable for a driver without one, and one for each permit that
// counts on the stretch. `graces` has an item for each day of the week.
pub fn stretch_text(
  curb: Str,
  stretch: Stretch,
  week: [Day],
  graces: [Grace?],
  permits: [Text],
) -> Text {
  posting = stretch.posting
  zones = posting.zones
  var text = "\n{place_text(curb, stretch.span)}\n"
  for sign in posting.signs {
    remark = if week.any(day => sign.has_hours_on(day)) { "" } else { " (not this week)" }
    text.add("  {sign_text(sign, zones)}{remark}\n")
  }

  if not permits.is_empty() {
    text.add(week_text("With permit {permits.join(" and ")}", posting, permits, week, graces))
  } else if zones.is_empty() {
    text.add(week_text("Every driver", posting, [], week, graces))
  } else {
    text.add(week_text("Without permit {zones.join(" or ")}", posting, [], week, graces))
    alone = if zones.size > 1 { " alone" } else { "" }
    for zone in zones {
      text.add(week_text("With permit {zone}{alone}", posting, [zone], week, graces))
    }
  }

  text
}

pub fn conflict_count_text(count: Int, when: Str) -> Text {
  if count == 0 { return "\nNo conflicts {when}.\n" }
  "\n{count.with_noun("conflict", "conflicts")} {when}:\n"
}

fn pair_text(curb: Str, span: Span, first: Sign, second: Sign) -> Text {
  "\nCONFLICT at {place_text(curb, span)}: {first.id} and {second.id}\n"
    + "  {sign_text(first, first.except_permits)}\n"
    + "  {sign_text(second, second.except_permits)}\n"
}

pub fn conflict_text(curb: Str, conflict: Conflict) -> Text {
  var days = List<DayRows>()
  for weekday, parts in conflict.hours.group_by(hours => hours.weekday) {
    days.push(DayRows { weekday, rows: parts.map(hours => [hours_text(hours.start, hours.end)]) })
  }

  pair_text(curb, conflict.span, conflict.first, conflict.second)
    + table_text("They disagree", days)
}

pub fn finding_text(curb: Str, finding: Finding) -> Text {
  var text = pair_text(curb, finding.span, finding.first, finding.second)
  text.add("  They disagree on {finding.date_count.with_noun("date")}:\n")
  text.add("    first  {dated_hours_text(finding.earliest)}\n")
  if finding.date_count > 1 { text.add("    last   {dated_hours_text(finding.latest)}\n") }
  text
}

fn dated_hours_text(dated: DatedHours) -> Text {
  runs = dated.hours.map(hours => hours_text(hours.start, hours.end))
  "{date_text(dated.date)}  {runs.join(" ")}"
}

fn place_text(curb: Str, span: Span) -> Text {
  "{curb}, {distance_text(span.from)} to {distance_text(span.to)}"
}

fn sign_text(sign: Sign, valid_permits: [Text]) -> Text {
  var exceptions = sign.except_permits.map(permit => {
    if valid_permits.has(permit) { "permit {permit}" } else { "permit {permit} (not valid here)" }
  })

  match sign.except_holidays {
    :every_holiday => exceptions.push("holidays")
    :named(names) => exceptions.extend(names)
  }

  var when = copy sign.when
  if sign.dates.season is some(season) { when.add(", {season_text(season)}") }
  if sign.dates.first is some(date) { when.add(", from {date}") }
  if sign.dates.last is some(date) { when.add(", until {date}") }
  except = if exceptions.is_empty() { "" } else { ", except {exceptions.join(", ")}" }
  "{sign.id} ({sign.kind}, rank {sign.rank}): {rule_text(sign.rule)}, {when}{except}"
}

fn week_text(driver: Str, posting: Posting, held: [Text], week: [Day], graces: [Grace?]) -> Text {
  days = week.map(day => {
    rows =
      periods_for(posting, held, day, graces[day.weekday - 1]).map(period => period_cells(period))
    DayRows { weekday: day.weekday, rows }
  })

  table_text(driver, days)
}

type DayRows { weekday: Weekday, rows: List<List<Text>> }

// Days that read the same share their rows.
fn table_text(title: Str, take days: List<DayRows>) -> Text {
  var days_by_rows = Map<List<List<Text>>, List<Weekday>>()
  for day in take days { days_by_rows.get_or_insert(day.rows, []).push(day.weekday) }

  var rows = List<List<Text>>()
  for day_rows, weekdays in days_by_rows {
    for index, cells in day_rows {
      var row: List<Text> = [if index == 0 { days_text(weekdays) } else { "" }]
      row.extend(cells)
      rows.push(row)
    }
  }

  var text = "  {title}:\n"
  for line in unicode.format_table(rows, []).lines() { text.add("    {line}\n") }
  text
}

fn period_cells(period: Period) -> List<Text> {
  ids = period.answer.signs.map(sign => sign.id)
  var reason = if ids.is_empty() { "no sign" } else { ids.join(", ") }
  lifts = period.lifted.map(lift => "{lift.cause.name} lifts {lift.sign.id}")
  if not lifts.is_empty() { reason.add(" ({lifts.join(", ")})") }

  verdict: Text = if period.is_grace {
    "park, grace period"
  } else {
    verdict_text(period.answer.verdict)
  }

  [hours_text(period.start, period.end), verdict, reason]
}

fn verdict_text(verdict: Verdict) -> Text {
  match verdict {
    :settled(rule) => rule_text(rule)
    :conflict => "CONFLICT: do not park"
  }
}
