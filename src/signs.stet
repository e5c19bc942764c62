// What a sign says, and when it binds a driver.
import time
import ./calendar { Day, Holiday, Minute, Weekday, is_true_to_calendar, minutes_per_day }
import ./dates { Dates, Ordinals, every_week }

// A distance along a curb, in whatever unit the city uses.
pub type Distance = Decimal(2)

// A length of curb. Two spans that only touch don't overlap.
pub data Span { from: Distance, to: Distance } where from < to

pub fn Span.covers(self, point: Distance) -> Bool { @from <= point < @to }

pub type Minutes = Int where it >= 1
pub type Rule = no_parking | limited(Minutes) | unlimited

// One run of a sign's hours, on a day of the week. Both times count from the midnight that begins
// `weekday`, so an overnight window ends after minute 1440.
pub data Window { weekday: Weekday, start: Minute, end: Int, ordinals: Ordinals = every_week }
  where start < end <= start + minutes_per_day

pub type HolidayException = every_holiday | named(List<Text>)

pub data Sign {
  id: Text,
  span: Span,
  kind: Text,
  rank: Int,  // its kind's place in the order of precedence, where 1 beats 2
  rule: Rule,
  when: Text,  // the days and hours as they were written
  windows: List<Window>,
  dates: Dates = Dates {},
  except_permits: List<Text> = [],
  except_holidays: HolidayException = :named([]),
}

fn Window.may_begin_on(self, dates: Dates, date: time.Date) -> Bool {
  @ordinals.allow(date) and dates.allow(date)
}

fn Window.begins_today_and_covers(self, dates: Dates, day: Day, minute: Minute) -> Bool {
  @weekday == day.weekday and @start <= minute < @end and @may_begin_on(dates, day.date)
}

fn Window.began_yesterday_and_covers(self, dates: Dates, day: Day, minute: Minute) -> Bool {
  @weekday == day.weekday_yesterday()
    and minute + minutes_per_day < @end
    and day.yesterday is some(date)
    and @may_begin_on(dates, date)
}

pub fn Sign.has_holiday_exception(self) -> Bool { @except_holidays != :named([]) }

fn Sign.excepts_a_holiday(self, holidays: [Text]) -> Bool {
  match @except_holidays {
    :every_holiday => not holidays.is_empty()
    :named(names) => names.any(name => holidays.has(name))
  }
}

pub fn Sign.excepts_a_permit(self, permits: [Text]) -> Bool {
  @except_permits.any(permit => permits.has(permit))
}

// Whether the minute is within the sign's hours, before any exception.
pub fn Sign.is_scheduled(self, day: Day, minute: Minute) -> Bool {
  // This says it another way, with the week as a circle that has no midnights and no end.
  claim result == any window in @windows { is_running(self, window, day, minute) }

  @windows.any(window => {
    window.begins_today_and_covers(@dates, day, minute)
      or window.began_yesterday_and_covers(@dates, day, minute)
  })
}

// Whether any minute of the day is within the sign's hours, before any exception.
pub fn Sign.has_hours_on(self, day: Day) -> Bool {
  claim result == any minute in 0..1440 { @is_scheduled(day, minute) }

  // A window that begins today has its own start as such a minute.
  prove every window in @windows {
    if window.begins_today_and_covers(@dates, day, window.start) {
      @is_scheduled(day, window.start)
    }
  }

  @windows.any(window => {
    window.begins_today_and_covers(@dates, day, window.start)
      or window.began_yesterday_and_covers(@dates, day, 0)
  })
}

// Whether the sign binds a driver who has these permits. A window belongs to the day on which it
// begins, so the calendar allows it, and a holiday lifts it, whole or not at all.
pub fn Sign.is_in_force(self, permits: [Text], day: Day, minute: Minute) -> Bool {
  claim result
    == (not names_permit(self, permits) and any window in @windows {
      is_running(self, window, day, minute)
        and not names_holiday(self, holidays_at_start(window, day, minute))
    })

  // A sign is lifted only by a permit or a holiday that it names.
  claim if @is_scheduled(day, minute) and not result {
    names_permit(self, permits)
      or names_holiday(self, day.holidays)
      or names_holiday(self, day.holidays_yesterday)
  }

  not @excepts_a_permit(permits) and @windows.any(window => {
    (window.begins_today_and_covers(@dates, day, minute) and not @excepts_a_holiday(day.holidays))
      or (window.began_yesterday_and_covers(@dates, day, minute)
        and not @excepts_a_holiday(day.holidays_yesterday))
  })
}

// Whether the other window would begin during this one, in a week that has both.
fn Window.has_start_of(self, other: Window) -> Bool {
  if other.weekday == @weekday {
    @start <= other.start < @end
  } else {
    other.weekday == @weekday % 7 + 1 and other.start + minutes_per_day < @end
  }
}

// Whether the signs' hours would overlap if both ran every week.
pub fn Sign.could_meet(self, other: Sign) -> Bool {
  claim every day: Day {
    every minute in 0..1440 {
      if @is_in_force([], day, minute) and other.is_in_force([], day, minute) { result }
    }
  }

  @windows.any(a => other.windows.any(b => a.has_start_of(b) or b.has_start_of(a)))
}

// Returns the start and end of the day's minutes in which this window binds a driver with no
// permit.
fn Sign.binding_part(self, window: Window, day: Day) -> (Int, Int)? {
  claim if result is some((start, end)) { 0 <= start < end <= minutes_per_day }

  if window.begins_today_and_covers(@dates, day, window.start)
      and not @excepts_a_holiday(day.holidays) {
    (window.start, min(window.end, minutes_per_day))
  } else if window.began_yesterday_and_covers(@dates, day, 0)
      and not @excepts_a_holiday(day.holidays_yesterday) {
    (0, window.end - minutes_per_day)
  } else {
    none
  }
}

// Whether both signs bind a driver with no permit in some minute of the day.
pub fn Sign.meets(self, other: Sign, day: Day) -> Bool {
  claim result == any minute in 0..1440 {
    @is_in_force([], day, minute) and other.is_in_force([], day, minute)
  }

  for window in @windows {
    (start, end) = @binding_part(window, day) else continue
    for other_window in other.windows {
      (other_start, other_end) = other.binding_part(other_window, day) else continue
      if start < other_end and other_start < end {
        spec minute = max(start, other_start)
        prove @is_in_force([], day, minute) and other.is_in_force([], day, minute)
        return true
      }
    }
  }

  false
}

// Overnight hours that bind a driver in the evening go on to their end on the next date, even if
// that's a holiday or the Monday of another week.
pub proof fn night_runs_past_midnight(
  sign: Sign,
  permits: [Text],
  holidays: [Holiday],
  evening: Day,
  morning: Day,
) {
  require is_true_to_calendar(evening, holidays) and is_true_to_calendar(morning, holidays)
  require morning.date.day_number() == evening.date.day_number() + 1

  claim every window in sign.windows {
    if is_allowed(sign, window, evening.date) and sign.is_in_force(permits, evening, 1439) {
      every minute in 0..window.end - 1440 { sign.is_in_force(permits, morning, minute) }
    }
  }

  prove every name in morning.holidays_yesterday { evening.holidays.has(name) }
  prove if names_holiday(sign, morning.holidays_yesterday) { names_holiday(sign, evening.holidays) }
}

// Hours that begin on a date that the sign allows bind a driver from their start to their end,
// whatever the calendar says of the next date, unless a permit or that first date's holiday lifts
// them.
pub proof fn hours_run_whole(
  sign: Sign,
  window: Window,
  permits: [Text],
  holidays: [Holiday],
  day: Day,
  next: Day,
) {
  require is_true_to_calendar(day, holidays) and is_true_to_calendar(next, holidays)
  require next.date.day_number() == day.date.day_number() + 1
  require sign.windows.has(window) and is_allowed(sign, window, day.date)
  require not names_permit(sign, permits) and not names_holiday(sign, day.holidays)

  claim every minute in window.start..min(window.end, 1440) {
    sign.is_in_force(permits, day, minute)
  }

  claim every minute in 0..window.end - 1440 { sign.is_in_force(permits, next, minute) }

  night_runs_past_midnight(sign, permits, holidays, day, next)
}

// A sign binds nobody, and isn't noted as lifted, except in hours that began on a date it allows.
pub proof fn hours_begin_on_allowed_date(
  sign: Sign,
  permits: [Text],
  holidays: [Holiday],
  day: Day,
  minute: Minute,
) {
  require is_true_to_calendar(day, holidays)
  require sign.is_in_force(permits, day, minute) or sign.is_scheduled(day, minute)

  claim any window in sign.windows {
    (is_allowed(sign, window, day.date) and window.start <= minute < window.end)
      or (day.date.plus_days(-1) is some(eve)
        and is_allowed(sign, window, eve)
        and minute + 1440 < window.end)
  }
}

// Returns the first start or end of this window that's between `minute` and `limit`, or else
// `limit`.
fn Window.edge_before(self, day: Day, minute: Minute, limit: Int) -> Int {
  if @weekday == day.weekday {
    if minute < @start < limit { @start } else if minute < @end < limit { @end } else { limit }
  } else if @weekday == day.weekday_yesterday() and minute < @end - minutes_per_day < limit {
    @end - minutes_per_day
  } else {
    limit
  }
}

// Returns the next minute at which the sign's hours begin or end, or else the end of the day.
pub fn Sign.next_change(self, day: Day, minute: Minute) -> Int {
  claim minute < result <= minutes_per_day
  claim every window in @windows { is_steady(window, day, minute, result) }

  var next = minutes_per_day
  for window in @windows { next = window.edge_before(day, minute, next) }
  next
}

// Returns the next minute at which any sign's hours begin or end, or else the end of the day.
pub fn next_change(signs: [Frozen<Sign>], day: Day, minute: Minute) -> Int {
  claim minute < result <= minutes_per_day
  claim are_steady(signs, day, minute, result)

  var next = minutes_per_day
  for sign in signs { next = min(next, sign.next_change(day, minute)) }
  next
}

// The same signs bind a driver, and the same are lifted, until some sign's hours begin or end.
pub proof fn same_signs_bind(
  signs: [Frozen<Sign>],
  permits: [Text],
  day: Day,
  start: Minute,
  end: Int,
  minute: Minute,
) {
  require start <= minute < end and are_steady(signs, day, start, end)

  claim every sign in signs {
    sign.is_scheduled(day, start) == sign.is_scheduled(day, minute)
      and sign.is_in_force(permits, day, start) == sign.is_in_force(permits, day, minute)
  }

  claim identical(
    signs.filter(sign => sign.is_in_force(permits, day, start)),
    signs.filter(sign => sign.is_in_force(permits, day, minute)),
  )
}

// No sign's hours begin or end between these two minutes.
pub spec fn are_steady(signs: [Frozen<Sign>], day: Day, from: Int, to: Int) -> Bool {
  every sign in signs {
    every window in sign.windows { is_steady(window, day, from, to) }
  }
}

// The window neither begins nor ends between these two minutes.
spec fn is_steady(window: Window, day: Day, from: Int, to: Int) -> Bool {
  if window.weekday == day.weekday {
    not (from < window.start < to) and not (from < window.end < to)
  } else {
    window.weekday != day.weekday_yesterday() or not (from < window.end - minutes_per_day < to)
  }
}

// How long ago the window last began.
spec fn minutes_into(window: Window, day: Day, minute: Int) -> Int {
  ((day.weekday - window.weekday) * 1440 + minute - window.start).floor_mod(7 * 1440)
}

// The date is the window's weekday, one of its ordinals, and within the sign's season and dates.
spec fn is_allowed(sign: Sign, window: Window, date: time.Date) -> Bool {
  window.weekday == date.weekday() and window.ordinals.allow(date) and sign.dates.allow(date)
}

// The window hasn't ended since it last came round, which was on a date that the sign allows.
spec fn is_running(sign: Sign, window: Window, day: Day, minute: Int) -> Bool {
  elapsed = minutes_into(window, day, minute)
  began: time.Date? = if elapsed <= minute { day.date } else { day.yesterday }
  elapsed < window.end - window.start
    and began is some(date)
    and window.ordinals.allow(date)
    and sign.dates.allow(date)
}

// The holidays of the day on which a running window began.
spec fn holidays_at_start(window: Window, day: Day, minute: Int) -> [Text] {
  if minutes_into(window, day, minute) <= minute { day.holidays } else { day.holidays_yesterday }
}

pub spec fn names_permit(sign: Sign, permits: [Text]) -> Bool {
  any permit in permits { sign.except_permits.has(permit) }
}

pub spec fn names_holiday(sign: Sign, holidays: [Text]) -> Bool {
  match sign.except_holidays {
    :every_holiday => holidays.size > 0
    :named(names) => any holiday in holidays { names.has(holiday) }
  }
}
