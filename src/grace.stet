// Works out grace periods: the first minutes of a ban, in which a parked driver has time to move.
import ./answers { Standing, decide, is_disputed, standing }
import ./calendar { Day, Holiday, Minute, is_true_to_calendar, minutes_per_day }
import ./signs { Sign, are_steady, next_change, same_signs_bind }

pub type GraceMinutes = Int where 1 <= it <= 60

// The time that drivers get to move on one day. A grace period may have begun on its `eve`.
pub data Grace { minutes: GraceMinutes, eve: Day }

pub fn Grace.new(minutes: GraceMinutes, day: Day, holidays: [Holiday]) -> Grace {
  claim result.minutes == minutes and day.yesterday == result.eve.date
  claim is_true_to_calendar(result.eve, holidays)

  yesterday = day.yesterday else panic("no week has the calendar's first day")
  Grace { minutes, eve: Day(yesterday, holidays) }
}

// A day of a timetable, which has no `grace` unless that was asked for.
pub type DayWithGrace { pub readonly day: Day, pub readonly grace: Grace? }

pub fn DayWithGrace.new(day: Day, minutes: GraceMinutes?, holidays: [Holiday]) -> DayWithGrace {
  DayWithGrace { day, grace: minutes.map(given => Grace(given, day, holidays)) }
}

// Returns when the driver's time to move runs out, for a ban that's the answer at `minute`, or none
// if that minute isn't in a grace period. The eve's minutes count as negative.
pub fn Grace.deadline(
  self,
  signs: [Frozen<Sign>],
  permits: [Text],
  day: Day,
  minute: Minute,
) -> Int? {
  // For as long as the driver stays banned, grace is due in just the minutes before the deadline.
  claim every later in minute..1440 {
    if stays_banned(self, signs, permits, day, minute, later + 1) {
      is_due(self, signs, permits, day, later) == (result is some(end) and later < end)
    }
  }

  claim if result is some(end) { minute < end }
  claim if standing_at(self, signs, permits, day, minute) is :flagged { result is none }
  claim if standing_at(self, signs, permits, day, minute) is :banned and result is some(end) {
    end <= minute + @minutes
  }

  var at = minute - @minutes, deadline = at
  while at <= minute {
    // Only the last step goes past `minute`, and nothing changes within a step.
    invariant every later in minute..at {
      standing_at(self, signs, permits, day, later)
        == standing_at(self, signs, permits, day, minute)
    }

    // Any time that's left was earned by the last minute of parking, with only bans since.
    invariant if minute < deadline {
      deadline - @minutes <= at
        and standing_at(self, signs, permits, day, deadline - @minutes - 1) is :may_park
        and stays_banned(self, signs, permits, day, deadline - @minutes, at)
    }

    // All the time that was earned is given.
    invariant every parked in minute - @minutes..at {
      if standing_at(self, signs, permits, day, parked) is :may_park
          and stays_banned(self, signs, permits, day, parked + 1, at) {
        parked + @minutes < deadline
      }
    }

    midnight = if at < 0 { -minutes_per_day } else { 0 }
    its_day = if at < 0 { @eve } else { day }
    in_force = signs.filter(sign => sign.is_in_force(permits, its_day, at - midnight))
    next = midnight + next_change(signs, its_day, at - midnight)
    proof standing_is_steady(self, signs, permits, day, its_day, midnight, at, next)
    prove standing_at(self, signs, permits, day, at) == standing(in_force)
    if decide(in_force).verdict is :settled(:limited(_) | :unlimited) {
      deadline = next + @minutes
    } else if at < deadline and is_disputed(in_force) {
      deadline = at  // Flagged time is never shown as legal parking.
    }

    at = next
  }

  if minute < deadline { deadline } else { none }
}

// A minute of grace comes straight after parking or another such minute, and there are never more
// of them in a row than were given.
pub proof fn grace_is_brief(
  grace: Grace,
  signs: [Frozen<Sign>],
  permits: [Text],
  day: Day,
  minute: Minute,
) {
  require is_due(grace, signs, permits, day, minute)

  claim standing_at(grace, signs, permits, day, minute - 1) is :may_park
    or is_due(grace, signs, permits, day, minute - 1)
  claim any earlier in minute - grace.minutes..minute {
    not is_due(grace, signs, permits, day, earlier)
  }
}

// A driver's standing stays the same until some sign's hours begin or end, on the day or its eve.
pub proof fn standing_is_steady(
  grace: Grace,
  signs: [Frozen<Sign>],
  permits: [Text],
  day: Day,
  its_day: Day,
  midnight: Int,
  start: Int,
  end: Int,
) {
  require (midnight == 0 and identical(its_day, day))
    or (midnight == -1440 and identical(its_day, grace.eve))
  require midnight <= start < end <= midnight + 1440
  require are_steady(signs, its_day, start - midnight, end - midnight)

  claim every minute in start..end {
    standing_at(grace, signs, permits, day, minute)
      == standing_at(grace, signs, permits, day, start)
  } by {
    same_signs_bind(signs, permits, its_day, start - midnight, end - midnight, minute - midnight)
  }
}

// The driver could park in one of the last `grace.minutes` minutes, and has been banned ever since.
pub spec fn is_due(
  grace: Grace,
  signs: [Frozen<Sign>],
  permits: [Text],
  day: Day,
  minute: Int,
) -> Bool {
  any parked in minute - grace.minutes..minute {
    standing_at(grace, signs, permits, day, parked) is :may_park
      and stays_banned(grace, signs, permits, day, parked + 1, minute + 1)
  }
}

spec fn stays_banned(
  grace: Grace,
  signs: [Frozen<Sign>],
  permits: [Text],
  day: Day,
  from: Int,
  to: Int,
) -> Bool {
  every minute in from..to { standing_at(grace, signs, permits, day, minute) is :banned }
}

// A negative minute is on the eve.
spec fn standing_at(
  grace: Grace,
  signs: [Frozen<Sign>],
  permits: [Text],
  day: Day,
  minute: Int,
) -> Standing {
  if 0 <= minute < 1440 {
    standing(signs.filter(sign => sign.is_in_force(permits, day, minute)))
  } else if -1440 <= minute < 0 {
    standing(signs.filter(sign => sign.is_in_force(permits, grace.eve, minute + 1440)))
  } else {
    :flagged
  }
}
