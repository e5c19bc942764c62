// Divides a day on one stretch into periods, each with one answer for a given driver.
import ./answers { Answer, decide, follows_from, standing }
import ./calendar { Day, Minute, minutes_per_day }
import ./curbs { Posting }
import ./grace { Grace, is_due, standing_is_steady }
import ./signs { Sign, names_holiday, names_permit, next_change, same_signs_bind }

pub type Cause = permit | holiday

// A sign whose hours are running, and why it doesn't bind the driver.
pub data Lift { sign: Frozen<Sign>, cause: Cause }

// `lifted` explains an answer. It leaves out any sign that one of the answer's signs outranks. In a
// grace period the answer is still the ban, which the driver has until the end of it to obey.
pub data Period { start: Minute, end: Int, answer: Answer, lifted: List<Lift>, is_grace: Bool }
  where start < end <= minutes_per_day

fn answer_at(signs: [Frozen<Sign>], permits: [Text], day: Day, minute: Minute) -> Answer {
  // The minute is settled from exactly the signs in force, whatever their rules.
  claim follows_from(result, signs.filter(sign => sign.is_in_force(permits, day, minute)))

  // Nobody is told that they may park under a ban, unless a sign in force outranks that ban.
  claim if result.verdict is :settled(:limited(_) | :unlimited) {
    every ban in signs {
      if ban.rule is :no_parking and ban.is_in_force(permits, day, minute) {
        any sign in signs {
          sign.rank < ban.rank and sign.is_in_force(permits, day, minute)
        }
      }
    }
  }

  // Nobody is told that they may outstay a time limit, unless a sign in force outranks that limit.
  claim every limit in signs {
    if limit.rule is :limited(minutes)
        and limit.is_in_force(permits, day, minute)
        and allows_more_than(result, minutes) {
      any sign in signs {
        sign.rank < limit.rank and sign.is_in_force(permits, day, minute)
      }
    }
  }

  // Nobody is turned away or limited, unless a sign in force says just that.
  claim if result.verdict is :settled(rule) and rule is not :unlimited {
    any sign in signs { sign.rule == rule and sign.is_in_force(permits, day, minute) }
  }

  decide(signs.filter(sign => sign.is_in_force(permits, day, minute)))
}

fn lifted_at(
  signs: [Frozen<Sign>],
  permits: [Text],
  day: Day,
  minute: Minute,
  answer: Answer,
) -> List<Lift> {
  claim every lift in result {
    signs.has(lift.sign) and is_lifted_as_noted(lift, permits, day, minute)
  }

  claim notes_the_right_signs(result, answer, signs, permits, day, minute)

  signs
    .filter(sign => {
      sign.is_scheduled(day, minute)
        and not sign.is_in_force(permits, day, minute)
        and answer.signs.all(deciding => sign.rank <= deciding.rank)
    })
    .map(sign => Lift {
      sign,
      cause: if sign.excepts_a_permit(permits) { :permit } else { :holiday },
    })
}

// Returns the day's periods for a driver who holds these permits, whether or not they count here.
pub fn periods_for(posting: Posting, held: [Text], day: Day, grace: Grace? = none) -> List<Period> {
  claim fills_the_day(result)

  // A permit lifts a sign only if the sign names it and the place is in its zone.
  claim every period in result {
    every minute in period.start..period.end {
      is_right_under(period.answer, posting, held, day, minute)
    }
  }

  claim every period in result {
    has_right_lifts(period, posting.signs, held.filter(permit => posting.zones.has(permit)), day)
  }

  // Nobody is given time to move while two signs that bind them disagree.
  claim every period in result {
    if period.is_grace {
      every minute in period.start..period.end { is_undisputed(posting, held, day, minute) }
    }
  }

  // The grace periods are just the minutes in which one is due, and they're under a ban.
  claim every period in result {
    has_right_grace(
      period,
      grace,
      posting.signs,
      held.filter(permit => posting.zones.has(permit)),
      day,
    )
  }

  permits = held.filter(permit => posting.zones.has(permit))
  prove every sign in posting.signs {
    names_permit(sign, permits) == is_excused(sign, posting.zones, held)
  }

  prove every minute in 0..1440 {
    identical(
      posting.signs.filter(sign => sign.is_in_force(permits, day, minute)),
      binding_signs(posting, held, day, minute),
    )
  }

  prove every minute in 0..1440 {
    if grace is some(given) and is_due(given, posting.signs, permits, day, minute) {
      is_undisputed(posting, held, day, minute)
    }
  }

  periods(posting.signs, permits, day, grace)
}

// This trusts that all of the permits count here, so other modules have to use `periods_for`.
fn periods(signs: [Frozen<Sign>], permits: [Text], day: Day, grace: Grace? = none) -> List<Period> {
  claim fills_the_day(result)

  // A period's answer is right for every minute of it, though it's worked out only for the first.
  claim every period in result {
    every minute in period.start..period.end {
      period.answer == answer_at(signs, permits, day, minute)
    }
  }

  // So are its notes on lifted signs.
  claim every period in result { has_right_lifts(period, signs, permits, day) }

  claim every period in result { has_right_grace(period, grace, signs, permits, day) }

  var day_so_far = List<Period>(), start = 0
  while start < minutes_per_day {
    // Lengthening the last period keeps this true, since the answer is the same.
    invariant every period in day_so_far {
      every minute in period.start..period.end {
        period.answer == answer_at(signs, permits, day, minute)
      }
    }

    invariant every period in day_so_far { has_right_grace(period, grace, signs, permits, day) }

    answer = answer_at(signs, permits, day, start)
    deadline: Int? = if grace is some(given) and answer.verdict is :settled(:no_parking) {
      given.deadline(signs, permits, day, start)
    } else {
      none
    }

    is_grace = deadline is not none
    change = next_change(signs, day, start)
    end = if deadline is some(grace_end) { min(change, grace_end) } else { change }
    prove every minute in start..end { answer == answer_at(signs, permits, day, minute) } by {
      same_signs_bind(signs, permits, day, start, end, minute)
    }

    if grace is some(given) {
      proof standing_is_steady(given, signs, permits, day, day, 0, start, end)
    }

    lifted = lifted_at(signs, permits, day, start, answer)
    prove every minute in start..end {
      notes_the_right_signs(lifted, answer, signs, permits, day, minute)
    } by {
      same_signs_bind(signs, permits, day, start, end, minute)
    }

    if day_so_far.last() is some(last)
        and last.answer == answer
        and last.lifted == lifted
        and last.is_grace == is_grace {
      day_so_far[day_so_far.size - 1].end = end
    } else {
      day_so_far.push(Period { start, end, answer, lifted, is_grace })
    }

    start = end
  }

  day_so_far
}

// The periods run from midnight to midnight, with no gap and no overlap.
spec fn fills_the_day(all: [Period]) -> Bool {
  all.size > 0
    and all[0].start == 0
    and all[all.size - 1].end == 1440
    and every i in 1..all.size { all[i - 1].end == all[i].start }
}

// The signs that bind a driver who holds these permits, at this place and minute.
pub spec fn binding_signs(
  posting: Posting,
  held: [Text],
  day: Day,
  minute: Minute,
) -> [Frozen<Sign>] {
  posting.signs.filter(sign => {
    sign.is_in_force([], day, minute) and not is_excused(sign, posting.zones, held)
  })
}

pub spec fn is_right_under(
  answer: Answer,
  posting: Posting,
  held: [Text],
  day: Day,
  minute: Minute,
) -> Bool {
  follows_from(answer, binding_signs(posting, held, day, minute))
}

pub spec fn is_undisputed(posting: Posting, held: [Text], day: Day, minute: Minute) -> Bool {
  standing(binding_signs(posting, held, day, minute)) is not :flagged
}

pub spec fn is_excused(sign: Sign, zones: [Text], held: [Text]) -> Bool {
  any permit in held { sign.except_permits.has(permit) and zones.has(permit) }
}

spec fn allows_more_than(answer: Answer, minutes: Int) -> Bool {
  match answer.verdict {
    :settled(:unlimited) => true
    :settled(:limited(allowed)) => allowed > minutes
    :settled(:no_parking) | :conflict => false
  }
}

spec fn has_right_lifts(period: Period, signs: [Frozen<Sign>], permits: [Text], day: Day) -> Bool {
  (every lift in period.lifted {
    signs.has(lift.sign) and every minute in period.start..period.end {
      is_lifted_as_noted(lift, permits, day, minute)
    }
  })
    and every minute in period.start..period.end {
      notes_the_right_signs(period.lifted, period.answer, signs, permits, day, minute)
    }
}

// A sign has a note just when it's lifted, and no sign in the answer outranks it.
spec fn notes_the_right_signs(
  lifted: [Lift],
  answer: Answer,
  signs: [Frozen<Sign>],
  permits: [Text],
  day: Day,
  minute: Minute,
) -> Bool {
  every sign in signs {
    (any lift in lifted { lift.sign == sign })
      == (sign.is_scheduled(day, minute)
        and not sign.is_in_force(permits, day, minute)
        and not any named in answer.signs { named.rank < sign.rank })
  }
}

// The sign's hours are running, it isn't in force, and it names the permit or the holiday. A
// holiday gets the credit only if no permit lifts the sign.
spec fn is_lifted_as_noted(lift: Lift, permits: [Text], day: Day, minute: Minute) -> Bool {
  lift.sign.is_scheduled(day, minute)
    and not lift.sign.is_in_force(permits, day, minute)
    and match lift.cause {
      :permit => names_permit(lift.sign, permits)
      :holiday => not names_permit(lift.sign, permits)
        and (names_holiday(lift.sign, day.holidays)
          or names_holiday(lift.sign, day.holidays_yesterday))
    }
}

spec fn has_right_grace(
  period: Period,
  grace: Grace?,
  signs: [Frozen<Sign>],
  permits: [Text],
  day: Day,
) -> Bool {
  given = grace else return not period.is_grace
  (if period.is_grace { period.answer.verdict is :settled(:no_parking) })
    and every minute in period.start..period.end {
      period.is_grace == is_due(given, signs, permits, day, minute)
    }
}
