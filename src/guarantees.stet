// Joins the other modules' claims into rules about one driver, at one place and time on a curb, and
// about how an audit agrees with the weeks. Nothing here runs.
import time
import ./answers { Answer, disagree_in_wording, follows_from }
import ./audit { Finding, findings, is_accurate, shared_days }
import ./calendar { Day, Holiday, Minute, days_through, week_of }
import ./conflicts {
  Conflict, disagree_on_shared_span, find, is_between, is_real, lists_minute, misses_nothing,
}
import ./curbs { Curb, Stretch, has_its_signs, has_its_zones, have_same_items, permit_counts }
import ./grace { Grace }
import ./signs { Distance, Sign }
import ./timetable { Period, binding_signs, is_excused, is_right_under, is_undisputed, periods_for }

pub data Visit { point: Distance, day: Day, minute: Minute, held: List<Text> }

// The timetable's answer is the one that the whole curb's signs and zones give for that very point
// and minute, however the curb was cut and the day divided.
pub proof fn timetable_is_right(
  curb: Curb,
  visit: Visit,
  stretch: Stretch,
  grace: Grace?,
  period: Period,
) {
  require curb.stretches().has(stretch) and stretch.span.from <= visit.point < stretch.span.to
  require periods_for(stretch.posting, visit.held, visit.day, grace).has(period)
  require period.start <= visit.minute < period.end

  claim is_right(period.answer, curb, visit)

  stretch_speaks_for_curb(period.answer, curb, visit, stretch)
}

// Listing a curb's signs and zones in another order gives the same verdict, from the same signs.
pub proof fn order_is_ignored(curb: Curb, other: Curb, visit: Visit, a: Answer, b: Answer) {
  require have_same_items(curb.signs, other.signs) and have_same_items(curb.zones, other.zones)
  require is_right(a, curb, visit) and is_right(b, other, visit)

  claim a.verdict == b.verdict and have_same_items(a.signs, b.signs)

  binding = curb.signs.filter(sign => binds(sign, curb, visit))
  binding_other = other.signs.filter(sign => binds(sign, other, visit))
  prove every sign in curb.signs { binds(sign, curb, visit) == binds(sign, other, visit) }
  prove have_same_items(binding, binding_other)
  follows_from_any_order(b, binding_other, binding)
  only_one_answer_follows(a, b, binding)
}

// If any driver is shown a conflict, each sign that it names is flagged, at that point and minute.
pub proof fn shown_conflict_is_flagged(
  curb: Curb,
  week: [Day],
  visit: Visit,
  answer: Answer,
  found: [Conflict],
) {
  require identical(found, find(curb.signs, week)[..])
  require week.has(visit.day) and is_right(answer, curb, visit) and answer.verdict is :conflict

  claim answer.signs.size > 0
  claim every sign in answer.signs {
    any conflict in found {
      covers(conflict, visit) and (conflict.pair.first == sign or conflict.pair.second == sign)
    }
  }

  binding = curb.signs.filter(sign => binds(sign, curb, visit))
  prove misses_nothing(found, curb.signs, week)
  prove every conflict in found { is_real(conflict, week) }
  prove every a in binding {
    every b in binding {
      if disagree_in_wording(a, b) {
        any conflict in found { covers(conflict, visit) and is_between(conflict.pair, a, b) }
      }
    }
  }
}

// Two bans of equal rank that each except a permit that the other doesn't are flagged wherever and
// whenever both are in force, whether or not those permits are valid there.
pub proof fn rival_bans_are_flagged(
  curb: Curb,
  week: [Day],
  visit: Visit,
  a: Frozen<Sign>,
  b: Frozen<Sign>,
  found: [Conflict],
) {
  require identical(found, find(curb.signs, week)[..])
  require week.has(visit.day) and curb.signs.has(a) and curb.signs.has(b)
  require a.rule is :no_parking and b.rule is :no_parking and a.rank == b.rank
  require any permit in a.except_permits { not b.except_permits.has(permit) }
  require any permit in b.except_permits { not a.except_permits.has(permit) }
  require binds(a, curb, visit) and binds(b, curb, visit)

  claim any conflict in found { covers(conflict, visit) and is_between(conflict.pair, a, b) }

  prove misses_nothing(found, curb.signs, week)
}

// A flagged point and minute is never legal parking, unless the driver's permit lifts one of the
// two signs there.
pub proof fn flagged_time_is_not_legal(
  curb: Curb,
  week: [Day],
  visit: Visit,
  answer: Answer,
  conflict: Conflict,
) {
  require every i, day in week { day.weekday == i + 1 }  // as week_of claims
  require week.has(visit.day) and is_right(answer, curb, visit)
  require find(curb.signs, week).has(conflict) and covers(conflict, visit)
  require not has_valid_permit(conflict.pair.first, curb, visit)
  require not has_valid_permit(conflict.pair.second, curb, visit)

  claim answer.verdict is :conflict | :settled(:no_parking)

  binding = curb.signs.filter(sign => binds(sign, curb, visit))
  prove is_real(conflict, week)
  prove every day in week {
    if day.weekday == visit.day.weekday { day == visit.day }
  }

  prove binds(conflict.pair.first, curb, visit) and binds(conflict.pair.second, curb, visit)
  prove binding.has(conflict.pair.first) and binding.has(conflict.pair.second)
  if binding.min_by(sign => sign.rank) is some(best) {
    prove every sign in binding { best.rank <= sign.rank }
  }
}

// Nor is it a grace period, though its answer may be a ban.
pub proof fn flagged_time_has_no_grace(
  curb: Curb,
  week: [Day],
  visit: Visit,
  stretch: Stretch,
  grace: Grace?,
  period: Period,
  conflict: Conflict,
) {
  require every i, day in week { day.weekday == i + 1 }  // as week_of claims
  require curb.stretches().has(stretch) and stretch.span.from <= visit.point < stretch.span.to
  require periods_for(stretch.posting, visit.held, visit.day, grace).has(period)
  require week.has(visit.day) and period.start <= visit.minute < period.end
  require find(curb.signs, week).has(conflict) and covers(conflict, visit)
  require not has_valid_permit(conflict.pair.first, curb, visit)
  require not has_valid_permit(conflict.pair.second, curb, visit)

  claim not period.is_grace

  prove is_real(conflict, week)

  // A flagged pair binds the driver there, so the stretch's own signs disagree.
  prove binds(conflict.pair.first, curb, visit) and binds(conflict.pair.second, curb, visit)

  disagreement_shows_on_stretch(curb, visit, stretch, conflict.pair.first, conflict.pair.second)
}

proof fn disagreement_shows_on_stretch(
  curb: Curb,
  visit: Visit,
  stretch: Stretch,
  a: Frozen<Sign>,
  b: Frozen<Sign>,
) {
  require has_its_signs(stretch, curb.signs) and has_its_zones(stretch, curb.zones)
  require stretch.span.from <= visit.point < stretch.span.to
  require curb.signs.has(a) and curb.signs.has(b) and disagree_in_wording(a, b)
  require binds(a, curb, visit) and binds(b, curb, visit)

  claim not is_undisputed(stretch.posting, visit.held, visit.day, visit.minute)

  posting = stretch.posting
  prove every name: Text {
    posting.zones.has(name) == permit_counts(name, visit.point, posting.signs, curb.zones)
  }

  prove posting.signs.has(a) and posting.signs.has(b)
  prove not is_excused(a, posting.zones, visit.held)
    and not is_excused(b, posting.zones, visit.held)
}

// An audit lists a pair, and counts one of its dates, exactly when that date's week flags the pair
// on that date. A finding's count is the size of its `shared_days`.
pub proof fn audit_agrees_with_week(
  curb: Curb,
  holidays: [Holiday],
  from: time.Date,
  to: time.Date,
  days: [Day],
  day: Day,
  week: List<Day>,
  a: Frozen<Sign>,
  b: Frozen<Sign>,
  found: [Conflict],
  audited: [Finding],
) {
  require identical(days, days_through(from, to, holidays)[..]) and days.has(day)
  require week_of(day.date, holidays) == week
  require identical(found, find(curb.signs, week)[..])
  require identical(audited, findings(curb.signs, days)[..])

  claim counts_date(audited, a, b, days, day) == flags_date(found, a, b, day)

  // The audit and the week see the same Day, with the same holidays and the same night before.
  prove week[day.date.weekday() - 1] == day

  audit_counts_disagreements(curb.signs, days, day, a, b, audited)
  week_flags_disagreements(curb.signs, week, day, a, b, found)
}

proof fn audit_counts_disagreements(
  signs: [Frozen<Sign>],
  days: [Day],
  day: Day,
  a: Frozen<Sign>,
  b: Frozen<Sign>,
  audited: [Finding],
) {
  require identical(audited, findings(signs, days)[..]) and days.has(day)

  claim counts_date(audited, a, b, days, day) == conflict_on(signs, a, b, day)

  if conflict_on(signs, a, b, day) {
    prove shared_days(a, b, days).has(day) and shared_days(b, a, days).has(day)
  }
}

proof fn week_flags_disagreements(
  signs: [Frozen<Sign>],
  week: [Day],
  day: Day,
  a: Frozen<Sign>,
  b: Frozen<Sign>,
  found: [Conflict],
) {
  require identical(found, find(signs, week)[..]) and week.has(day)
  require every i, other in week { other.weekday == i + 1 }

  claim flags_date(found, a, b, day) == conflict_on(signs, a, b, day)

  prove every conflict in found { is_real(conflict, week) }

  prove every conflict in found {
    every hours in conflict.hours {
      if hours.weekday == day.weekday {
        conflict.pair.first.is_in_force([], day, hours.start)
          and conflict.pair.second.is_in_force([], day, hours.start)
      }
    }
  }
}

spec fn conflict_on(signs: [Frozen<Sign>], a: Frozen<Sign>, b: Frozen<Sign>, day: Day) -> Bool {
  signs.has(a) and signs.has(b) and disagree_on_shared_span(a, b) and a.meets(b, day)
}

spec fn flags_date(found: [Conflict], a: Frozen<Sign>, b: Frozen<Sign>, day: Day) -> Bool {
  any conflict in found {
    is_between(conflict.pair, a, b) and any hours in conflict.hours { hours.weekday == day.weekday }
  }
}

spec fn counts_date(
  audited: [Finding],
  a: Frozen<Sign>,
  b: Frozen<Sign>,
  days: [Day],
  day: Day,
) -> Bool {
  any finding in audited {
    is_between(finding.pair, a, b)
      and shared_days(finding.pair.first, finding.pair.second, days).has(day)
  }
}

proof fn stretch_speaks_for_curb(answer: Answer, curb: Curb, visit: Visit, stretch: Stretch) {
  require has_its_signs(stretch, curb.signs) and has_its_zones(stretch, curb.zones)
  require stretch.span.from <= visit.point < stretch.span.to
  require is_right_under(answer, stretch.posting, visit.held, visit.day, visit.minute)

  claim is_right(answer, curb, visit)

  posting = stretch.posting
  on_stretch = binding_signs(posting, visit.held, visit.day, visit.minute)
  on_curb = curb.signs.filter(sign => binds(sign, curb, visit))
  prove every name: Text {
    posting.zones.has(name) == permit_counts(name, visit.point, posting.signs, curb.zones)
  }

  prove every sign in posting.signs {
    is_excused(sign, posting.zones, visit.held) == has_valid_permit(sign, curb, visit)
  }

  prove every sign in on_stretch { on_curb.has(sign) }

  // The stretch leaves none out either, so the two lists have the same signs.
  prove every sign in on_curb { on_stretch.has(sign) }
  follows_from_any_order(answer, on_stretch, on_curb)
}

proof fn follows_from_any_order(answer: Answer, a: [Frozen<Sign>], b: [Frozen<Sign>]) {
  require follows_from(answer, a) and have_same_items(a, b)

  claim follows_from(answer, b)
}

proof fn only_one_answer_follows(a: Answer, b: Answer, in_force: [Frozen<Sign>]) {
  require follows_from(a, in_force) and follows_from(b, in_force)

  claim a.verdict == b.verdict and have_same_items(a.signs, b.signs)

  if in_force.min_by(sign => sign.rank) is some(best) {
    prove every sign in in_force { best.rank <= sign.rank }
  }
}

spec fn is_right(answer: Answer, curb: Curb, visit: Visit) -> Bool {
  follows_from(answer, curb.signs.filter(sign => binds(sign, curb, visit)))
}

spec fn binds(sign: Sign, curb: Curb, visit: Visit) -> Bool {
  sign.span.from <= visit.point < sign.span.to
    and sign.is_in_force([], visit.day, visit.minute)
    and not has_valid_permit(sign, curb, visit)
}

// The driver holds a permit that the sign excepts, and is inside its zone.
spec fn has_valid_permit(sign: Sign, curb: Curb, visit: Visit) -> Bool {
  any zone in curb.zones {
    visit.held.has(zone.name)
      and sign.except_permits.has(zone.name)
      and zone.span.from <= visit.point < zone.span.to
  }
}

spec fn covers(conflict: Conflict, visit: Visit) -> Bool {
  conflict.pair.span.from <= visit.point < conflict.pair.span.to
    and lists_minute(conflict.hours, visit.day, visit.minute)
}
