// Joins the other modules' claims into rules about one driver, at one place and time on a curb.
// Nothing here runs.
import ./answers { Answer, are_at_odds, follows_from }
import ./calendar { Day, Minute }
import ./conflicts { Conflict, find, is_between, is_real, lists_minute, misses_nothing }
import ./curbs { Curb, Stretch, has_its_signs, has_its_zones, have_same_items, permit_counts }
import ./signs { Distance, Sign }
import ./timetable { Period, is_excused, is_right_under, periods_for }

pub data Visit { point: Distance, day: Day, minute: Minute, held: List<Text> }

// The timetable's answer is the one that the whole curb's signs and zones give for that very point
// and minute, however the curb was cut and the day divided.
pub proof fn timetable_is_right(curb: Curb, visit: Visit, stretch: Stretch, period: Period) {
  require curb.stretches().has(stretch) and stretch.span.from <= visit.point < stretch.span.to
  require periods_for(stretch.posting, visit.held, visit.day).has(period)
  require period.start <= visit.minute < period.end

  claim is_right(period.answer, curb, visit)

  stretch_speaks_for_curb(period.answer, curb, visit, stretch)
}

// Listing a curb's signs and zones in another order gives the same verdict, from the same signs.
pub proof fn order_is_ignored(curb: Curb, other: Curb, visit: Visit, a: Answer, b: Answer) {
  require have_same_items(curb.signs, other.signs) and have_same_items(curb.zones, other.zones)
  require is_right(a, curb, visit) and is_right(b, other, visit)

  claim a.verdict == b.verdict and have_same_items(a.signs, b.signs)

  binding = curb.signs.filter(sign => binds(sign, curb, visit))
  binding_other = other.signs.filter(sign => binds(sign, other, visit))
  prove every sign in curb.signs { binds(sign, curb, visit) == binds(sign, other, visit) }
  prove have_same_items(binding, binding_other)
  follows_from_any_order(b, binding_other, binding)
  only_one_answer_follows(a, b, binding)
}

// If any driver is shown a conflict, each sign that it names is flagged, at that point and minute.
pub proof fn shown_conflict_is_flagged(
  curb: Curb,
  week: [Day],
  visit: Visit,
  answer: Answer,
  found: [Conflict],
) {
  require identical(found, find(curb.signs, week)[..])
  require week.has(visit.day) and is_right(answer, curb, visit) and answer.verdict is :conflict

  claim answer.signs.size > 0
  claim every sign in answer.signs {
    any conflict in found {
      covers(conflict, visit) and (conflict.first == sign or conflict.second == sign)
    }
  }

  binding = curb.signs.filter(sign => binds(sign, curb, visit))
  prove misses_nothing(found, curb.signs, week)
  prove every conflict in found { is_real(conflict, week) }
  prove every a in binding {
    every b in binding {
      if are_at_odds(a, b) {
        any conflict in found { covers(conflict, visit) and is_between(conflict, a, b) }
      }
    }
  }
}

// Two bans of equal rank that each except a permit that the other doesn't are flagged wherever and
// whenever both are in force, whether or not those permits are valid there.
pub proof fn rival_bans_are_flagged(
  curb: Curb,
  week: [Day],
  visit: Visit,
  a: Frozen<Sign>,
  b: Frozen<Sign>,
  found: [Conflict],
) {
  require identical(found, find(curb.signs, week)[..])
  require week.has(visit.day) and curb.signs.has(a) and curb.signs.has(b)
  require a.rule is :no_parking and b.rule is :no_parking and a.rank == b.rank
  require any permit in a.except_permits { not b.except_permits.has(permit) }
  require any permit in b.except_permits { not a.except_permits.has(permit) }
  require binds(a, curb, visit) and binds(b, curb, visit)

  claim any conflict in found { covers(conflict, visit) and is_between(conflict, a, b) }

  prove misses_nothing(found, curb.signs, week)
}

// A flagged point and minute is never legal parking, unless the driver's permit lifts one of the
// two signs there.
pub proof fn flagged_time_is_not_legal(
  curb: Curb,
  week: [Day],
  visit: Visit,
  answer: Answer,
  conflict: Conflict,
) {
  require every i, day in week { day.weekday == i + 1 }  // as week_of claims
  require week.has(visit.day) and is_right(answer, curb, visit)
  require find(curb.signs, week).has(conflict) and covers(conflict, visit)
  require not has_valid_permit(conflict.first, curb, visit)
  require not has_valid_permit(conflict.second, curb, visit)

  claim answer.verdict is :conflict | :settled(:no_parking)

  binding = curb.signs.filter(sign => binds(sign, curb, visit))
  prove is_real(conflict, week)
  prove every day in week {
    if day.weekday == visit.day.weekday { day == visit.day }
  }

  prove binds(conflict.first, curb, visit) and binds(conflict.second, curb, visit)
  prove binding.has(conflict.first) and binding.has(conflict.second)
  if binding.min_by(sign => sign.rank) is some(best) {
    prove every sign in binding { best.rank <= sign.rank }
  }
}

proof fn stretch_speaks_for_curb(answer: Answer, curb: Curb, visit: Visit, stretch: Stretch) {
  require has_its_signs(stretch, curb.signs) and has_its_zones(stretch, curb.zones)
  require stretch.span.from <= visit.point < stretch.span.to
  require is_right_under(answer, stretch.posting, visit.held, visit.day, visit.minute)

  claim is_right(answer, curb, visit)

  posting = stretch.posting
  on_stretch = posting.signs.filter(sign => {
    sign.is_in_force([], visit.day, visit.minute)
      and not is_excused(sign, posting.zones, visit.held)
  })

  on_curb = curb.signs.filter(sign => binds(sign, curb, visit))
  prove follows_from(answer, on_stretch)
  prove every name: Text {
    posting.zones.has(name) == permit_counts(name, visit.point, posting.signs, curb.zones)
  }

  prove every sign in posting.signs {
    is_excused(sign, posting.zones, visit.held) == has_valid_permit(sign, curb, visit)
  }

  prove every sign in on_stretch { on_curb.has(sign) }
  prove every sign in on_curb { on_stretch.has(sign) }
  follows_from_any_order(answer, on_stretch, on_curb)
}

proof fn follows_from_any_order(answer: Answer, a: [Frozen<Sign>], b: [Frozen<Sign>]) {
  require follows_from(answer, a) and have_same_items(a, b)

  claim follows_from(answer, b)
}

proof fn only_one_answer_follows(a: Answer, b: Answer, in_force: [Frozen<Sign>]) {
  require follows_from(a, in_force) and follows_from(b, in_force)

  claim a.verdict == b.verdict and have_same_items(a.signs, b.signs)

  if in_force.min_by(sign => sign.rank) is some(best) {
    prove every sign in in_force { best.rank <= sign.rank }
  }
}

spec fn is_right(answer: Answer, curb: Curb, visit: Visit) -> Bool {
  follows_from(answer, curb.signs.filter(sign => binds(sign, curb, visit)))
}

spec fn binds(sign: Sign, curb: Curb, visit: Visit) -> Bool {
  sign.span.from <= visit.point < sign.span.to
    and sign.is_in_force([], visit.day, visit.minute)
    and not has_valid_permit(sign, curb, visit)
}

// The driver holds a permit that the sign excepts, and is inside its zone.
spec fn has_valid_permit(sign: Sign, curb: Curb, visit: Visit) -> Bool {
  any zone in curb.zones {
    visit.held.has(zone.name)
      and sign.except_permits.has(zone.name)
      and zone.span.from <= visit.point < zone.span.to
  }
}

spec fn covers(conflict: Conflict, visit: Visit) -> Bool {
  conflict.span.from <= visit.point < conflict.span.to
    and lists_minute(conflict.hours, visit.day, visit.minute)
}
