// Finds where and when signs of equal rank disagree.
//
// Two signs can disagree in wording wherever they stand. They conflict only if they also share a
// span of curb, and a minute in which both are in force.
//
// The search is for a driver with no permit. A permit only lifts signs, so no other driver can meet
// a conflict that this one doesn't, as guarantees.stet proves.
import ./answers { disagree_in_wording, wordings_disagree }
import ./calendar { Day, Minute, Weekday, minutes_per_day }
import ./signs { Sign, Span }

// Part of one day.
pub data Hours { weekday: Weekday, start: Minute, end: Int } where start < end <= minutes_per_day

// Two signs that disagree in wording, and the length of curb that they share.
pub data Pair { first: Frozen<Sign>, second: Frozen<Sign>, span: Span }

pub data Conflict { pair: Pair, hours: List<Hours> }

// Returns the hours in which both signs are in force.
pub fn shared_hours(a: Sign, b: Sign, day: Day) -> List<Hours> {
  claim every minute in 0..1440 {
    lists_minute(result, day, minute) == are_both_in_force(a, b, day, minute)
  }

  claim every hours in result { is_shared(hours, a, b, day) }

  var found = List<Hours>(), start = 0
  while start < minutes_per_day {
    invariant every hours in found { hours.weekday == day.weekday and hours.end <= start }

    // The hours found so far are right for the part of the day that has been passed.
    invariant every minute in 0..start {
      lists_minute(found, day, minute) == are_both_in_force(a, b, day, minute)
    }

    end = min(a.next_change(day, start), b.next_change(day, start))
    prove every minute in start..end {
      are_both_in_force(a, b, day, minute) == are_both_in_force(a, b, day, start)
    }

    if are_both_in_force(a, b, day, start) {
      if found.last() is some(last) and last.end == start {
        found[found.size - 1].end = end
      } else {
        found.push(Hours { weekday: day.weekday, start, end })
      }
    }

    start = end
  }

  found
}

fn are_both_in_force(a: Sign, b: Sign, day: Day, minute: Minute) -> Bool {
  a.is_in_force([], day, minute) and b.is_in_force([], day, minute)
}

// Returns the length of curb that two signs share, if they have one and disagree in wording. For
// speed, it also rules out two whose hours never overlap.
pub fn span_of_disagreement(a: Sign, b: Sign) -> Span? {
  claim (result is not none) == (disagree_on_shared_span(a, b) and a.could_meet(b))
  claim if result is some(span) { is_shared_span(span, a, b) }

  from = max(a.span.from, b.span.from)
  to = min(a.span.to, b.span.to)
  if from < to and wordings_disagree(a, b) and a.could_meet(b) { Span { from, to } } else { none }
}

fn conflict_between(first: Frozen<Sign>, second: Frozen<Sign>, week: [Day]) -> Conflict? {
  claim if result is some(conflict) {
    conflict.pair.first == first and conflict.pair.second == second
  }

  claim if result is some(conflict) { is_real(conflict, week) }

  claim if disagree_on_shared_span(first, second) {
    every day in week {
      every minute in 0..1440 {
        if are_both_in_force(first, second, day, minute) {
          result is some(conflict) and lists_minute(conflict.hours, day, minute)
        }
      }
    }
  }

  span = try span_of_disagreement(first, second)
  hours = week.flat_map(day => shared_hours(first, second, day))
  if hours.is_empty() { return none }
  Conflict { pair: Pair { first, second, span }, hours }
}

// Returns a conflict for each two of a curb's signs that disagree at some time in the week.
pub fn find(signs: [Frozen<Sign>], week: [Day]) -> List<Conflict> {
  // No pair is passed over.
  claim every i in 0..signs.size {
    every j in i + 1..signs.size {
      if conflict_between(signs[i], signs[j], week) is some(conflict) { result.has(conflict) }
    }
  }

  claim misses_nothing(result, signs, week)

  // Nothing else is flagged.
  claim every conflict in result {
    signs.has(conflict.pair.first) and signs.has(conflict.pair.second) and is_real(conflict, week)
  }

  // No pair is flagged twice, unless a sign was listed twice.
  claim if are_distinct(signs) { has_each_pair_once(result) }

  var found = List<Conflict>()
  for i, first in signs {
    // Pairs are tried in order, so the next one can't have been flagged yet.
    invariant if are_distinct(signs) {
      has_each_pair_once(found) and has_only_pairs_before(found, signs, i, 0)
    }

    for j in i + 1..signs.size {
      invariant if are_distinct(signs) {
        has_each_pair_once(found) and has_only_pairs_before(found, signs, i, j)
      }

      if conflict_between(first, signs[j], week) is some(conflict) { found.push(conflict) }
    }
  }

  found
}

// Each minute in which two signs conflict is listed for that pair.
pub spec fn misses_nothing(found: [Conflict], signs: [Frozen<Sign>], week: [Day]) -> Bool {
  every a in signs {
    every b in signs {
      every day in week {
        every minute in 0..1440 {
          if disagree_on_shared_span(a, b)
              and a.is_in_force([], day, minute)
              and b.is_in_force([], day, minute) {
            any conflict in found {
              is_between(conflict.pair, a, b) and lists_minute(conflict.hours, day, minute)
            }
          }
        }
      }
    }
  }
}

spec fn are_distinct(signs: [Frozen<Sign>]) -> Bool {
  every i in 0..signs.size {
    every j in i + 1..signs.size { signs[i] != signs[j] }
  }
}

spec fn has_each_pair_once(found: [Conflict]) -> Bool {
  every i in 0..found.size {
    every j in i + 1..found.size {
      not is_between(found[i].pair, found[j].pair.first, found[j].pair.second)
    }
  }
}

// Nothing has been found for the signs at `i` and `j`, or for any pair that's tried after them.
spec fn has_only_pairs_before(found: [Conflict], signs: [Frozen<Sign>], i: Int, j: Int) -> Bool {
  every a in 0..signs.size {
    every b in a + 1..signs.size {
      if a > i or (a == i and b >= j) {
        every conflict in found { not is_between(conflict.pair, signs[a], signs[b]) }
      }
    }
  }
}

pub spec fn is_between(pair: Pair, a: Frozen<Sign>, b: Frozen<Sign>) -> Bool {
  (pair.first == a and pair.second == b) or (pair.first == b and pair.second == a)
}

pub spec fn is_shared_span(span: Span, a: Sign, b: Sign) -> Bool {
  span.from == max(a.span.from, b.span.from) and span.to == min(a.span.to, b.span.to)
}

// The signs disagree, the place is just what they share, and there's at least one minute in the
// hours, and none in which either sign is out of force.
pub spec fn is_real(conflict: Conflict, week: [Day]) -> Bool {
  Conflict { pair, hours } = conflict
  disagree_on_shared_span(pair.first, pair.second)
    and is_shared_span(pair.span, pair.first, pair.second)
    and hours.size > 0
    and every part in hours {
      any day in week { is_shared(part, pair.first, pair.second, day) }
    }
}

pub spec fn is_shared(hours: Hours, a: Sign, b: Sign, day: Day) -> Bool {
  hours.weekday == day.weekday and every minute in hours.start..hours.end {
    a.is_in_force([], day, minute) and b.is_in_force([], day, minute)
  }
}

pub spec fn disagree_on_shared_span(a: Sign, b: Sign) -> Bool {
  disagree_in_wording(a, b) and a.span.from < b.span.to and b.span.from < a.span.to
}

pub spec fn lists_minute(listed: [Hours], day: Day, minute: Int) -> Bool {
  any hours in listed {
    hours.weekday == day.weekday and hours.start <= minute < hours.end
  }
}
