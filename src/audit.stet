// Finds the dates in a range on which signs of equal rank disagree.
//
// A pair may disagree on thousands of dates, so they're counted, and only the first and the last
// have their hours worked out.
import time
import ./calendar { Day }
import ./conflicts {
  Hours, Pair, disagree_on_shared_span, is_shared, is_shared_span, lists_minute, shared_hours,
  span_of_disagreement,
}
import ./signs { Sign }

pub data DatedHours { date: time.Date, hours: List<Hours> }

pub data Finding { pair: Pair, date_count: Int, earliest: DatedHours, latest: DatedHours }

fn finding_between(first: Frozen<Sign>, second: Frozen<Sign>, days: [Day]) -> Finding? {
  claim (result is not none) == conflict_during(first, second, days)
  claim if result is some(finding) {
    finding.pair.first == first and finding.pair.second == second and is_accurate(finding, days)
  }

  span = try span_of_disagreement(first, second)
  earliest = try days.first_where(day => first.meets(second, day))
  latest = try days.last_where(day => first.meets(second, day))
  Finding {
    pair: Pair { first, second, span },
    date_count: days.count(day => first.meets(second, day)),
    earliest: DatedHours { date: earliest.date, hours: shared_hours(first, second, earliest) },
    latest: DatedHours { date: latest.date, hours: shared_hours(first, second, latest) },
  }
}

// Returns a finding for each two of a curb's signs that disagree on any of these days.
pub fn findings(signs: [Frozen<Sign>], days: [Day]) -> List<Finding> {
  // No pair is passed over.
  claim every i in 0..signs.size {
    every j in i + 1..signs.size {
      if conflict_during(signs[i], signs[j], days) {
        any finding in result {
          finding.pair.first == signs[i] and finding.pair.second == signs[j]
        }
      }
    }
  }

  // Nothing else is listed.
  claim every finding in result {
    signs.has(finding.pair.first) and signs.has(finding.pair.second) and is_accurate(finding, days)
  }

  // If the signs are in order of id, so are the pairs, and none is listed twice.
  claim if are_in_order(signs) { are_pairs_in_order(result) }

  var found = List<Finding>()
  for i, first in signs {
    invariant if are_in_order(signs) {
      are_pairs_in_order(found) and every finding in found {
        every later in i..signs.size { finding.pair.first.id < signs[later].id }
      }
    }

    // For speed, a sign's own days are picked out once, and only if it has an opponent.
    if signs[i + 1..].all(second => span_of_disagreement(first, second) is none) { continue }
    its_days = days.filter(day => first.has_hours_on(day))
    for j in i + 1..signs.size {
      invariant if are_in_order(signs) {
        are_pairs_in_order(found) and every finding in found {
          finding.pair.first.id < first.id
            or (finding.pair.first.id == first.id
              and every later in j..signs.size { finding.pair.second.id < signs[later].id })
        }
      }

      proof other_days_make_no_difference(first, signs[j], days)
      if finding_between(first, signs[j], its_days) is some(finding) { found.push(finding) }
    }
  }

  found
}

proof fn other_days_make_no_difference(first: Sign, second: Sign, days: [Day]) {
  claim identical(
    shared_days(first, second, days.filter(day => first.has_hours_on(day))),
    shared_days(first, second, days),
  )
}

// The days that have a minute in which both signs are in force.
pub spec fn shared_days(a: Sign, b: Sign, days: [Day]) -> [Day] {
  days.filter(day => a.meets(b, day))
}

pub spec fn conflict_during(a: Sign, b: Sign, days: [Day]) -> Bool {
  disagree_on_shared_span(a, b) and shared_days(a, b, days).size > 0
}

// The signs disagree, the place is just what they share, and the dates are their shared days.
pub spec fn is_accurate(finding: Finding, days: [Day]) -> Bool {
  Finding { pair, date_count, earliest, latest } = finding
  Pair { first, second, span } = pair
  shared = shared_days(first, second, days)
  conflict_during(first, second, days)
    and is_shared_span(span, first, second)
    and date_count == shared.size
    and are_hours_of(earliest, first, second, shared[0])
    and are_hours_of(latest, first, second, shared[shared.size - 1])
}

spec fn are_hours_of(dated: DatedHours, a: Sign, b: Sign, day: Day) -> Bool {
  dated.date == day.date
    and (every hours in dated.hours { is_shared(hours, a, b, day) })
    and every minute in 0..1440 {
      lists_minute(dated.hours, day, minute)
        == (a.is_in_force([], day, minute) and b.is_in_force([], day, minute))
    }
}

spec fn are_in_order(signs: [Frozen<Sign>]) -> Bool {
  every i in 0..signs.size {
    every j in i + 1..signs.size { signs[i].id < signs[j].id }
  }
}

spec fn are_pairs_in_order(found: [Finding]) -> Bool {
  (every finding in found { finding.pair.first.id < finding.pair.second.id })
    and every i in 0..found.size {
      every j in i + 1..found.size {
        found[i].pair.first.id < found[j].pair.first.id
          or (found[i].pair.first.id == found[j].pair.first.id
            and found[i].pair.second.id < found[j].pair.second.id)
      }
    }
}
