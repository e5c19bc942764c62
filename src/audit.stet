// Finds the dates in a range on which signs of equal rank disagree.
//
// A pair may disagree on thousands of dates, so they're counted, and only the first and the last
// have their hours worked out.
import time
import ./calendar { Day }
import ./conflicts { Hours, contested_span, shared_hours }
import ./signs { Sign, Span }

pub data DatedHours { date: time.Date, hours: List<Hours> }

pub data Finding {
  first: Frozen<Sign>,
  second: Frozen<Sign>,
  span: Span,
  date_count: Int,
  earliest: DatedHours,
  latest: DatedHours,
}

fn finding_between(first: Frozen<Sign>, second: Frozen<Sign>, days: [Day]) -> Finding? {
  span = try contested_span(first, second)
  earliest = try days.first_where(day => first.meets(second, day))
  latest = try days.last_where(day => first.meets(second, day))
  Finding {
    first,
    second,
    span,
    date_count: days.count(day => first.meets(second, day)),
    earliest: DatedHours { date: earliest.date, hours: shared_hours(first, second, earliest) },
    latest: DatedHours { date: latest.date, hours: shared_hours(first, second, latest) },
  }
}

// Returns a finding for each two of a curb's signs that disagree on any of these days.
pub fn findings(signs: [Frozen<Sign>], days: [Day]) -> List<Finding> {
  var found = List<Finding>()
  for i, first in signs {
    // For speed, a sign's own days are picked out once, and only if it has an opponent.
    if signs[i + 1..].all(second => contested_span(first, second) is none) { continue }
    its_days = days.filter(day => first.has_hours_on(day))
    for j in i + 1..signs.size {
      if finding_between(first, signs[j], its_days) is some(finding) { found.push(finding) }
    }
  }

  found
}
