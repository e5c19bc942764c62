import ./answers { Verdict }
import ./calendar { Weekday }
import ./samples { day, hours, sign }
import ./signs { Rule, Window }

fn ids(signs: [Frozen<Sign>]) -> Text { signs.map(each_sign => each_sign.id).join("") }

// Each period is shown as its hours, the signs that decide it and then those that are lifted.
fn shown(signs: [Sign], permits: [Text], today: Day) -> List<Text> {
  periods(signs.map(each_sign => Frozen.of(each_sign)), permits, today).map(period => {
    lifted = period.lifted.map(lift => lift.sign)
    "{period.start / 60}-{period.end / 60} {ids(period.answer.signs)}/{ids(lifted)}"
  })
}

fn night_ban() -> Sign {
  Sign { ..sign("n", 1, :no_parking), windows: [hours(7, 22, 30), hours(1, 22, 30)] }
}

fn day_limit() -> Sign {
  Sign { ..sign("d", 2, :limited(120)), windows: [hours(1, 4, 18)], except_permits: ["A"] }
}

test "a day with no signs is one period" { expect shown([], [], day(1)) == ["0-24 /"] }

test "Monday begins with Sunday's ban, which an outranked sign doesn't divide" {
  expect shown([night_ban(), day_limit()], [], day(1))
    == ["0-6 n/", "6-18 d/", "18-22 /", "22-24 n/"]
}

test "a lifted sign is named only where it would have had a say" {
  expect shown([night_ban(), day_limit()], ["A"], day(1))
    == ["0-6 n/", "6-18 /d", "18-22 /", "22-24 n/"]
}

test "a permit that the sign names lifts it only inside that permit's zone" {
  (zone, verdict) = each(("A", Verdict.settled(:unlimited)), ("B", Verdict.settled(:limited(120))))
  posting = Posting { signs: [Frozen.of(day_limit())], zones: [zone] }
  at_noon =
    periods_for(posting, ["A", "B"], day(1)).filter(period => period.start <= 720 < period.end)
  expect at_noon.map(period => period.answer.verdict) == [verdict]
}

// A sign for these minutes of a weekday.
fn brief(id: Str, rank: Int, rule: Rule, weekday: Weekday, start: Minute, end: Int) -> Sign {
  Sign { ..sign(id, rank, rule), windows: [Window { weekday, start, end }] }
}

// Returns the start and end of each of Monday's grace periods, for five minutes' grace.
fn grace_periods(signs: [Sign], permits: [Text] = []) -> List<(Int, Int)> {
  periods(signs.map(each_sign => Frozen.of(each_sign)), permits, day(1), Grace(5, day(1), []))
    .filter(period => period.is_grace)
    .map(period => (period.start, period.end))
}

fn morning_ban() -> Sign { brief("m", 1, :no_parking, 1, 540, 660) }

test "a ban begins with a grace period, after parking with or without a limit" {
  expect grace_periods([morning_ban()]) == [(540, 545)]
  expect grace_periods([morning_ban(), day_limit()]) == [(540, 545)]
}

test "a grace period ends with a short ban, and a minute's parking earns another" {
  expect grace_periods([brief("s", 1, :no_parking, 1, 537, 539), morning_ban()])
    == [(537, 539), (540, 545)]
}

test "a grace period goes on into the next ban, which gets none of its own" {
  expect grace_periods([brief("s", 1, :no_parking, 1, 538, 540), morning_ban()])
    == [(538, 540), (540, 543)]
  expect grace_periods([brief("s", 1, :no_parking, 1, 535, 540), morning_ban()]) == [(535, 540)]
}

test "the Sunday before counts toward Monday's grace period" {
  expect grace_periods([brief("n", 1, :no_parking, 7, 1436, 1800)]) == [(0, 1)]
  expect grace_periods([brief("n", 1, :no_parking, 7, 1435, 1800)]) == []
  expect grace_periods([brief("n", 1, :no_parking, 1, 0, 360)]) == [(0, 5)]
  expect grace_periods([sign("always", 1, :no_parking)]) == []
}

// Two signs that disagree in these minutes of Monday, unless permit A lifts one.
fn quarrel(start: Minute, end: Int) -> List<Sign> {
  [
    brief("a", 2, :limited(60), 1, start, end),
    Sign { ..brief("b", 2, :limited(30), 1, start, end), except_permits: ["A"] },
  ]
}

test "a ban that follows a conflict has no grace period" {
  expect grace_periods(quarrel(539, 540) + [morning_ban()]) == []
}

test "flagged time under a higher ban ends a grace period for good" {
  expect grace_periods(quarrel(540, 541) + [morning_ban()]) == []
  expect grace_periods(quarrel(542, 543) + [morning_ban()]) == [(540, 542)]
  expect grace_periods(quarrel(545, 600) + [morning_ban()]) == [(540, 545)]
}

test "a driver whose permit lifts one of two flagged signs keeps the grace period" {
  expect grace_periods(quarrel(540, 600) + [morning_ban()], ["A"]) == [(540, 545)]

  rivals = [
    Sign { ..morning_ban(), except_permits: ["A"] },
    Sign { ..morning_ban(), id: "r", except_permits: ["B"] },
  ]
  expect grace_periods(rivals) == []
  expect grace_periods(rivals, ["A"]) == [(540, 545)]
}
