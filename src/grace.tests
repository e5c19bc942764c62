import ./calendar { Weekday }
import ./curbs { Posting }
import ./samples { day, sign }
import ./signs { Rule, Window }
import ./timetable { periods_for }

// A sign for these minutes of a weekday.
fn brief(id: Str, rank: Int, rule: Rule, weekday: Weekday, start: Minute, end: Int) -> Sign {
  Sign { ..sign(id, rank, rule), windows: [Window { weekday, start, end }] }
}

fn morning_ban() -> Sign { brief("m", 1, :no_parking, 1, 540, 660) }

// Two signs that disagree in these minutes of Monday, unless permit A lifts one.
fn quarrel(start: Minute, end: Int) -> List<Sign> {
  [
    brief("a", 2, :limited(60), 1, start, end),
    Sign { ..brief("b", 2, :limited(30), 1, start, end), except_permits: ["A"] },
  ]
}

// Returns the start and end of each of Monday's grace periods, for five minutes' grace.
fn grace_periods(signs: [Sign], permits: [Text] = []) -> List<(Int, Int)> {
  posting = Posting { signs: signs.map(each_sign => Frozen.of(each_sign)), zones: permits }
  periods_for(posting, permits, day(1), Grace(5, day(1), []))
    .filter(period => period.is_grace)
    .map(period => (period.start, period.end))
}

test "a ban begins with a grace period, after parking with or without a limit" {
  expect grace_periods([morning_ban()]) == [(540, 545)]
  expect grace_periods([morning_ban(), brief("d", 2, :limited(120), 1, 240, 1080)]) == [(540, 545)]
}

test "a grace period ends with a short ban, and a minute's parking earns another" {
  expect grace_periods([brief("s", 1, :no_parking, 1, 537, 539), morning_ban()])
    == [(537, 539), (540, 545)]
}

test "a grace period goes on into the next ban, which gets none of its own" {
  expect grace_periods([brief("s", 1, :no_parking, 1, 538, 540), morning_ban()])
    == [(538, 540), (540, 543)]
  expect grace_periods([brief("s", 1, :no_parking, 1, 535, 540), morning_ban()]) == [(535, 540)]
}

test "the Sunday before counts toward Monday's grace period" {
  expect grace_periods([brief("n", 1, :no_parking, 7, 1436, 1800)]) == [(0, 1)]
  expect grace_periods([brief("n", 1, :no_parking, 7, 1435, 1800)]) == []
  expect grace_periods([brief("n", 1, :no_parking, 1, 0, 360)]) == [(0, 5)]
  expect grace_periods([sign("always", 1, :no_parking)]) == []
}

test "a ban that follows a conflict has no grace period" {
  expect grace_periods(quarrel(539, 540) + [morning_ban()]) == []
}

test "flagged time under a higher ban ends a grace period for good" {
  expect grace_periods(quarrel(540, 541) + [morning_ban()]) == []
  expect grace_periods(quarrel(542, 543) + [morning_ban()]) == [(540, 542)]
  expect grace_periods(quarrel(545, 600) + [morning_ban()]) == [(540, 545)]
}

test "a driver whose permit lifts one of two flagged signs keeps the grace period" {
  expect grace_periods(quarrel(540, 600) + [morning_ban()], ["A"]) == [(540, 545)]

  rivals = [
    Sign { ..morning_ban(), except_permits: ["A"] },
    Sign { ..morning_ban(), id: "r", except_permits: ["B"] },
  ]
  expect grace_periods(rivals) == []
  expect grace_periods(rivals, ["A"]) == [(540, 545)]
}
