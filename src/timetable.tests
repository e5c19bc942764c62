import ./answers { Verdict }
import ./samples { day, hours, sign }

fn ids(signs: [Frozen<Sign>]) -> Text { signs.map(each_sign => each_sign.id).join("") }

// Each period is shown as its hours, the signs that decide it and then those that are lifted.
fn shown(signs: [Sign], permits: [Text], today: Day) -> List<Text> {
  periods(signs.map(each_sign => Frozen.of(each_sign)), permits, today).map(period => {
    lifted = period.lifted.map(lift => lift.sign)
    "{period.start / 60}-{period.end / 60} {ids(period.answer.signs)}/{ids(lifted)}"
  })
}

fn night_ban() -> Sign {
  Sign { ..sign("n", 1, :no_parking), windows: [hours(7, 22, 30), hours(1, 22, 30)] }
}

fn day_limit() -> Sign {
  Sign { ..sign("d", 2, :limited(120)), windows: [hours(1, 4, 18)], except_permits: ["A"] }
}

test "a day with no signs is one period" { expect shown([], [], day(1)) == ["0-24 /"] }

test "Monday begins with Sunday's ban, which an outranked sign doesn't divide" {
  expect shown([night_ban(), day_limit()], [], day(1))
    == ["0-6 n/", "6-18 d/", "18-22 /", "22-24 n/"]
}

test "a lifted sign is named only where it would have had a say" {
  expect shown([night_ban(), day_limit()], ["A"], day(1))
    == ["0-6 n/", "6-18 /d", "18-22 /", "22-24 n/"]
}

test "a permit that the sign names lifts it only inside that permit's zone" {
  (zone, verdict) = each(("A", Verdict.settled(:unlimited)), ("B", Verdict.settled(:limited(120))))
  posting = Posting { signs: [Frozen.of(day_limit())], zones: [zone] }
  at_noon =
    periods_for(posting, ["A", "B"], day(1)).filter(period => period.start <= 720 < period.end)
  expect at_noon.map(period => period.answer.verdict) == [verdict]
}
