import ./samples { day, hours, sign }

fn flagged(signs: [Sign], take monday_holidays: List<Text> = []) -> List<Text> {
  week = [day(1, holidays: monday_holidays), day(7)]
  find(signs.map(each_sign => Frozen.of(each_sign)), week).map(conflict => {
    times = conflict.hours.map(part => "{part.weekday}:{part.start / 60}-{part.end / 60}")
    Pair { first, second, span } = conflict.pair
    "{first.id}{second.id} {span.from}-{span.to} {times.join(" ")}"
  })
}

fn limit() -> Sign {
  Sign { ..sign("a", 2, :limited(60)), span: Span { from: 20, to: 60 } }
}

fn ban() -> Sign {
  Sign { ..sign("b", 2, :no_parking), span: Span { from: 50, to: 90 } }
}

test "a conflict has the place and the hours that two signs share, over the end of the week" {
  night_ban = Sign { ..ban(), windows: [hours(7, 22, 30), hours(7, 23, 24)] }
  expect flagged([limit(), night_ban]) == ["ab 50.00-60.00 1:0-6 7:22-24"]
}

test "signs that only touch, in place or in time, don't conflict" {
  expect flagged([limit(), Sign { ..ban(), span: Span { from: 60, to: 90 } }]) == []
  morning = Sign { ..limit(), windows: [hours(1, 8, 12)] }
  expect flagged([morning, Sign { ..ban(), windows: [hours(1, 12, 18)] }]) == []
}

test "signs that agree, or that differ in rank, don't conflict" {
  expect flagged([limit(), Sign { ..ban(), rule: :limited(60) }, Sign { ..ban(), rank: 1 }]) == []
}

test "two bans conflict just when each excepts a permit that the other doesn't" {
  (one, other, count) =
    each(("A B", "B C", 1), ("A", "B C", 1), ("A B", "B A", 0), ("B", "A B C", 0), ("A", "", 0))
  bans = [one, other].map(permits => {
    Sign { ..ban(), except_permits: permits.words().map(permit => "{permit}") }
  })

  expect flagged(bans).size == count and flagged(bans.reversed()).size == count
}

test "two bans that differ only in their holidays don't conflict" {
  expect flagged([
    Sign { ..ban(), except_holidays: :named(["Christmas"]) },
    Sign { ..ban(), except_holidays: :named(["Labor Day"]) },
  ]) == []
}

test "neither a higher sign nor a permit hides a conflict" {
  expect flagged([limit(), Sign { ..ban(), except_permits: ["A"] }, sign("c", 1, :no_parking)])
    == ["ab 50.00-60.00 1:0-24 7:0-24"]
}

test "a sign that a holiday lifts contradicts nothing that day" {
  expect flagged([limit(), Sign { ..ban(), except_holidays: :every_holiday }], ["Labor Day"])
    == ["ab 50.00-60.00 7:0-24"]
}
