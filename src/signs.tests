import ./samples { date, day, hours, sign }

fn night_ban(weekday: Weekday, take except_holidays: HolidayException = :named([])) -> Sign {
  Sign { ..sign("N", 1, :no_parking), windows: [hours(weekday, 22, 30)], except_holidays }
}

test "Sunday night's ban runs into Monday, and not into Sunday morning" {
  ban = night_ban(7)
  expect not ban.is_in_force([], day(7), 0)
  expect not ban.is_in_force([], day(7), 22 * 60 - 1)
  expect ban.is_in_force([], day(7), 22 * 60)
  expect ban.is_in_force([], day(1), 6 * 60 - 1)
  expect not ban.is_in_force([], day(1), 6 * 60)
}

test "a ban that began the evening before runs on into a holiday" {
  expect night_ban(7, :every_holiday).is_in_force([], day(1, holidays: ["Labor Day"]), 60)
}

test "a ban that would begin on a holiday is lifted for the whole night" {
  ban = night_ban(1, :every_holiday)
  expect not ban.is_in_force([], day(1, holidays: ["Labor Day"]), 23 * 60)
  expect not ban.is_in_force([], day(2, yesterday: ["Labor Day"]), 60)
}

test "a holiday lifts only a sign that names it" {
  labor_day = day(1, holidays: ["Labor Day"])
  expect night_ban(1).is_in_force([], labor_day, 23 * 60)
  expect night_ban(1, :named(["Christmas"])).is_in_force([], labor_day, 23 * 60)
  expect not night_ban(1, :named(["Christmas", "Labor Day"])).is_in_force([], labor_day, 23 * 60)
}

test "a permit lifts only a sign that names it" {
  ban = Sign { ..sign("P", 1, :no_parking), except_permits: ["A"] }
  expect ban.is_in_force(["B"], day(3), 0)
  expect not ban.is_in_force(["B", "A"], day(3), 0)
}

fn is_in_force_on(ban: Sign, text: Str, hour: Int) -> Bool {
  ban.is_in_force([], Day(date(text), []), hour * 60)
}

test "a night is counted in the month and the week in which it begins" {
  ordinals = Ordinals { numbered: [false; 5], last: true }
  ban = Sign { ..night_ban(7), windows: [Window { ..hours(7, 22, 30), ordinals }] }
  expect is_in_force_on(ban, "2027-02-28", 23) and is_in_force_on(ban, "2027-03-01", 5)

  // That's the last Monday, but the Sunday before it wasn't the last Sunday.
  expect not is_in_force_on(ban, "2027-02-21", 23) and not is_in_force_on(ban, "2027-02-22", 5)
}

test "a ban runs on from its last evening, and doesn't reach into its first morning" {
  ban = Sign {
    ..night_ban(1),
    windows: [hours(1, 22, 30), hours(2, 22, 30)],
    dates: Dates { first: date("2027-03-02"), last: date("2027-03-08") },
  }

  expect not is_in_force_on(ban, "2027-03-02", 5) and is_in_force_on(ban, "2027-03-02", 22)
  expect is_in_force_on(ban, "2027-03-09", 5) and not is_in_force_on(ban, "2027-03-09", 22)
}
