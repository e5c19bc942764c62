import ./samples { day, hours, sign }

fn night_ban(weekday: Weekday, take except_holidays: HolidayException = :named([])) -> Sign {
  Sign { ..sign("N", 1, :no_parking), windows: [hours(weekday, 22, 30)], except_holidays }
}

test "Sunday night's ban runs into Monday, and not into Sunday morning" {
  ban = night_ban(7)
  expect not ban.is_in_force([], day(7), 0)
  expect not ban.is_in_force([], day(7), 22 * 60 - 1)
  expect ban.is_in_force([], day(7), 22 * 60)
  expect ban.is_in_force([], day(1), 6 * 60 - 1)
  expect not ban.is_in_force([], day(1), 6 * 60)
}

test "a ban that began the evening before runs on into a holiday" {
  expect night_ban(7, :every_holiday).is_in_force([], day(1, holidays: ["Labor Day"]), 60)
}

test "a ban that would begin on a holiday is lifted for the whole night" {
  ban = night_ban(1, :every_holiday)
  expect not ban.is_in_force([], day(1, holidays: ["Labor Day"]), 23 * 60)
  expect not ban.is_in_force([], day(2, yesterday: ["Labor Day"]), 60)
}

test "a holiday lifts only a sign that names it" {
  labor_day = day(1, holidays: ["Labor Day"])
  expect night_ban(1).is_in_force([], labor_day, 23 * 60)
  expect night_ban(1, :named(["Christmas"])).is_in_force([], labor_day, 23 * 60)
  expect not night_ban(1, :named(["Christmas", "Labor Day"])).is_in_force([], labor_day, 23 * 60)
}

test "a permit lifts only a sign that names it" {
  ban = Sign { ..sign("P", 1, :no_parking), except_permits: ["A"] }
  expect ban.is_in_force(["B"], day(3), 0)
  expect not ban.is_in_force(["B", "A"], day(3), 0)
}
