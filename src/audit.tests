import ./calendar { Holiday, days_through }
import ./dates { Dates }
import ./samples { date, hours, sign }

fn audited(signs: [Sign], from: Str, to: Str, holidays: [Holiday] = []) -> List<Text> {
  days = days_through(date(from), date(to), holidays)
  findings(signs.map(each_sign => Frozen.of(each_sign)), days).map(finding => {
    ends = [finding.earliest, finding.latest].map(end => {
      "{end.date} {end.hours.map(part => "{part.start / 60}-{part.end / 60}").join(" ")}"
    })

    "{finding.pair.first.id}{finding.pair.second.id} {finding.date_count}: {ends.join(", ")}"
  })
}

fn limit() -> Sign { sign("a", 2, :limited(60)) }

fn sunday_night_ban() -> Sign {
  Sign { ..sign("b", 2, :no_parking), windows: [hours(7, 22, 30)], except_holidays: :every_holiday }
}

test "a night is two dates, and a range cuts it at midnight" {
  signs = [limit(), sunday_night_ban()]
  expect audited(signs, "2027-01-04", "2027-01-17") == ["ab 4: 2027-01-04 0-6, 2027-01-17 22-24"]
  expect audited(signs, "2027-01-05", "2027-01-09") == []
  expect audited(signs, "2027-01-10", "2027-01-10") == ["ab 1: 2027-01-10 22-24, 2027-01-10 22-24"]
}

test "a holiday on the eve of the range lifts its first morning" {
  holidays = [Holiday { date: date("2027-01-03"), name: "Fair" }]
  expect audited([limit(), sunday_night_ban()], "2027-01-04", "2027-01-10", holidays)
    == ["ab 1: 2027-01-10 22-24, 2027-01-10 22-24"]
}

test "a sign's last night can meet another's first morning" {
  ending = Sign { ..sunday_night_ban(), dates: Dates { last: date("2027-01-10") } }
  starting = Sign { ..limit(), dates: Dates { first: date("2027-01-11") } }
  expect audited([starting, ending], "2027-01-01", "2027-12-31")
    == ["ab 1: 2027-01-11 0-6, 2027-01-11 0-6"]
}

test "hours that only touch make no date" {
  evening = Sign { ..limit(), windows: [hours(7, 18, 22), hours(1, 6, 9)] }
  expect audited([evening, sunday_night_ban()], "2027-01-01", "2027-12-31") == []
}

test "the first and last dates of the calendar can be audited" {
  signs = [limit(), Sign { ..sunday_night_ban(), windows: [hours(5, 22, 30)] }]
  expect audited(signs, "0000-01-01", "0000-01-08") == ["ab 2: 0000-01-07 22-24, 0000-01-08 0-6"]
  expect audited(signs, "9999-12-25", "9999-12-31") == ["ab 2: 9999-12-25 0-6, 9999-12-31 22-24"]
}
