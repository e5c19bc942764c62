import ./samples { date }

// These 28 years have every kind of month, starting on every weekday, and 2100 isn't a leap year.
test "an ordinal picks the date that counting a month's weekdays does" {
  all = date("2085-01-01").through(date("2112-12-31"))
  for _, same in all.group_by(day => (day.year, day.month, day.weekday())) {
    for index, day in same {
      for nth in 0..5 {
        var ordinals = Ordinals { numbered: [false; 5], last: false }
        ordinals.numbered[nth] = true
        expect ordinals.allow(day) == (index == nth)
      }

      expect Ordinals { numbered: [false; 5], last: true }.allow(day) == (index == same.size - 1)
      expect every_week.allow(day)
    }
  }
}
