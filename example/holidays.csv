date,holiday
2027-01-01,New Year's Day
2027-01-18,Martin Luther King Day
2027-07-04,Independence Day
