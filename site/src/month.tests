import ./helpers { day }

test "the calendar opens at the open pool's month only if it has that day" {
  opened = ["2026-01-01", "2027-02-28", "2025-12-31", "2027-04-01"].map(open => {
    "{opening_month(day(open), day("2027-03-01"))}"
  })

  expect opened == ["2026-01", "2027-02", "2027-03", "2027-03"]
  expect "{opening_month(none, day("2027-03-01"))}" == "2027-03"
}

test "a month has each of its days once, under its weekday, and no empty week" (month: YearMonth) {
  weeks = weeks_of(month)
  days = weeks.flat_map(week => week.filter_map(cell => cell))
  expect days == month.first_day().through(month.last_day())
  for week in weeks {
    expect week.size == 7 and week.any(cell => cell is not none)
    for column, cell in week { expect cell is none or cell?.weekday() == column + 1 }
  }
}
