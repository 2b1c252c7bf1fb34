// Which month the calendar opens at, and where its days go.
import time { Date, YearMonth }
import ./tide { can_be_chosen }

pub fn opening_month(open_day: Date?, today: Date) -> YearMonth {
  if open_day is some(day) and can_be_chosen(day, today) {
    day.year_month()
  } else {
    today.year_month()
  }
}

// Each week runs from Monday to Sunday, with none for a day of another month.
pub fn weeks_of(month: YearMonth) -> List<List<Date?>> {
  (first, last) = (month.first_day(), month.last_day())
  var cells: List<Date?> = List.filled(first.weekday() - 1, none)
  for day in first.through(last) { cells.push(day) }

  cells.grow_by(7 - last.weekday(), none)
  List.filled_by(cells.size / 7, week => cells[week * 7..week * 7 + 7])
}
