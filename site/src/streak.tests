fn figures(today: Int, days: [Int]) -> (Int, Int) {
  Streak { current, longest } = streak_on(today, Set.of(days))
  (current, longest)
}

test "a streak ends today or yesterday, and the longest may be anywhere" {
  expect figures(10, []) == (0, 0)
  expect figures(10, [9, 10, 8]) == (3, 3)
  expect figures(10, [9, 8]) == (2, 2)
  expect figures(10, [8, 7]) == (0, 2)
  expect figures(10, [10, 3, 8, 1, 2]) == (1, 3)
}

test "a player whose date goes back, as on a flight east over the Pacific, keeps the longest" {
  expect figures(10, [9, 10, 11]) == (2, 3)
}

// Each mark is a day, and the last is today.
test "a streak matches a row of marks that's split at each missed day" (marks: List<Bool>) {
  row = marks.map(is_counted => if is_counted { "x" } else { " " }).join("")
  current = (row.strip_suffix(" ") else row).split(' ').list().last()?.size else 0
  longest = row.split(' ').list().map(run => run.size).max() else 0
  days = List.filled_by(marks.size, day => day).filter(day => marks[day])
  expect figures(marks.size - 1, days.reversed()) == (current, longest)
}
