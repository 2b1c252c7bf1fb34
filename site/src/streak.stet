// Runs of counted days. A day is given by its number, so that the next is one more.

pub data Streak { current: Int, longest: Int }

// The `length` days that end with `last` all count.
spec fn is_run(counted: Set<Int>, last: Int, length: Int) -> Bool {
  length >= 0 and every day in last - length + 1..=last { counted.has(day) }
}

pub fn streak_on(today: Int, counted: Set<Int>) -> Streak {
  // It reaches back to the latest day that was missed. Today isn't missed until it's over.
  spec last = if counted.has(today) { today } else { today - 1 }
  claim is_run(counted, last, result.current) and not counted.has(last - result.current)
  claim is_longest(counted, result.longest)
  claim result.current <= result.longest

  Streak {
    current: run_ending(if counted.has(today) { today } else { today - 1 }, counted),
    longest: longest_run(counted),
  }
}

fn run_ending(last: Int, counted: Set<Int>) -> Int {
  claim is_run(counted, last, result) and not counted.has(last - result)

  var length = 0
  while counted.has(last - length) { length += 1 }

  length
}

spec fn is_longest(counted: Set<Int>, length: Int) -> Bool {
  (length == 0 or any last in counted { is_run(counted, last, length) })
    and every last in counted { not is_run(counted, last, length + 1) }
}

fn longest_run(counted: Set<Int>) -> Int {
  claim is_longest(counted, result)

  days = counted.keys().sorted()
  var longest = 0, length = 0
  for index, day in days {
    // `length` is that of the whole run up to the day before in the list.
    invariant index == 0
      or (is_run(counted, days[index - 1], length) and not counted.has(days[index - 1] - length))
    invariant longest == 0 or any last in counted { is_run(counted, last, longest) }
    invariant every last in days[..index] { not is_run(counted, last, longest + 1) }

    prove counted.has(day - 1) == (index > 0 and days[index - 1] == day - 1)
    length = if counted.has(day - 1) { length + 1 } else { 1 }
    longest = max(longest, length)
  }

  longest
}
