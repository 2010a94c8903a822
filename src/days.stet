// Days are kept as numbers, so that they can be added. Each one starts at midnight UTC.
import time { Date }

pub type Day = Int  // 1970-01-01 is day 0.

pub fn containing(moment: Moment) -> Day { time.date(moment).day_number() }

pub fn date(day: Day) -> Date { Date.from_day_number(day) }

// Monday is 0, and Sunday is 6.
pub fn weekday(day: Day) -> Int { (day + 3).floor_mod(7) }

pub fn monday(day: Day) -> Day {
  claim result <= day < result + 7 and (result - 4) % 7 == 0  // 1970-01-05 was a Monday.

  day - weekday(day)
}

test "weeks start on the calendar's Mondays" (given: Date) {
  expect weekday(given.day_number()) == given.weekday() - 1
}
