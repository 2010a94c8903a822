// A writer's own limit, which is a count of accepted samples in a rolling period.
import ./days { Day }

pub data Usage {
  limit: Size,
  period_days: Int,
  accepted: List<Day>,  // The days on which their samples were accepted, in order.
}

pub fn Usage.used(self, day: Day) -> Int {
  @accepted.count(accepted => accepted + @period_days > day)
}

// The first day from today on when they may send another. It's none if their limit is 0.
pub fn Usage.next_free_day(self, today: Day) -> Day? {
  claim (result is none) == (@limit == 0)
  claim if result is some(day) { day >= today }

  if @limit == 0 { return none }
  if @accepted.size < @limit { return today }
  max(@accepted[@accepted.size - @limit] + @period_days, today)
}

type Soon = Int where 0 <= it <= 20
type Few = Int where 0 <= it <= 4

test "the next free day is the first on which the limit isn't used up" (
  accepted: List<Soon>,
  limit: Few,
  today: Soon,
) {
  usage = Usage { limit, period_days: 7, accepted: accepted.map(day => Int(day)).sorted() }
  free_days = List.filled_by(40, ahead => today + ahead).filter(day => usage.used(day) < limit)
  expect usage.next_free_day(today) == free_days.first()
}
