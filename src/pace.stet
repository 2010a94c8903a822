// How fast a reader really reads, and what that gives them on each day to come.
import ./days { Day }
import ./plan { Calendar }

// The pace comes from this many days before today.
pub const window_days = 56

// With fewer days than this to go on, the reader's starting pace stands in for the rest.
const enough_days = 14

// `had_work` means that pages in the reader's genres were waiting all day.
pub data PastDay { pages: Size, was_away: Bool, had_work: Bool }

// Pages in a week, to the nearest page, with halves going up. `History.pace_on` adds the cap.
//
// A day on which the reader was away or ran out of work can raise their pace, but can't lower it.
// Otherwise a quiet spell would lower the allowances, which would make it quieter still.
pub fn uncapped(starting_pace: Size, past: [PastDay]) -> Int {
  claim if past.all(day => day.was_away or not day.had_work) { result >= starting_pace }
  claim if past.size >= 14 and past.all(day => day.had_work and not day.was_away) {
    -past.size < 2 * (result * past.size - 7 * past.sum(day => day.pages)) <= past.size
  }

  busy = past.filter(day => day.is_busy())
  active = past.filter(day => day.is_busy() or day.pages > 0)
  max(average(starting_pace, busy), average(starting_pace, active))
}

fn PastDay.is_busy(self) -> Bool { @had_work and not @was_away }

fn average(starting_pace: Size, counted: [PastDay]) -> Int {
  missing_days = max(enough_days - counted.size, 0)
  pages = counted.sum(day => Int(day.pages))
  (total, count) = (7 * pages + starting_pace * missing_days, counted.size + missing_days)
  (2 * total + count) / (2 * count)
}

// A reader's recent days, in order, ending with the day `last`.
pub data History { starting_pace: Size, days: List<PastDay>, last: Day }

// The pages of the week that starts on `monday`, counting only the 56 days before `day`.
spec fn History.pages_in_week(self, monday: Day, day: Day) -> Int {
  @pages_between(max(monday, day - 56), min(monday + 7, day))
}

spec fn History.pages_between(self, start: Int, end: Int) -> Int {
  range_list(0, @days.size).sum(at => @part_between(at, start, end))
}

spec fn History.part_between(self, at: Int, start: Int, end: Int) -> Int {
  is_between = start <= @last + 1 - @days.size + at < end
  if is_between and @days.get(at) is some(day) { day.pages } else { 0 }
}

// Their pace on the last day, or on a later one if they've had nothing to read since.
pub fn History.pace_on(self, day: Day) -> Int {
  require day >= @last
  claim result <= @starting_pace or any monday: Day {
    (monday - 4) % 7 == 0 and result <= @pages_in_week(monday, day)  // Day 4 was a Monday.
  }

  // Without the cap, someone who empties their queue in a day would seem to read that much daily.
  cap = max(@starting_pace, @best_week(day))
  min(uncapped(@starting_pace, @between(day - window_days, day)), cap)
}

fn History.best_week(self, day: Day) -> Int {
  claim result == 0 or any monday: Day {
    (monday - 4) % 7 == 0 and result == @pages_in_week(monday, day)
  }

  first = day - window_days
  var best = 0
  for start in days.monday(first)..day by 7 {
    invariant best == 0 or any monday: Day {
      (monday - 4) % 7 == 0 and best == @pages_in_week(monday, day)
    }

    week = @between(max(start, first), min(start + 7, day))
    best = max(best, week.sum(past_day => Int(past_day.pages)))
    prove week.sum(past_day => Int(past_day.pages)) == @pages_in_week(start, day)
  }

  best
}

// Their days from `start`, up to but not including `end`.
fn History.between(self, start: Day, end: Day) -> List<PastDay> {
  claim result.sum(day => Int(day.pages)) == @pages_between(start, end)

  first = @last + 1 - @days.size
  var past = List<PastDay>()
  for at, past_day in @days {
    if start <= first + at < end { past.push(past_day) }
  }

  past
}

pub data Absence { first: Day, last: Day } where first <= last

pub fn Absence.covers(self, day: Day) -> Bool { @first <= day <= @last }

// What planning needs to know about a reader.
pub data Capacity {
  genres: List<Size>,
  pace: Size,
  absences: List<Absence>,
  read_today: Size,

  // It's none if pages wait in any of their genres, when their later paces can't be foreseen.
  idle_history: History? = none,
}

// One weekday's part of a weekly pace. The remainder is spread through the week.
fn share(pace: Size, weekday: Int) -> Int { pace * (weekday + 1) / 7 - pace * weekday / 7 }

pub proof fn a_week_has_exactly_the_pace(pace: Size) {
  claim share(pace, 0)
      + share(pace, 1)
      + share(pace, 2)
      + share(pace, 3)
      + share(pace, 4)
      + share(pace, 5)
      + share(pace, 6)
    == pace
}

pub fn Capacity.pages_on(self, day: Day) -> Int {
  spec is_away = any absence in @absences { absence.first <= day <= absence.last }
  claim result == if is_away { 0 } else { share(@pace, days.weekday(day)) }
  claim 0 <= result <= @pace / 7 + 1

  if @absences.any(absence => absence.covers(day)) { 0 } else { share(@pace, days.weekday(day)) }
}

// The pages that are left from today through `last`. What's been read today isn't offered again.
pub fn Capacity.calendar(self, today: Day, last: Day) -> Calendar {
  require today <= last
  claim result.genres == @genres and result.pages.size == last - today + 1
  claim result.pages[0] == max(@pages_on(today) - @read_today, 0)
  claim every ahead in 1..result.pages.size { result.pages[ahead] == @pages_on(today + ahead) }

  var pages = List.filled_by(last - today + 1, ahead => @pages_on(today + ahead))
  pages[0] = max(pages[0] - @read_today, 0)
  Calendar { genres: @genres, pages }
}

// The average of the weeks that start with today's, so that an absence lowers the intake before it.
pub fn Capacity.weekly_pages(self, today: Day, weeks: Int) -> Int {
  monday = days.monday(today)
  var total = 0
  for day in monday..monday + 7 * weeks { total += @pages_on(day) }
  total / weeks
}
