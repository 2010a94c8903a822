// Estimates when a manuscript that has no room today would be accepted, if the waiting lists are
// served and nothing else arrives.
// Readers who have pages waiting keep today's pace, and the others' goes where their history leads.
import ./admission { Arrival }
import ./days { Day }
import ./waitlist_forecast { Forecast }
import ./outlook { Outlook }
import ./plan { Calendar }
import ./planner { Planner }

const weeks_searched = 52

// It's none if all the days that it tries are closed, as when nobody reads the genre, or requests
// that haven't been met keep all the room. `writer` is a sample's, since it has to wait its turn.
pub fn estimate(
  take outlook: Outlook,
  arrival: Arrival,
  first: Day,
  take forecast: Forecast = Forecast {},
  writer: Text? = none,
) -> Day? {
  require first > outlook.today
  claim if result is some(day) { day >= first }

  forecast.serve(edit outlook)
  for day in days_tried(outlook.today + 1) {
    if day >= first or forecast.waiters.is_empty() { break }
    serve_until(edit outlook, edit forecast, day)
  }

  for day in days_tried(first) {
    serve_until(edit outlook, edit forecast, day)
    if writer is some(id) and not forecast.allows(outlook, id, arrival.genre) { continue }
    if admission.expected_day(outlook, arrival) is not none { return day }
  }

  none
}

// The day on which the entry with this id is expected to be accepted.
pub fn turn(take outlook: Outlook, take forecast: Forecast, id: Str) -> Day? {
  require forecast.has(id)

  forecast.serve(edit outlook)
  if not forecast.has(id) { return outlook.today }

  for day in days_tried(outlook.today + 1) {
    serve_until(edit outlook, edit forecast, day)
    if not forecast.has(id) { return day }
  }

  none
}

// `first`, the rest of its week, and then each Monday for a year.
fn days_tried(first: Day) -> List<Day> {
  claim every day in result { day >= first }

  next_monday = days.monday(first) + 7
  List.filled_by(next_monday - first, ahead => first + ahead)
    + List.filled_by(weeks_searched, week => next_monday + 7 * week)
}

// Moves on to a later day and serves the lists, on the days in between too where that matters.
fn serve_until(edit outlook: Outlook, edit forecast: Forecast, day: Day) {
  while outlook.today < day {
    tomorrow = outlook.today + 1
    next = if tomorrow < day and forecast.try_add_day(outlook) { tomorrow } else { day }
    read_until(edit outlook, next)
    forecast.serve(edit outlook)
  }
}

// Moves an outlook on to the start of a later day. The readers follow their plan, or while they're
// behind and have none, take the waiting pages in the order of their dates, late or not. Those
// samples may lead to requests, so their kept room only comes free as the readers would have had
// time for it. Stalled room waits for a manuscript or an answer that may never come, so it stays.
fn read_until(edit outlook: Outlook, day: Day) {
  var time_left = outlook.readers.map(reader => Calendar {
    genres: reader.genres,
    pages: [reader.calendar(outlook.today, day - 1).pages.sum()],
  })

  follow_plan(edit outlook, day, edit time_left)

  var reading = Planner.for_one_period(time_left, outlook.genres.size)
  for edit batch in outlook.unread {
    batch.pages -= reading.place(batch.genre, batch.pages)
    batch.due -= day - outlook.today
  }

  outlook.unread.retain(batch => batch.pages > 0)

  is_new_week = days.monday(day) != days.monday(outlook.today)
  for genre, edit load in outlook.genres {
    load.kept_pages -= reading.place(genre, load.kept_pages - load.stalled_pages)
    if is_new_week { load.accepted_this_week = 0 }
  }

  for edit reader in outlook.readers {
    reader.read_today = 0
    if reader.idle_history is some(history) { reader.pace = history.pace_on(day) }
  }

  outlook.today = day
}

// Takes what's planned before `day` off the waiting pages and the readers' time. Readers are given
// a genre and a date, and take those pages in the queue's order.
fn follow_plan(edit outlook: Outlook, day: Day, edit time_left: [Calendar]) {
  plan = planner.find_plan(outlook.calendars(), outlook.unread) else return
  var planned = Map<(Size, Int), Int>()
  for work in plan.filter(work => outlook.today + work.day < day) {
    batch = outlook.unread[work.batch]
    planned.get_or_insert((batch.genre, batch.due), 0) += work.pages
    time_left[work.reader].pages[0] -= work.pages
  }

  for edit batch in outlook.unread {
    edit left = planned.get((batch.genre, batch.due)) else continue
    taken = min(left, batch.pages)
    batch.pages -= taken
    left -= taken
  }
}
