// Whether there's room for a manuscript, and when it's expected to have been read.
import ./allowances
import ./days { Day }
import ./outlook { Outlook }
import ./plan { Batch, can_be_read }
import ./planner
import ./terms { Pages }

pub type Kind = sample | full
pub data Arrival { genre: Size, kind: Kind, pages: Pages }

// The day on which the plan finishes the new pages, or none if there's no room for them.
pub fn expected_day(outlook: Outlook, arrival: Arrival) -> Day? {
  spec new = Batch { genre: arrival.genre, due: 7 * outlook.response_weeks, pages: arrival.pages }
  claim if result is some(day) { outlook.today <= day <= outlook.today + new.due }

  // A full manuscript may use the room that was kept. A sample leaves it all, and adds its own.
  claim if result is not none and arrival.kind is :full {
    can_be_read(outlook.calendars(), outlook.waiting + [new])
  }

  claim if result is not none and arrival.kind is :sample {
    can_be_read(
      outlook.calendars(),
      outlook.waiting + [new] + outlook.with_room_for_sample(arrival.genre).kept(),
    )
  }

  claim if result is not none and arrival.kind is :sample {
    allowances.remaining(outlook)[arrival.genre] > 0
  }

  (genre, due, calendars) = (arrival.genre, outlook.days_to_answer(), outlook.calendars())
  batches = outlook.waiting + [Batch { genre, due, pages: arrival.pages }]
  if arrival.kind is :sample {
    _ = try planner.find_plan(calendars, batches + outlook.with_room_for_sample(genre).kept())
    if allowances.remaining(outlook)[genre] <= 0 { return none }
  }

  // This is the plan that readers will be shown, which has no kept room. It gives them a genre and
  // a date, and the new pages are the last in line of those.
  plan = try planner.find_plan(calendars, batches)
  in_line =
    plan.filter(work => batches[work.batch].genre == genre and batches[work.batch].due == due)
  last = in_line.max_by(work => work.day) else panic("a plan reads every batch")
  outlook.today + last.day
}
