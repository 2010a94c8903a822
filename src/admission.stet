// Whether there's room for a manuscript, and when it's expected to have been read.
import ./allowances
import ./days { Day }
import ./outlook { Outlook }
import ./plan { Batch, can_be_read }
import ./planner
import ./terms { Pages }

pub type Kind = sample | full
pub data Arrival { genre: Size, kind: Kind, pages: Pages }

// The day on which the plan finishes the new pages, or none if there's no room for them.
pub fn expected_day(outlook: Outlook, arrival: Arrival) -> Day? {
  spec new = Batch { genre: arrival.genre, due: 7 * outlook.response_weeks, pages: arrival.pages }
  claim if result is some(day) { outlook.today <= day <= outlook.today + new.due }

  // A full manuscript may use the room that was kept. A sample leaves it all, and adds its own.
  claim if result is not none and arrival.kind is :full {
    can_be_read(outlook.calendars(), outlook.waiting + [new])
  }

  claim if result is not none and arrival.kind is :sample {
    can_be_read(
      outlook.calendars(),
      outlook.waiting + [new] + outlook.with_room_for_sample(arrival.genre).kept(),
    )
  }

  claim if result is not none and arrival.kind is :sample {
    allowances.remaining(outlook)[arrival.genre] > 0
  }

  var batches = outlook.waiting
    + [Batch { genre: arrival.genre, due: outlook.days_to_answer(), pages: arrival.pages }]
  if arrival.kind is :sample {
    if allowances.remaining(outlook)[arrival.genre] <= 0 { return none }
    batches += outlook.with_room_for_sample(arrival.genre).kept()
  }

  plan = try planner.find_plan(outlook.calendars(), batches)
  last = plan.filter(work => work.batch == outlook.waiting.size).max_by(work => work.day)
    else panic("a plan reads every batch")
  outlook.today + last.day
}
