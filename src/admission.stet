// Whether there's room for a manuscript, and when it's expected to have been read.
import ./allowances
import ./bottleneck { is_most }
import ./days { Day }
import ./kept_room
import ./outlook { Outlook }
import ./plan { Batch, can_be_read }
import ./planner { Planner }
import ./terms { Pages }

pub type Kind = sample | full
pub data Arrival { genre: Size, kind: Kind, pages: Pages }

// The day on which the plan finishes the new pages, or none if there's no room for them.
pub fn expected_day(outlook: Outlook, arrival: Arrival) -> Day? {
  spec new = Batch { genre: arrival.genre, due: 7 * outlook.response_weeks, pages: arrival.pages }
  claim if result is some(day) { outlook.today <= day <= outlook.today + new.due }

  // A full manuscript may use the room that was kept. A sample leaves all of it that fits, and
  // adds its own.
  claim if result is not none and arrival.kind is :full {
    can_be_read(outlook.calendars(), outlook.unread + [new])
  }

  claim if result is not none and arrival.kind is :sample {
    kept_room.fit(outlook) is some(kept)
      and is_most(outlook.calendars(), outlook.unread, outlook.kept(), kept.batches)
      and can_be_read(
        outlook.calendars(),
        outlook.unread + with_sample(outlook, kept.batches, arrival),
      )
  }

  claim if result is not none and arrival.kind is :sample {
    allowances.remaining(outlook)[arrival.genre] > 0
  }

  (genre, due, calendars) = (arrival.genre, outlook.days_to_answer(), outlook.calendars())
  batches = outlook.unread + [Batch { genre, due, pages: arrival.pages }]
  plan = try planner.find_plan(calendars, batches)
  if arrival.kind is :sample and not has_place(outlook, arrival) { return none }

  // That's the plan that readers will be shown, which has no kept room. It gives them a genre and a
  // date, and the new pages are the last in line of those.
  in_line =
    plan.filter(work => batches[work.batch].genre == genre and batches[work.batch].due == due)
  last = in_line.max_by(work => work.day) else panic("a plan reads every batch")
  outlook.today + last.day
}

fn has_place(outlook: Outlook, sample: Arrival) -> Bool {
  room = kept_room.fit(outlook) else return false
  var tried = copy room
  own_room = outlook.genres[sample.genre].terms.room_per_sample()
  if not tried.try_add(sample.genre, sample.pages + own_room) { return false }

  tried.check_plan(outlook, outlook.unread + with_sample(outlook, room.batches, sample))
  allowances.remaining_beside(outlook, room)[sample.genre] > 0
}

// A new sample is due on the same day as the kept room, so it joins its genre's batch.
fn with_sample(outlook: Outlook, kept: [Batch], sample: Arrival) -> List<Batch> {
  require sample.genre < outlook.genres.size
  spec added = sample.pages + outlook.genres[sample.genre].terms.room_per_sample()
  claim result.size == kept.size
  claim every genre, batch in result {
    batch.genre == kept[genre].genre
      and batch.due == kept[genre].due
      and batch.pages == kept[genre].pages + if genre == sample.genre { added } else { 0 }
  }

  var batches = copy kept
  batches[sample.genre].pages += sample.pages + outlook.genres[sample.genre].terms.room_per_sample()
  batches
}

// Whether a moved sample's unread pages and kept room fit without taking time from anything else,
// even if the rest doesn't all fit. Late pages take no planned time. The outlook leaves it out.
pub fn has_time_for_moved(outlook: Outlook, unread: Batch) -> Bool {
  own_room = outlook.genres[unread.genre].terms.room_per_sample()
  kept = Batch { genre: unread.genre, due: outlook.days_to_answer(), pages: own_room }
  added = [unread, kept].filter(batch => batch.due >= 0)
  others = (outlook.unread + outlook.kept()).sorted_by(batch => batch.due)

  var planner = Planner(Outlook { ..outlook, unread: others + added }.calendars(), others + added)
  for at, batch in others { _ = planner.place(at, batch.pages) }
  for at, batch in added {
    if not planner.try_place(others.size + at, batch.pages) { return false }
  }

  true
}
