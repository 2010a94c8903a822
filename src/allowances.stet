// How many more samples each genre can take this week.
//
// Samples are handed out one at a time, in the order of turns.stet. Each has to fit twice: behind
// the waiting pages and the kept room, so that it's answered in time, and in one week's reading, so
// that a quiet agency doesn't fill its whole promise on a Monday.
import ./kept_room { KeptRoom }
import ./outlook { Outlook }
import ./plan { Batch, Calendar, can_be_read }
import ./planner { Planner }
import ./set_aside { SetAside }
import ./turns { Turns }

// The waiting pages and the kept room, with these counts of new samples at their longest.
fn workload_with(outlook: Outlook, kept: [Batch], counts: [Int]) -> List<Batch> {
  require kept.size == outlook.genres.size and counts.size == outlook.genres.size
  spec first_kept = outlook.unread.size
  claim result.size == first_kept + outlook.genres.size and result[..first_kept] == outlook.unread
  claim every genre, load in outlook.genres {
    result[first_kept + genre].genre == kept[genre].genre
      and result[first_kept + genre].due == kept[genre].due
      and result[first_kept + genre].pages
        == kept[genre].pages
          + counts[genre] * (load.terms.sample_pages + load.terms.room_per_sample())
  }

  var batches = copy kept
  for genre, load in outlook.genres {
    batches[genre].pages += counts[genre] * load.terms.sample_cost()
  }

  outlook.unread + batches
}

pub fn remaining(outlook: Outlook) -> List<Int> {
  claim result.size == outlook.genres.size

  // Every genre's allowance can be used up together.
  claim result.all(count => count == 0)
    or (kept_room.fit(outlook) is some(kept)
      and can_be_read(outlook.calendars(), workload_with(outlook, kept.batches, result)))

  room = kept_room.fit(outlook) else return List.filled(outlook.genres.size, 0)
  remaining_beside(outlook, room)
}

// The same, for a caller that has already fitted the kept room.
pub fn remaining_beside(outlook: Outlook, take room: KeptRoom) -> List<Int> {
  (counts, set_aside) = hand_out(outlook, edit room)
  set_aside.give_back(edit room)  // It's promised to nobody yet, so it has no part in the plan.
  room.check_plan(outlook, workload_with(outlook, room.batches, counts))
  counts
}

// Returns each genre's count of places, and the room that's set aside. Both are added to `room`.
fn hand_out(outlook: Outlook, edit room: KeptRoom) -> (List<Int>, SetAside) {
  claim result.0.size == outlook.genres.size

  var turns = Turns(outlook), week = Week(outlook), set_aside = SetAside(outlook)
  var counts = List.filled(outlook.genres.size, 0)
  while turns.next() is some(genre) {
    cost = outlook.genres[genre].terms.sample_cost()
    if not week.try_add(genre) {
      turns.close(genre)
    } else if room.try_add(genre, cost) {
      counts[genre] += 1
    } else {
      turns.close(genre)
      keeps_turn = counts[genre] == 0 and set_aside.try_take(edit room, genre, cost)
      if not keeps_turn { week.take_back(genre) }
    }
  }

  (counts, set_aside)
}

// The places as an estimate counts them, with what tells it when they may change.
pub data Places {
  counts: List<Int>,
  is_room_short: Bool,         // Unless it is, it's only the week that limits the counts.
  is_contested: Bool = false,  // Whether room is set aside in a genre that shares a reader.
}

// An estimate promises nothing, so this checks no plan.
pub fn foresee(outlook: Outlook) -> Places {
  var room = kept_room.fit(outlook)
    else return Places { counts: List.filled(outlook.genres.size, 0), is_room_short: true }

  (counts, set_aside) = hand_out(outlook, edit room)
  is_contested = set_aside.pages.any(((genre, _)) => turns.shares_a_reader(outlook, genre))
  Places { counts, is_room_short: room.has_run_out, is_contested }
}

// One week's reading, and how much of it a sample of each genre takes.
type Week { planner: Planner, sample_costs: List<Int> }

// Starts with the samples that were accepted this week.
fn Week.new(outlook: Outlook) -> Week {
  calendars = outlook.readers.map(reader => Calendar {
    genres: reader.genres,
    pages: [reader.weekly_pages(outlook.today, outlook.response_weeks)],
  })

  reading = Planner.for_one_period(calendars, outlook.genres.size)

  var week = Week { planner: reading, sample_costs: [] }
  for genre, load in outlook.genres {
    // A sample takes at most its readers' whole week, or a slow genre could never open.
    whole_week = calendars.sum(reader => if reader.genres.has(genre) { reader.pages[0] } else { 0 })
    cost = min(load.terms.sample_cost(), max(whole_week, 1))
    week.sample_costs.push(cost)
    _ = week.planner.place(genre, load.accepted_this_week * cost)
  }

  week
}

fn Week.try_add(edit self, genre: Size) -> Bool { @planner.try_place(genre, @sample_costs[genre]) }

fn Week.take_back(edit self, genre: Size) { @planner.release(genre, @sample_costs[genre]) }
