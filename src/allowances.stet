// How many more samples each genre can take this week.
//
// Samples are handed out one at a time, to the genre that has had the fewest. Each has to fit
// twice: behind the waiting pages and the kept room, so that it's answered in time, and in one
// week's reading, so that a quiet agency doesn't fill its whole promise on a Monday.
//
// A waiting entry doesn't lose its genre's turn for lack of room. What room there is gets set aside
// for it, so that it builds up instead of going to the later turns.
import ./days { Day }
import ./kept_room { KeptRoom }
import ./outlook { Outlook }
import ./plan { Batch, Calendar, can_be_read }
import ./planner { Planner }

pub const max_per_week = 500

// The waiting pages and the kept room, with these counts of new samples at their longest.
fn workload_with(outlook: Outlook, kept: [Batch], counts: [Int]) -> List<Batch> {
  require kept.size == outlook.genres.size and counts.size == outlook.genres.size
  spec first_kept = outlook.waiting.size
  claim result.size == first_kept + outlook.genres.size and result[..first_kept] == outlook.waiting
  claim every genre, load in outlook.genres {
    result[first_kept + genre].genre == kept[genre].genre
      and result[first_kept + genre].due == kept[genre].due
      and result[first_kept + genre].pages
        == kept[genre].pages
          + counts[genre] * (load.terms.sample_pages + load.terms.room_per_sample())
  }

  var batches = copy kept
  for genre, load in outlook.genres {
    batches[genre].pages += counts[genre] * load.terms.sample_cost()
  }

  outlook.waiting + batches
}

pub fn remaining(outlook: Outlook) -> List<Int> {
  claim result.size == outlook.genres.size

  // Every genre's allowance can be used up together.
  claim result.all(count => count == 0)
    or (kept_room.fit(outlook) is some(kept)
      and can_be_read(outlook.calendars(), workload_with(outlook, kept.batches, result)))

  room = kept_room.fit(outlook) else return List.filled(outlook.genres.size, 0)
  remaining_beside(outlook, room)
}

// The same, for a caller that has already fitted the kept room.
pub fn remaining_beside(outlook: Outlook, take room: KeptRoom) -> List<Int> {
  counts = hand_out(outlook, edit room).counts
  room.check_plan(outlook, workload_with(outlook, room.batches, counts))
  counts
}

pub data Places {
  counts: List<Int>,
  is_room_short: Bool,         // Unless it is, it's only the week that limits the counts.
  is_contested: Bool = false,  // Whether room is set aside in a genre that shares a reader.
}

// The same counts for an estimate, which promises nothing and so checks no plan.
pub fn foresee(outlook: Outlook) -> Places {
  var room = kept_room.fit(outlook)
    else return Places { counts: List.filled(outlook.genres.size, 0), is_room_short: true }

  hand_out(outlook, edit room)
}

fn hand_out(outlook: Outlook, edit room: KeptRoom) -> Places {
  claim result.counts.size == outlook.genres.size

  var week = Week(outlook), open = turn_order(outlook)
  var counts = List.filled(outlook.genres.size, 0), set_aside = List<(Size, Int)>()
  hopeful = worth_waiting_for(outlook)
  for round in 0..max_per_week {
    turns = if round == 0 { overdue_first(outlook, open) } else { copy open }
    for genre in turns {
      load = outlook.genres[genre]
      if load.accepted_this_week > round { continue }

      if week.try_add(genre) {
        if room.try_add(genre, load.terms.sample_cost()) {
          counts[genre] += 1
          continue
        }

        if counts[genre] == 0 and hopeful.has(genre) {
          set_aside.push((genre, room.add_part(genre, load.terms.sample_cost())))
        } else {
          week.take_back(genre)
        }
      }

      open.retain(other => other != genre)
    }
  }

  // It's promised to nobody yet, so it has no part in the plan.
  for (genre, pages) in set_aside { room.take_back(genre, pages) }

  is_contested = set_aside.any(((genre, _)) => not linked_groups(outlook).has([genre]))
  Places { counts, is_room_short: room.has_run_out, is_contested }
}

// The genres that have an entry in line, and would have room for it once everything that has
// arrived was read and answered.
fn worth_waiting_for(outlook: Outlook) -> List<Size> {
  if outlook.genres.all(load => load.in_line_since is none) { return [] }

  var room = kept_room.fit(outlook.cleared()) else panic("an empty queue is on time")
  var genres = List<Size>()
  for genre, load in outlook.genres {
    if load.in_line_since is not none and room.try_add(genre, load.terms.sample_cost()) {
      room.take_back(genre, load.terms.sample_cost())
      genres.push(genre)
    }
  }

  genres
}

// Only genres that are linked by shared readers compete.
fn linked_groups(outlook: Outlook) -> List<List<Size>> {
  var groups = List.filled_by(outlook.genres.size, genre => List.filled(1, Size(genre)))
  for reader in outlook.readers {
    linked = groups.filter(group => group.any(genre => reader.genres.has(genre)))
    groups.retain(group => not linked.has(group))
    groups.push(linked.flat_map(group => group).sorted())
  }

  groups
}

// In each group, the first turn moves on each week, so that no genre always loses a tie.
fn turn_order(outlook: Outlook) -> List<Size> {
  week = days.monday(outlook.today).floor_div(7)
  linked_groups(outlook).flat_map(group => {
    List.filled_by(group.size, turn => group[(week + turn).floor_mod(group.size)])
  })
}

// A genre is overdue if its entry has waited, with no sample there, for as many whole weeks as it
// takes its group to go round. It then goes first, or room that takes weeks to build up could
// always be used in the weeks when the others do.
fn overdue_first(outlook: Outlook, order: [Size]) -> List<Size> {
  var overdue = List<(Day, Size)>()
  for group in linked_groups(outlook) {
    for genre in group {
      since = outlook.genres[genre].unserved_since() else continue
      if since < days.monday(outlook.today) - 7 * group.size { overdue.push((since, genre)) }
    }
  }

  first = overdue.sorted().map(((_, genre)) => genre)
  first + order.filter(genre => not first.has(genre))
}

// One week's reading, and how much of it a sample of each genre takes.
type Week { planner: Planner, sample_costs: List<Int> }

// Starts with the samples that were accepted this week.
fn Week.new(outlook: Outlook) -> Week {
  calendars = outlook.readers.map(reader => Calendar {
    genres: reader.genres,
    pages: [reader.weekly_pages(outlook.today, outlook.response_weeks)],
  })

  reading = Planner.for_one_period(calendars, outlook.genres.size)

  var week = Week { planner: reading, sample_costs: [] }
  for genre, load in outlook.genres {
    // A sample takes at most its readers' whole week, or a slow genre could never open.
    whole_week = calendars.sum(reader => if reader.genres.has(genre) { reader.pages[0] } else { 0 })
    cost = min(load.terms.sample_cost(), max(whole_week, 1))
    week.sample_costs.push(cost)
    _ = week.planner.place(genre, load.accepted_this_week * cost)
  }

  week
}

fn Week.try_add(edit self, genre: Size) -> Bool { @planner.try_place(genre, @sample_costs[genre]) }

fn Week.take_back(edit self, genre: Size) { @planner.release(genre, @sample_costs[genre]) }
