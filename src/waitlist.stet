// Puts writers on the waiting lists, and takes them off as they leave or are accepted.
import error
import ./allowances
import ./days { Day }
import ./entry { Entry }
import ./intake { Refusal, Sample }
import ./reopening
import ./snapshot
import ./state { State, max_open_submissions }

const max_waiting = 200

// The caller has checked that the writer may submit, and that the genre takes this sample.
pub fn join(edit state: State, id: Str, sample: Sample, writer_name: Str, today: Day) -> Entry {
  // Only the list changes, so waiting counts toward no limit, allowance or pace.
  claim identical(state, State { ..old state, waitlist: state.waitlist })
  claim if succeeds {
    state.waitlist.row(id) == result
      and (result.writer, result.genre) == (sample.writer, sample.genre)
      and (result.title, result.pages) == (sample.title, sample.pages)
  }

  Sample { writer, genre, title, pages, entry: _ } = sample
  if state.is_at_limit(writer, today) { fail Refusal.writer_limit.to_error() }
  if state.is_waiting(writer, genre) {
    fail error.conflict("You're already waiting in this genre.", code: "already_waiting")
  }

  if state.list_size(genre) >= max_waiting {
    fail error.conflict("This genre's waiting list is full.", code: "list_full")
  }

  entry = Entry { writer, writer_name, genre, title, pages, joined: today, status: :waiting }
  state.waitlist.insert(id, entry)
  entry
}

pub fn leave(edit state: State, id: Str, entry: Entry) -> Entry {
  claim identical(state, State { ..old state, waitlist: state.waitlist })

  if entry.status is not :waiting {
    fail error.conflict("The entry is no longer waiting.", code: "wrong_stage")
  }

  left = Entry { ..entry, status: :left }
  state.waitlist.put(id, left)
  left
}

// The id of the oldest waiting entry whose sample would be accepted. A place suits a sample of any
// length that its genre allows, so that's always the first in line of some genre.
pub fn next_in_turn(state: State, today: Day) -> Text? {
  firsts = state.genres.all().keys().map(genre => state.first_in_line(genre, today))
  if firsts.all(id => id is none) or state.open_count() >= max_open_submissions { return none }

  var with_places = List<Text>()
  for genre, places in allowances.remaining(snapshot.outlook(state, today)) {
    if places > 0 and firsts[genre] is some(id) { with_places.push(id) }
  }

  with_places.min()
}

// Accepts that entry's sample, or returns false if there's none.
pub fn accept_next(edit state: State, sample_id: Str, today: Day) -> Bool {
  id = next_in_turn(state, today) else return false
  entry = state.waitlist.get(id) else panic("it was just found")
  Entry { writer, genre, title, pages, .. } = entry
  sample = Sample { writer, genre, title, pages, entry: id }
  _ = intake.accept_sample(edit state, sample_id, sample, today) catch _ {
    panic("a genre that has a place accepts its first in line")
  }

  state.waitlist.put(id, Entry { ..entry, status: :accepted(sample_id) })
  true
}

// The day on which an entry is expected to be accepted.
pub fn turn(state: State, id: Str, entry: Entry, today: Day) -> Day? {
  if entry.status is not :waiting or state.hold(entry, today) is not none { return none }

  outlook = snapshot.outlook(state, today)
  forecast = snapshot.forecast(state, outlook)
  reopening.turn(outlook, forecast, id)
}
