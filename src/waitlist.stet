// Puts writers on the waiting lists, and takes them off.
import error
import ./days { Day }
import ./entry { Entry }
import ./intake { Refusal, Sample }
import ./state { State }

const max_waiting = 200

// The caller has checked that the writer may submit, and that the genre takes this sample.
pub fn join(edit state: State, id: Str, sample: Sample, writer_name: Str, today: Day) -> Entry {
  Sample { writer, genre, title, pages } = sample
  if state.is_at_limit(writer, today) { fail Refusal.writer_limit.to_error() }
  if state.is_waiting(writer, genre) {
    fail error.conflict("You're already waiting in this genre.", code: "already_waiting")
  }

  if state.list_size(genre) >= max_waiting {
    fail error.conflict("This genre's waiting list is full.", code: "list_full")
  }

  entry = Entry { writer, writer_name, genre, title, pages, joined: today, status: :waiting }
  state.waitlist.insert(id, entry)
  entry
}

pub fn leave(edit state: State, id: Str, entry: Entry) -> Entry {
  if entry.status is not :waiting {
    fail error.conflict("The entry is no longer waiting.", code: "wrong_stage")
  }

  left = Entry { ..entry, status: :left }
  state.waitlist.put(id, left)
  left
}
