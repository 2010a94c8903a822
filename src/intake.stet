// Accepts manuscripts into the stored queue, or says why not and until when.
import error
import json { Json }
import ./admission { Arrival }
import ./days { Day }
import ./reopening
import ./snapshot
import ./state { State, max_open_submissions }
import ./submission { Manuscript, NewTitle, Submission, Title }
import ./terms { GenreName, Pages }

pub type Refusal = no_room | writer_limit

pub fn Refusal.to_error(self) -> error.Error {
  match self {
    :no_room => error.conflict("The readers have no room for this yet.", code: "no_room")
    :writer_limit => error.conflict("You've reached your limit of samples.", code: "writer_limit")
  }
}

pub data Sample {
  writer: Text,
  genre: GenreName,
  title: Title,
  pages: Pages,
  entry: Text? = none,  // The id of its waiting entry. It's none if it was sent directly.
}

// The body of a request that sends a sample, or puts it on a waiting list.
pub data SampleForm { genre: GenreName, title: NewTitle, pages: Pages }
pub SampleForm is Json

pub fn SampleForm.sent_by(self, writer: Str) -> Sample {
  Sample { writer, genre: @genre, title: @title, pages: @pages }
}

pub fn check_length(state: State, genre: Str, pages: Pages) {
  longest = state.genre(genre).sample_pages
  if pages > longest {
    fail error.bad_request("A sample can have at most {longest} pages.", code: "too_long")
  }
}

// The caller has checked that the genre exists, and takes a sample of this length.
pub fn accept_sample(edit state: State, id: Str, sample: Sample, today: Day) -> Submission {
  // A refusal leaves no trace, so it can't count against the writer.
  claim if fails { identical(state, old state) }

  // It's refused for the writer's limit exactly when their stored samples have used that up.
  spec is_at_limit =
    (old state).recent_samples(sample.writer, today) >= (old state).limit_of(sample.writer)
  claim (fails :writer_limit) == is_at_limit

  claim if succeeds {
    state.submissions.row(id) == result
      and result.writer == sample.writer
      and result.manuscript.pages == sample.pages
      and result.manuscript.due == today + 7 * state.policy.response_weeks
      and result.manuscript.expected is some(day)
      and today <= day <= result.manuscript.due
  }

  // There's no room for one that would jump its genre's waiting list.
  spec is_in_turn = (old state).first_in_line(sample.genre, today) == sample.entry
  claim if not is_at_limit and not is_in_turn { fails :no_room }

  // Otherwise it's accepted exactly when admission finds room for a sample, so all that admission
  // claims of one holds.
  claim if not is_at_limit and is_in_turn {
    expected = admission.expected_day(snapshot.outlook(old state, today), Arrival {
      genre: snapshot.genre_position(old state, sample.genre),
      kind: :sample,
      pages: sample.pages,
    })

    if succeeds { result.manuscript.expected == expected } else { expected is none }
  }

  Sample { writer, genre, title, .. } = sample
  if state.is_at_limit(writer, today) { fail Refusal.writer_limit }
  if state.first_in_line(genre, today) != sample.entry { fail Refusal.no_room }

  manuscript = admit(state, sample.arrival(state), today)
  accepted = Submission { writer, genre, title, submitted: today, stage: :sample, manuscript }
  state.submissions.insert(id, accepted)
  accepted
}

// The first day on which the writer's limit, the lists and the readers are expected to allow it.
pub fn sample_reopening(state: State, sample: Sample, today: Day) -> Day? {
  first = try state.usage(sample.writer, today).next_free_day(today + 1)
  outlook = snapshot.outlook(state, today)
  if snapshot.max_unread(state, outlook) <= 0 { return none }

  forecast = snapshot.forecast(state, outlook)
  reopening.estimate(outlook, sample.arrival(state), first, forecast, sample.writer)
}

// Takes the full manuscript that was requested for a submission, with a promise of its own. It
// doesn't count against the writer's limit or the week's allowance.
pub fn accept_full(
  edit state: State,
  id: Str,
  requested: Submission,
  pages: Pages,
  arrival_id: Str,
  today: Day,
) -> Submission {
  require requested.stage is :full_requested
  claim if fails { identical(state, old state) }

  // The manuscript takes the sample's place, unread and with a promise that starts today.
  claim if succeeds {
    state.submissions.row(id) == result
      and state.submissions.differs_only_at((old state).submissions, id)
      and result == Submission { ..requested, stage: :full, manuscript: result.manuscript }
      and result.manuscript.pages == pages
      and result.manuscript.pages_read == 0
      and result.manuscript.received == today
      and result.manuscript.due == today + 7 * state.policy.response_weeks
      and result.manuscript.expected is some(day)
      and today <= day <= result.manuscript.due
  }

  // It's accepted exactly when admission finds room, so all that admission claims of one holds.
  spec expected = admission.expected_day(snapshot.outlook(old state, today), Arrival {
    genre: snapshot.genre_position(old state, requested.genre),
    kind: :full,
    pages,
  })

  claim if succeeds { result.manuscript.expected == expected } else { expected is none }

  admitted = admit(state, full_arrival(state, requested, pages), today)
  manuscript = Manuscript { ..admitted, arrival_id }
  accepted = Submission { ..requested, stage: :full, manuscript }
  state.save(id, accepted, today)
  accepted
}

pub fn full_reopening(state: State, requested: Submission, pages: Pages, today: Day) -> Day? {
  outlook = snapshot.outlook(state, today)
  forecast = snapshot.forecast(state, outlook)
  reopening.estimate(outlook, full_arrival(state, requested, pages), today + 1, forecast)
}

fn full_arrival(state: State, requested: Submission, pages: Pages) -> Arrival {
  Arrival { genre: snapshot.genre_position(state, requested.genre), kind: :full, pages }
}

fn Sample.arrival(self, state: State) -> Arrival {
  Arrival { genre: snapshot.genre_position(state, @genre), kind: :sample, pages: @pages }
}

fn admit(state: State, arrival: Arrival, today: Day) -> Manuscript {
  outlook = snapshot.outlook(state, today)
  expected = admission.expected_day(outlook, arrival) else fail Refusal.no_room
  Manuscript {
    pages: arrival.pages,
    received: today,
    due: today + outlook.days_to_answer(),
    expected,
  }
}
