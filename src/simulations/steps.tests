// What readers, writers and the service do in a simulation.
import random
import ../days { Day }
import ../intake { Sample, accept_sample }
import ../planner
import ../snapshot
import ../state { State }
import ../submission { Submission }
import ../waitlist
import ./agencies { genre_names }

// Reads one assignment's pages from the submissions in its batch, and answers those that it
// finishes.
pub fn carry_out(
  edit state: State,
  genre: Str,
  due: Day,
  pages: Int,
  today: Day,
  edit rng: random.Rng,
) {
  var left = pages
  for id in state.submissions.all_by(it => it.open_by_due).under(due).keys() {
    var found = state.submissions.get(id) else panic("it was just listed")
    count = min(left, found.waiting_pages())
    if found.genre != genre or count == 0 { continue }

    expect found.read(count)
    left -= count
    if found.waiting_pages() == 0 {
      wants_full = found.stage is :sample and rng.below(10) == 0
      expect found.advance_to(if wants_full { :full_requested } else { :declined })
    }

    state.submissions.put(id, found)
  }

  expect left == 0
}

// Readers follow the plan, and put any time that's left into other reading, so that their pace
// holds.
pub fn work_for_a_day(edit state: State, today: Day, edit rng: random.Rng) {
  outlook = snapshot.outlook(state, today)
  plan = planner.find_plan(outlook.calendars(), outlook.unread) else panic("the agency fell behind")
  for work in plan.filter(work => work.day == 0) {
    batch = outlook.unread[work.batch]
    carry_out(edit state, genre_names[batch.genre], today + batch.due, work.pages, today, edit rng)
  }

  for id, reader in state.readers.all().values() {
    is_away = reader.absences.any(absence => absence.first <= today <= absence.last)
    pages = if is_away { 0 } else { reader.starting_pace / 7 }
    expect plan.sum(work => if work.reader == id and work.day == 0 { work.pages } else { 0 })
      <= pages
    state.pages_read.put(("{id}", today), pages)
  }
}

// The same, but no full manuscript is ever requested.
pub fn work_and_decline(edit state: State, today: Day, edit rng: random.Rng) {
  work_for_a_day(edit state, today, edit rng)
  for (id, found) in state.submissions.all_by(it => it.open_by_due).to_list() {
    if found.stage is :full_requested {
      state.submissions.put(id, Submission { ..found, stage: :declined })
    }
  }
}

// The readers keep their pace, and follow the plan that they're given on `first`.
pub fn follow_plan(edit state: State, first: Day, last: Day, edit rng: random.Rng) {
  outlook = snapshot.outlook(state, first)
  plan = planner.find_plan(outlook.calendars(), outlook.unread) else panic("it's on time")
  for work in plan.filter(work => first + work.day <= last) {
    batch = outlook.unread[work.batch]
    carry_out(edit state, genre_names[batch.genre], first + batch.due, work.pages, last, edit rng)
  }

  for (id, reader) in state.readers.all().to_list() {
    for day in first..=last {
      is_away = reader.absences.any(absence => absence.first <= day <= absence.last)
      if not is_away { state.pages_read.put((id, day), reader.starting_pace / 7) }
    }
  }
}

// Each reader keeps their pace, takes the earliest dates first, and declines what they finish.
pub fn read_in_order(edit state: State, today: Day) {
  for (reader_id, reader) in state.readers.all().to_list() {
    if reader.absences.any(absence => absence.first <= today <= absence.last) { continue }

    var left = reader.starting_pace / 7
    state.pages_read.put((reader_id, today), left)
    for (id, queued) in state.submissions.all_by(it => it.open_by_due).to_list() {
      count = min(left, queued.waiting_pages())
      if count == 0 or not reader.genres.has(queued.genre) { continue }

      var found = copy queued
      expect found.read(count)
      if found.waiting_pages() == 0 { expect found.advance_to(:declined) }
      state.save(id, found, today)
      left -= count
    }
  }
}

// A new writer's sample at its genre's longest. The writer's id sorts after every earlier one.
pub fn longest_sample(state: State, genre: Str) -> Sample {
  writer = "b{(state.submissions.size() + state.waitlist.size()).zero_pad(5)}"
  Sample { writer, genre, title: "A", pages: state.genre(genre).sample_pages }
}

// Returns the entry's id.
pub fn join_longest(edit state: State, genre: Str, today: Day) -> Text {
  sample = longest_sample(state, genre)
  _ = waitlist.join(edit state, sample.writer, sample, sample.writer, today)
  sample.writer
}

// An id for a new sample, which sorts after every earlier one.
pub fn next_id(state: State) -> Text { "c{state.submissions.size().zero_pad(5)}" }

// Accepts every waiting entry that has a place.
pub fn serve(edit state: State, today: Day) {
  while waitlist.accept_next(edit state, next_id(state), today) {}
}

pub fn would_accept(state: State, sample: Sample, today: Day) -> Bool {
  var tried = copy state
  _ = accept_sample(edit tried, "new", sample, today) catch _ { return false }
  true
}
