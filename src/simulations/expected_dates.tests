// Compares the expected date that's given on acceptance with what following the plan does.
import random
import ../days { Day }
import ../fixtures { monday }
import ../intake { Sample, accept_full, accept_sample }
import ../planner
import ../rows { sent }
import ../snapshot
import ../state { State }
import ../submission { Stage }
import ./agencies { genre_names, random_agency }
import ./steps { carry_out }

// The day on which each waiting manuscript is finished, if the readers follow Monday's plan.
fn finishing_days(take state: State, edit rng: random.Rng) -> Map<Text, Day> {
  outlook = snapshot.outlook(state, monday)
  plan = planner.find_plan(outlook.calendars(), outlook.unread) else panic("it's on time")
  var finished = Map<Text, Day>()
  for work in plan.sorted_by(work => work.day) {
    (batch, day) = (outlook.unread[work.batch], monday + work.day)
    carry_out(edit state, genre_names[batch.genre], monday + batch.due, work.pages, day, edit rng)
    for (id, found) in state.submissions.all().to_list() {
      if found.waiting_pages() == 0 and not finished.has(id) { finished[id] = day }
    }
  }

  finished
}

// Adds a few manuscripts and requests, which may be due before or after what arrives on Monday.
fn add_backlog(edit state: State, edit rng: random.Rng) {
  stages: List<Stage> = [:sample, :full_requested, :full]
  for number in 0..rng.below(7) {
    due = monday + 7 * (1 + rng.below(5))
    (genre, stage) = (genre_names[rng.below(3)], stages[rng.below(3)])
    state.submissions.insert("a{number}", sent(none, 1 + rng.below(300), stage, genre, due))
  }
}

// Sends a sample or a requested full manuscript, and returns its id if it's accepted.
fn send_any(edit state: State, new_id: Str, edit rng: random.Rng) -> Text? {
  requests = state.submissions.all().to_list().filter(((_, row)) => row.stage is :full_requested)
  if rng.below(3) == 0 and requests.first() is some((id, requested)) {
    pages = 1 + rng.below(300)
    _ = accept_full(edit state, id, requested, pages, new_id, monday) catch _ { return none }
    return id
  }

  sample = Sample { writer: new_id, genre: genre_names[rng.below(3)], title: "A", pages: 20 }
  _ = accept_sample(edit state, new_id, sample, monday) catch _ { return none }
  new_id
}

test "following the plan finishes a new manuscript on the day that it's expected" (seed: u64) {
  var rng = random.new(seed)
  var state = random_agency(edit rng)
  add_backlog(edit state, edit rng)

  // If everyone reads everything, no pages have to make way, so the earlier dates hold too.
  all_read_all = rng.below(2) == 0
  if all_read_all {
    for id in state.readers.all().keys() {
      expect state.readers.update(id, reader => reader.genres = genre_names)
    }
  }

  for turn in 0..10 {
    newest = send_any(edit state, "b{turn}", edit rng) else continue
    finished = finishing_days(copy state, edit rng)
    for (id, found) in state.submissions.all().to_list() {
      if found.manuscript.expected is some(day) and (all_read_all or id == newest) {
        expect finished.get(id) == day
      }
    }
  }
}
