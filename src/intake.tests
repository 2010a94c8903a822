import random
import ./days
import ./fixtures { monday }
import ./pace { Absence }
import ./planner
import ./state { Reader }
import ./terms { Genre }

const genre_names: List<Text> = ["crime", "fantasy", "poetry"]

fn random_agency(edit rng: random.Rng) -> State {
  var state = State {}
  state.policy.response_weeks = 1 + rng.below(3)
  for name in genre_names {
    state.genres.put(name, Genre {
      sample_pages: 20 + rng.below(60),
      full_pages: 300,
      full_percent: 10,
    })
  }

  for id in 0..3 {
    first = monday + rng.below(40)
    state.readers.put("{id}", Reader {
      name: "{id}",
      joined: monday,
      starting_pace: 7 * (20 + rng.below(60)),
      genres: [genre_names[id], genre_names[rng.below(3)]],
      absences: [Absence { first, last: first + rng.below(10) }],
    })
  }

  state
}

// Reads one assignment's pages from the submissions in its batch, and answers those that it
// finishes.
fn carry_out(
  edit state: State,
  genre: Str,
  due: Day,
  pages: Int,
  today: Day,
  edit rng: random.Rng,
) {
  var left = pages
  for id in state.submissions.all_with_key(it => it.open_by_due, due).keys() {
    var found = state.submissions.get(id) else panic("it was just listed")
    count = min(left, found.waiting_pages())
    if found.genre != genre or count == 0 { continue }

    expect found.read(count)
    left -= count
    if found.waiting_pages() == 0 {
      wants_full = found.stage is :sample and rng.below(10) == 0
      expect found.move_to(if wants_full { :full_requested } else { :declined })
    }

    state.submissions.put(id, found)
  }

  expect left == 0
}

// Readers follow the plan, and put any time that's left into other reading, so that their pace
// holds.
fn work_for_a_day(edit state: State, today: Day, edit rng: random.Rng) {
  outlook = snapshot.outlook(state, today)
  plan =
    planner.find_plan(outlook.calendars(), outlook.waiting) else panic("the agency fell behind")
  for work in plan.filter(work => work.day == 0) {
    batch = outlook.waiting[work.batch]
    carry_out(edit state, genre_names[batch.genre], today + batch.due, work.pages, today, edit rng)
  }

  for id, reader in state.readers.all().values() {
    is_away = reader.absences.any(absence => absence.first <= today <= absence.last)
    pages = if is_away { 0 } else { reader.starting_pace / 7 }
    expect plan.sum(work => if work.reader == id and work.day == 0 { work.pages } else { 0 })
      <= pages
    state.pages_read.put(("{id}", today), pages)
  }
}

test "under a flood of submissions, readers who keep their pace are never late" (seed: u64) {
  set_time_limit(2m)
  var rng = random.new(seed)
  var state = random_agency(edit rng)
  for today in monday..monday + 42 {
    for (id, found) in state.submissions.all_by(it => it.open_by_due).to_list() {
      if found.stage is :full_requested {
        _ = accept_full(edit state, id, found, 200 + rng.below(200), today) catch _ { continue }
      }
    }

    for turn in 0..4 {
      id = "{today}-{turn}"
      sample = Sample { writer: id, genre: genre_names[rng.below(3)], title: "A", pages: 20 }
      _ = accept_sample(edit state, id, sample, today) catch refusal {
        expect refusal is :no_room and state.usage(id, today).used(today) == 0
        continue
      }
    }

    work_for_a_day(edit state, today, edit rng)
    expect state.submissions.all()
      .values()
      .all(sent => sent.waiting_pages() == 0 or sent.manuscript.due > today)
  }

  expect state.submissions.size() >= 6
}
