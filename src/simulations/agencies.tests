// The drawn agencies that simulations start from. A simulation works on a State, with no server.
import random
import ../days { Day }
import ../fixtures { monday }
import ../intake { Sample }
import ../pace { Absence }
import ../planner
import ../rows { reader_of, sent }
import ../snapshot
import ../state { Reader, State }
import ../submission { Stage }
import ../terms { Genre, Percent }

pub const genre_names: List<Text> = ["crime", "fantasy", "poetry"]

// The sample whose reopening date is estimated.
pub const hopeful = Sample { writer: "ann", genre: "crime", title: "A", pages: 50 }

// Three readers share the genres and each have an absence. Nothing is waiting.
pub fn random_agency(edit rng: random.Rng) -> State {
  var state = State {}
  state.policy.response_weeks = 1 + rng.below(3)
  for name in genre_names {
    state.genres.put(name, Genre {
      sample_pages: 20 + rng.below(60),
      full_pages: 300,
      full_percent: 10,
    })
  }

  for id in 0..3 {
    first = monday + rng.below(40)
    pace = 7 * (20 + rng.below(60))
    genres: List<Text> = [genre_names[id], genre_names[rng.below(3)]]
    away = Absence { first, last: first + rng.below(10) }
    state.readers.put("{id}", reader_of(genres, pace, [away]))
  }

  state
}

// Each genre has a reader of its own, and the queue may be anything from empty to long overdue.
pub fn crowded_agency(edit rng: random.Rng, full_percent: Percent) -> State {
  var state = State {}
  state.policy.response_weeks = 1 + rng.below(2)
  for name in genre_names[..2] {
    state.genres.put(name, Genre { sample_pages: 50, full_pages: 400, full_percent })
    first = monday + rng.below(20)
    away = Absence { first, last: first + rng.below(10) }
    state.readers.put(name, reader_of([name], 700, [away]))
  }

  stages: List<Stage> = [:sample, :full_requested, :full]
  for id in 0..rng.below(14) {
    pages = 1 + rng.below(500)
    pages_read = if rng.below(4) == 0 { pages } else { 0 }
    due = monday - 2 + rng.below(20)
    (genre, stage) = (genre_names[rng.below(2)], stages[rng.below(3)])
    state.submissions.insert("{id}", sent(none, pages, stage, genre, due, pages_read: pages_read))
  }

  state
}

// Readers share genres, and have about as much waiting as they can read in time.
pub fn full_agency(edit rng: random.Rng) -> State {
  var state = random_agency(edit rng)
  for name in genre_names {
    state.genres.put(name, Genre { sample_pages: 50, full_pages: 300, full_percent: 0 })
  }

  for number in 0..30 {
    (id, due) = (number.zero_pad(2), monday + rng.below(22))
    genre = genre_names[rng.below(3)]
    state.submissions.insert(id, sent(none, 1 + rng.below(400), :full, genre, due))

    outlook = snapshot.outlook(state, monday)
    if planner.find_plan(outlook.calendars(), outlook.unread) is none {
      state.submissions.remove(id)
    }
  }

  state
}

// Nothing is waiting, but earlier waits, reading and changes of genre still affect the paces. Some
// of the samples were the hopeful writer's, and some have led to requests.
pub fn idle_agency(today: Day, edit rng: random.Rng) -> State {
  var state = random_agency(edit rng)
  state.policy.limit_weeks = 1 + rng.below(12)
  state.policy.writer_limit = 1 + rng.below(3)
  for id in state.readers.all().keys() {
    (joined, starting_pace) = (today - rng.below(80), rng.below(200))
    expect state.readers.update(id, reader => reader = Reader { ..reader, joined, starting_pace })
    state.former_genres.put((id, recent_day(today, edit rng)), [genre_names[rng.below(3)]])
    for _ in 0..rng.below(3) {
      state.pages_read.put((id, recent_day(today, edit rng)), rng.below(300))
    }
  }

  stages: List<Stage> = [:declined, :offered, :withdrawn, :full_requested]
  for id in 0..rng.below(8) {
    received = recent_day(today, edit rng)
    writer = if rng.below(3) == 0 { hopeful.writer } else { "{id}" }
    var row =
      sent(writer, 20, :sample, genre_names[rng.below(3)], due: received + 21, received: received)
    state.submissions.insert("{id}", row)
    expect row.advance_to(stages[rng.below(4)])
    state.save("{id}", row, max(received, recent_day(today, edit rng)))
  }

  state
}

// It's often today, which doesn't count toward a pace until tomorrow.
fn recent_day(today: Day, edit rng: random.Rng) -> Day {
  if rng.below(3) == 0 { today } else { today - rng.below(70) }
}

// Readers share genres and are never away, and the backlog fills their time. A sample takes
// anything from a few pages to all that its readers can read within the promise.
pub fn contested_agency(edit rng: random.Rng) -> State {
  var state = random_agency(edit rng)
  for id in state.readers.all().keys() {
    genres = genre_names.filter(name => id == "0" or rng.below(4) > 0)
    expect state.readers.update(id, reader => reader = Reader { ..reader, genres, absences: [] })
  }

  outlook = snapshot.outlook(state, monday)
  due = monday + outlook.days_to_answer()
  for genre, name in genre_names {
    readers = outlook.calendars().filter(calendar => calendar.genres.has(genre))
    most = min(readers.sum(calendar => calendar.pages.sum()), 4_000)
    cost = [most, 2 + rng.below(most - 1), 2 + rng.below(100)][rng.below(3)]
    terms = Genre { sample_pages: cost - cost / 2, full_pages: cost / 2, full_percent: 100 }
    state.genres.put(name, terms)
  }

  for at, calendar in outlook.calendars() {
    genre = genre_names[calendar.genres.first() else continue]
    state.submissions.insert("a{at}", sent(none, calendar.pages.sum(), :full, genre, due))
  }

  state
}
