import random
import ./fixtures { monday, usual_terms }
import ./rows { entry_by, reader_of, sent }
import ./simulations/steps { next_id, serve }
import ./submission { Stage }
import ./terms { Genre }

const genre_names: List<Text> = ["crime", "essays", "poetry"]

// The readers share genres and are often short of room. Writers wait in several genres, and some
// are held for each reason, or have left.
fn agency_with_lists(seed: u64) -> State {
  var rng = random.new(seed), state = State {}
  state.policy.response_weeks = 1 + rng.below(2)
  for at, name in genre_names {
    terms = Genre {
      sample_pages: 40 + rng.below(200),
      full_pages: 300,
      full_percent: rng.below(10),
    }

    state.genres.put(name, terms)
    pace = 300 + rng.below(400)
    state.readers.put("{at}", reader_of([name, genre_names[rng.below(3)]], pace))

    stage: Stage = if rng.below(3) == 0 { :full_requested } else { :full }
    state.submissions.insert("a{at}", sent(none, 1 + rng.below(700), stage, genre: name))
  }

  for writer in 0..12 { state.writer_limits.put("{writer}", rng.below(4)) }
  for number in 0..rng.below(40) {
    (id, writer, genre) = (number.zero_pad(2), "{rng.below(12)}", genre_names[rng.below(3)])
    var entry = entry_by(writer, genre: genre, pages: 1 + rng.below(60), title: id)
    if state.is_waiting(writer, genre) { entry.status = :left }
    state.waitlist.insert(id, entry)
  }

  state
}

// The rule as it's worded: send each waiting entry's sample, oldest first, and start again whenever
// one is accepted. The agency knows only of the other genres' lists, which may hold time back.
fn served_plainly(take state: State) -> State {
  var entries = state.waitlist.all_by(it => it.waiting).to_list(), at = 0
  while entries.get(at) is some((_, entry)) {
    state.waitlist.clear()
    for (id, other) in entries {
      if other.genre != entry.genre { state.waitlist.insert(id, other) }
    }

    if try_sending(edit state, entry) {
      _ = entries.remove(at)
      at = 0
    } else {
      at += 1
    }
  }

  state
}

fn try_sending(edit state: State, entry: Entry) -> Bool {
  Entry { writer, genre, title, pages, .. } = entry
  if state.readers.has(writer) or pages > state.genre(genre).sample_pages { return false }

  sample = Sample { writer, genre, title, pages }
  _ = intake.accept_sample(edit state, next_id(state), sample, monday) catch _ { return false }
  true
}

test "serving accepts the same samples, in the same order, as trying every entry" (seed: u64) {
  var state = agency_with_lists(seed)
  expected = served_plainly(copy state)
  serve(edit state, monday)
  expect state.submissions.all().to_list() == expected.submissions.all().to_list()
}

test "an entry's turn is today exactly when it's about to be accepted" (seed: u64) {
  before = agency_with_lists(seed)
  var after = copy before
  serve(edit after, monday)
  for (id, entry) in before.waitlist.all().to_list() {
    expect (turn(before, id, entry, monday) == monday) == (after.waitlist.get(id) != entry)
  }
}

test "a list isn't served past the limit on open submissions" {
  var state = State {}
  for name in genre_names { state.genres.put(name, usual_terms) }
  state.readers.put("rae", reader_of(["crime", "essays"], 700))
  for id in 0..9_999 {
    state.submissions.insert("{id}", sent(none, 1, :full_requested, "poetry", due: monday))
  }

  state.waitlist.insert("1", entry_by("ann", pages: 50))
  serve(edit state, monday)
  expect state.open_count() == 10_000

  sample = Sample { writer: "bob", genre: "crime", title: "A", pages: 50 }
  bobs = join(edit state, "2", sample, "bob", monday)
  expect next_in_turn(state, monday) is none
  expect turn(state, "2", bobs, monday) == monday + 1

  direct = Sample { ..sample, writer: "cat", genre: "essays" }
  expect intake.sample_reopening(state, direct, monday) == monday + 2
}

test "a stored entry whose title is blank is accepted with that title" {
  var state = State {}
  state.genres.put("crime", usual_terms)
  state.readers.put("rae", reader_of(["crime"], 700))
  state.waitlist.insert("1", entry_by("ann", pages: 50, title: "   "))
  serve(edit state, monday)
  expect state.submissions.all().values().map(sample => sample.title) == ["   "]
}

test "an outlook knows of a genre's list exactly when someone is first in line there" (seed: u64) {
  state = agency_with_lists(seed)
  expect snapshot.outlook(state, monday).genres.map(load => load.in_line_since is none)
    == genre_names.map(name => state.first_in_line(name, monday) is none)
}
