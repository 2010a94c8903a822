// Compares the dates that allow for the waiting lists with what then happens.
import random
import ../days { Day }
import ../fixtures { monday }
import ../intake { Sample, sample_reopening }
import ../state { State }
import ../terms { Genre }
import ../waitlist
import ./agencies { contested_agency, crowded_agency, genre_names, hopeful }
import ./steps {
  join_longest, longest_sample, read_in_order, serve, work_and_decline, would_accept,
}

fn accepted_on(state: State, entry_id: Str) -> Day? {
  match state.waitlist.get(entry_id)?.status {
    some(:accepted(sample_id)) => state.submissions.get(sample_id)?.submitted
    else => none
  }
}

test "where only requests keep room, the lists' dates are what then happens" (seed: u64) {
  var rng = random.new(seed)
  var state = crowded_agency(edit rng, full_percent: 0)
  state.policy.writer_limit = 1 + rng.below(2)
  state.policy.limit_weeks = 1 + rng.below(3)
  for number in 0..rng.below(60) {
    writer = if rng.below(20) == 0 { hopeful.writer } else { "{rng.below(40)}" }
    sample = Sample {
      writer,
      genre: genre_names[rng.below(2)],
      title: "A",
      pages: 1 + rng.below(50),
    }

    if not state.is_waiting(writer, sample.genre) {
      _ = waitlist.join(edit state, number.zero_pad(2), sample, writer, monday)
    }
  }

  before = copy state
  var reopened: Day? = none
  for today in monday..=monday + 7 * 52 {
    if today <= monday + 7 or days.weekday(today) == 0 {
      serve(edit state, today)
      if today > monday and reopened is none and would_accept(state, hopeful, today) {
        reopened = today
      }
    }

    read_in_order(edit state, today)
  }

  expect sample_reopening(before, hopeful, monday) == reopened
  for (id, entry) in before.waitlist.all().to_list() {
    expect waitlist.turn(before, id, entry, monday) == accepted_on(state, id)
  }
}

// Estimates that are made on Monday try every day of that week, and then only Mondays.
fn next_day_tried(day: Day) -> Day {
  if day <= monday + 7 { day } else { days.monday(day + 6) }
}

test "where genres compete for time and keep no room, the dates are what then happens" (seed: u64) {
  var rng = random.new(seed)
  var state = contested_agency(edit rng)
  for id in state.readers.all().keys() {
    expect state.readers.update(id, reader => reader.genres = genre_names)
  }

  for name in genre_names {
    sample_pages = 20 + rng.below(if rng.below(3) == 0 { 1_000 } else { 200 })
    state.genres.put(name, Genre { sample_pages, full_pages: 400, full_percent: 0 })
  }

  for _ in 0..rng.below(40) {
    _ = join_longest(edit state, genre_names[rng.below(3)], monday)
  }

  (before, direct) = (copy state, longest_sample(state, "crime"))
  var reopened: Day? = none
  for today in monday..=monday + 7 * 52 {
    serve(edit state, today)
    is_tried = today > monday and next_day_tried(today) == today
    if is_tried and reopened is none and would_accept(state, direct, today) { reopened = today }

    work_and_decline(edit state, today, edit rng)
  }

  expect sample_reopening(before, direct, monday) == reopened
  for (id, entry) in before.waitlist.all().to_list() {
    expect waitlist.turn(before, id, entry, monday)
      == accepted_on(state, id).map(day => next_day_tried(day))
  }
}
