import random
import ./days
import ./fixtures { monday }
import ./rows { reader_of, sent }
import ./terms { Genre }
import ./waitlist
import ./simulations/agencies {
  contested_agency, crowded_agency, full_agency, genre_names, hopeful, idle_agency,
}
import ./simulations/steps {
  follow_plan, join_longest, longest_sample, read_in_order, serve, work_and_decline, would_accept,
}

// What then happens: the first day on which a writer gets in, if they come back every day this week
// and then on each Monday. Twelve weeks are enough to read all of a crowded agency's queue.
fn first_day_in(take state: State, sample: Sample) -> Day? {
  for today in monday + 1..=monday + 7 * 12 {
    read_in_order(edit state, today - 1)
    if today > monday + 7 and days.weekday(today) != 0 { continue }
    _ = accept_sample(edit state, "new", sample, today) catch _ { continue }
    return today
  }

  none
}

test "where only requests keep room, a reopening estimate is the day that it reopens" (seed: u64) {
  var rng = random.new(seed)
  state = crowded_agency(edit rng, full_percent: 0)
  expect sample_reopening(state, hopeful, monday) == first_day_in(state, hopeful)
}

test "where samples keep room too, a writer who comes back on the day is accepted" (seed: u64) {
  var rng = random.new(seed)
  var state = crowded_agency(edit rng, full_percent: 1 + rng.below(100))
  estimate = sample_reopening(state, hopeful, monday)
  expect (estimate is none) == (first_day_in(copy state, hopeful) is none)

  if estimate is some(day) {
    for today in monday..day { read_in_order(edit state, today) }
    expect accept_sample(edit state, "new", hopeful, day) succeeds
  }
}

test "where readers follow a shared plan, an estimate is the day that it reopens" (seed: u64) {
  var rng = random.new(seed)
  var state = full_agency(edit rng), today = monday
  estimate = sample_reopening(state, hopeful, monday)

  // The writer comes back every day this week, and then on each Monday.
  while today < monday + 7 * 12 {
    next = today + if today < monday + 7 { 1 } else { 7 }
    follow_plan(edit state, today, next - 1, edit rng)
    today = next
    _ = accept_sample(edit state, "new", hopeful, today) catch _ { continue }
    break
  }

  expect state.submissions.has("new") and estimate == today
}

test "if nothing waits or happens, a sample gets in on its reopening date, and not before" (
  seed: u64,
) {
  var rng = random.new(seed)
  today = monday + rng.below(14)
  var state = idle_agency(today, edit rng)
  sample = Sample { ..hopeful, pages: 20 }
  estimate = sample_reopening(state, sample, today)

  // Once their limit allows, the writer comes back every day that week, and then on 52 Mondays.
  var day = today + 1, mondays = 0
  while state.usage(sample.writer, day).used(day) >= state.policy.writer_limit { day += 1 }
  while mondays <= 52 {
    _ = accept_sample(edit state, "new", sample, day) catch _ {
      day += if mondays == 0 { 1 } else { 7 }
      if days.weekday(day) == 0 { mondays += 1 }
      continue
    }

    break
  }

  expect estimate == state.submissions.get("new")?.submitted
}

test "there's no date while requests alone fill the limit on open submissions" {
  var state = State {}
  for name in genre_names { state.genres.put(name, fixtures.usual_terms) }
  state.readers.put("rae", reader_of(["crime"], 700))

  (count, reopens_on) = each((9_999, some(monday + 1)), (10_000, none))
  for id in 0..count {
    state.submissions.insert("{id}", sent(none, 1, :full_requested, "poetry", due: monday))
  }

  expect sample_reopening(state, hopeful, monday) == reopens_on
}

test "where only requests keep room, the lists' dates are what then happens" (seed: u64) {
  var rng = random.new(seed)
  var state = crowded_agency(edit rng, full_percent: 0)
  state.policy.writer_limit = 1 + rng.below(2)
  state.policy.limit_weeks = 1 + rng.below(3)
  for number in 0..rng.below(60) {
    writer = if rng.below(20) == 0 { hopeful.writer } else { "{rng.below(40)}" }
    sample = Sample {
      writer,
      genre: genre_names[rng.below(2)],
      title: "A",
      pages: 1 + rng.below(50),
    }

    if not state.is_waiting(writer, sample.genre) {
      _ = waitlist.join(edit state, number.zero_pad(2), sample, writer, monday)
    }
  }

  before = copy state
  var reopened: Day? = none
  for today in monday..=monday + 7 * 52 {
    if today <= monday + 7 or days.weekday(today) == 0 {
      serve(edit state, today)
      if today > monday and reopened is none and would_accept(state, hopeful, today) {
        reopened = today
      }
    }

    read_in_order(edit state, today)
  }

  expect sample_reopening(before, hopeful, monday) == reopened
  for (id, entry) in before.waitlist.all().to_list() {
    expect waitlist.turn(before, id, entry, monday) == accepted_on(state, id)
  }
}

fn accepted_on(state: State, entry_id: Str) -> Day? {
  match state.waitlist.get(entry_id)?.status {
    some(:accepted(sample_id)) => state.submissions.get(sample_id)?.submitted
    else => none
  }
}

type Demand = daily | on_sundays | listed

// One writer joins a list, and then the other genres' writers take every place that they can.
fn gets_in_despite_demand(edit rng: random.Rng) -> Bool {
  var state = contested_agency(edit rng)
  own_genre = genre_names[rng.below(3)]
  others =
    genre_names.filter(name => name != own_genre).map(name => (name, Demand.all[rng.below(3)]))
  mine = join_longest(edit state, own_genre, monday)

  // That's time for each genre to go first, and then for each to have the whole queue read for it.
  for today in monday..monday + 7 * (4 + 3 * (state.policy.response_weeks + 1)) {
    for (genre, demand) in others {
      if demand is :listed {
        while state.list_size(genre) < 10 { _ = join_longest(edit state, genre, today) }
      } else if demand is :daily or days.weekday(today) == 6 {
        for _ in 0..20 {
          sample = longest_sample(state, genre)
          _ = accept_sample(edit state, sample.writer, sample, today) catch _ { break }
        }
      }
    }

    serve(edit state, today)
    if state.list_size(own_genre) == 0 { break }
    work_and_decline(edit state, today, edit rng)
  }

  state.waitlist.get(mine)?.status is some(:accepted(_))
}

test "while readers keep their pace, later samples can't keep an entry waiting" (seed: u64) {
  set_time_limit(2m)
  var rng = random.new(seed)
  for _ in 0..20 { expect gets_in_despite_demand(edit rng) }
}

test "an entry gets in even if the other genres' weeks would use up what's built up in its own" {
  var rng = random.new(1_746)
  for _ in 0..20 { expect gets_in_despite_demand(edit rng) }
}

// Estimates that are made on Monday try every day of that week, and then only Mondays.
fn next_day_tried(day: Day) -> Day {
  if day <= monday + 7 { day } else { days.monday(day + 6) }
}

test "where genres compete for time and keep no room, the dates are what then happens" (seed: u64) {
  var rng = random.new(seed)
  var state = contested_agency(edit rng)
  for id in state.readers.all().keys() {
    expect state.readers.update(id, reader => reader.genres = genre_names)
  }

  for name in genre_names {
    sample_pages = 20 + rng.below(if rng.below(3) == 0 { 1_000 } else { 200 })
    state.genres.put(name, Genre { sample_pages, full_pages: 400, full_percent: 0 })
  }

  for _ in 0..rng.below(40) {
    _ = join_longest(edit state, genre_names[rng.below(3)], monday)
  }

  (before, direct) = (copy state, longest_sample(state, "crime"))
  var reopened: Day? = none
  for today in monday..=monday + 7 * 52 {
    serve(edit state, today)
    is_tried = today > monday and next_day_tried(today) == today
    if is_tried and reopened is none and would_accept(state, direct, today) { reopened = today }

    work_and_decline(edit state, today, edit rng)
  }

  expect sample_reopening(before, direct, monday) == reopened
  for (id, entry) in before.waitlist.all().to_list() {
    expect waitlist.turn(before, id, entry, monday)
      == accepted_on(state, id).map(day => next_day_tried(day))
  }
}
