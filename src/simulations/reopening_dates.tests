// Compares a reopening estimate with what then happens, where nobody is on a waiting list.
import random
import ../days { Day }
import ../fixtures { monday }
import ../intake { Sample, accept_sample, sample_reopening }
import ../rows { reader_of, sent }
import ../state { State }
import ./agencies { crowded_agency, full_agency, genre_names, hopeful, idle_agency }
import ./steps { follow_plan, read_in_order }

// What then happens: the first day on which a writer gets in, if they come back every day this week
// and then on each Monday. Twelve weeks are enough to read all of a crowded agency's queue.
fn first_day_in(take state: State, sample: Sample) -> Day? {
  for today in monday + 1..=monday + 7 * 12 {
    read_in_order(edit state, today - 1)
    if today > monday + 7 and days.weekday(today) != 0 { continue }
    _ = accept_sample(edit state, "new", sample, today) catch _ { continue }
    return today
  }

  none
}

test "where only requests keep room, a reopening estimate is the day that it reopens" (seed: u64) {
  var rng = random.new(seed)
  state = crowded_agency(edit rng, full_percent: 0)
  expect sample_reopening(state, hopeful, monday) == first_day_in(state, hopeful)
}

test "where samples keep room too, a writer who comes back on the day is accepted" (seed: u64) {
  var rng = random.new(seed)
  var state = crowded_agency(edit rng, full_percent: 1 + rng.below(100))
  estimate = sample_reopening(state, hopeful, monday)
  expect (estimate is none) == (first_day_in(copy state, hopeful) is none)

  if estimate is some(day) {
    for today in monday..day { read_in_order(edit state, today) }
    expect accept_sample(edit state, "new", hopeful, day) succeeds
  }
}

test "where readers follow a shared plan, an estimate is the day that it reopens" (seed: u64) {
  var rng = random.new(seed)
  var state = full_agency(edit rng), today = monday
  estimate = sample_reopening(state, hopeful, monday)

  // The writer comes back every day this week, and then on each Monday.
  while today < monday + 7 * 12 {
    next = today + if today < monday + 7 { 1 } else { 7 }
    follow_plan(edit state, today, next - 1, edit rng)
    today = next
    _ = accept_sample(edit state, "new", hopeful, today) catch _ { continue }
    break
  }

  expect state.submissions.has("new") and estimate == today
}

test "if nothing waits or happens, a sample gets in on its reopening date, and not before" (
  seed: u64,
) {
  var rng = random.new(seed)
  today = monday + rng.below(14)
  var state = idle_agency(today, edit rng)
  sample = Sample { ..hopeful, pages: 20 }
  estimate = sample_reopening(state, sample, today)

  // Once their limit allows, the writer comes back every day that week, and then on 52 Mondays.
  var day = today + 1, mondays = 0
  while state.usage(sample.writer, day).used(day) >= state.policy.writer_limit { day += 1 }
  while mondays <= 52 {
    _ = accept_sample(edit state, "new", sample, day) catch _ {
      day += if mondays == 0 { 1 } else { 7 }
      if days.weekday(day) == 0 { mondays += 1 }
      continue
    }

    break
  }

  expect estimate == state.submissions.get("new")?.submitted
}

test "there's no date while requests alone fill the limit on open submissions" {
  var state = State {}
  for name in genre_names { state.genres.put(name, fixtures.usual_terms) }
  state.readers.put("rae", reader_of(["crime"], 700))

  (count, reopens_on) = each((9_999, some(monday + 1)), (10_000, none))
  for id in 0..count {
    state.submissions.insert("{id}", sent(none, 1, :full_requested, "poetry", due: monday))
  }

  expect sample_reopening(state, hopeful, monday) == reopens_on
}
