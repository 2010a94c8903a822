// Rule 11: whatever the other genres' writers do, room builds up for an entry until it gets in.
import random
import ../days
import ../fixtures { monday }
import ../intake { accept_sample }
import ./agencies { contested_agency, genre_names }
import ./steps { join_longest, longest_sample, serve, work_and_decline }

type Demand = daily | on_sundays | listed

// One writer joins a list, and then the other genres' writers take every place that they can.
fn gets_in_despite_demand(edit rng: random.Rng) -> Bool {
  var state = contested_agency(edit rng)
  own_genre = genre_names[rng.below(3)]
  others =
    genre_names.filter(name => name != own_genre).map(name => (name, Demand.all[rng.below(3)]))
  mine = join_longest(edit state, own_genre, monday)

  // That's time for each genre to go first, and then for each to have the whole queue read for it.
  for today in monday..monday + 7 * (4 + 3 * (state.policy.response_weeks + 1)) {
    for (genre, demand) in others {
      if demand is :listed {
        while state.list_size(genre) < 10 { _ = join_longest(edit state, genre, today) }
      } else if demand is :daily or days.weekday(today) == 6 {
        for _ in 0..20 {
          sample = longest_sample(state, genre)
          _ = accept_sample(edit state, sample.writer, sample, today) catch _ { break }
        }
      }
    }

    serve(edit state, today)
    if state.list_size(own_genre) == 0 { break }
    work_and_decline(edit state, today, edit rng)
  }

  state.waitlist.get(mine)?.status is some(:accepted(_))
}

test "while readers keep their pace, later samples can't keep an entry waiting" (seed: u64) {
  set_time_limit(2m)
  var rng = random.new(seed)
  for _ in 0..20 { expect gets_in_despite_demand(edit rng) }
}

test "an entry gets in even if the other genres' weeks would use up what's built up in its own" {
  var rng = random.new(1_746)
  for _ in 0..20 { expect gets_in_despite_demand(edit rng) }
}
