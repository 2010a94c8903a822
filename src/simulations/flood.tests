// Writers send more than the agency can take, and its readers still answer on time.
import random
import ../days { Day }
import ../fixtures { monday }
import ../flow
import ../intake { Sample, accept_full, accept_sample }
import ../outlook { Outlook }
import ../snapshot
import ../state { State }
import ./agencies { genre_names, random_agency }
import ./steps { work_for_a_day }

// Whether the requested manuscripts alone are what leaves no genre with room for a sample.
fn is_closed_by_requests(state: State, today: Day) -> Bool {
  var idle = Outlook { ..snapshot.outlook(state, today), unread: [] }
  var requested = copy idle
  for edit load in idle.genres { load.kept_pages = 0 }
  for edit load in requested.genres { load.kept_pages = load.stalled_pages }
  not has_open_genre(requested) and has_open_genre(idle)
}

fn has_open_genre(outlook: Outlook) -> Bool {
  [[1, 0, 0], [0, 1, 0], [0, 0, 1]].any(counts => flow.has_room(outlook, counts))
}

fn flood(seed: u64) {
  var rng = random.new(seed)
  var state = random_agency(edit rng), open_days = 0
  for today in monday..monday + 42 {
    for (id, found) in state.submissions.all_by(it => it.open_by_due).to_list() {
      if found.stage is :full_requested {
        pages = 200 + rng.below(200)
        _ = accept_full(edit state, id, found, pages, "{today}", today) catch _ { continue }
      }
    }

    if not is_closed_by_requests(state, today) { open_days += 1 }
    for turn in 0..4 {
      id = "{today}-{turn}"
      sample = Sample { writer: id, genre: genre_names[rng.below(3)], title: "A", pages: 20 }
      _ = accept_sample(edit state, id, sample, today) catch refusal {
        expect refusal is :no_room and state.usage(id, today).used(today) == 0
        continue
      }
    }

    work_for_a_day(edit state, today, edit rng)
    expect state.submissions.all()
      .values()
      .all(row => row.waiting_pages() == 0 or row.manuscript.due > today)
  }

  // An agency that refused everything would never be late either. A genre that has room has at
  // least one place a week, so this asks for a sample for every seven days when one could have.
  expect state.submissions.size() >= open_days / 7
}

test "under a flood of submissions, readers who keep their pace are never late" (seed: u64) {
  set_time_limit(2m)
  flood(seed)
}

test "a flood goes on in the other genres when one has a request that can never fit" {
  flood(867_583_393_791)
}
