import random
import ./flow { most_pages }

test "a reader who covers two genres is counted once" {
  calendars = [Calendar { genres: [0, 1], pages: [10] }]
  first = Batch { genre: 0, due: 0, pages: 6 }
  expect find_plan(calendars, [first, Batch { genre: 1, due: 0, pages: 4 }]) is not none
  expect find_plan(calendars, [first, Batch { genre: 1, due: 0, pages: 5 }]) is none
}

test "pages move along a chain of readers to make way" {
  calendars = [
    Calendar { genres: [0, 2], pages: [10] },
    Calendar { genres: [0, 1], pages: [10] },
    Calendar { genres: [1], pages: [10] },
  ]
  batches = [0, 1, 2].map(genre => Batch { genre: Size(genre), due: 0, pages: 10 })
  plan = find_plan(calendars, batches) else panic("there is a plan")
  expect plan.map(work => (work.reader, work.batch)) == [(0, 2), (1, 0), (2, 1)]
}

test "pages aren't moved past their date to make way" {
  calendars = [
    Calendar { genres: [0, 1], pages: [10, 0] },
    Calendar { genres: [0], pages: [0, 10] },
  ]
  later = Batch { genre: 1, due: 1, pages: 10 }
  expect find_plan(calendars, [Batch { genre: 0, due: 0, pages: 10 }, later]) is none
  expect find_plan(calendars, [Batch { genre: 0, due: 1, pages: 10 }, later]) is not none
}

test "late pages, and pages that nobody covers, have no plan" {
  calendars = [Calendar { genres: [0], pages: [10] }]
  expect find_plan(calendars, [Batch { genre: 0, due: -1, pages: 1 }]) is none
  expect find_plan(calendars, [Batch { genre: 1, due: 0, pages: 1 }]) is none
}

test "the planner places as many pages as any plan could" (seed: u64) {
  var rng = random.new(seed)
  for _ in 0..20 {
    calendars = List.filled_by(rng.below(6), _ => Calendar {
      genres: List.filled_by(rng.below(4), _ => Size(rng.below(4))),
      pages: List.filled_by(5, _ => rng.below(6)),
    })

    batches = List.filled_by(rng.below(10), _ => Batch {
      genre: rng.below(4),
      due: rng.below(7) - 1,
      pages: rng.below(12),
    })

    var planner = Planner(calendars, batches), placed = List<Batch>()
    for at, batch in batches {
      placed.push(Batch { ..batch, pages: planner.place(at, batch.pages) })
    }

    most = most_pages(calendars, batches)
    expect placed.sum(batch => batch.pages) == most
    expect passes_check(calendars, placed, planner.assignments())
    expect (find_plan(calendars, batches) is not none)
      == (most == batches.sum(batch => batch.pages))

    // What fitted once fits again, after it's released or when it's placed late.
    for at, batch in placed {
      planner.release(at, batch.pages)
      expect planner.place(at, batches[at].pages) == batch.pages
    }

    var late = Planner(calendars, placed), all_late = Planner(calendars, batches)
    expect late.place_all_late() and passes_check(calendars, placed, late.assignments())
    expect all_late.place_all_late() == (placed == batches)
  }
}
