import ./fixtures { monday, usual_terms }
import ./rows { reader_of, sent }
import ./submission { Submission }

test "an outlook has the unread pages by date, the kept room and the week's count" {
  var state = State {}
  for name in ["poetry", "crime"] { state.genres.put(name, usual_terms) }
  for id, row in [
    sent("ann", 50, :sample, "poetry", due: monday + 14),
    sent("ann", 50, :sample, "poetry", due: monday + 14, pages_read: 20),
    sent("ann", 50, :sample, "poetry", due: monday + 13, received: monday - 1, pages_read: 50),
    sent("ann", 50, :full, "crime", due: monday - 6, received: monday - 20),
    sent("ann", 50, :full_requested, "crime", due: monday - 6, received: monday - 20),
    sent("ann", 50, :withdrawn, "crime", due: monday + 15, received: monday + 1),
  ] {
    state.submissions.insert("{id}", row)
  }

  seen = outlook(state, monday + 2)
  expect seen.unread == [
    Batch { genre: 0, due: -8, pages: 50 },
    Batch { genre: 1, due: 12, pages: 50 },
    Batch { genre: 1, due: 12, pages: 30 },
  ]
  expect seen.genres.map(load => (load.kept_pages, load.accepted_this_week)) == [(500, 1), (150, 2)]
  expect seen.genres.map(load => load.stalled_pages) == [500, 50]
  expect seen.genres.map(load => load.requested_pages) == [500, 0]
}

test "a pace counts the days on which work waited, for eight weeks" {
  var state = State {}
  for name in ["poetry", "crime"] { state.genres.put(name, usual_terms) }
  state.readers.put("rae", reader_of(["crime"], 1_400))
  for id, genre in ["crime", "poetry"] {
    state.submissions.insert("{id}", sent("ann", 50, :sample, genre, due: monday + 14))
  }

  // Each whole day that the sample waits unread replaces a fourteenth of the starting pace.
  expect [0, 1, 2, 5].map(ahead => outlook(state, monday + ahead).readers[0].pace)
    == [1_400, 1_400, 1_300, 1_000]

  declined = Submission {
    ..(state.submissions.get("0") else panic("it was added")),
    stage: :declined,
  }

  state.save("0", declined, monday + 5)
  expect [5, 57, 58, 61].map(ahead => outlook(state, monday + ahead).readers[0].pace)
    == [1_000, 1_000, 1_100, 1_400]
}
