import ./fixtures { monday, usual_terms }
import ./state { Reader }
import ./submission { Manuscript, Stage, Submission }

fn add(edit state: State, genre: Str, stage: Stage, received: Day, pages_read: Size = 0) {
  manuscript = Manuscript { pages: 50, pages_read, received, due: received + 14, expected: none }
  state.submissions.insert("{state.submissions.size()}", Submission {
    writer: "ann",
    genre,
    title: "A",
    submitted: received,
    stage,
    manuscript,
  })
}

test "an outlook has the unread pages by date, the kept room and the week's count" {
  var state = State {}
  for name in ["poetry", "crime"] { state.genres.put(name, usual_terms) }
  add(edit state, "poetry", :sample, monday)
  add(edit state, "poetry", :sample, monday, pages_read: 20)
  add(edit state, "poetry", :sample, monday - 1, pages_read: 50)
  add(edit state, "crime", :full, monday - 20)
  add(edit state, "crime", :full_requested, monday - 20)
  add(edit state, "crime", :withdrawn, monday + 1)

  seen = outlook(state, monday + 2)
  expect seen.unread == [
    Batch { genre: 0, due: -8, pages: 50 },
    Batch { genre: 1, due: 12, pages: 50 },
    Batch { genre: 1, due: 12, pages: 30 },
  ]
  expect seen.genres.map(load => (load.kept_pages, load.accepted_this_week)) == [(500, 1), (150, 2)]
  expect seen.genres.map(load => load.stalled_pages) == [500, 50]
  expect seen.genres.map(load => load.requested_pages) == [500, 0]
}

test "a pace counts the days on which work waited, for eight weeks" {
  var state = State {}
  for name in ["poetry", "crime"] { state.genres.put(name, usual_terms) }
  state.readers.put("rae", Reader {
    name: "rae",
    joined: monday,
    starting_pace: 1_400,
    genres: ["crime"],
  })

  add(edit state, "crime", :sample, monday)
  add(edit state, "poetry", :sample, monday)

  // Each whole day that the sample waits unread replaces a fourteenth of the starting pace.
  expect [0, 1, 2, 5].map(ahead => outlook(state, monday + ahead).readers[0].pace)
    == [1_400, 1_400, 1_300, 1_000]

  declined = Submission {
    ..(state.submissions.get("0") else panic("it was added")),
    stage: :declined,
  }

  state.save("0", declined, monday + 5)
  expect [5, 57, 58, 61].map(ahead => outlook(state, monday + ahead).readers[0].pace)
    == [1_000, 1_000, 1_100, 1_400]
}
