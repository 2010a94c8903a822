import ./fixtures { monday, usual_terms }
import ./submission { Manuscript, Stage, Submission }

fn add(edit state: State, genre: Str, stage: Stage, received: Day, pages_read: Size = 0) {
  manuscript = Manuscript { pages: 50, pages_read, received, due: received + 14, expected: none }
  state.submissions.insert("{state.submissions.size()}", Submission {
    writer: "ann",
    genre,
    title: "A",
    submitted: received,
    stage,
    manuscript,
  })
}

test "an outlook has the unread pages by date, the kept room and the week's count" {
  var state = State {}
  for name in ["poetry", "crime"] { state.genres.put(name, usual_terms) }
  add(edit state, "poetry", :sample, monday)
  add(edit state, "poetry", :sample, monday, pages_read: 20)
  add(edit state, "poetry", :sample, monday - 1, pages_read: 50)
  add(edit state, "crime", :full, monday - 20)
  add(edit state, "crime", :full_requested, monday - 20)
  add(edit state, "crime", :withdrawn, monday + 1)

  seen = outlook(state, monday + 2)
  expect seen.waiting
    == [Batch { genre: 0, due: -8, pages: 50 }, Batch { genre: 1, due: 12, pages: 80 }]
  expect seen.genres.map(load => (load.kept_pages, load.accepted_this_week)) == [(500, 1), (150, 2)]
}
