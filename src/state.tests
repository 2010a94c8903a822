// These tests break each rule on purpose. The routes never do, so nothing else would notice if a
// rule were weakened.
import ./fixtures { monday, usual_terms }
import ./submission { Manuscript, Stage }

fn sent(writer: Text?, pages: Int, stage: Stage = :sample, due: Day = monday + 1) -> Submission {
  manuscript = Manuscript { pages, received: monday, due, expected: none }
  Submission { writer, genre: "crime", title: "A", submitted: monday, stage, manuscript }
}

fn reader(genres: [Text]) -> Reader {
  Reader { name: "rae", joined: monday, starting_pace: 700, genres }
}

// Rae can read 200 pages by tomorrow. Ann's sample takes 50, and Bo's full manuscript is requested.
fn is_allowed(make_edit: fn(edit State)) -> Bool {
  var before = State {}
  for name in ["crime", "poetry"] { before.genres.put(name, usual_terms) }
  before.readers.put("rae", reader(["crime"]))
  before.submissions.put("a", sent("ann", 50))
  before.submissions.put("b", sent("bo", 50, :full_requested))

  var after = copy before, tx = saved_state.fake_tx("", days.date(monday).start_of_day())
  make_edit(edit after)
  saved_state.run_rules(before, after, edit tx)
  tx.broken_rule is none
}

test "a submission is never lost, and its date never moves" {
  expect is_allowed(state => state.submissions.put("a", sent("ann", 50, :declined)))
  expect not is_allowed(state => state.submissions.remove("a"))
  expect not is_allowed(state => state.submissions.put("a", sent("ann", 50, due: monday + 2)))
  expect not is_allowed(state => state.submissions.put("a", sent("bo", 50)))
  expect not is_allowed(state => state.submissions.put("a", sent("ann", 50, :full)))
}

test "a manuscript is accepted only if every waiting page can be read in time" {
  expect is_allowed(state => state.submissions.put("c", sent("cy", 150)))
  expect not is_allowed(state => state.submissions.put("c", sent("cy", 151)))
  expect is_allowed(state => state.submissions.put("b", sent("bo", 150, :full)))
  expect not is_allowed(state => state.submissions.put("b", sent("bo", 151, :full)))
  expect is_allowed(state => state.submissions.put("c", sent(none, 2_000)))
}

test "no writer goes over their limit" {
  expect is_allowed(state => for n in 0..2 { state.submissions.put("{n}", sent("ann", 1)) })
  expect not is_allowed(state => for n in 0..3 { state.submissions.put("{n}", sent("ann", 1)) })
}

test "a genre that's in use isn't removed" {
  expect is_allowed(state => state.genres.remove("poetry"))
  expect not is_allowed(state => state.genres.remove("crime"))
}

test "there are at most 50 readers and 10,000 open submissions" {
  extra = each(0, 1)
  expect is_allowed(state => for n in 0..49 + extra { state.readers.put("{n}", reader([])) })
    == (extra == 0)
  expect is_allowed(
    state => for n in 0..9_998 + extra { state.submissions.put("{n}", sent(none, 1)) }
  ) == (extra == 0)
}
