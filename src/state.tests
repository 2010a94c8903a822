// These tests break each rule on purpose. The routes never do, so nothing else would notice if a
// rule were weakened.
import ./entry { Status }
import ./fixtures { monday }
import ./rows { entry_by, reader_of, sent }
import ./submission { Stage }

// A sample keeps no room in this genre, and a requested full manuscript keeps 20 pages.
const crime = Genre { sample_pages: 200, full_pages: 20, full_percent: 0 }

// That's 200 pages within a promise of a week.
const weekly_pages = 175

// Rae can read 200 pages within the promise of a week. Ann's sample takes 50, and Bo's full
// manuscript is requested.
fn agency() -> State {
  var state = State { policy: Policy { response_weeks: 1 } }
  for name in ["crime", "poetry"] { state.genres.put(name, crime) }
  state.readers.put("rae", reader_of(["crime"], weekly_pages))
  state.submissions.put("a", sent("ann", 50))
  state.submissions.put("b", sent("bo", 50, :full_requested))
  state
}

// The same, and Sam can read 200 pages of poetry.
fn agency_with_sam() -> State {
  var state = agency()
  state.readers.put("sam", reader_of(["poetry"], weekly_pages))
  state
}

// The first rule that an edit breaks, or "" if it's allowed. Naming it keeps one rule from passing
// another's test.
fn broken_by(member: Str, make_edit: fn(edit State), before: State = agency()) -> Text {
  role = if member == "boss" { staff_role } else { 0 }
  var after = copy before, tx = saved_state.fake_tx(member, days.date(monday).start_of_day(), role)
  make_edit(edit after)
  saved_state.run_rules(before, after, edit tx)
  tx.broken_rule?.text() else ""
}

fn State.edit_row(edit self, id: Str, make_edit: fn(edit Submission)) {
  expect @submissions.update(id, make_edit)
}

test "a submission is never lost, and its date never moves" {
  rule = "a submission is never lost, and its date never moves"
  expect broken_by("boss", state => state.edit_row("a", row => row.stage = :declined)) == ""
  expect broken_by("boss", state => state.submissions.remove("a")) == rule
  expect broken_by("boss", state => state.edit_row("a", row => row.writer = "bo")) == rule
  expect broken_by("boss", state => state.edit_row("a", row => row.submitted -= 1)) == rule
  expect broken_by("boss", state => state.edit_row("a", row => row.stage = :full)) == rule

  (id, step) = (each("a", "b"), each(-1, 1))
  expect broken_by("boss", state => state.edit_row(id, row => row.title = "B")) == rule
  expect broken_by("boss", state => state.edit_row(id, row => row.manuscript.due += step)) == rule
  expect broken_by("boss", state => state.edit_row(id, row => row.manuscript.pages += step)) == rule
  expect broken_by("boss", state => state.edit_row(id, row => row.manuscript.received += step))
    == rule
  expect broken_by("boss", state => state.edit_row(id, row => row.manuscript.expected = monday))
    == rule
}

test "a move changes only a sample's genre, to one that takes it" {
  rule = "a move changes only a sample's genre, to one that takes it"
  poem = sent("ann", 50, genre: "poetry")
  expect broken_by("boss", state => state.submissions.put("a", poem), agency_with_sam()) == ""
  expect broken_by("boss", state => state.edit_row("b", row => row.genre = "poetry")) == rule

  altered = each(
    Submission { ..poem, genre: "essays" },
    Submission { ..poem, stage: :declined },
    Submission { ..poem, freed_place: true },
    Submission { ..poem, manuscript: Manuscript { ..poem.manuscript, pages_read: 1 } },
  )

  expect broken_by("boss", state => state.submissions.put("a", altered)) == rule

  var before = agency()
  before.genres.put("poetry", Genre { ..crime, sample_pages: 49 })
  expect broken_by("boss", state => state.submissions.put("a", poem), before) == rule
}

test "pages that were read stay read" {
  var before = agency()
  before.edit_row("a", row => row.manuscript.pages_read = 10)
  expect broken_by(
    "rae",
    state => state.edit_row("a", row => row.manuscript.pages_read = 11),
    before,
  ) == ""
  expect broken_by(
    "rae",
    state => state.edit_row("a", row => row.manuscript.pages_read = 9),
    before,
  ) == "a submission is never lost, and its date never moves"
}

test "an accepted manuscript is unread, and has the policy's promise" {
  (id, writer, fair) = each(("c", "cy", sent("cy", 10)), ("b", "bo", sent("bo", 10, :full)))
  expect broken_by(writer, state => state.submissions.put(id, fair)) == ""

  manuscript = each(
    Manuscript { ..fair.manuscript, pages_read: 10 },
    Manuscript { ..fair.manuscript, received: monday - 1 },
    Manuscript { ..fair.manuscript, due: monday + 6 },
    Manuscript { ..fair.manuscript, due: monday + 8 },
    Manuscript { ..fair.manuscript, expected: none },
    Manuscript { ..fair.manuscript, expected: monday - 1 },
    Manuscript { ..fair.manuscript, expected: monday + 8 },
  )

  expect broken_by(writer, state => state.submissions.put(id, Submission { ..fair, manuscript }))
    == "an accepted manuscript is unread, and has the policy's promise"
}

test "a manuscript is accepted only if every waiting page can be read in time" {
  rule = "a manuscript is accepted only if every waiting page can be read in time"
  var no_request = agency()
  no_request.edit_row("b", row => row.stage = :withdrawn)
  expect broken_by("cy", state => state.submissions.put("c", sent("cy", 150)), no_request) == ""
  expect broken_by("cy", state => state.submissions.put("c", sent("cy", 151))) == rule
  expect broken_by("bo", state => state.submissions.put("b", sent("bo", 150, :full))) == ""
  expect broken_by("bo", state => state.submissions.put("b", sent("bo", 151, :full))) == rule
  expect broken_by("boss", state => state.submissions.put("c", sent(none, 2_000))) == ""
}

test "a sample never takes the room that's kept" {
  rule = "a sample never takes the room that's kept"
  expect broken_by("cy", state => state.submissions.put("c", sent("cy", 130))) == ""
  expect broken_by("cy", state => state.submissions.put("c", sent("cy", 131))) == rule

  // Now Ann's sample keeps 10 pages too, and so does the new one.
  var before = agency()
  before.genres.put("crime", Genre { ..crime, full_percent: 50 })
  expect broken_by("cy", state => state.submissions.put("c", sent("cy", 110)), before) == ""
  expect broken_by("cy", state => state.submissions.put("c", sent("cy", 111)), before) == rule
}

test "a sample never lessens the kept room that fits, when some of it doesn't" {
  rule = "a sample never takes the room that's kept"
  var before = agency()
  before.genres.put("poetry", Genre { ..crime, full_pages: 400 })
  before.readers.put("sam", reader_of(["poetry"], weekly_pages))
  before.submissions.put("p", sent("di", 50, :full_requested, genre: "poetry"))
  expect broken_by("cy", state => state.submissions.put("c", sent("cy", 130)), before) == ""
  expect broken_by("cy", state => state.submissions.put("c", sent("cy", 131)), before) == rule

  poem = sent("cy", 1, genre: "poetry")
  expect broken_by("cy", state => state.submissions.put("c", poem), before) == rule

  // Now the poetry needs all of Rae's spare time too.
  before.readers.put("rae", reader_of(["crime", "poetry"], weekly_pages))
  expect broken_by("cy", state => state.submissions.put("c", sent("cy", 1)), before) == rule
}

test "a move never takes time that's promised or kept" {
  var before = agency_with_sam()
  (pages, stage) = (each(150, 151), each(Stage.full, Stage.full_requested))
  before.genres.put("poetry", Genre { ..crime, full_pages: pages })
  before.submissions.put("p", sent("di", pages, stage, genre: "poetry"))
  expect broken_by("boss", state => state.edit_row("a", row => row.genre = "poetry"), before)
    == if pages == 150 { "" } else { "a move never takes time that's promised or kept" }
}

test "a writer starts with a sample, dated today and not too long" {
  var before = agency()
  before.genres.put("crime", Genre { ..crime, sample_pages: 10 })
  expect broken_by("cy", state => state.submissions.put("c", sent("cy", 10)), before) == ""

  unfair = each(sent("cy", 11), sent("cy", 10, :full), sent("cy", 10, :full_requested), Submission {
    ..sent("cy", 10),
    submitted: monday - 1,
  })

  expect broken_by("cy", state => state.submissions.put("c", unfair), before)
    == "a writer starts with a sample, dated today and not too long"
}

test "no writer goes over their limit" {
  expect broken_by("ann", state => for n in 0..2 { state.submissions.put("{n}", sent("ann", 1)) })
    == ""
  expect broken_by("ann", state => for n in 0..3 { state.submissions.put("{n}", sent("ann", 1)) })
    == "no writer goes over their limit"
}

// Those who may make an edit. Sam reads another genre, and Ann has become a reader of her own.
fn allowed_to(make_edit: fn(edit State)) -> List<Text> {
  var before = agency()
  before.readers.put("sam", reader_of(["poetry"], weekly_pages))
  before.readers.put("ann", reader_of(["crime"], weekly_pages))
  before.submissions.put("old", sent(none, 1))

  members: List<Text> = ["", "ann", "bo", "cy", "rae", "sam", "boss"]
  members.filter(member => {
    broken = broken_by(member, make_edit, before)
    expect broken is "" | "only its writer sends a submission, and only the agency reads it"
    broken == ""
  })
}

test "only its writer sends a submission, and only the agency reads it" {
  expect allowed_to(state => state.submissions.put("c", sent("cy", 1))) == ["cy"]
  expect allowed_to(state => state.submissions.put("b", sent("bo", 1, :full))) == ["bo"]
  expect allowed_to(state => state.edit_row("a", row => row.stage = :withdrawn)) == ["ann"]
  expect allowed_to(state => state.edit_row("a", row => row.stage = :offered)) == ["rae", "boss"]
  expect allowed_to(state => state.edit_row("a", row => row.manuscript.pages_read = 1))
    == ["rae", "boss"]
  expect allowed_to(state => state.edit_row("a", row => row.genre = "poetry")) == ["boss"]

  expect allowed_to(state => state.submissions.put("c", sent(none, 1))) == ["boss"]
  expect allowed_to(state => state.edit_row("old", row => row.stage = :withdrawn)) == ["boss"]
}

test "a genre that's in use isn't removed" {
  expect broken_by("boss", state => state.genres.remove("poetry")) == ""
  expect broken_by("boss", state => state.genres.remove("crime"))
    == "a genre that's in use isn't removed"

  var before = agency()
  before.waitlist.put("1", entry_by("cy", genre: "poetry"))
  expect broken_by("boss", state => state.genres.remove("poetry"), before)
    == "a genre that's in use isn't removed"
}

test "there are at most 50 readers and 10,000 open submissions" {
  extra = each(0, 1)
  expect broken_by(
    "boss",
    state => for n in 0..49 + extra { state.readers.put("{n}", reader_of([], weekly_pages)) },
  ) == if extra == 0 { "" } else { "There are too many readers." }
  expect broken_by(
    "boss",
    state => for n in 0..9_998 + extra { state.submissions.put("{n}", sent(none, 1)) },
  ) == if extra == 0 { "" } else { "There are too many open submissions." }
}

// Cy and then Di are waiting, Ed has left, and Ann's entry became her sample.
fn agency_with_list() -> State {
  var state = agency()
  state.waitlist.put("1", entry_by("cy"))
  state.waitlist.put("2", entry_by("di"))
  state.waitlist.put("3", entry_by("ed", :left))
  state.waitlist.put("4", entry_by("ann", :accepted("a")))
  state
}

fn broken_by_entry(member: Str, id: Str, entry: Entry) -> Text {
  broken_by(member, state => state.waitlist.put(id, entry), agency_with_list())
}

test "an entry stays as it was sent, and stops waiting only once" {
  rule = "an entry stays as it was sent, and stops waiting only once"
  expect broken_by("cy", state => state.waitlist.remove("1"), agency_with_list()) == rule
  expect broken_by_entry("cy", "1", entry_by("cy", title: "B")) == rule
  expect broken_by_entry("cy", "1", entry_by("cy", :left, pages: 2)) == rule
  expect broken_by_entry("ed", "3", entry_by("ed")) == rule
  expect broken_by_entry("ed", "3", entry_by("ed", :accepted("c"))) == rule
  expect broken_by_entry("ed", "5", entry_by("ed", :left)) == rule

  status = each(Status.waiting, Status.left, Status.accepted("c"))
  expect broken_by_entry("ann", "4", entry_by("ann", status)) == rule
}

test "only its writer adds an entry, and only they or staff end it" {
  rule = "only its writer adds an entry, and only they or staff end it"
  member = each("", "cy", "ed", "rae", "boss")
  expect broken_by_entry(member, "5", entry_by("ed")) == if member == "ed" { "" } else { rule }
  expect broken_by_entry(member, "1", entry_by("cy", :left))
    == if member is "cy" | "boss" { "" } else { rule }
}

// The rule that's broken if the service adds a sample, and says that these entries became it.
fn broken_by_serving(member: Str, ids: [Text], sample: Submission) -> Text {
  broken_by(member, state => {
    state.submissions.put("c", sample)
    for id in ids {
      expect state.waitlist.update(id, entry => entry.status = :accepted("c"))
    }
  }, agency_with_list())
}

test "an accepted entry was first in line, and is a new sample" {
  rule = "an accepted entry was first in line, and is a new sample"
  expect broken_by_serving("", ["1"], sent("cy", 1)) == ""
  expect broken_by_serving("", ["1", "2"], sent("cy", 1)) == rule
  expect broken_by_serving("di", ["2"], sent("di", 1)) == rule
  expect broken_by_entry("", "1", entry_by("cy", :accepted(each("a", "c")))) == rule
}

test "the service sends a sample only as its writer put it on the list" {
  altered = each(sent("di", 1), sent("cy", 2), Submission { ..sent("cy", 1), title: "B" })
  rule = "only its writer sends a submission, and only the agency reads it"
  expect broken_by_serving("", ["1"], altered) == rule
  expect broken_by_serving("", [], sent("cy", 1)) == rule
}

test "no sample jumps its genre's waiting list" {
  rule = "no sample jumps its genre's waiting list"
  expect broken_by_serving("cy", [], sent("cy", 1)) == rule

  var before = agency_with_list()
  for writer in ["cy", "di"] {
    expect broken_by("ed", state => state.submissions.put("c", sent("ed", 1)), before) == rule
    before.writer_limits.put(writer, 0)
  }

  expect broken_by("ed", state => state.submissions.put("c", sent("ed", 1)), before) == ""
}

test "no moved sample jumps its new genre's waiting list" {
  (entry_id, rule) = each(("1", "no sample jumps its genre's waiting list"), ("z", ""))
  var before = agency_with_sam()
  before.waitlist.put(entry_id, entry_by("cy", genre: "poetry"))
  expect broken_by("boss", state => state.edit_row("a", row => row.genre = "poetry"), before)
    == rule
}
