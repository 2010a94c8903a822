// How submissions and entries are shown. These types are apart from the stored ones, so that a new
// stored field isn't sent to clients by accident.
import error
import json { Json }
import time { Date }
import server/http
import ./access { Viewer }
import ./days { Day }
import ./entry { Entry, Hold }
import ./state { State }
import ./submission { Stage, Submission }

// The fields are private, so that `of` is the way to make one.
pub type SubmissionView {
  id: Text,
  genre: Text,
  title: Text,
  stage: Stage,
  pages: Int,
  pages_read: Int,
  received_on: Date,
  expected_on: Date?,
  due_on: Date,
}

pub SubmissionView is Json { writes_null = true }

pub data SubmissionPage { submissions: List<SubmissionView>, next: Text? }
pub SubmissionPage is Json { writes_null = true }

pub type PageSize = Int where 1 <= it <= 200
pub data WantedPage { from: Text = "", limit: PageSize = 50 }
pub WantedPage is http.Query

// Each route that shows a submission has to prove that its caller may see it.
pub fn of(state: State, viewer: Viewer, id: Str, submission: Submission) -> SubmissionView {
  proved require access.is_entitled(state, viewer, submission)

  manuscript = submission.manuscript
  SubmissionView {
    id,
    genre: submission.genre,
    title: submission.title,
    stage: submission.stage,
    pages: manuscript.pages,
    pages_read: manuscript.pages_read,
    received_on: days.date(manuscript.received),
    expected_on: manuscript.expected.map(day => days.date(day)),
    due_on: days.date(manuscript.due),
  }
}

pub fn wrong_stage(submission: Submission) -> error.Error {
  error.conflict("That can't be done at the stage {submission.stage}.", code: "wrong_stage")
}

pub type EntryView {
  id: Text,
  writer: Text,
  genre: Text,
  title: Text,
  pages: Int,
  joined_on: Date,
  status: Text,
  position: Int?,
  held: Hold?,
  submission: Text?,
  turn_on: Date?? = none,  // It's left out unless it has been estimated.
}

pub EntryView is Json { writes_null = true }

pub fn of_entry(state: State, viewer: Viewer, id: Str, entry: Entry, today: Day) -> EntryView {
  proved require access.is_entitled_to_entry(viewer, entry)

  EntryView {
    id,
    writer: entry.writer_name,
    genre: entry.genre,
    title: entry.title,
    pages: entry.pages,
    joined_on: days.date(entry.joined),
    status: match entry.status {
      :waiting => "waiting"
      :accepted(_) => "accepted"
      :left => "left"
    },
    position: if entry.status is :waiting { state.position(id, entry) } else { none },
    held: state.hold(entry, today),
    submission: if entry.status is :accepted(sample_id) { sample_id } else { none },
  }
}

pub fn EntryView.with_turn(take self, turn: Day?) -> EntryView {
  EntryView { ..self, turn_on: some(turn.map(day => days.date(day))) }
}
