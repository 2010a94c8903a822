// The stored data. rules.stet has the rules that every change to it has to pass.
part rules, totals, waitlist_lookups
part rules/callers, rules/limits, rules/promises, rules/room, rules/sizes, rules/waitlist

import error
import server/saved_state { Tx }
import server/store
import ./allowances
import ./days { Day }
import ./entry { Entry, Hold }
import ./kept_room
import ./pace { Absence }
import ./plan { can_be_read }
import ./planner
import ./reader_history
import ./snapshot
import ./submission { Manuscript, Submission, can_follow }
import ./terms { Genre, Policy, SampleLimit }
import ./writer_limit { Usage }

pub const staff_role = 1

pub type StartingPace = Int where 0 <= it <= 14_000

pub data Reader {
  name: Text,
  joined: Day,
  starting_pace: StartingPace,  // Pages in a week, until their real pace is known.
  genres: List<Text> = [],
  absences: List<Absence> = [],

  // What they had already recorded on the day that they joined, before being retired.
  pages_before_joining: Size = 0,
}

pub data SubmissionIndexes {
  open_by_due: store.Index<(Day, Text)>,  // the queue: by date, and then by arrival
  open_by_genre: store.Index<Text>,
  by_week: store.Index<(Text, Day)>,    // by genre, and the Monday of the week where it has a place
  by_writer: store.Index<(Text, Day)>,  // by writer, and the day that it came in
}

pub SubmissionIndexes is store.Indexes<Text, Submission> {
  fn add_keys(edit self, id: Text, submission: Submission) {
    if submission.stage.is_open {
      @open_by_due.add((submission.manuscript.due, submission.manuscript.arrival_id else id))
      @open_by_genre.add(submission.genre)
    }

    if submission.writer is some(writer) {
      @by_writer.add((writer, submission.submitted))
      if not submission.freed_place {
        @by_week.add((submission.genre, days.monday(submission.submitted)))
      }
    }
  }
}

pub type State {
  pub policy: Policy = Policy {},
  pub genres: store.Table<Text, Genre> = store.Table(),    // by name
  pub readers: store.Table<Text, Reader> = store.Table(),  // by member id

  // The next four are the readers' history, which reader_history.stet explains.
  // By reader, and a day on which their genres changed: those that they began the day with.
  pub former_genres: store.Table<(Text, Day), List<Text>> = store.Table(),
  pub pages_read: store.Table<(Text, Day), Size> = store.Table(),  // by reader and day

  // By day and genre: when the oldest of the manuscripts that stopped waiting that day came in.
  pub ended_waits: store.Table<(Day, Text), Day> = store.Table(),

  // By day, and a sample that was moved on that day and waited for all of it: the genres it was in.
  pub split_waits: store.Table<(Day, Text), List<Text>> = store.Table(),

  pub writer_limits: store.Table<Text, SampleLimit> = store.Table(),  // those that staff have set
  pub submissions: store.Table<Text, Submission, store.InMemory, SubmissionIndexes> = store.Table(),
  pub waitlist: store.Table<Text, Entry, store.InMemory, EntryIndexes> = store.Table(),
}

pub State is store.Tables

pub const database = saved_state.Database<State>.new()

// Looks up a genre that a request's body names.
pub fn State.genre(self, name: Str) -> Genre {
  @genres.get(name) else fail error.bad_request("There's no such genre.", code: "unknown_genre")
}

pub fn State.is_genre_in_use(self, name: Str) -> Bool {
  @readers.all().values().any(reader => reader.genres.has(name))
    or @submissions.count_by(it => it.open_by_genre, name) > 0
    or @list_size(name) > 0
}

// The open submissions, in the queue's order. The store doesn't claim that an index gives a
// row only once, so they go through a Set.
pub fn State.open_ids(self) -> List<Text> {
  claim result.all_distinct(id => id)
  claim every id in result { @submissions.row(id) is not none }
  claim every id: Text {
    if @submissions.row(id) is some(row) and row.stage.is_open { result.has(id) }
  }

  Set.of(@submissions.all_by(it => it.open_by_due).keys()).keys()
}

pub fn State.open_count(self) -> Int { @submissions.all_by(it => it.open_by_due).count() }

// Saves an edited submission. A reader's pace depends on how long its pages waited.
pub fn State.save(edit self, id: Str, submission: Submission, today: Day) {
  reader_history.note_edit(edit self, id, submission, today)
  @submissions.put(id, submission)
}

// The agency without a sample's pages, kept room and place in the week. Its row isn't just removed,
// since the days that it has waited still count toward the paces.
pub fn State.without(self, id: Str, today: Day) -> State {
  sample = @submissions.get(id) else panic("the sample is stored")
  var others = copy self
  others.save(id, Submission { ..sample, stage: :withdrawn, freed_place: true }, today)
  others
}

pub fn State.accepted_in_week(self, genre: Str, day: Day) -> Int {
  claim result == @samples_in_week(genre, day)

  ids = @submissions.all_with_key(it => it.by_week, (genre, days.monday(day))).keys()
  proof @rest_add_nothing(ids, row => week_part(row, genre, day))
  ids.size
}

pub fn State.last_accepted(self, genre: Str) -> Day? {
  for newest in @submissions.all_by(it => it.by_week).under(genre).reversed() {
    return newest.value().submitted
  }

  none
}

// It's counted from the submissions themselves, so there's no counter that a refusal could touch.
pub fn State.usage(self, writer: Str, today: Day) -> Usage {
  claim result.limit == @limit_of(writer)
  claim result.used(today) == @recent_samples(writer, today)

  period_days = 7 * @policy.limit_weeks
  recent = @sent_after(writer, today - period_days)
  accepted = recent.values().map(submission => submission.submitted)

  spec ids = recent.entry_list().map(entry => entry.key)
  spec since = today - 7 * @policy.limit_weeks
  proof @rest_add_nothing(ids, row => recent_part(row, writer, since))
  prove every id in ids {
    @submissions.row(id) is some(row) and recent_part(row, writer, since) == 1
  }

  prove @total_of(ids, row => recent_part(row, writer, since)) == ids.size
  prove ids.size == @recent_samples(writer, today)
  prove every day in accepted { day + period_days > today }
  prove accepted.count(day => day + period_days > today) == ids.size

  Usage { limit: @writer_limits.get(writer) else @policy.writer_limit, period_days, accepted }
}

pub fn State.is_at_limit(self, writer: Str, today: Day) -> Bool {
  claim result == (@recent_samples(writer, today) >= @limit_of(writer))

  usage = @usage(writer, today)
  usage.used(today) >= usage.limit
}

// By id, with the oldest first.
fn State.sent_after(self, writer: Str, day: Day) -> Map<Text, Submission> {
  claim every id, row in result { @submissions.row(id) == row }
  claim every _, row in result { row.writer == writer and row.submitted > day }
  claim every id: Text {
    if @submissions.row(id) is some(row) and row.writer == writer and row.submitted > day {
      result.has(id)
    }
  }

  @submissions.all_by(it => it.by_writer).under(writer).after((writer, day)).to_map()
}
