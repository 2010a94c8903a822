// The rules that every change to the stored data has to pass, whichever route made it.
part of state

// These keep the planning in one change short.
const max_genres = 30
const max_readers = 50
pub const max_open_submissions = 10_000

pub State is saved_state.Stored {
  keeps_members = true

  fn rules(before: State, after: State, edit tx: Tx) {
    // A new table won't compile until it's listed here. Give it a rule, or write `name: _`.
    State {
      policy,
      genres,
      readers,
      former_genres: _,
      pages_read: _,
      ended_waits: _,
      split_waits: _,
      writer_limits: _,
      submissions,
      waitlist,
    } = after

    today = days.containing(tx.now)

    promises_stand =
      submissions.all_changes(before.submissions, (_, was, now) => keeps_promise(was, now))
    kept_promises =
      tx.keeps_rule("a submission is never lost, and its date never moves", promises_stand)
    proved require kept_promises

    moves_are_plain = submissions.all_changes(before.submissions, (_, was, now) => {
      if was is some(earlier) and moved(was, now) is some(later) {
        is_plain_move(before, earlier, later)
      } else {
        true
      }
    })

    kept_plain_moves =
      tx.keeps_rule("a move changes only a sample's genre, to one that takes it", moves_are_plain)
    proved require kept_plain_moves

    starts_afresh = submissions.all_changes(before.submissions, (_, was, now) => {
      if accepted(was, now) is some(new) {
        is_new_promise(new.manuscript, policy, today)
      } else {
        true
      }
    })

    kept_fresh_start =
      tx.keeps_rule("an accepted manuscript is unread, and has the policy's promise", starts_afresh)
    proved require kept_fresh_start

    accepts_nothing =
      submissions.all_changes(before.submissions, (_, was, now) => accepted(was, now) is none)
    adds_sample =
      not submissions.all_changes(before.submissions, (_, was, now) => new_sample(was, now) is none)

    // A plan that leaves the kept room has every waiting page too, so one search does for both.
    shortfall = if adds_sample { kept_room.shortfall(snapshot.outlook(after, today)) } else { none }
    tx.guard_rule(
      "a manuscript is accepted only if every waiting page can be read in time",
      accepts_nothing or shortfall is not none or has_plan(after, today),
    )

    tx.guard_rule(
      "a sample never takes the room that's kept",
      not adds_sample or (shortfall is some(pages) and was_short_by(before, today, pages)),
    )

    // A move that isn't plain has been refused above, and its genre may not exist to be planned.
    moves_no_sample =
      submissions.all_changes(before.submissions, (_, was, now) => moved(was, now)?.writer is none)
    tx.guard_rule(
      "a move never takes time that's promised or kept",
      moves_no_sample or not moves_are_plain or fits_as_well(before, after, today),
    )

    // A sample that was backdated, or entered at a later stage, would escape the other rules.
    samples_count = submissions.all_changes(before.submissions, (_, was, now) => {
      if new_sample(was, now) is some(sample) { is_counted(before, sample, today) } else { true }
    })

    kept_samples_count =
      tx.keeps_rule("a writer starts with a sample, dated today and not too long", samples_count)
    proved require kept_samples_count

    within_limits = submissions.all_changes(before.submissions, (_, was, now) => {
      if new_sample(was, now)?.writer is some(writer) {
        is_within_limit(after, writer, today)
      } else {
        true
      }
    })

    kept_limits = tx.keeps_rule("no writer goes over their limit", within_limits)
    proved require kept_limits

    // This one is only proved, since working out the allowances again would slow every acceptance.
    if not tx.skips_proof {
      proved require is_within_allowances(before, after, today)
      proved require moves_have_places(before, after, today)
    }

    if not tx.skips_proof {
      proved require keeps_counts(before, after)
    }

    // Plans count on every reader of a genre, so this is what makes each of them a suitable one.
    if not tx.skips_proof {
      proved require if nobody_reads_own_pages(before) { nobody_reads_own_pages(after) }
    }

    by_right_person = submissions.all_changes(before.submissions, (id, was, now) => {
      may_make(before, tx.user_id, tx.role >= staff_role, was, now)
        or (new_sample(was, now) is some(sample) and is_from_list(before, after, id, sample, today))
    })

    kept_right_person = tx.keeps_rule(
      "only its writer sends a submission, and only the agency reads it",
      by_right_person,
    )
    proved require kept_right_person

    entries_stand = waitlist.all_changes(before.waitlist, (_, was, now) => keeps_entry(was, now))
    kept_entries =
      tx.keeps_rule("an entry stays as it was sent, and stops waiting only once", entries_stand)
    proved require kept_entries

    by_own_choice = waitlist.all_changes(before.waitlist, (_, _, now) => {
      now is some(entry) and may_set_status(tx.user_id, tx.role >= staff_role, entry)
    })

    kept_own_choice =
      tx.keeps_rule("only its writer adds an entry, and only they or staff end it", by_own_choice)
    proved require kept_own_choice

    samples_match = waitlist.all_changes(before.waitlist, (id, was, now) => {
      if now is some(entry) and entry.status is :accepted(sample_id) and was != now {
        became_sample(before, after, id, sample_id, today)
      } else {
        true
      }
    })

    kept_samples_match =
      tx.keeps_rule("an accepted entry was first in line, and is a new sample", samples_match)
    proved require kept_samples_match

    in_turn = submissions.all_changes(before.submissions, (id, was, now) => {
      if new_sample(was, now) is some(sample) {
        before.first_in_line(sample.genre, today) is none
          or is_from_list(before, after, id, sample, today)
      } else if moved(was, now) is some(sample) {
        not before.would_overtake(id, sample, today)
      } else {
        true
      }
    })

    kept_turns = tx.keeps_rule("no sample jumps its genre's waiting list", in_turn)
    proved require kept_turns

    if not tx.skips_proof {
      proved require nobody_is_overtaken(before, after, today)
      proved require no_move_overtakes(before, after, today)
    }

    unused_if_removed = genres.all_changes(before.genres, (name, _, now) => {
      now is not none or not after.is_genre_in_use(name)
    })

    tx.guard_rule("a genre that's in use isn't removed", unused_if_removed)

    // A request may break these, so they have messages.
    tx.guard_rule(
      "genres are limited",
      genres.size() <= max_genres,
      message: "There are too many genres.",
    )
    tx.guard_rule(
      "readers are limited",
      readers.size() <= max_readers,
      message: "There are too many readers.",
    )
    tx.guard_rule(
      "open submissions are limited",
      after.open_count() <= max_open_submissions,
      message: "There are too many open submissions.",
    )
  }
}

// A manuscript only changes by being read, until the full one that was requested takes its place.
fn keeps_promise(was: Submission?, now: Submission?) -> Bool {
  earlier = was else return true
  later = now else return false
  later.writer == earlier.writer
    and later.title == earlier.title
    and later.submitted == earlier.submitted
    and (later.stage == earlier.stage or can_follow(earlier.stage, later.stage))
    and (is_same_manuscript(earlier.manuscript, later.manuscript) or brings_full(earlier, later))
}

fn is_same_manuscript(earlier: Manuscript, later: Manuscript) -> Bool {
  later.pages_read >= earlier.pages_read
    and Manuscript { ..later, pages_read: 0 } == Manuscript { ..earlier, pages_read: 0 }
}

fn brings_full(earlier: Submission, later: Submission) -> Bool {
  earlier.stage is :full_requested and later.stage is :full
}

// The submission, if this edit changes its genre.
fn moved(was: Submission?, now: Submission?) -> Submission? {
  (earlier, later) = (try was, try now)
  if later.genre != earlier.genre { later } else { none }
}

fn is_plain_move(state: State, earlier: Submission, later: Submission) -> Bool {
  earlier.stage is :sample
    and later == Submission { ..earlier, genre: later.genre, last_moved: later.last_moved }
    and state.genres.get(later.genre) is some(terms)
    and (later.writer is none or later.manuscript.pages <= terms.sample_pages)
}

// The submission, if this edit accepts a manuscript for it. Entering the earlier backlog isn't an
// acceptance, and `keeps_promise` rules out any other way of adding pages.
fn accepted(was: Submission?, now: Submission?) -> Submission? {
  later = try now
  is_accepted = if was is some(earlier) {
    brings_full(earlier, later)
  } else {
    later.writer is not none
  }

  if is_accepted { later } else { none }
}

fn is_new_promise(manuscript: Manuscript, policy: Policy, today: Day) -> Bool {
  manuscript.pages_read == 0
    and manuscript.received == today
    and manuscript.due == today + 7 * policy.response_weeks
    and manuscript.expected is some(day)
    and today <= day <= manuscript.due
}

fn new_sample(was: Submission?, now: Submission?) -> Submission? {
  if was is none { accepted(was, now) } else { none }
}

// Allowances count every sample at its genre's longest.
fn is_counted(state: State, sample: Submission, today: Day) -> Bool {
  sample.stage is :sample
    and sample.submitted == today
    and state.genres.get(sample.genre) is some(terms)
    and sample.manuscript.pages <= terms.sample_pages
}

fn has_plan(state: State, today: Day) -> Bool {
  spec seen = snapshot.outlook(state, today)
  claim if result { can_be_read(seen.calendars(), seen.waiting) }

  outlook = snapshot.outlook(state, today)
  planner.find_plan(outlook.calendars(), outlook.waiting) is not none
}

// Whether at least this many kept pages already didn't fit.
fn was_short_by(before: State, today: Day, pages: Int) -> Bool {
  pages == 0
    or (kept_room.shortfall(snapshot.outlook(before, today)) is some(earlier) and earlier >= pages)
}

// If every waiting page could be read in time, it still can, and no more kept room is missing.
fn fits_as_well(before: State, after: State, today: Day) -> Bool {
  pages =
    kept_room.shortfall(snapshot.outlook(after, today)) else return not has_plan(before, today)
  was_short_by(before, today, pages) or not has_plan(before, today)
}

// No genre gains more samples this week than it had places left.
spec fn is_within_allowances(before: State, after: State, today: Day) -> Bool {
  every id: Text {
    if before.submissions.row(id) is none
        and after.submissions.row(id) is some(sample)
        and sample.writer is not none
        and places_left(before, sample.genre, today) returns left {
      after.samples_in_week(sample.genre, today) - before.samples_in_week(sample.genre, today)
        <= left
    }
  }
}

// One of this week's samples is moved only to a genre that has a place, with that sample left out.
spec fn moves_have_places(before: State, after: State, today: Day) -> Bool {
  every id: Text {
    if before.submissions.row(id) is some(was)
        and after.submissions.row(id) is some(now)
        and week_part(now, now.genre, today) > week_part(was, now.genre, today)
        and places_left(before.without(id, today), now.genre, today) returns left {
      left > 0
    }
  }
}

pub fn places_left(state: State, genre: Str, today: Day) -> Int {
  allowances.remaining(snapshot.outlook(state, today))[snapshot.genre_position(state, genre)]
}

// A writer's sample takes a place in its week, and gives it up exactly when it's withdrawn unread
// and unanswered. If it's moved, its place goes with it. Nothing changes what it adds to a writer's
// count.
spec fn keeps_counts(before: State, after: State) -> Bool {
  every id: Text {
    match (before.submissions.row(id), after.submissions.row(id)) {
      (some(was), some(now)) => edit_keeps_counts(was, now)
      (none, some(now)) => now.writer is none or week_part(now, now.genre, now.submitted) == 1
      (was, none) => was is none
    }
  }
}

spec fn edit_keeps_counts(was: Submission, now: Submission) -> Bool {
  frees_place = was.stage is :sample and now.stage is :withdrawn and now.manuscript.pages_read == 0
  every name: Text {
    every day: Day {
      week_part(now, name, day)
          == (if frees_place or name != now.genre { 0 } else { week_part(was, was.genre, day) })
        and recent_part(now, name, day) == recent_part(was, name, day)
    }
  }
}

// No pages wait in a genre that their own writer reads.
spec fn nobody_reads_own_pages(state: State) -> Bool {
  every id: Text {
    if state.submissions.row(id) is some(sent)
        and sent.waiting_pages() > 0
        and sent.writer is some(writer)
        and state.readers.row(writer) is some(reader) {
      not reader.genres.has(sent.genre)
    }
  }
}

pub proof fn nobody_reads_own_pages_at_first() { claim nobody_reads_own_pages(State {}) }

fn is_within_limit(state: State, writer: Str, today: Day) -> Bool {
  usage = state.usage(writer, today)
  usage.used(today) <= usage.limit
}

// Whether this member may make this edit. It doesn't ask access.stet, so that a slip there is
// caught.
fn may_make(state: State, member: Str, is_staff: Bool, was: Submission?, now: Submission?) -> Bool {
  later = now else return false
  acts_for_writer = if later.writer is some(writer) { writer == member } else { is_staff }
  earlier = was else return acts_for_writer
  if later.stage != earlier.stage and later.stage is :full | :withdrawn { return acts_for_writer }
  if later.genre != earlier.genre and not is_staff { return false }

  reads_genre = state.readers.get(member) is some(reader) and reader.genres.has(earlier.genre)
  (is_staff or reads_genre) and earlier.writer != member
}

fn keeps_entry(was: Entry?, now: Entry?) -> Bool {
  later = now else return false
  earlier = was else return later.status is :waiting
  later == earlier or Entry { ..later, status: :waiting } == earlier
}

fn may_set_status(member: Str, is_staff: Bool, entry: Entry) -> Bool {
  match entry.status {
    :waiting => entry.writer == member
    :left => entry.writer == member or is_staff
    :accepted(_) => true  // The service does this, and `became_sample` judges it.
  }
}

// Whether this change accepts the first in line of a sample's genre as that sample, just as it was
// sent.
fn is_from_list(before: State, after: State, id: Str, sample: Submission, today: Day) -> Bool {
  before.first_in_line(sample.genre, today) is some(first)
    and after.waitlist.get(first) is some(entry)
    and entry.status is :accepted(sample_id)
    and sample_id == id
    and sample.writer == entry.writer
    and sample.genre == entry.genre
    and sample.title == entry.title
    and sample.manuscript.pages == entry.pages
}

fn became_sample(before: State, after: State, id: Str, sample_id: Str, today: Day) -> Bool {
  new_sample(before.submissions.get(sample_id), after.submissions.get(sample_id)) is some(sample)
    and before.first_in_line(sample.genre, today) == id
}

// If a writer gets a sample into a genre while an entry is in line there, it's that entry's, or an
// older one's.
spec fn nobody_is_overtaken(before: State, after: State, today: Day) -> Bool {
  every id: Text {
    every mine: Text {
      if before.submissions.row(id) is none
          and after.submissions.row(id) is some(sample)
          and sample.writer is not none
          and before.waitlist.row(mine) is some(entry)
          and entry.genre == sample.genre
          and before.is_in_line(entry, today) {
        any ahead: Text {
          ahead <= mine
            and before.waitlist.row(ahead) is some(was)
            and was.status is :waiting
            and sample.writer == was.writer
            and after.waitlist.row(ahead) is some(now)
            and now.status == :accepted(id)
        }
      }
    }
  }
}

// If a writer's sample is moved into a genre while an entry is in line there, it was sent before
// that entry joined, or came from an older entry.
spec fn no_move_overtakes(before: State, after: State, today: Day) -> Bool {
  every id: Text {
    every mine: Text {
      if before.submissions.row(id) is some(was)
          and after.submissions.row(id) is some(sample)
          and sample.writer is not none
          and before.waitlist.row(mine) is some(entry)
          and entry.genre == sample.genre
          and entry.genre != was.genre
          and before.is_in_line(entry, today) {
        id <= mine or any ahead: Text {
          ahead < mine and before.waitlist.row(ahead) is some(own) and own.status == :accepted(id)
        }
      }
    }
  }
}
