// The rules that every change to the stored data has to pass, whichever route made it.
part of state

// These keep the planning in one change short.
const max_genres = 30
const max_readers = 50
const max_open_submissions = 10_000

pub State is saved_state.Stored {
  keeps_members = true

  fn rules(before: State, after: State, edit tx: Tx) {
    // A new table won't compile until it's listed here. Give it a rule, or write `name: _`.
    State {
      policy,
      genres,
      readers,
      former_genres: _,
      pages_read: _,
      ended_waits: _,
      writer_limits: _,
      submissions,
    } = after

    today = days.containing(tx.now)

    promises_stand =
      submissions.all_changes(before.submissions, (_, was, now) => keeps_promise(was, now))
    kept_promises =
      tx.keeps_rule("a submission is never lost, and its date never moves", promises_stand)
    proved require kept_promises

    starts_afresh = submissions.all_changes(before.submissions, (_, was, now) => {
      if accepted(was, now) is some(new) {
        is_new_promise(new.manuscript, policy, today)
      } else {
        true
      }
    })

    kept_fresh_start =
      tx.keeps_rule("an accepted manuscript is unread, and has the policy's promise", starts_afresh)
    proved require kept_fresh_start

    accepts_nothing =
      submissions.all_changes(before.submissions, (_, was, now) => accepted(was, now) is none)
    tx.guard_rule(
      "a manuscript is accepted only if every waiting page can be read in time",
      accepts_nothing or can_keep_up(after, today),
    )

    within_limits = submissions.all_changes(before.submissions, (_, was, now) => {
      if was is none and now?.writer is some(writer) {
        is_within_limit(after, writer, today)
      } else {
        true
      }
    })

    tx.guard_rule("no writer goes over their limit", within_limits)

    unused_if_removed = genres.all_changes(before.genres, (name, _, now) => {
      now is not none or not after.is_genre_in_use(name)
    })

    tx.guard_rule("a genre that's in use isn't removed", unused_if_removed)

    // A request may break these, so they have messages.
    tx.guard_rule(
      "genres are limited",
      genres.size() <= max_genres,
      message: "There are too many genres.",
    )
    tx.guard_rule(
      "readers are limited",
      readers.size() <= max_readers,
      message: "There are too many readers.",
    )
    tx.guard_rule(
      "open submissions are limited",
      submissions.all_by(it => it.open_by_due).count() <= max_open_submissions,
      message: "There are too many open submissions.",
    )
  }
}

// A manuscript only changes by being read, until the full one that was requested takes its place.
fn keeps_promise(was: Submission?, now: Submission?) -> Bool {
  earlier = was else return true
  later = now else return false
  later.writer == earlier.writer
    and later.genre == earlier.genre
    and later.title == earlier.title
    and later.submitted == earlier.submitted
    and (later.stage == earlier.stage or can_follow(earlier.stage, later.stage))
    and (is_same_manuscript(earlier.manuscript, later.manuscript) or brings_full(earlier, later))
}

fn is_same_manuscript(earlier: Manuscript, later: Manuscript) -> Bool {
  later.pages_read >= earlier.pages_read
    and Manuscript { ..later, pages_read: 0 } == Manuscript { ..earlier, pages_read: 0 }
}

fn brings_full(earlier: Submission, later: Submission) -> Bool {
  earlier.stage is :full_requested and later.stage is :full
}

// The submission, if this edit accepts a manuscript for it. Entering the earlier backlog isn't an
// acceptance, and `keeps_promise` rules out any other way of adding pages.
fn accepted(was: Submission?, now: Submission?) -> Submission? {
  later = try now
  is_accepted = if was is some(earlier) {
    brings_full(earlier, later)
  } else {
    later.writer is not none
  }

  if is_accepted { later } else { none }
}

fn is_new_promise(manuscript: Manuscript, policy: Policy, today: Day) -> Bool {
  manuscript.pages_read == 0
    and manuscript.received == today
    and manuscript.due == today + 7 * policy.response_weeks
    and manuscript.expected is some(day)
    and today <= day <= manuscript.due
}

fn can_keep_up(state: State, today: Day) -> Bool {
  outlook = snapshot.outlook(state, today)
  planner.find_plan(outlook.calendars(), outlook.waiting) is not none
}

fn is_within_limit(state: State, writer: Str, today: Day) -> Bool {
  usage = state.usage(writer, today)
  usage.used(today) <= usage.limit
}
