// The rules that every change to the stored data has to pass, whichever route made it.
part of state

// These keep the planning in one change short.
const max_genres = 30
const max_readers = 50
const max_open_submissions = 10_000

pub State is saved_state.Stored {
  keeps_members = true

  fn rules(before: State, after: State, edit tx: Tx) {
    // A new table won't compile until it's listed here. Give it a rule, or write `name: _`.
    State {
      policy: _,
      genres,
      readers,
      former_genres: _,
      pages_read: _,
      ended_waits: _,
      writer_limits: _,
      submissions,
    } = after

    today = days.containing(tx.now)

    promises_stand =
      submissions.all_changes(before.submissions, (_, was, now) => keeps_promise(was, now))
    kept_promises =
      tx.keeps_rule("a submission is never lost, and its date never moves", promises_stand)
    proved require kept_promises

    accepts_nothing =
      submissions.all_changes(before.submissions, (_, was, now) => not is_acceptance(was, now))
    tx.guard_rule(
      "a manuscript is accepted only if every waiting page can be read in time",
      accepts_nothing or can_keep_up(after, today),
    )

    within_limits = submissions.all_changes(before.submissions, (_, was, now) => {
      if was is none and now?.writer is some(writer) {
        is_within_limit(after, writer, today)
      } else {
        true
      }
    })

    tx.guard_rule("no writer goes over their limit", within_limits)

    unused_if_removed = genres.all_changes(before.genres, (name, _, now) => {
      now is not none or not after.is_genre_in_use(name)
    })

    tx.guard_rule("a genre that's in use isn't removed", unused_if_removed)

    // A request may break these, so they have messages.
    tx.guard_rule(
      "genres are limited",
      genres.size() <= max_genres,
      message: "There are too many genres.",
    )
    tx.guard_rule(
      "readers are limited",
      readers.size() <= max_readers,
      message: "There are too many readers.",
    )
    tx.guard_rule(
      "open submissions are limited",
      submissions.all_by(it => it.open_by_due).count() <= max_open_submissions,
      message: "There are too many open submissions.",
    )
  }
}

// A full manuscript has a date of its own, once the sample has had its answer.
fn keeps_promise(was: Submission?, now: Submission?) -> Bool {
  earlier = was else return true
  later = now else return false
  brings_full = earlier.stage is :full_requested and later.stage is :full
  later.writer == earlier.writer
    and later.genre == earlier.genre
    and later.submitted == earlier.submitted
    and (later.stage == earlier.stage or can_follow(earlier.stage, later.stage))
    and (later.manuscript.due == earlier.manuscript.due or brings_full)
}

// Entering the earlier backlog isn't an acceptance, but every other way of adding pages is.
fn is_acceptance(was: Submission?, now: Submission?) -> Bool {
  later = now else return false
  if was is some(earlier) {
    later.waiting_pages() > earlier.waiting_pages()
  } else {
    later.writer is not none
  }
}

fn can_keep_up(state: State, today: Day) -> Bool {
  outlook = snapshot.outlook(state, today)
  planner.find_plan(outlook.calendars(), outlook.waiting) is not none
}

fn is_within_limit(state: State, writer: Str, today: Day) -> Bool {
  usage = state.usage(writer, today)
  usage.used(today) <= usage.limit
}
