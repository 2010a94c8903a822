// Rule 6: a promise is the policy's when it's made, and never changes, even in a move.
part of state

inline fn guard_promises(before: State, after: State, today: Day, edit tx: Tx) {
  promises_stand =
    after.submissions.all_changes(before.submissions, (_, was, now) => keeps_promise(was, now))
  kept_promises =
    tx.keeps_rule("a submission is never lost, and its date never moves", promises_stand)
  proved require kept_promises

  kept_plain_moves = tx.keeps_rule(
    "a move changes only a sample's genre, to one that takes it",
    moves_are_plain(before, after),
  )
  proved require kept_plain_moves

  starts_afresh = after.submissions.all_changes(before.submissions, (_, was, now) => {
    if accepted(was, now) is some(new) {
      is_new_promise(new.manuscript, after.policy, today)
    } else {
      true
    }
  })

  kept_fresh_start =
    tx.keeps_rule("an accepted manuscript is unread, and has the policy's promise", starts_afresh)
  proved require kept_fresh_start
}

// A manuscript only changes by being read, until the full one that was requested takes its place.
fn keeps_promise(was: Submission?, now: Submission?) -> Bool {
  earlier = was else return true
  later = now else return false
  later.writer == earlier.writer
    and later.title == earlier.title
    and later.submitted == earlier.submitted
    and (later.stage == earlier.stage or can_follow(earlier.stage, later.stage))
    and (is_same_manuscript(earlier.manuscript, later.manuscript) or brings_full(earlier, later))
}

fn is_same_manuscript(earlier: Manuscript, later: Manuscript) -> Bool {
  later.pages_read >= earlier.pages_read
    and Manuscript { ..later, pages_read: 0 } == Manuscript { ..earlier, pages_read: 0 }
}

fn moves_are_plain(before: State, after: State) -> Bool {
  after.submissions.all_changes(before.submissions, (_, was, now) => {
    if was is some(earlier) and moved(was, now) is some(later) {
      is_plain_move(before, earlier, later)
    } else {
      true
    }
  })
}

fn is_plain_move(state: State, earlier: Submission, later: Submission) -> Bool {
  earlier.stage is :sample
    and later == Submission { ..earlier, genre: later.genre, last_moved: later.last_moved }
    and state.genres.get(later.genre) is some(terms)
    and (later.writer is none or later.manuscript.pages <= terms.sample_pages)
}

fn is_new_promise(manuscript: Manuscript, policy: Policy, today: Day) -> Bool {
  manuscript.pages_read == 0
    and manuscript.received == today
    and manuscript.due == today + 7 * policy.response_weeks
    and manuscript.expected is some(day)
    and today <= day <= manuscript.due
}
