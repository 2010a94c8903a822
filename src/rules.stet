// What every change to the stored data has to pass, whichever route made it. The numbers are those
// of NOTES.md, and each subject has a file in rules/.
//
// Rules 8 and 11 to 13 aren't about one change. `History.pace_on` has a claim for rule 12, and the
// others are tested.
part of state

pub State is saved_state.Stored {
  keeps_members = true

  fn rules(before: State, after: State, edit tx: Tx) {
    // A new table won't compile until it's listed here. Give it a rule, unless it needs none.
    State {
      policy: _,
      genres: _,
      readers: _,
      former_genres: _,
      pages_read: _,
      ended_waits: _,
      split_waits: _,
      writer_limits: _,
      submissions: _,
      waitlist: _,
    } = after

    today = days.containing(tx.now)

    // These run on every change, and are also proved for every route.
    guard_promises(before, after, today, edit tx)  // rule 6
    guard_limits(before, after, today, edit tx)    // rules 3 and 4
    guard_callers(before, after, today, edit tx)   // rule 7
    guard_entries(before, after, today, edit tx)   // rule 10
    guard_turns(before, after, today, edit tx)     // rule 9

    // These run on every change, and aren't proved.
    guard_room(before, after, today, edit tx)  // rules 1, 2 and 5
    guard_genres_in_use(before, after, edit tx)
    guard_sizes(after, edit tx)

    // These never run, and are only proved.
    if not tx.skips_proof {
      proved require is_within_allowances(before, after, today)  // rule 4
      proved require moves_have_places(before, after, today)  // rule 4
      proved require keeps_counts(before, after)  // rules 3 and 4
      proved require if nobody_reads_own_pages(before) { nobody_reads_own_pages(after) }  // rule 1
      proved require nobody_is_overtaken(before, after, today)  // rule 9
      proved require no_move_overtakes(before, after, today)  // rule 9
    }
  }
}

// This and the functions below tell the rules what one edit of a submission does.
fn brings_full(earlier: Submission, later: Submission) -> Bool {
  earlier.stage is :full_requested and later.stage is :full
}

// The submission, if this edit changes its genre.
fn moved(was: Submission?, now: Submission?) -> Submission? {
  (earlier, later) = (try was, try now)
  if later.genre != earlier.genre { later } else { none }
}

// The submission, if this edit accepts a manuscript for it. Entering the earlier backlog isn't an
// acceptance, and `keeps_promise` rules out any other way of adding pages.
fn accepted(was: Submission?, now: Submission?) -> Submission? {
  later = try now
  is_accepted = if was is some(earlier) {
    brings_full(earlier, later)
  } else {
    later.writer is not none
  }

  if is_accepted { later } else { none }
}

fn new_sample(was: Submission?, now: Submission?) -> Submission? {
  if was is none { accepted(was, now) } else { none }
}
