// Rules 1, 2 and 5: nothing is accepted or moved without a sound plan that leaves the kept room.
part of state

// Each plan has passed the check in plan.stet, which is proved to pass exactly the sound ones.
inline fn guard_room(before: State, after: State, today: Day, edit tx: Tx) {
  accepts_nothing =
    after.submissions.all_changes(before.submissions, (_, was, now) => accepted(was, now) is none)
  adds_sample = not after.submissions.all_changes(
    before.submissions,
    (_, was, now) => new_sample(was, now) is none,
  )

  // A plan that leaves the kept room has every waiting page too, so one search does for both.
  shortfall = if adds_sample { kept_room.shortfall(snapshot.outlook(after, today)) } else { none }
  tx.guard_rule(
    "a manuscript is accepted only if every waiting page can be read in time",
    accepts_nothing or shortfall is not none or has_plan(after, today),
  )

  tx.guard_rule(
    "a sample never takes the room that's kept",
    not adds_sample or (shortfall is some(pages) and was_short_by(before, today, pages)),
  )

  // `guard_promises` refuses a move that isn't plain, and its genre may not exist to be planned.
  moves_no_sample = after.submissions.all_changes(
    before.submissions,
    (_, was, now) => moved(was, now)?.writer is none,
  )
  tx.guard_rule(
    "a move never takes time that's promised or kept",
    moves_no_sample or not moves_are_plain(before, after) or fits_as_well(before, after, today),
  )
}

fn has_plan(state: State, today: Day) -> Bool {
  spec seen = snapshot.outlook(state, today)
  claim if result { can_be_read(seen.calendars(), seen.unread) }

  outlook = snapshot.outlook(state, today)
  planner.find_plan(outlook.calendars(), outlook.unread) is not none
}

// Whether at least this many kept pages already didn't fit.
fn was_short_by(before: State, today: Day, pages: Int) -> Bool {
  pages == 0
    or (kept_room.shortfall(snapshot.outlook(before, today)) is some(earlier) and earlier >= pages)
}

// If every waiting page could be read in time, it still can, and no more kept room is missing.
fn fits_as_well(before: State, after: State, today: Day) -> Bool {
  pages =
    kept_room.shortfall(snapshot.outlook(after, today)) else return not has_plan(before, today)
  was_short_by(before, today, pages) or not has_plan(before, today)
}

// No pages wait in a genre that their own writer reads. Plans count on every reader of a genre, so
// this is what makes each of them a suitable one.
spec fn nobody_reads_own_pages(state: State) -> Bool {
  every id: Text {
    if state.submissions.row(id) is some(sent)
        and sent.waiting_pages() > 0
        and sent.writer is some(writer)
        and state.readers.row(writer) is some(reader) {
      not reader.genres.has(sent.genre)
    }
  }
}

pub proof fn nobody_reads_own_pages_at_first() { claim nobody_reads_own_pages(State {}) }
