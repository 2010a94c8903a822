// Rules 9 and 10: nobody jumps a waiting list, and an entry becomes at most one sample.
part of state

// Rule 10.
inline fn guard_entries(before: State, after: State, today: Day, edit tx: Tx) {
  entries_stand =
    after.waitlist.all_changes(before.waitlist, (_, was, now) => keeps_entry(was, now))
  kept_entries =
    tx.keeps_rule("an entry stays as it was sent, and stops waiting only once", entries_stand)
  proved require kept_entries

  by_own_choice = after.waitlist.all_changes(before.waitlist, (_, _, now) => {
    now is some(entry) and may_set_status(tx.user_id, tx.role >= staff_role, entry)
  })

  kept_own_choice =
    tx.keeps_rule("only its writer adds an entry, and only they or staff end it", by_own_choice)
  proved require kept_own_choice

  samples_match = after.waitlist.all_changes(before.waitlist, (id, was, now) => {
    if now is some(entry) and entry.status is :accepted(sample_id) and was != now {
      became_sample(before, after, id, sample_id, today)
    } else {
      true
    }
  })

  kept_samples_match =
    tx.keeps_rule("an accepted entry was first in line, and is a new sample", samples_match)
  proved require kept_samples_match
}

fn keeps_entry(was: Entry?, now: Entry?) -> Bool {
  later = now else return false
  earlier = was else return later.status is :waiting
  later == earlier or Entry { ..later, status: :waiting } == earlier
}

fn may_set_status(member: Str, is_staff: Bool, entry: Entry) -> Bool {
  match entry.status {
    :waiting => entry.writer == member
    :left => entry.writer == member or is_staff
    :accepted(_) => true  // The service does this, and `became_sample` judges it.
  }
}

// Whether this change accepts the first in line of a sample's genre as that sample, just as it was
// sent.
fn is_from_list(before: State, after: State, id: Str, sample: Submission, today: Day) -> Bool {
  before.first_in_line(sample.genre, today) is some(first)
    and after.waitlist.get(first) is some(entry)
    and entry.status is :accepted(sample_id)
    and sample_id == id
    and sample.writer == entry.writer
    and sample.genre == entry.genre
    and sample.title == entry.title
    and sample.manuscript.pages == entry.pages
}

fn became_sample(before: State, after: State, id: Str, sample_id: Str, today: Day) -> Bool {
  new_sample(before.submissions.get(sample_id), after.submissions.get(sample_id)) is some(sample)
    and before.first_in_line(sample.genre, today) == id
}

// Rule 9.
inline fn guard_turns(before: State, after: State, today: Day, edit tx: Tx) {
  in_turn = after.submissions.all_changes(before.submissions, (id, was, now) => {
    if new_sample(was, now) is some(sample) {
      before.first_in_line(sample.genre, today) is none
        or is_from_list(before, after, id, sample, today)
    } else if moved(was, now) is some(sample) {
      not before.would_overtake(id, sample, today)
    } else {
      true
    }
  })

  kept_turns = tx.keeps_rule("no sample jumps its genre's waiting list", in_turn)
  proved require kept_turns
}

// If a writer gets a sample into a genre while an entry is in line there, it's that entry's, or an
// older one's.
spec fn nobody_is_overtaken(before: State, after: State, today: Day) -> Bool {
  every id: Text {
    every mine: Text {
      if before.submissions.row(id) is none
          and after.submissions.row(id) is some(sample)
          and sample.writer is not none
          and before.waitlist.row(mine) is some(entry)
          and entry.genre == sample.genre
          and before.is_in_line(entry, today) {
        any ahead: Text {
          ahead <= mine
            and before.waitlist.row(ahead) is some(was)
            and was.status is :waiting
            and sample.writer == was.writer
            and after.waitlist.row(ahead) is some(now)
            and now.status == :accepted(id)
        }
      }
    }
  }
}

// If a writer's sample is moved into a genre while an entry is in line there, it was sent before
// that entry joined, or came from an older entry.
spec fn no_move_overtakes(before: State, after: State, today: Day) -> Bool {
  every id: Text {
    every mine: Text {
      if before.submissions.row(id) is some(was)
          and after.submissions.row(id) is some(sample)
          and sample.writer is not none
          and before.waitlist.row(mine) is some(entry)
          and entry.genre == sample.genre
          and entry.genre != was.genre
          and before.is_in_line(entry, today) {
        id <= mine or any ahead: Text {
          ahead < mine and before.waitlist.row(ahead) is some(own) and own.status == :accepted(id)
        }
      }
    }
  }
}
