// Rules 3 and 4: a writer's limit, and a genre's allowance for the week.
part of state

// The allowances are only proved, since working them out again would slow every acceptance.
inline fn guard_limits(before: State, after: State, today: Day, edit tx: Tx) {
  // A sample that was backdated, or entered at a later stage, would escape the other rules.
  samples_count = after.submissions.all_changes(before.submissions, (_, was, now) => {
    if new_sample(was, now) is some(sample) { is_counted(before, sample, today) } else { true }
  })

  kept_samples_count =
    tx.keeps_rule("a writer starts with a sample, dated today and not too long", samples_count)
  proved require kept_samples_count

  within_limits = after.submissions.all_changes(before.submissions, (_, was, now) => {
    if new_sample(was, now)?.writer is some(writer) {
      is_within_limit(after, writer, today)
    } else {
      true
    }
  })

  kept_limits = tx.keeps_rule("no writer goes over their limit", within_limits)
  proved require kept_limits
}

// Allowances count every sample at its genre's longest.
fn is_counted(state: State, sample: Submission, today: Day) -> Bool {
  sample.stage is :sample
    and sample.submitted == today
    and state.genres.get(sample.genre) is some(terms)
    and sample.manuscript.pages <= terms.sample_pages
}

fn is_within_limit(state: State, writer: Str, today: Day) -> Bool {
  usage = state.usage(writer, today)
  usage.used(today) <= usage.limit
}

// A writer's sample takes a place in its week, and gives it up exactly when it's withdrawn unread
// and unanswered. If it's moved, its place goes with it. Nothing changes what it adds to a writer's
// count.
spec fn keeps_counts(before: State, after: State) -> Bool {
  every id: Text {
    match (before.submissions.row(id), after.submissions.row(id)) {
      (some(was), some(now)) => edit_keeps_counts(was, now)
      (none, some(now)) => now.writer is none or week_part(now, now.genre, now.submitted) == 1
      (was, none) => was is none
    }
  }
}

spec fn edit_keeps_counts(was: Submission, now: Submission) -> Bool {
  frees_place = was.stage is :sample and now.stage is :withdrawn and now.manuscript.pages_read == 0
  every name: Text {
    every day: Day {
      week_part(now, name, day)
          == (if frees_place or name != now.genre { 0 } else { week_part(was, was.genre, day) })
        and recent_part(now, name, day) == recent_part(was, name, day)
    }
  }
}

// No genre gains more samples this week than it had places left.
spec fn is_within_allowances(before: State, after: State, today: Day) -> Bool {
  every id: Text {
    if before.submissions.row(id) is none
        and after.submissions.row(id) is some(sample)
        and sample.writer is not none
        and places_left(before, sample.genre, today) returns left {
      after.samples_in_week(sample.genre, today) - before.samples_in_week(sample.genre, today)
        <= left
    }
  }
}

// One of this week's samples is moved only to a genre that has a place, with that sample left out.
spec fn moves_have_places(before: State, after: State, today: Day) -> Bool {
  every id: Text {
    if before.submissions.row(id) is some(was)
        and after.submissions.row(id) is some(now)
        and week_part(now, now.genre, today) > week_part(was, now.genre, today)
        and places_left(before.without(id, today), now.genre, today) returns left {
      left > 0
    }
  }
}

pub fn places_left(state: State, genre: Str, today: Day) -> Int {
  allowances.remaining(snapshot.outlook(state, today))[snapshot.genre_position(state, genre)]
}
