// Rule 7: who may change a submission. access.stet and views.stet have who may see one.
part of state

inline fn guard_callers(before: State, after: State, today: Day, edit tx: Tx) {
  by_right_person = after.submissions.all_changes(before.submissions, (id, was, now) => {
    may_make(before, tx.user_id, tx.role >= staff_role, was, now)
      or (new_sample(was, now) is some(sample) and is_from_list(before, after, id, sample, today))
  })

  kept_right_person = tx.keeps_rule(
    "only its writer sends a submission, and only the agency reads it",
    by_right_person,
  )
  proved require kept_right_person
}

// Whether this member may make this edit. It doesn't ask access.stet, so that a slip there is
// caught.
fn may_make(state: State, member: Str, is_staff: Bool, was: Submission?, now: Submission?) -> Bool {
  later = now else return false
  acts_for_writer = if later.writer is some(writer) { writer == member } else { is_staff }
  earlier = was else return acts_for_writer
  if later.stage != earlier.stage and later.stage is :full | :withdrawn { return acts_for_writer }
  if later.genre != earlier.genre and not is_staff { return false }

  reads_genre = state.readers.get(member) is some(reader) and reader.genres.has(earlier.genre)
  (is_staff or reads_genre) and earlier.writer != member
}
