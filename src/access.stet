// Who may do what. Handlers ask these functions, and don't test the caller themselves.
import error
import server/http { MaybeStaff }
import server/saved_state { Tx }
import ./entry { Entry }
import ./state { database, State, staff_role }
import ./submission { Submission }

// Here a name is only a name, even if it looks like an email address. Nobody confirms those, so
// `by_name` would never find their members.
fn id_named(name: Str) -> Text? { database.members().any_by_name(name)?.id }

// The id of the member with this name.
pub fn member_id(_: http.Staff<Text>, name: Str) -> Text { error.found(id_named(name)) }

// The same, for a route that staff may use on anyone and others only on themselves.
pub fn own_or_managed_id(by: MaybeStaff<Text>, name: Str) -> Text {
  claim if succeeds and by.staff is none { result == by.caller.id }

  if by.staff is some(staff) { return member_id(staff, name) }
  if id_named(name) != by.caller.id { fail error.forbidden() }
  by.caller.id
}

// The plan counts on every reader of a genre, so it could give a reader their own pages.
pub fn check_may_submit(state: State, member: Str) {
  if state.readers.has(member) {
    fail error.forbidden("The agency's readers can't submit to it.", code: "is_reader")
  }
}

// The same goes for a writer who has become a reader of the genre since their sample came in.
pub fn check_may_send_full(state: State, requested: Submission) {
  if writer_reads_genre(state, requested) {
    fail error.forbidden("A genre's readers can't send it a manuscript.", code: "is_reader")
  }
}

// Nor may a writer take on a genre while their own pages are waiting in it.
pub fn check_may_take_on(state: State, member: Str, genres: [Text]) {
  claim fails == any id: Text {
    state.submissions.row(id) is some(sent)
      and sent.writer == member
      and sent.waiting_pages() > 0
      and genres.has(sent.genre)
  }

  own = state.submissions.all_by(it => it.by_writer).under(member).to_map()
  if own.any((_, sent) => sent.waiting_pages() > 0 and genres.has(sent.genre)) {
    fail error.conflict("The reader's own pages are waiting in that genre.", code: "own_pages")
  }
}

// Nor may those pages be moved into a genre that they've taken on.
pub fn check_may_move_in(state: State, moved: Submission) {
  if moved.waiting_pages() > 0 and writer_reads_genre(state, moved) {
    fail error.conflict("The sample's own writer reads that genre.", code: "own_pages")
  }
}

fn writer_reads_genre(state: State, sent: Submission) -> Bool {
  sent.writer is some(writer)
    and state.readers.get(writer) is some(reader)
    and reader.genres.has(sent.genre)
}

pub type Viewer { id: Text, is_staff: Bool }

pub fn viewer_for(by: MaybeStaff<Text>) -> Viewer {
  claim result.id == by.caller.id and result.is_staff == (by.staff is not none)

  Viewer { id: by.caller.id, is_staff: by.staff is not none }
}

// In a change, use this one. The rules know the caller by `tx`.
pub fn viewer_in(tx: Tx) -> Viewer {
  claim result.id == tx.user_id and result.is_staff == (tx.role >= staff_role)

  Viewer { id: tx.user_id, is_staff: tx.role >= staff_role }
}

pub fn check_works_here(state: State, viewer: Viewer) {
  if not viewer.is_staff and not state.readers.has(viewer.id) { fail error.forbidden() }
}

pub type Action = see | read | answer | move | send_or_withdraw

// Its writer, staff and its genre's readers. Only proofs use this, to judge `may` and the routes.
pub spec fn is_entitled(state: State, viewer: Viewer, found: Submission) -> Bool {
  found.writer == viewer.id
    or viewer.is_staff
    or (state.readers.row(viewer.id) is some(reader) and reader.genres.has(found.genre))
}

pub fn may(state: State, viewer: Viewer, found: Submission, action: Action) -> Bool {
  // Someone who is only a writer can't reach anyone else's submission.
  claim if result and not viewer.is_staff and state.readers.row(viewer.id) is none {
    found.writer == viewer.id
  }

  claim if result { is_entitled(state, viewer, found) }
  claim if action is :see { result == is_entitled(state, viewer, found) }
  claim if found.writer == viewer.id { result == (action is :see | :send_or_withdraw) }

  is_own = found.writer == viewer.id
  reads_genre = state.readers.get(viewer.id) is some(reader) and reader.genres.has(found.genre)
  match action {
    :see => is_own or reads_genre or viewer.is_staff
    :read => reads_genre and not is_own
    :answer => (reads_genre or viewer.is_staff) and not is_own
    :move => viewer.is_staff and not is_own
    :send_or_withdraw => is_own or (found.writer is none and viewer.is_staff)
  }
}

// A submission that the viewer may not see gets 404, as if it didn't exist.
pub fn submission(state: State, viewer: Viewer, id: Str, action: Action) -> Submission {
  claim if succeeds {
    state.submissions.row(id) == result and may(state, viewer, result, action)
  }

  found = error.found(state.submissions.get(id))
  if not may(state, viewer, found, :see) { fail error.not_found() }
  if not may(state, viewer, found, action) { fail error.forbidden() }
  found
}

// Only proofs use this, to judge `may_see_entry` and the routes.
pub spec fn is_entitled_to_entry(viewer: Viewer, found: Entry) -> Bool {
  viewer.is_staff or viewer.id == found.writer
}

pub fn may_see_entry(viewer: Viewer, found: Entry) -> Bool {
  claim result == is_entitled_to_entry(viewer, found)

  found.writer == viewer.id or viewer.is_staff
}

// Whoever may see an entry may also make it leave. Anyone else gets 404.
pub fn list_entry(state: State, viewer: Viewer, id: Str) -> Entry {
  found = error.found(state.waitlist.get(id))
  if not may_see_entry(viewer, found) { fail error.not_found() }
  found
}
