// The routes by which writers join a waiting list, follow their entries and leave.
import json { Json }
import server/http { Created, MaybeStaff, Reply, Request, Response, SignedIn }
import server/verbs { Verbs }
import ./access { Viewer }
import ./days { Day }
import ./entry { Entry }
import ./intake { SampleForm }
import ./refusals
import ./state { database, State }
import ./views { EntryView, WantedPage }
import ./waitlist

pub fn add_routes(edit router: http.Router<Text>) {
  // An estimate plans the whole queue many times, which may need more than the default.
  router.with(http.Options { cpu: 10s }, group => {
    group.write("POST /waitlist", join)
    group.read("GET /waitlist/:id", show)
  })

  router.read("GET /waitlist", list)
  router.write("POST /waitlist/:id/leave", leave)
}

fn join(caller: SignedIn<Text>, request: Request, form: SampleForm) -> Response {
  database.write(request, caller, (state, tx) => {
    sample = form.sent_by(tx.user_id)
    access.check_may_submit(state, tx.user_id)
    intake.check_length(state, sample.genre, sample.pages)
    member = tx.members.get(tx.user_id) else panic("a change checks that its caller is a member")
    (id, today) = (tx.new_id(), days.containing(tx.now))
    entry = waitlist.join(edit state, id, sample, member.name, today)
    Created(views.of_entry(state, access.viewer_in(tx), id, entry, today)).respond()
  }) catch e {
    refusals.refuse_sample(request, e, form.sent_by(caller.id))
  }
}

fn leave(caller: SignedIn<Text>, request: Request, id: Str) -> Response {
  database.write(request, caller, (state, tx) => {
    viewer = access.viewer_in(tx)
    left = waitlist.leave(edit state, id, access.list_entry(state, viewer, id))
    http.json_of(200, views.of_entry(state, viewer, id, left, days.containing(tx.now)))
  })
}

fn show(by: MaybeStaff<Text>, request: Request, id: Str) -> EntryView {
  (viewer, today) = (access.viewer_for(by), days.containing(Clock.now()))
  database.read(request, state => {
    found = access.list_entry(state, viewer, id)
    views.of_entry(state, viewer, id, found, today)
      .with_turn(waitlist.turn(state, id, found, today))
  })
}

data EntryPage { entries: List<EntryView>, next: Text? }
EntryPage is Json { writes_null = true }

// Staff get everyone's waiting entries, oldest first. Others get all of their own, newest first.
fn list(by: MaybeStaff<Text>, request: Request, wanted: WantedPage) -> EntryPage {
  (viewer, today) = (access.viewer_for(by), days.containing(Clock.now()))
  database.read(request, state => {
    page = if by.staff is not none {
      state.waitlist
        .all_by(it => it.waiting)
        .page(wanted.from, wanted.limit, (id, found) => shown(state, viewer, id, found, today))
    } else {
      state.waitlist
        .all_with_key(it => it.by_writer, by.caller.id)
        .reversed()
        .page(wanted.from, wanted.limit, (id, found) => shown(state, viewer, id, found, today))
    }

    EntryPage { entries: page.items, next: page.next }
  })
}

fn shown(state: State, viewer: Viewer, id: Str, found: Entry, today: Day) -> EntryView? {
  if not access.may_see_entry(viewer, found) { return none }
  views.of_entry(state, viewer, id, found, today)
}
