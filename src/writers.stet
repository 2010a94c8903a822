// The routes by which writers submit, and follow what they've sent.
import json { Json }
import time { Date }
import server/http { Created, MaybeStaff, Reply, Request, Response, SignedIn, Staff }
import server/verbs { Verbs }
import ./access { Viewer }
import ./days
import ./intake { SampleForm }
import ./refusals
import ./state { database, State }
import ./submission { Submission }
import ./terms { Pages, SampleLimit }
import ./views { SubmissionPage, SubmissionView, WantedPage }

pub fn add_routes(edit router: http.Router<Text>) {
  // These plan the whole queue in their change, which at its largest may need more than the
  // default.
  router.with(http.Options { cpu: 10s }, group => {
    group.write("POST /submissions", submit)
    group.write("POST /submissions/:id/full", send_full)
  })

  router.read("GET /submissions", list)
  router.read("GET /submissions/:id", show)
  router.write("POST /submissions/:id/withdraw", withdraw)
  router.read("GET /writers/:name/limit", show_limit)
  router.write("PUT /writers/:name/limit", set_limit)
  router.write("DELETE /writers/:name/limit", reset_limit)
}

fn submit(caller: SignedIn<Text>, request: Request, form: SampleForm) -> Response {
  database.write(request, caller, (state, tx) => {
    sample = form.sent_by(tx.user_id)
    access.check_may_submit(state, tx.user_id)
    intake.check_length(state, sample.genre, sample.pages)
    id = tx.new_id()
    accepted = intake.accept_sample(edit state, id, sample, days.containing(tx.now)) catch refusal {
      fail refusal.to_error()
    }

    Created(views.of(state, access.viewer_in(tx), id, accepted)).respond()
  }) catch e {
    refusals.refuse_sample(request, e, form.sent_by(caller.id))
  }
}

data FullForm is Json { pages: Pages }

fn send_full(by: MaybeStaff<Text>, request: Request, id: Str, form: FullForm) -> Response {
  database.write(request, by.caller, (state, tx) => {
    viewer = access.viewer_in(tx)
    requested = requested_full(state, viewer, id)
    (arrival_id, today) = (tx.new_id(), days.containing(tx.now))
    accepted = intake.accept_full(
      edit state,
      id,
      requested,
      form.pages,
      arrival_id,
      today,
    ) catch refusal {
      fail refusal.to_error()
    }

    http.json_of(200, views.of(state, viewer, id, accepted))
  }) catch e {
    refusals.refuse(request, e, (state, today) => {
      requested = requested_full(state, access.viewer_for(by), id)
      intake.full_reopening(state, requested, form.pages, today)
    })
  }
}

fn requested_full(state: State, viewer: Viewer, id: Str) -> Submission {
  found = access.submission(state, viewer, id, :send_or_withdraw)
  if found.stage is not :full_requested { fail views.wrong_stage(found) }
  access.check_may_send_full(state, found)
  found
}

fn withdraw(caller: SignedIn<Text>, request: Request, id: Str) -> Response {
  database.write(request, caller, (state, tx) => {
    viewer = access.viewer_in(tx)
    var found = access.submission(state, viewer, id, :send_or_withdraw)
    if not found.advance_to(:withdrawn) { fail views.wrong_stage(found) }
    state.save(id, found, days.containing(tx.now))
    http.json_of(200, views.of(state, viewer, id, found))
  })
}

// The caller's own submissions, from the newest day back.
fn list(by: MaybeStaff<Text>, request: Request, wanted: WantedPage) -> SubmissionPage {
  viewer = access.viewer_for(by)
  database.read(request, state => {
    own = state.submissions.all_by(it => it.by_writer).under(by.caller.id).reversed()
    page = own.page(wanted.from, wanted.limit, (id, found) => {
      if access.may(state, viewer, found, :see) { views.of(state, viewer, id, found) } else { none }
    })

    SubmissionPage { submissions: page.items, next: page.next }
  })
}

fn show(by: MaybeStaff<Text>, request: Request, id: Str) -> SubmissionView {
  viewer = access.viewer_for(by)
  database.read(
    request,
    state => views.of(state, viewer, id, access.submission(state, viewer, id, :see)),
  )
}

data LimitView { limit: Int, limit_weeks: Int, used: Int, free_on: Date? }
LimitView is Json { writes_null = true }

fn show_limit(by: MaybeStaff<Text>, request: Request, name: Str) -> LimitView {
  writer = access.own_or_managed_id(by, name)
  today = days.containing(Clock.now())
  database.read(request, state => {
    usage = state.usage(writer, today)
    LimitView {
      limit: usage.limit,
      limit_weeks: state.policy.limit_weeks,
      used: usage.used(today),
      free_on: usage.next_free_day(today).map(day => days.date(day)),
    }
  })
}

data LimitForm is Json { limit: SampleLimit }

fn set_limit(caller: Staff<Text>, request: Request, name: Str, form: LimitForm) -> Response {
  writer = access.member_id(caller, name)
  database.write(request, caller, (state, _) => {
    state.writer_limits.put(writer, form.limit)
    http.empty(204)
  })
}

// Puts the writer back on the policy's limit.
fn reset_limit(caller: Staff<Text>, request: Request, name: Str) -> Response {
  writer = access.member_id(caller, name)
  database.write(request, caller, (state, _) => {
    state.writer_limits.remove(writer)
    http.empty(204)
  })
}
