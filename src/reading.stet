// The routes by which readers work through the queue.
import error
import json { Json }
import server/http { MaybeStaff, Request, Response, SignedIn }
import server/verbs { Verbs }
import ./access
import ./days
import ./reader_history
import ./state { database }
import ./submission { Answer }
import ./terms { Pages }
import ./views { SubmissionPage, WantedPage }

pub fn add_routes(edit router: http.Router<Text>) {
  router.read("GET /queue", show_queue)
  router.write("POST /submissions/:id/pages", record_pages)
  router.write("POST /submissions/:id/answer", answer)
}

// The open submissions that the caller may answer, with the earliest due first.
fn show_queue(by: MaybeStaff<Text>, request: Request, wanted: WantedPage) -> SubmissionPage {
  viewer = access.viewer_for(by)
  database.read(request, state => {
    access.check_works_here(state, viewer)
    open = state.submissions.all_by(it => it.open_by_due)
    page = open.page(wanted.from, wanted.limit, (id, found) => {
      if access.may(state, viewer, found, :answer) {
        views.of(state, viewer, id, found)
      } else {
        none
      }
    })

    SubmissionPage { submissions: page.items, next: page.next }
  })
}

data PagesForm is Json { pages: Pages }

// Records pages that the caller has just finished, on top of those that were read before.
fn record_pages(caller: SignedIn<Text>, request: Request, id: Str, form: PagesForm) -> Response {
  database.write(request, caller, (state, tx) => {
    viewer = access.viewer_in(tx)
    var found = access.submission(state, viewer, id, :read)
    if not found.read(form.pages) {
      fail error.conflict("Only {found.waiting_pages()} pages are waiting.", code: "too_many_pages")
    }

    today = days.containing(tx.now)
    state.save(id, found, today)
    reader_history.note_pages(edit state, tx.user_id, form.pages, today)
    http.json_of(200, views.of(state, viewer, id, found))
  })
}

data AnswerForm is Json { answer: Answer }

fn answer(caller: SignedIn<Text>, request: Request, id: Str, form: AnswerForm) -> Response {
  database.write(request, caller, (state, tx) => {
    viewer = access.viewer_in(tx)
    var found = access.submission(state, viewer, id, :answer)
    if not found.advance_to(form.answer.stage) { fail views.wrong_stage(found) }
    state.save(id, found, days.containing(tx.now))
    http.json_of(200, views.of(state, viewer, id, found))
  })
}
