// The route by which staff enter what was already waiting when the agency took up this service.
// Those promises have been made, so they're recorded whether or not there's room for them.
import error
import json { Json }
import time { Date }
import server/http { Created, Reply, Request, Response, Staff }
import server/verbs { Verbs }
import ./access
import ./admission { Kind }
import ./days
import ./state { database }
import ./submission { Manuscript, NewTitle, Stage, Submission }
import ./terms { GenreName, Pages, max_weeks }
import ./views

pub fn add_routes(edit router: http.Router<Text>) { router.write("POST /backlog", enter) }

data BacklogForm is Json {
  genre: GenreName,
  title: NewTitle,
  kind: Kind,
  pages: Pages,
  due_on: Date,
}

fn enter(caller: Staff<Text>, request: Request, form: BacklogForm) -> Response {
  BacklogForm { genre, title, kind, pages, due_on } = form
  database.write(request, caller, (state, tx) => {
    _ = state.genre(genre)
    (today, due) = (days.containing(tx.now), due_on.day_number())
    error.check(due <= today + 7 * max_weeks, "It has to be due within {max_weeks} weeks.")

    stage: Stage = match kind {
      :sample => :sample
      :full => :full
    }

    manuscript = Manuscript { pages, received: today, due, expected: none }
    entered = Submission { writer: none, genre, title, submitted: today, stage, manuscript }
    id = tx.new_id()
    state.submissions.insert(id, entered)
    Created(views.of(state, access.viewer_in(tx), id, entered)).respond()
  })
}
