// The route by which staff move a sample to the right genre.
import error
import json { Json }
import server/http { Request, Response, SignedIn }
import server/verbs { Verbs }
import ./access
import ./days { Day }
import ./state { database, State }
import ./submission { Submission }
import ./views
import ./writers

pub fn add_routes(edit router: http.Router<Text>) {
  router.write("POST /submissions/:id/move", move)
}

data MoveForm is Json { genre: Text }

// It takes any member, since those who can't see the submission get 404 and not 403.
fn move(caller: SignedIn<Text>, request: Request, id: Str, form: MoveForm) -> Response {
  database.write(request, caller, (state, tx) => {
    viewer = access.viewer_in(tx)
    found = access.submission(state, viewer, id, :move)
    moved = move_sample(edit state, id, found, form.genre, days.containing(tx.now))
    http.json_of(200, views.of(state, viewer, id, moved))
  })
}

fn move_sample(
  edit state: State,
  id: Str,
  found: Submission,
  genre: Str,
  today: Day,
) -> Submission {
  if found.stage is not :sample { fail views.wrong_stage(found) }
  _ = state.genre(genre)
  if genre == found.genre { return found }

  moved = Submission { ..found, genre, last_moved: today }
  if found.writer is not none { writers.check_length(state, genre, found.manuscript.pages) }
  access.check_may_move_in(state, moved)
  if state.would_overtake(id, moved, today) {
    fail error.conflict("Writers who came earlier are waiting for that genre.", code: "no_room")
  }

  state.save(id, moved, today)
  moved
}
