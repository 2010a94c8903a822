// The route by which staff move a sample to the right genre.
import error
import json { Json }
import server/http { Request, Response, SignedIn }
import server/verbs { Verbs }
import ./access
import ./admission
import ./days { Day }
import ./intake { Refusal }
import ./plan { Batch }
import ./snapshot
import ./state { database, State, places_left }
import ./submission { Submission }
import ./views

pub fn add_routes(edit router: http.Router<Text>) {
  // This plans the whole queue in its change, which at its largest may need more than the default.
  router.with(http.Options { cpu: 10s }, group => group.write("POST /submissions/:id/move", move))
}

data MoveForm is Json { genre: Text }

// It takes any member, since those who can't see the submission get 404 and not 403.
fn move(caller: SignedIn<Text>, request: Request, id: Str, form: MoveForm) -> Response {
  database.write(request, caller, (state, tx) => {
    viewer = access.viewer_in(tx)
    found = access.submission(state, viewer, id, :move)
    moved = move_sample(edit state, id, found, form.genre, days.containing(tx.now))
    http.json_of(200, views.of(state, viewer, id, moved))
  })
}

fn move_sample(
  edit state: State,
  id: Str,
  found: Submission,
  genre: Str,
  today: Day,
) -> Submission {
  claim if fails or genre == found.genre { identical(state, old state) }
  claim if succeeds { result.genre == genre }
  claim if succeeds and genre != found.genre { state.submissions.row(id) == result }

  // Entries stay as they were sent, and recorded pages stay their readers'.
  claim identical(state.waitlist, (old state).waitlist)
  claim identical(state.pages_read, (old state).pages_read)

  if found.stage is not :sample { fail views.wrong_stage(found) }
  _ = state.genre(genre)
  if genre == found.genre { return found }

  moved = Submission { ..found, genre, last_moved: today }
  if found.writer is not none { intake.check_length(state, genre, found.manuscript.pages) }
  access.check_may_move_in(state, moved)
  if state.would_overtake(id, moved, today) {
    fail error.conflict("Writers who came earlier are waiting for that genre.", code: "no_room")
  }

  if found.writer is not none and not has_room(state.without(id, today), moved, today) {
    fail Refusal.no_room.to_error()
  }

  state.save(id, moved, today)
  moved
}

fn has_room(others: State, moved: Submission, today: Day) -> Bool {
  needs_place = days.monday(moved.submitted) == days.monday(today)
  if needs_place and places_left(others, moved.genre, today) <= 0 { return false }

  admission.has_time_for_moved(snapshot.outlook(others, today), Batch {
    genre: snapshot.genre_position(others, moved.genre),
    due: moved.manuscript.due - today,
    pages: moved.waiting_pages(),
  })
}
