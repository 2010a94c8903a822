// The routes for readers' genres and absences. Staff make a member a reader, and from then on
// either of them may keep the record up to date.
import error
import json { Json }
import time { Date }
import server/http { MaybeStaff, Request, Response, Staff }
import server/verbs { Verbs }
import ./access
import ./days
import ./outlook { Outlook }
import ./pace { Absence }
import ./planner
import ./reader_history
import ./snapshot
import ./state { database, StartingPace, State }
import ./terms { GenreName }

const max_absences = 50

pub fn add_routes(edit router: http.Router<Text>) {
  router.write("PUT /readers/:name", enroll)
  router.write("DELETE /readers/:name", retire)
  router.read("GET /readers/:name", show)
  router.write("PUT /readers/:name/genres", set_genres)
  router.write("PUT /readers/:name/absences/:first", set_absence)
  router.write("DELETE /readers/:name/absences/:first", cancel_absence)
}

data Enrollment is Json { starting_pace: StartingPace }

fn enroll(caller: Staff<Text>, request: Request, name: Str, form: Enrollment) -> Response {
  id = access.member_id(caller, name)
  database.write(request, caller, (state, tx) => {
    if not state.readers.update(id, reader => { reader.starting_pace = form.starting_pace }) {
      reader_history.start(edit state, id, name, form.starting_pace, days.containing(tx.now))
    }

    http.empty(204)
  })
}

fn retire(caller: Staff<Text>, request: Request, name: Str) -> Response {
  id = access.member_id(caller, name)
  database.write(request, caller, (state, _) => {
    if not state.readers.has(id) { fail error.not_found() }
    state.readers.remove(id)
    http.empty(204)
  })
}

data AbsenceView { first: Date, last: Date }

data PlannedReading { on: Date, genre: Text, due_on: Date, pages: Int }

data ReaderView {
  name: Text,
  genres: List<Text>,
  absences: List<AbsenceView>,
  starting_pace: Int,
  pace: Int,
  plan: List<PlannedReading>?,
}

ReaderView is Json { writes_null = true }

fn show(by: MaybeStaff<Text>, request: Request, name: Str) -> ReaderView {
  id = access.own_or_managed_id(by, name)
  today = days.containing(Clock.now())
  database.read(request, state => {
    reader = error.found(state.readers.get(id))
    outlook = snapshot.outlook(state, today)
    position = snapshot.reader_position(state, id)
    ReaderView {
      name: reader.name,
      genres: reader.genres,
      absences: reader.absences.map(away => AbsenceView {
        first: days.date(away.first),
        last: days.date(away.last),
      }),
      starting_pace: reader.starting_pace,
      pace: outlook.readers[position].pace,
      plan: plan_for(outlook, position, state.genres.all().keys()),
    }
  })
}

// One reader's part of the plan. It's none if no plan reads everything in time.
fn plan_for(outlook: Outlook, reader: Size, genre_names: [Text]) -> List<PlannedReading>? {
  plan = try planner.find_plan(outlook.calendars(), outlook.unread)
  var totals = Map<(Size, Size, Int), Int>()
  for work in plan.filter(work => work.reader == reader) {
    batch = outlook.unread[work.batch]
    totals.get_or_insert((work.day, batch.genre, batch.due), 0) += work.pages
  }

  totals.map(((day, genre, due), pages) => PlannedReading {
    on: days.date(outlook.today + day),
    genre: genre_names[genre],
    due_on: days.date(outlook.today + due),
    pages,
  })
}

data GenresForm is Json { genres: List<GenreName> }

fn set_genres(by: MaybeStaff<Text>, request: Request, name: Str, form: GenresForm) -> Response {
  id = access.own_or_managed_id(by, name)
  var genres = form.genres.map(genre => Text(genre)).sorted()
  genres.dedup()
  database.write(request, by.caller, (state, tx) => {
    var reader = error.found(state.readers.get(id))
    for genre in genres { _ = state.genre(genre) }
    access.check_may_take_on(state, id, genres)

    reader_history.note_genres(edit state, id, reader, days.containing(tx.now))
    reader.genres = genres
    state.readers.put(id, reader)
    http.empty(204)
  })
}

data AbsenceForm is Json { last: Date }

// Adds an absence, or changes the one that starts on the same day.
fn set_absence(
  by: MaybeStaff<Text>,
  request: Request,
  name: Str,
  first: Date,
  form: AbsenceForm,
) -> Response {
  id = access.own_or_managed_id(by, name)
  error.check(first <= form.last, "An absence can't end before it starts.")
  absence = Absence { first: first.day_number(), last: form.last.day_number() }
  database.write(request, by.caller, (state, tx) => {
    var reader = error.found(state.readers.get(id))

    // One that ended before the days which set the pace no longer affects anything.
    oldest_day = days.containing(tx.now) - pace.window_days
    reader.absences.retain(other => other.first != absence.first and other.last >= oldest_day)
    if reader.absences.size >= max_absences {
      fail error.conflict("A reader can have at most {max_absences} absences.", code: "too_many")
    }

    reader.absences.push(absence)
    reader.absences.sort_by(away => away.first)
    state.readers.put(id, reader)
    http.empty(204)
  })
}

fn cancel_absence(by: MaybeStaff<Text>, request: Request, name: Str, first: Date) -> Response {
  id = access.own_or_managed_id(by, name)
  database.write(request, by.caller, (state, _) => {
    var reader = error.found(state.readers.get(id))
    reader.absences.remove(
      error.found(reader.absences.find_where(away => away.first == first.day_number()))
    )
    state.readers.put(id, reader)
    http.empty(204)
  })
}
