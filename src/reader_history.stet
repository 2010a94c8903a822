// What's stored about a reader's past days, and how it's gathered. Only this file writes it, and
// pace.stet turns it into a pace.
//
// A history starts on the day that its reader was last enrolled, and each day has three facts:
// - The pages that they recorded are in `pages_read`. If they were retired and enrolled again on
//   one day, `pages_before_joining` is taken off that day's, though those still use up its time.
// - They were away if one of their absences covers the day.
// - They had work if one manuscript had unread pages all day, in the genres that they began the day
//   with. Those are in the first row of `former_genres` from that day on, or if there's none,
//   they're the reader's present genres.
//
// A manuscript waits in a genre from the day that it arrives or is moved there, until the day that
// it's read, answered, withdrawn or moved on. Only the days in between are whole, so only they
// count. A wait that goes on is found from the open submissions, and one that's over is in
// `ended_waits`. The day of a move is whole in neither genre, so `split_waits` has the genres that
// the sample was in that day, and it counts for a reader who had all of them.
import ./days { Day }
import ./pace { History, PastDay }
import ./state { Reader, StartingPace, State }
import ./submission { Submission }

// Adds a reader whose history starts now, even if they were retired earlier today.
pub fn start(edit state: State, id: Str, name: Str, starting_pace: StartingPace, today: Day) {
  pages_before_joining = pages_on(state, id, today)
  state.readers.insert(id, Reader { name, joined: today, starting_pace, pages_before_joining })
  state.former_genres.remove((id, today))
}

// Call this before a reader's genres change.
pub fn note_genres(edit state: State, id: Str, reader: Reader, today: Day) {
  if not state.former_genres.has((id, today)) {
    state.former_genres.put((id, today), reader.genres)
  }
}

pub fn note_pages(edit state: State, id: Str, pages: Size, today: Day) {
  state.pages_read.put((id, today), pages_on(state, id, today) + pages)
}

// Call this before an edited submission is stored, in case that ends its wait in its genre.
pub fn note_edit(edit state: State, id: Str, edited: Submission, today: Day) {
  before = state.submissions.get(id) else return
  goes_on_waiting = edited.waiting_pages() > 0
  if before.waiting_pages() == 0 or (goes_on_waiting and edited.genre == before.genre) { return }

  key = (today, before.genre)
  since = before.in_genre_since()
  state.ended_waits.put(key, min(since, state.ended_waits.get(key) else since))

  if goes_on_waiting and before.manuscript.received < today {
    var genres = state.split_waits.get((today, id)) else [before.genre]
    genres.push_unique(edited.genre)
    state.split_waits.put((today, id), genres)
  } else {
    state.split_waits.remove((today, id))
  }
}

// All that a reader recorded on a day, including any pages from before they were retired.
pub fn pages_on(state: State, id: Str, day: Day) -> Size { state.pages_read.get((id, day)) else 0 }

// The genres that a reader had at the start of a day.
fn genres_on(state: State, id: Str, reader: Reader, day: Day) -> List<Text> {
  for change in state.former_genres.all().under(id).from((id, day)) { return change.value() }
  reader.genres
}

// It ends with today, as that will count if nothing more happens.
pub fn gather(state: State, id: Str, reader: Reader, busy: BusyDays, today: Day) -> History {
  var past = List<PastDay>()
  for day in max(reader.joined, today - pace.window_days)..=today {
    left_out = if day == reader.joined { reader.pages_before_joining } else { 0 }
    past.push(PastDay {
      pages: pages_on(state, id, day) - left_out,
      was_away: reader.absences.any(absence => absence.covers(day)),
      had_work: busy.has(genres_on(state, id, reader, day), day),
    })
  }

  History { starting_pace: reader.starting_pace, days: past, last: today }
}

// For each genre, whether pages were waiting all day, on the days that set the pace and today.
pub type BusyDays {
  first: Day,
  by_genre: Map<Text, List<Bool>> = Map(),
  splits: Map<Day, Set<List<Text>>> = Map(),  // Genres among which a moved sample waited all day.
}

// `open_waits` has, by genre, the day on which the oldest wait that's still going on began.
pub fn BusyDays.new(state: State, open_waits: Map<Text, Day>, today: Day) -> BusyDays {
  var busy = BusyDays { first: today - pace.window_days }
  for genre, began in open_waits { busy.add_wait(genre, began, today + 1) }

  for row in state.ended_waits.all().from(busy.first).through(today) {
    (ended, genre) = row.key()
    busy.add_wait(genre, row.value(), ended)
  }

  for row in state.split_waits.all().from(busy.first).through(today) {
    busy.splits.get_or_insert(row.key().0, Set()).add(row.value())
  }

  busy
}

// Marks the days in between, since the wait took only part of its first and last.
fn BusyDays.add_wait(edit self, genre: Str, began: Day, ended: Day) {
  edit marks = @by_genre.get_or_insert_by(genre, () => List.filled(pace.window_days + 1, false))
  for day in max(began + 1, @first)..ended { marks[day - @first] = true }
}

fn BusyDays.has(self, genres: [Text], day: Day) -> Bool {
  genres.any(genre => @by_genre.get(genre) is some(marks) and marks[day - @first])
    or (@splits.get(day) is some(splits)
      and splits.any(split => split.all(genre => genres.has(genre))))
}
