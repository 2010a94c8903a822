// Turns the stored rows into the Outlook that decisions are made from. Genres and readers take
// their positions from the order of their keys.
import ./days { Day }
import ./outlook { GenreLoad, Outlook }
import ./pace { Capacity, PastDay }
import ./plan { Batch }
import ./state { Reader, State }

pub fn genre_position(state: State, name: Str) -> Size { state.genres.all().before(name).count() }

pub fn reader_position(state: State, id: Str) -> Size { state.readers.all().before(id).count() }

pub fn outlook(state: State, today: Day) -> Outlook {
  positions = Map.of(state.genres.all().keys(), name => (name, genre_position(state, name)))
  var genres = state.genres.all().to_list().map(((name, terms)) => GenreLoad {
    terms,
    accepted_this_week: state.accepted_in_week(name, today),
  })

  // The walk is in the order of the dates, and the Map keeps that order.
  var unread = Map<(Size, Day), Int>(), busy = BusyDays(state, today)
  for row in state.submissions.all_by(it => it.open_by_due) {
    open = row.value()
    genre = positions.get(open.genre) else panic("an open submission's genre exists")
    kept_pages = open.kept_pages(genres[genre].terms)
    genres[genre].kept_pages += kept_pages
    if open.waiting_pages() > 0 {
      unread.get_or_insert((genre, open.manuscript.due), 0) += open.waiting_pages()
      busy.add_wait(open.genre, open.manuscript.received, today)
    } else {
      genres[genre].stalled_pages += kept_pages
    }
  }

  readers = state.readers.all().to_list().map(((id, reader)) => Capacity {
    genres: reader.genres.map(name => positions.get(name) else panic("a reader's genres exist")),
    pace: estimate_pace(state, id, reader, busy, today),
    absences: reader.absences,
    read_today: state.pages_read_on(id, today),
  })

  Outlook {
    today,
    response_weeks: state.policy.response_weeks,
    genres,
    readers,
    waiting: unread.map(((genre, due), pages) => Batch { genre, due: due - today, pages }),
  }
}

fn estimate_pace(state: State, id: Str, reader: Reader, busy: BusyDays, today: Day) -> Int {
  var past = List<PastDay>()
  for day in max(reader.joined, today - pace.window_days)..today {
    past.push(PastDay {
      pages: state.pages_read_on(id, day),
      was_away: reader.absences.any(absence => absence.covers(day)),
      had_work: state.genres_on(id, reader, day).any(genre => busy.has(genre, day)),
    })
  }

  pace.estimate(reader.starting_pace, past)
}

// For each genre, whether pages were waiting all day, on each of the days that set the pace.
type BusyDays { first: Day, by_genre: Map<Text, List<Bool>> = Map() }

// Starts with the waits that have ended.
fn BusyDays.new(state: State, today: Day) -> BusyDays {
  var busy = BusyDays { first: today - pace.window_days }
  for row in state.ended_waits.all().from(busy.first).through(today) {
    (ended, genre) = row.key()
    busy.add_wait(genre, row.value(), ended)
  }

  busy
}

// Marks the days in between, since the wait took only part of its first and last.
fn BusyDays.add_wait(edit self, genre: Str, received: Day, ended: Day) {
  edit marks = @by_genre.get_or_insert_by(genre, () => List.filled(pace.window_days, false))
  for day in max(received + 1, @first)..ended { marks[day - @first] = true }
}

fn BusyDays.has(self, genre: Str, day: Day) -> Bool {
  @by_genre.get(genre) is some(marks) and marks[day - @first]
}
