// Turns the stored rows into the Outlook that decisions are made from. Genres and readers take
// their positions from the order of their keys.
import ./days { Day }
import ./outlook { GenreLoad, Outlook }
import ./pace { Capacity }
import ./plan { Batch }
import ./state { State }

pub fn genre_position(state: State, name: Str) -> Size { state.genres.all().before(name).count() }

pub fn outlook(state: State, today: Day) -> Outlook {
  positions = Map.of(state.genres.all().keys(), name => (name, genre_position(state, name)))
  var genres = state.genres.all().to_list().map(((name, terms)) => GenreLoad {
    terms,
    accepted_this_week: state.accepted_in_week(name, today),
  })

  // The walk is in the order of the dates, and the Map keeps that order.
  var unread = Map<(Size, Day), Int>()
  for row in state.submissions.all_by(it => it.open_by_due) {
    open = row.value()
    genre = positions.get(open.genre) else panic("an open submission's genre exists")
    genres[genre].kept_pages += open.kept_pages(genres[genre].terms)
    if open.waiting_pages() > 0 {
      unread.get_or_insert((genre, open.manuscript.due), 0) += open.waiting_pages()
    }
  }

  readers = state.readers.all().to_list().map(((id, reader)) => Capacity {
    genres: reader.genres.map(name => positions.get(name) else panic("a reader's genres exist")),
    pace: reader.starting_pace,
    absences: reader.absences,
    read_today: state.pages_read_on(id, today),
  })

  Outlook {
    today,
    response_weeks: state.policy.response_weeks,
    genres,
    readers,
    waiting: unread.map(((genre, due), pages) => Batch { genre, due: due - today, pages }),
  }
}
