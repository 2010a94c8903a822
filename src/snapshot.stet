// Turns the stored rows into the Outlook that decisions are made from. Genres and readers take
// their positions from the order of their keys.
import ./days { Day }
import ./waitlist_forecast { Forecast, Waiter }
import ./outlook { GenreLoad, Outlook }
import ./pace { Capacity }
import ./plan { Batch, pages_due }
import ./reader_history { BusyDays }
import ./state { State, kept_part, max_open_submissions, unread_part }
import ./writer_limit { Usage }

pub fn genre_position(state: State, name: Str) -> Size {
  claim result < state.genres.entries().size and state.genres.entries()[result].0 == name

  position(state.genres.all().keys(), name)
}

fn position(genre_names: [Text], name: Str) -> Size {
  claim result < genre_names.size and genre_names[result] == name

  genre_names.find_where(other => other == name) else panic("a genre that's in use exists")
}

pub fn reader_position(state: State, id: Str) -> Size { state.readers.all().before(id).count() }

pub fn outlook(state: State, today: Day) -> Outlook {
  spec genres = state.genres.entries()
  claim result.today == today and result.response_weeks == state.policy.response_weeks
  claim result.genres.size == genres.size

  // Every unread page of every stored submission is there, once, with its genre and its date.
  claim every at, (name, _) in genres {
    every due: Day {
      pages_due(result.unread, at, due - today) == state.unread_pages(name, due)
    }
  }

  // So is all the room that they keep.
  claim every at, (name, terms) in genres {
    result.genres[at].terms == terms
      and result.genres[at].kept_pages == state.kept_room(name, terms)
      and result.genres[at].accepted_this_week == state.accepted_in_week(name, today)
  }

  // Each reader is there once, with their own genres and absences, and what they've read today.
  claim result.readers.size == state.readers.entries().size
  claim every at, (id, reader) in state.readers.entries() {
    result.readers[at].absences == reader.absences
      and result.readers[at].read_today == (state.pages_read.row((id, today)) else 0)
      and every genre in result.readers[at].genres {
        genre < genres.size and reader.genres.has(genres[genre].0)
      }
  }

  Workload { loads, unread, open_waits } = workload(state, today)
  busy = BusyDays(state, open_waits, today)
  names = state.genres.all().keys()
  readers = state.readers.all().to_list().map(((id, reader)) => {
    positions = reader.genres.map(name => position(names, name))
    is_idle = not unread.any(batch => positions.has(batch.genre))
    history = reader_history.gather(state, id, reader, busy, today)
    Capacity {
      genres: positions,
      pace: history.pace_on(today),
      absences: reader.absences,
      read_today: reader_history.pages_on(state, id, today),
      idle_history: if is_idle { history } else { none },
    }
  })

  Outlook { today, response_weeks: state.policy.response_weeks, genres: loads, readers, unread }
}

data Workload {
  loads: List<GenreLoad>,
  unread: List<Batch>,
  open_waits: Map<Text, Day>,  // By genre, when the oldest of its unread pages came into it.
}

// There may be 10,000 open submissions, so this goes through them only once.
fn workload(state: State, today: Day) -> Workload {
  spec genres = state.genres.entries()
  claim result.loads.size == genres.size
  claim every at, (name, terms) in genres {
    result.loads[at].terms == terms
      and result.loads[at].kept_pages == state.kept_room(name, terms)
      and result.loads[at].accepted_this_week == state.accepted_in_week(name, today)
  }

  claim every at, (name, _) in genres {
    every due: Day {
      pages_due(result.unread, at, due - today) == state.unread_pages(name, due)
    }
  }

  names = state.genres.all().keys()
  in_line_since = state.in_line_since(today)
  var loads = state.genres.all().to_list().map(((name, terms)) => GenreLoad {
    terms,
    accepted_this_week: state.accepted_in_week(name, today),
    in_line_since: in_line_since.get(name),
    last_accepted: state.last_accepted(name),
  })

  ids = state.open_ids()
  var unread = List<Batch>(), open_waits = Map<Text, Day>()
  for done, id in ids {
    invariant loads.size == genres.size
    invariant every at, (name, terms) in genres {
      loads[at].terms == terms
        and loads[at].kept_pages == state.total_of(ids[..done], row => kept_part(row, name, terms))
        and loads[at].accepted_this_week == state.accepted_in_week(name, today)
    }

    invariant every at, (name, _) in genres {
      every due: Day {
        pages_due(unread, at, due - today)
          == state.total_of(ids[..done], row => unread_part(row, name, due))
      }
    }

    open = state.submissions.get(id) else panic("it was just listed")
    genre = position(names, open.genre)
    kept_pages = open.kept_pages(loads[genre].terms)
    loads[genre].kept_pages += kept_pages
    if open.waiting_pages() > 0 {
      unread.push(Batch { genre, due: open.manuscript.due - today, pages: open.waiting_pages() })
      edit oldest = open_waits.get_or_insert(open.genre, open.in_genre_since())
      oldest = min(oldest, open.in_genre_since())
    } else {
      loads[genre].stalled_pages += kept_pages
      if open.stage is :full_requested { loads[genre].requested_pages += kept_pages }
    }
  }

  prove every (name, terms) in genres {
    state.total_of(ids, row => kept_part(row, name, terms)) == state.kept_room(name, terms)
  } by {
    state.rest_add_nothing(ids, row => kept_part(row, name, terms))
  }

  prove every name: Text {
    every due: Day {
      state.total_of(ids, row => unread_part(row, name, due)) == state.unread_pages(name, due)
    }
  } by {
    state.rest_add_nothing(ids, row => unread_part(row, name, due))
  }

  Workload { loads, unread, open_waits }
}

// How many manuscripts may have unread pages in an estimate. The open submissions that have none
// left to read never close there, so they take up the rest of the limit on open ones.
pub fn max_unread(state: State, seen: Outlook) -> Int {
  max_open_submissions - (state.open_count() - seen.unread.size)
}

// `seen` is today's outlook.
pub fn forecast(state: State, seen: Outlook) -> Forecast {
  names = state.genres.all().keys()
  var waiters = List<Waiter>(), usages = Map<Text, Usage>()
  for (id, entry) in state.waitlist.all_by(it => it.waiting).to_list() {
    if state.hold(entry, seen.today) is not none { continue }

    (writer, genre) = (entry.writer, position(names, entry.genre))
    waiters.push(Waiter { id, writer, genre, pages: entry.pages, joined: entry.joined })
    if not usages.has(writer) { usages[writer] = state.usage(writer, seen.today) }
  }

  if waiters.is_empty() { return Forecast {} }
  Forecast { waiters, usages, max_unread: max_unread(state, seen) }
}
