// The routes that show how much room there is.
import json { Json }
import time { Date }
import server/http { Request, SignedIn, Staff }
import server/verbs { Verbs }
import ./allowances
import ./days
import ./planner { Planner }
import ./snapshot
import ./state { database }

pub fn add_routes(edit router: http.Router<Text>) {
  router.read("GET /allowances", show_allowances)
  router.read("GET /capacity", show_capacity)
}

data AllowanceView { genre: Text, allowance: Int, accepted: Int, remaining: Int, waitlist: Int }
data Allowances is Json { week_of: Date, genres: List<AllowanceView> }

fn show_allowances(_: SignedIn<Text>, request: Request) -> Allowances {
  today = days.containing(Clock.now())
  database.read(request, state => {
    outlook = snapshot.outlook(state, today)
    (names, counts) = (state.genres.all().keys(), allowances.remaining(outlook))
    genres = List.filled_by(names.size, at => {
      (accepted, remaining) = (outlook.genres[at].accepted_this_week, counts[at])
      (genre, waitlist) = (names[at], state.list_size(names[at]))
      AllowanceView { genre, allowance: accepted + remaining, accepted, remaining, waitlist }
    })

    Allowances { week_of: days.date(days.monday(today)), genres }
  })
}

data ReaderCapacity { name: Text, genres: List<Text>, pace: Int, weekly_pages: Int }

// `pages_at_risk` are those that are late, or that can't be read by their dates.
data GenreWorkload { genre: Text, waiting_pages: Int = 0, pages_at_risk: Int = 0, kept_pages: Int }

data CapacityReport is Json {
  weekly_pages: Int,
  readers: List<ReaderCapacity>,
  genres: List<GenreWorkload>,
}

fn show_capacity(_: Staff<Text>, request: Request) -> CapacityReport {
  today = days.containing(Clock.now())
  database.read(request, state => {
    outlook = snapshot.outlook(state, today)
    var readers = List<ReaderCapacity>()
    for at, reader in state.readers.all().values() {
      capacity = outlook.readers[at]
      weekly_pages = capacity.weekly_pages(today, outlook.response_weeks)
      readers.push(ReaderCapacity {
        name: reader.name,
        genres: reader.genres,
        pace: capacity.pace,
        weekly_pages,
      })
    }

    var genres = List<GenreWorkload>()
    for at, genre in state.genres.all().keys() {
      genres.push(GenreWorkload { genre, kept_pages: outlook.genres[at].kept_pages })
    }

    var planner = Planner(outlook.calendars(), outlook.unread)
    for at, batch in outlook.unread {
      genres[batch.genre].waiting_pages += batch.pages
      genres[batch.genre].pages_at_risk += batch.pages - planner.place(at, batch.pages)
    }

    at_work = readers.filter(reader => not reader.genres.is_empty())
    CapacityReport { weekly_pages: at_work.sum(reader => reader.weekly_pages), readers, genres }
  })
}
