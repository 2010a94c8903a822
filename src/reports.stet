// The routes that show how much room there is.
import json { Json }
import time { Date }
import server/http { Request, SignedIn }
import server/verbs { Verbs }
import ./allowances
import ./days
import ./snapshot
import ./state { database }

pub fn add_routes(edit router: http.Router<Text>) {
  router.read("GET /allowances", show_allowances)
}

data AllowanceView { genre: Text, allowance: Int, accepted: Int, remaining: Int }
data Allowances is Json { week_of: Date, genres: List<AllowanceView> }

fn show_allowances(_: SignedIn<Text>, request: Request) -> Allowances {
  today = days.containing(Clock.now())
  database.read(request, state => {
    outlook = snapshot.outlook(state, today)
    (names, counts) = (state.genres.all().keys(), allowances.remaining(outlook))
    genres = List.filled_by(names.size, at => {
      (accepted, remaining) = (outlook.genres[at].accepted_this_week, counts[at])
      AllowanceView { genre: names[at], allowance: accepted + remaining, accepted, remaining }
    })

    Allowances { week_of: days.date(days.monday(today)), genres }
  })
}
