// The routes for the agency's terms, which staff set and anyone may read.
import error
import json { Json }
import server/http { Anyone, Request, Response, Staff }
import server/verbs { Verbs }
import ./state { database }
import ./terms { Genre, GenreName, LimitWeeks, Pages, Percent, Policy, SampleLimit, Weeks }

pub fn add_routes(edit router: http.Router<Text>) {
  router.read("GET /policy", show_policy)
  router.write("PUT /policy", set_policy)
  router.read("GET /genres", list_genres)
  router.write("PUT /genres/:name", set_genre)
  router.write("DELETE /genres/:name", remove_genre)
}

data PolicyForm is Json {
  response_weeks: Weeks,
  writer_limit: SampleLimit,
  limit_weeks: LimitWeeks,
}

fn show_policy(_: Anyone) -> PolicyForm {
  Policy { response_weeks, writer_limit, limit_weeks } = database.state().policy
  PolicyForm { response_weeks, writer_limit, limit_weeks }
}

fn set_policy(caller: Staff<Text>, request: Request, form: PolicyForm) -> Response {
  PolicyForm { response_weeks, writer_limit, limit_weeks } = form
  database.write(request, caller, (state, _) => {
    state.policy = Policy { response_weeks, writer_limit, limit_weeks }
    http.empty(204)
  })
}

data GenreView { name: Text, sample_pages: Int, full_pages: Int, full_percent: Int }
data GenreList is Json { genres: List<GenreView> }

fn list_genres(_: Anyone, request: Request) -> GenreList {
  database.read(request, state => {
    genres = state.genres.all().to_list().map(((name, genre)) => {
      Genre { sample_pages, full_pages, full_percent } = genre
      GenreView { name, sample_pages, full_pages, full_percent }
    })

    GenreList { genres }
  })
}

data GenreForm is Json { sample_pages: Pages, full_pages: Pages, full_percent: Percent }

fn set_genre(caller: Staff<Text>, request: Request, name: GenreName, form: GenreForm) -> Response {
  GenreForm { sample_pages, full_pages, full_percent } = form
  database.write(request, caller, (state, _) => {
    state.genres.put(name, Genre { sample_pages, full_pages, full_percent })
    http.empty(204)
  })
}

fn remove_genre(caller: Staff<Text>, request: Request, name: GenreName) -> Response {
  database.write(request, caller, (state, _) => {
    if not state.genres.has(name) { fail error.not_found() }
    if state.is_genre_in_use(name) {
      fail error.conflict(
        "The genre has readers, open submissions or waiting entries.",
        code: "in_use",
      )
    }

    state.genres.remove(name)
    http.empty(204)
  })
}
