// The routes by which staff set the agency's terms.
import json { Json }
import server/http { Request, Response, Staff }
import server/verbs { Verbs }
import ./state { database }
import ./terms { Genre, GenreName, Pages, Percent }

pub fn add_routes(edit router: http.Router<Text>) { router.write("PUT /genres/:name", set_genre) }

data GenreForm is Json { sample_pages: Pages, full_pages: Pages, full_percent: Percent }

fn set_genre(caller: Staff<Text>, request: Request, name: GenreName, form: GenreForm) -> Response {
  GenreForm { sample_pages, full_pages, full_percent } = form
  database.write(request, caller, (state, _) => {
    state.genres.put(name, Genre { sample_pages, full_pages, full_percent })
    http.empty(204)
  })
}
