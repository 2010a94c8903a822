// The policy and the genres, which staff set.
import server/scenarios { anonymous, kill, start }
import ./agencies { with_agency, with_server }
import ./requests { accepted, answer, log_in, set_genres, set_policy, set_terms, sign_up }

with scenarios

test "staff set the policy, and anyone reads it" {
  with_server(() => {
    boss = log_in("boss")
    expect anonymous().get("/policy").int_at("response_weeks") == 8
    expect set_policy(sign_up("ann"), weeks: 2).status() == 403
    for weeks in [0, 27] { expect set_policy(boss, weeks).status() == 400 }
    expect set_policy(boss, weeks: 2, writer_limit: 5).status() == 204
    expect anonymous().get("/policy").body
      == `{"response_weeks":2,"writer_limit":5,"limit_weeks":4}`
  })
}

test "staff add a genre, which outlasts a crash" {
  with_server(() => {
    boss = log_in("boss")
    expect set_terms(sign_up("ann"), "crime").status() == 403
    expect set_terms(boss, "Crime").status() == 404
    expect set_terms(boss, "crime", full_pages: 500).status() == 204

    kill()
    start([])
    expect anonymous().get("/genres").json_at("genres")
      == `[{"name":"crime","sample_pages":50,"full_pages":500,"full_percent":10}]`
  })
}

test "there are at most 30 genres" {
  with_server(() => {
    boss = log_in("boss")
    for number in 0..30 { expect set_terms(boss, "genre-{number}").status() == 204 }
    expect set_terms(boss, "one-more").status() == 409
    expect set_terms(boss, "genre-0").status() == 204
  })
}

test "a genre can be removed once it has no readers and no open submissions" {
  with_agency((boss, rae) => {
    ann = sign_up("ann")
    expect boss.delete("/genres/crime").text_at("error") == "in_use"

    path = accepted(ann)
    expect set_genres(rae, "rae", ["poetry"]).status() == 204
    expect boss.delete("/genres/crime").text_at("error") == "in_use"

    expect answer(boss, path, "decline").status() == 200
    expect [ann, boss, boss].map(client => client.delete("/genres/crime").status())
      == [403, 204, 404]
    expect ann.get(path).text_at("genre") == "crime"
    _ = accepted(ann, "poetry")
  })
}
