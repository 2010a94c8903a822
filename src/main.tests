// These tests run the real server on a simulated network, disk and clock. Each one starts on Monday
// 2027-03-01.
import json
import server/scenarios { Reply, TestClient, anonymous, as_user, kill, start }

with scenarios

fn with_server(scene: fn()) {
  scenarios.run(main, settings: ["ADMIN_NAME=boss", "ADMIN_PASSWORD=boss password"], scene)
}

fn sign_up(name: Str) -> TestClient {
  as_user(name).with_login(anonymous().post("/join", "name={name}&password={name}+password", :form))
}

fn log_in(name: Str) -> TestClient {
  as_user(name)
    .with_login(anonymous().post("/login", "name={name}&password={name}+password", :form))
}

// A sample in this genre takes 100 pages of room: its own 50, and a tenth of a full manuscript.
fn add_genre(boss: TestClient, name: Str) -> Reply {
  boss.put("/genres/{name}", `{"sample_pages":50,"full_pages":500,"full_percent":10}`)
}

fn set_policy(boss: TestClient, weeks: Int, writer_limit: Int = 100) -> Reply {
  form = json.object().put("response_weeks", weeks).put("writer_limit", writer_limit)
  boss.put("/policy", form.put("limit_weeks", 4).finish())
}

test "staff set the policy, and anyone reads it" {
  with_server(() => {
    boss = log_in("boss")
    expect anonymous().get("/policy").int_at("response_weeks") == 8
    expect set_policy(sign_up("ann"), weeks: 2).status() == 403
    for weeks in [0, 27] { expect set_policy(boss, weeks).status() == 400 }
    expect set_policy(boss, weeks: 2, writer_limit: 5).status() == 204
    expect anonymous().get("/policy").body
      == `{"response_weeks":2,"writer_limit":5,"limit_weeks":4}`
  })
}

test "staff add a genre, which outlasts a crash" {
  with_server(() => {
    boss = log_in("boss")
    expect add_genre(sign_up("ann"), "crime").status() == 403
    expect add_genre(boss, "Crime").status() == 404
    expect add_genre(boss, "crime").status() == 204

    kill()
    start([])
    expect anonymous().get("/genres").json_at("genres")
      == `[{"name":"crime","sample_pages":50,"full_pages":500,"full_percent":10}]`
  })
}

test "there are at most 30 genres" {
  with_server(() => {
    boss = log_in("boss")
    for number in 0..30 { expect add_genre(boss, "genre-{number}").status() == 204 }
    expect add_genre(boss, "one-more").status() == 409
    expect add_genre(boss, "genre-0").status() == 204
  })
}
