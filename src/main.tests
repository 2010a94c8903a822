// These tests run the real server on a simulated network, disk and clock. Each one starts on Monday
// 2027-03-01.
import server/scenarios { Reply, TestClient, anonymous, as_user, kill, start, stored_rows }

with scenarios

fn with_server(scene: fn()) {
  scenarios.run(main, settings: ["ADMIN_NAME=boss", "ADMIN_PASSWORD=boss password"], scene)
}

fn sign_up(name: Str) -> TestClient {
  as_user(name).with_login(anonymous().post("/join", "name={name}&password={name}+password", :form))
}

fn log_in(name: Str) -> TestClient {
  as_user(name)
    .with_login(anonymous().post("/login", "name={name}&password={name}+password", :form))
}

// A sample in this genre takes 100 pages of room: its own 50, and a tenth of a full manuscript.
fn add_genre(boss: TestClient, name: Str) -> Reply {
  boss.put("/genres/{name}", `{"sample_pages":50,"full_pages":500,"full_percent":10}`)
}

test "staff add a genre, which outlasts a crash" {
  with_server(() => {
    boss = log_in("boss")
    expect add_genre(sign_up("ann"), "crime").status() == 403
    expect add_genre(boss, "Crime").status() == 404
    expect add_genre(boss, "crime").status() == 204

    kill()
    start([])
    expect stored_rows("genres").size == 1
  })
}

test "there are at most 30 genres" {
  with_server(() => {
    boss = log_in("boss")
    for number in 0..30 { expect add_genre(boss, "genre-{number}").status() == 204 }
    expect add_genre(boss, "one-more").status() == 409
    expect add_genre(boss, "genre-0").status() == 204
  })
}
