// The agencies that scenes start from. A scene runs the real server on a simulated network, disk
// and clock, from Monday 2027-03-01.
import server/scenarios { TestClient }
import ../main
import ./requests { accepted, add_reader, answer, joined, log_in, set_policy, set_terms, sign_up }

pub fn with_server(scene: fn()) {
  scenarios.run(main.main, settings: ["ADMIN_NAME=boss", "ADMIN_PASSWORD=boss password"], scene)
}

// The agency answers in two weeks, and a sample takes 100 pages of room. Rae reads 700 pages of
// crime a week, which is 7 samples.
pub fn with_agency(scene: fn(TestClient, TestClient)) {
  with_server(() => {
    boss = log_in("boss")
    expect set_policy(boss, weeks: 2).status() == 204
    for genre in ["crime", "poetry"] {
      expect set_terms(boss, genre, full_pages: 500).status() == 204
    }

    scene(boss, add_reader(boss, "rae", ["crime"], 700))
  })
}

// The agency answers in eight weeks, and a sample takes 90 pages of room. Rae reads 700 pages of
// crime a week, which is 7 samples.
pub fn with_starting_policy(scene: fn(TestClient, TestClient)) {
  with_server(() => {
    boss = log_in("boss")
    for genre in ["crime", "essays", "poetry"] { expect set_terms(boss, genre).status() == 204 }
    scene(boss, add_reader(boss, "rae", ["crime"], 700))
  })
}

// Rae reads crime and Sam reads poetry, at 7 samples a week each. There's no other genre.
pub fn with_two_genres(scene: fn(TestClient, TestClient, TestClient)) {
  with_starting_policy((boss, rae) => {
    expect boss.delete("/genres/essays").status() == 204
    scene(boss, rae, add_reader(boss, "sam", ["poetry"], 700))
  })
}

// Seven other writers have taken crime's places, and Rae has declined their samples unread.
pub fn with_full_week(scene: fn(TestClient, TestClient)) {
  with_starting_policy((boss, rae) => {
    for number in 0..7 {
      expect answer(rae, accepted(sign_up("other{number}")), "decline").status() == 200
    }

    scene(boss, rae)
  })
}

// Writers 1 to `count` join crime's list in order.
pub fn line_up(count: Size) -> List<Text> {
  List.filled_by(count, at => joined(sign_up("writer{at + 1}")))
}
