// Setting room aside for an entry, so that other genres can't keep it waiting (rule 11).
import server/scenarios { TestClient, day, wait }
import ./agencies { line_up, with_starting_policy }
import ./requests {
  add_reader, by_genre, enroll, enter_backlog, joined, log_in, outcome, read_queue, refusal,
  set_genres, set_limit, set_terms, shown, shown_of_samples, sign_up, submit,
}

with scenarios

// Rae alone reads crime and poetry, whose samples take 150 and 50 pages of room. The backlog fills
// her time, and Bob is on crime's list. The scene gets staff, Rae and the path of Bob's entry.
fn with_full_queue(scene: fn(TestClient, TestClient, Text)) {
  with_starting_policy((boss, rae) => {
    expect set_terms(boss, "crime", full_percent: 25).status() == 204
    expect set_terms(boss, "poetry", full_percent: 0).status() == 204
    expect set_genres(rae, "rae", ["crime", "poetry"]).status() == 204
    for _ in 0..3 {
      expect enter_backlog(boss, "full", 1_900, "2027-04-26").status() == 201
    }

    scene(boss, rae, joined(sign_up("bob")))
  })
}

fn read_for_a_day(reader: TestClient) {
  read_queue(reader, 100)
  wait(day)
}

// The dates on which these entries were accepted, for those that have been.
fn accepted_on(boss: TestClient, paths: [Text]) -> List<Text> {
  served = paths.filter(path => boss.get(path).text_at("status") == "accepted")
  shown_of_samples(boss, served, "received_on")
}

test "direct samples in another genre don't shut an entry out, and still get their share" {
  with_full_queue((boss, rae, bobs) => {
    var poems = 0
    for days_in in 0..28 {
      for number in 0..2 {
        has_place = by_genre(boss, :remaining)[2] > 0
        reply = submit(sign_up("poet{days_in}-{number}"), "poetry")
        expect outcome(reply) == if has_place { "201" } else { "409 no_room" }
        if has_place { poems += 1 }
      }

      read_for_a_day(rae)
    }

    expect accepted_on(boss, [bobs]) == ["2027-03-03"] and poems == 51
  })
}

test "later entries in another genre don't put an entry off past its date" {
  set_time_limit(2m)
  with_full_queue((boss, rae, bobs) => {
    crime = [bobs] + line_up(each(0, 19))
    poetry = List.filled_by(200, number => joined(sign_up("poet{number}"), "poetry"))[..60]
    turns = shown(boss, crime + poetry, "turn_on")
    for _ in 0..27 { read_for_a_day(rae) }

    expect accepted_on(boss, [bobs]) == ["2027-03-03"] and turns[0] == "2027-03-03"
    expect accepted_on(boss, crime).size >= min(crime.size, 8)
    expect accepted_on(boss, poetry).size >= 8
    for at, path in crime + poetry {
      expect (accepted_on(boss, [path]).first() else "2027-03-29") <= turns[at]
    }
  })
}

test "an overdue genre goes first, even if a linked genre loses its week's share" {
  with_full_queue((boss, _, bobs) => {
    expect set_terms(boss, "crime", sample_pages: 2_000, full_pages: 2_000, full_percent: 100)
        .status()
      == 204
    var poems_by_week = List.filled(8, 0)
    for days_in in 0..56 {
      var number = 0
      while submit(sign_up("poet{days_in}-{number}"), "poetry").status() == 201 { number += 1 }
      poems_by_week[days_in / 7] += number
      read_for_a_day(log_in("rae"))
    }

    expect poems_by_week == [0, 14, 0, 0, 0, 0, 0, 14]
    expect accepted_on(log_in("boss"), [bobs]) == ["2027-04-17"]
  })
}

test "an entry holds back no other readers' time, and none while it's held" {
  with_full_queue((boss, rae, _) => {
    _ = add_reader(boss, "sam", ["essays"], 700)
    expect by_genre(boss, :remaining) == [0, 7, 0]
    read_for_a_day(rae)
    expect by_genre(boss, :remaining) == [0, 7, 0]
    expect refusal(sign_up("ann"), "poetry") == ("no_room", "2027-03-03")

    expect set_limit(boss, "bob", 0).status() == 204
    expect by_genre(boss, :remaining) == [0, 7, 2]
  })
}

test "an entry that could never have room holds nothing back" {
  with_starting_policy((boss, rae) => {
    expect set_terms(boss, "crime", sample_pages: 2_000, full_pages: 2_000, full_percent: 100)
        .status()
      == 204
    expect set_terms(boss, "poetry", full_percent: 0).status() == 204
    expect enroll(boss, "rae", 350).status() == 204
    expect set_genres(rae, "rae", ["crime", "poetry"]).status() == 204
    _ = joined(sign_up("bob"))
    expect by_genre(boss, :remaining) == [0, 0, 7]
  })
}
