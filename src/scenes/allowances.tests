// The allowances and the capacity report, and what closes a genre.
import server/scenarios { TestClient, day, wait }
import ./agencies { with_agency, with_starting_policy }
import ./requests {
  accepted, add_reader, answer, by_genre, enter_backlog, refusal, set_absence, set_genres, sign_up,
  submit,
}

with scenarios

test "allowances follow the readers' genres and absences" {
  with_agency((boss, rae) => {
    expect by_genre(boss, :remaining) == [7, 0]

    _ = add_reader(boss, "sam", ["crime", "poetry"], 300)
    expect by_genre(boss, :remaining) == [7, 3]

    expect set_absence(rae, "rae", "2027-03-01", "2027-03-31").status() == 204
    expect by_genre(boss, :remaining) == [2, 1]
  })
}

test "staff see the capacity, with each reader counted once, and the pages at risk" {
  with_agency((boss, rae) => {
    _ = add_reader(boss, "sam", ["crime", "poetry"], 140)
    _ = add_reader(boss, "tam", [], 999)
    expect enter_backlog(boss, "sample", 300, "2027-03-02").status() == 201

    report = boss.get("/capacity")
    expect report.int_at("weekly_pages") == 840
    expect report.json_at("genres.0")
      == `{"genre":"crime","waiting_pages":300,"pages_at_risk":60,"kept_pages":50}`
    expect rae.get("/capacity").status() == 403
    expect rae.get("/readers/rae").json_at("plan") == "null"
  })
}

test "an overdue page closes the intake" {
  with_agency((_, _) => {
    ann = sign_up("ann")
    _ = accepted(ann)
    wait(15 * day)
    expect by_genre(ann, :remaining) == [0, 0]
    expect submit(ann).text_at("error") == "no_room"
  })
}

// Sam has time for 342 pages of poetry within the promise, and requests a manuscript of 400.
fn overfill_poetry(boss: TestClient) {
  sam = add_reader(boss, "sam", ["poetry"], 42)
  expect answer(sam, accepted(sign_up("ann"), "poetry"), "request_full").status() == 200
}

test "kept room that doesn't fit closes its own genre, and not one with other readers" {
  with_starting_policy((boss, _) => {
    overfill_poetry(boss)
    expect by_genre(boss, :remaining) == [7, 0, 0]

    bob = sign_up("bob")
    expect refusal(bob, "poetry") == ("no_room", "null")
    reply = submit(bob)
    expect reply.status() == 201
    expect reply.text_at("expected_on") == "2027-03-01" and reply.text_at("due_on") == "2027-04-26"
  })
}

test "kept room that doesn't fit closes a genre that could only use the time that it needs" {
  with_starting_policy((boss, _) => {
    overfill_poetry(boss)
    expect set_genres(boss, "sam", ["essays", "poetry"]).status() == 204
    _ = add_reader(boss, "tom", ["crime", "poetry"], 7)
    expect by_genre(boss, :remaining) == [7, 0, 0]
  })
}

test "a late page closes every genre, even one that carries on beside an overfull genre" {
  with_starting_policy((boss, _) => {
    overfill_poetry(boss)
    expect enter_backlog(boss, "sample", 1, "2027-02-28", "poetry").status() == 201
    expect by_genre(boss, :remaining) == [0, 0, 0]
    expect refusal(sign_up("bob")).0 == "no_room"
  })
}

test "beside an overfull genre, a used allowance still reopens next Monday" {
  with_starting_policy((boss, _) => {
    overfill_poetry(boss)
    writers = ["bob", "cat", "dan"].map(name => sign_up(name))
    for turn in 0..7 { _ = accepted(writers[turn / 3]) }
    expect refusal(writers[2]) == ("no_room", "2027-03-08")
  })
}
