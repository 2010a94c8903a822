// Sending a full manuscript that has been requested.
import server/scenarios { day, wait }
import ./agencies { with_agency, with_two_genres }
import ./requests {
  accepted, added, answer, by_genre, enroll, enter_backlog, limit_used, outcome, read, send_full,
  set_genres, set_policy, sign_up, submit, withdraw,
}

with scenarios

test "a requested full manuscript has room kept for it, and gets a promise of its own" {
  with_agency((boss, rae) => {
    expect set_policy(boss, weeks: 1, writer_limit: 1).status() == 204
    (ann, bo) = (sign_up("ann"), sign_up("bo"))
    path = accepted(ann)
    expect send_full(ann, path, 500).text_at("error") == "wrong_stage"
    expect answer(rae, path, "request_full").text_at("stage") == "full_requested"

    // Today and the next week have 800 pages, and 500 of them are kept.
    wait(2 * day)
    expect by_genre(bo, :remaining) == [3, 0]
    for name in ["cy", "di", "ed"] { _ = accepted(sign_up(name)) }
    expect submit(bo).text_at("error") == "no_room"

    expect send_full(bo, path, 500).status() == 404 and send_full(rae, path, 500).status() == 403
    full = send_full(ann, path, 500)
    expect full.text_at("stage") == "full" and full.text_at("due_on") == "2027-03-10"
    expect limit_used(ann) == 1

    expect answer(rae, path, "request_full").text_at("error") == "wrong_stage"
    expect answer(rae, path, "offer").text_at("stage") == "offered"
  })
}

test "a full manuscript that can't be read in time is refused, and its request stays open" {
  with_agency((_, rae) => {
    ann = sign_up("ann")
    (path, other) = (accepted(ann), accepted(ann))
    expect answer(rae, path, "request_full").status() == 200

    refused = send_full(ann, path, 1_451)
    expect refused.text_at("error") == "no_room" and refused.text_at("reopens_on") == "2027-03-02"

    expect read(rae, other, 50).status() == 200
    wait(day)
    expect send_full(ann, path, 1_451).status() == 200
  })
}

test "a long full manuscript may use the room that was kept for another writer's" {
  with_two_genres((boss, rae, _) => {
    expect enroll(boss, "rae", 280).status() == 204
    (ann, bob) = (sign_up("ann"), sign_up("bob"))
    (anns, bobs) = (accepted(ann), accepted(bob))
    for path in [anns, bobs] { expect answer(rae, path, "request_full").status() == 200 }

    expect send_full(ann, anns, 2_000).status() == 200
    refused = send_full(bob, bobs, 400)
    expect outcome(refused) == "409 no_room" and refused.text_at("reopens_on") == "2027-03-04"
  })
}

test "a full manuscript isn't accepted on the strength of its own writer's reading" {
  with_agency((boss, rae) => {
    ann = sign_up("ann")
    path = accepted(ann)
    expect answer(rae, path, "request_full").status() == 200
    expect enroll(boss, "ann", 700).status() == 204
    expect set_genres(ann, "ann", ["crime"]).status() == 204

    // Rae has time for 1,500 pages, and Ann may not read any of these.
    expect outcome(send_full(ann, path, 2_000)) == "403 is_reader"

    expect set_genres(ann, "ann", ["poetry"]).status() == 204
    expect send_full(ann, path, 2_000).text_at("error") == "no_room"
    expect send_full(ann, path, 1_500).status() == 200
  })
}

test "staff act for the writers of the earlier backlog, which isn't part of the week's intake" {
  with_agency((boss, rae) => {
    path = added(enter_backlog(boss, "sample", 80, "2027-03-10"))
    expect by_genre(boss, :remaining) == [7, 0]
    expect sign_up("ann").get(path).status() == 404

    expect answer(rae, path, "request_full").status() == 200
    expect send_full(boss, path, 400).text_at("due_on") == "2027-03-15"
    expect withdraw(boss, path).status() == 200
  })
}
