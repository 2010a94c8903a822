// Moving a sample to another genre. What that does to a pace is in paces.tests.
import tasks
import server/scenarios { Reply, day, kill, start, wait }
import ./agencies { with_agency, with_two_genres }
import ./requests {
  accepted, added, answer, by_genre, enroll, enter_backlog, joined, limit_used, moment, move,
  outcome, pace_of, read, sample_of, send_full, set_absence, set_genres, set_limit, set_policy,
  set_terms, shown, shown_of_samples, sign_up, submit, withdraw,
}

with scenarios

// A submission's `received_on`, `expected_on` and `due_on`.
fn dates_of(reply: Reply) -> List<Text> {
  ["received_on", "expected_on", "due_on"].map(field => reply.text_at(field))
}

test "a moved sample keeps its dates and belongs to its new genre, also after a restart" {
  with_two_genres((boss, rae, sam) => {
    ann = sign_up("ann")
    path = accepted(ann)
    (sent, moved) = (ann.get(path), move(boss, path))
    expect moved.status() == 200 and moved.body == sent.body.replace("crime", "poetry")
    expect dates_of(moved) == ["2027-03-01", "2027-03-01", "2027-04-26"]

    for _ in 0..2 {
      expect ann.get(path).body == moved.body
      expect by_genre(boss, :accepted) == [0, 1]
      expect by_genre(boss, :remaining) == [7, 6]
      expect limit_used(ann) == 1
      expect sam.get("/queue").json_at("submissions") == "[{moved.body}]"
      expect rae.get(path).status() == 404
      kill()
      start([])
    }
  })
}

test "a partly read sample takes its unread pages and its kept room with it" {
  with_two_genres((boss, rae, sam) => {
    ann = sign_up("ann")
    path = accepted(ann)
    expect read(rae, path, 20).status() == 200
    expect move(boss, path).int_at("pages_read") == 20
    expect by_genre(boss, :waiting_pages) == [0, 30]
    expect by_genre(boss, :kept_pages) == [0, 40]

    expect read(rae, path, 1).status() == 404 and answer(rae, path, "offer").status() == 404
    expect outcome(read(sam, path, 31)) == "409 too_many_pages"
    expect read(sam, path, 30).status() == 200
    expect answer(sam, path, "request_full").status() == 200
    full = send_full(ann, path, 400)
    expect full.status() == 200 and full.text_at("genre") == "poetry"
  })
}

test "a writer's sample has to be short enough for its new genre, and the backlog's doesn't" {
  with_two_genres((boss, _, _) => {
    expect set_terms(boss, "poetry", sample_pages: 30, full_pages: 100, full_percent: 5).status()
      == 204
    paths = [
      submit(sign_up("ann"), pages: 31),
      submit(sign_up("bob"), pages: 30),
      enter_backlog(boss, "sample", 60, "2027-04-01"),
    ].map(reply => added(reply))

    expect paths.map(path => outcome(move(boss, path))) == ["400 too_long", "200", "200"]
    expect shown(boss, paths, "genre") == ["crime", "poetry", "poetry"]
    expect by_genre(boss, :waiting_pages) == [31, 90]
    expect by_genre(boss, :kept_pages) == [40, 10]
    expect by_genre(boss, :accepted) == [1, 1]

    // Naming its own genre is no move, even if it's now too long for that.
    expect set_terms(boss, "crime", sample_pages: 30, full_pages: 100, full_percent: 5).status()
      == 204
    expect move(boss, paths[0], "crime").status() == 200
  })
}

test "only staff move a submission, only as a sample, and only to a genre that exists" {
  with_two_genres((boss, rae, sam) => {
    ann = sign_up("ann")
    path = accepted(ann)
    sent = ann.get(path)
    expect [ann, rae, sam, sign_up("bob")].map(client => move(client, path).status())
      == [403, 403, 404, 404]
    for genre in ["essays", "Poetry", ""] {
      expect outcome(move(boss, path, genre)) == "400 unknown_genre"
    }

    unmoved = move(boss, path, "crime")
    expect unmoved.status() == 200 and unmoved.body == sent.body
    expect by_genre(boss, :accepted) == [1, 0]

    expect answer(rae, path, "request_full").status() == 200
    for genre in ["poetry", "essays", "crime"] {
      expect outcome(move(boss, path, genre)) == "409 wrong_stage"
    }

    expect move(boss, accepted(boss)).status() == 403
  })
}

test "a move frees a place for the list, and an entry still shows the genre that was sent" {
  with_two_genres((boss, _, _) => {
    others = List.filled_by(7, number => accepted(sign_up("other{number}")))
    bobs = joined(sign_up("bob"))
    expect move(boss, bobs.replace("waitlist", "submissions")).status() == 404
    expect move(boss, others[0]).status() == 200
    wait(moment)
    expect shown_of_samples(boss, [bobs], "received_on") == ["2027-03-01"]
    expect by_genre(boss, :accepted)[0] == 7 and by_genre(boss, :remaining)[0] == 0
    expect by_genre(boss, :waitlist)[0] == 0

    entry = boss.get(bobs)
    expect entry.text_at("genre") == "crime" and entry.text_at("status") == "accepted"
    expect move(boss, sample_of(boss, bobs)).status() == 200
    expect boss.get(bobs).body == entry.body
    expect by_genre(boss, :accepted) == [6, 2]
  })
}

test "a sample's place follows it there and back, and is freed if it's withdrawn" {
  with_two_genres((boss, _, _) => {
    ann = sign_up("ann")
    path = accepted(ann)
    for genre in ["poetry", "crime"] { expect move(boss, path, genre).status() == 200 }
    expect by_genre(boss, :accepted) == [1, 0]

    expect move(boss, path).status() == 200 and withdraw(ann, path).status() == 200
    expect by_genre(boss, :accepted) == [0, 0]
    expect by_genre(boss, :remaining) == [7, 7]
    expect limit_used(ann) == 1
  })
}

test "a sample from last week takes none of this week's places when it's moved" {
  with_two_genres((boss, _, _) => {
    wait(6 * day)
    path = accepted(sign_up("ann"))
    wait(day)
    expect dates_of(move(boss, path)) == ["2027-03-07", "2027-03-07", "2027-05-02"]
    expect by_genre(boss, :accepted) == [0, 0]
    expect by_genre(boss, :remaining) == [7, 7]
  })
}

test "unread pages aren't moved into a genre that their own writer reads" {
  with_two_genres((boss, rae, _) => {
    ann = sign_up("ann")
    path = accepted(ann)
    expect enroll(boss, "ann", 700).status() == 204
    expect set_genres(ann, "ann", ["poetry"]).status() == 204
    expect outcome(move(boss, path)) == "409 own_pages"

    expect read(rae, path, 50).status() == 200
    expect move(boss, path).status() == 200
    expect answer(ann, path, "offer").status() == 403
  })
}

test "a sample isn't moved ahead of an entry that came before it, unless that's held" {
  with_two_genres((boss, _, _) => {
    expect enroll(boss, "sam", 90).status() == 204
    expect answer(boss, accepted(sign_up("poet"), "poetry"), "decline").status() == 200
    others = List.filled_by(7, number => accepted(sign_up("other{number}")))
    anns = joined(sign_up("ann"), "poetry")
    bobs = joined(sign_up("bob"))
    cats = joined(sign_up("cat"), "poetry")
    dans = joined(sign_up("dan"))

    // Poetry's one place goes to Ann, so only Cat still waits.
    wait(7 * day)
    expect answer(boss, sample_of(boss, anns), "decline").status() == 200
    expect boss.get(cats).int_at("position") == 1
    from_list = [bobs, dans].map(path => sample_of(boss, path))
    direct = accepted(sign_up("eve"))

    // A late page keeps her waiting in the next week, where none of these needs a place.
    late = added(enter_backlog(boss, "sample", 1, "2027-02-28"))
    wait(7 * day)
    for path in [others[0], from_list[0], late] { expect move(boss, path).status() == 200 }
    for path in [from_list[1], direct] { expect outcome(move(boss, path)) == "409 no_room" }

    expect set_limit(boss, "cat", 0).status() == 204
    for path in [from_list[1], direct] { expect move(boss, path).status() == 200 }
  })
}

test "a sample isn't moved into a genre whose week is full, until that week is over" {
  with_two_genres((boss, _, _) => {
    for number in 0..7 { _ = accepted(sign_up("other{number}"), "poetry") }
    path = accepted(sign_up("ann"))
    expect outcome(move(boss, path)) == "409 no_room"
    expect by_genre(boss, :accepted) == [1, 7]

    wait(7 * day)
    expect move(boss, path).status() == 200
  })
}

test "a writer's sample is moved only if it can be read by its own date, or is already late" {
  with_two_genres((boss, rae, sam) => {
    expect set_policy(boss, weeks: 1).status() == 204
    path = accepted(sign_up("ann"))
    expect set_policy(boss, weeks: 8).status() == 204
    expect set_absence(sam, "sam", "2027-03-01", "2027-03-08").status() == 204
    expect by_genre(boss, :remaining) == [6, 6]
    expect outcome(move(boss, path)) == "409 no_room"

    if each(true, false) { wait(8 * day) } else { expect read(rae, path, 50).status() == 200 }
    expect move(boss, path).status() == 200
  })
}

test "a sample that closes the intake can be moved to readers who have time for it" {
  with_two_genres((boss, _, _) => {
    path = accepted(sign_up("ann"))
    expect boss.delete("/readers/rae").status() == 204
    expect by_genre(boss, :remaining) == [0, 0]
    expect move(boss, path).status() == 200
    expect by_genre(boss, :remaining) == [0, 6]
  })
}

test "the earlier backlog is moved even if there's no room for it" {
  with_agency((boss, _) => {
    path = added(enter_backlog(boss, "sample", 60, "2027-04-01"))
    expect move(boss, path).status() == 200
    expect by_genre(boss, :pages_at_risk) == [0, 60]
  })
}

test "moves and a direct sample at once can't share a genre's last place" {
  with_two_genres((boss, rae, _) => {
    expect enroll(boss, "sam", 90).status() == 204
    (ann, bob) = (sign_up("ann"), sign_up("bob"))
    paths = List.filled_by(2, _ => accepted(ann))
    statuses = simulate(only: [], () => tasks.map_index(4, at => match at {
      0 | 1 => move(boss, paths[at]).status()
      2 => submit(bob, "poetry").status()
      else => read(rae, paths[0], 20).status()
    }))

    expect statuses[..3].count(status => status == 409) == 2
    expect by_genre(boss, :accepted) == [if statuses[2] == 201 { 2 } else { 1 }, 1]
    expect ann.get(paths[0]).int_at("pages_read") == if statuses[3] == 200 { 20 } else { 0 }
  })
}

test "whatever fails, a moved sample is in one genre, and uses its writer's limit once" {
  set_time_limit(2m)
  with_two_genres((boss, _, _) => {
    ann = sign_up("ann")
    path = accepted(ann)
    sent = ann.get(path)
    reply = simulate(() => move(boss, path))

    genre = ann.get(path).text_at("genre")
    if reply.end is :status(200) { expect genre == "poetry" }
    expect by_genre(boss, :accepted) == if genre == "crime" { [1, 0] } else { [0, 1] }
    expect move(boss, path).body == sent.body.replace("crime", "poetry")
    expect limit_used(ann) == 1
  })
}

test "a move is judged at the real paces, which the sample's own wait may have lowered" {
  with_agency((boss, rae) => {
    expect set_genres(rae, "rae", ["crime", "poetry"]).status() == 204
    path = accepted(sign_up("ann"))
    wait(14 * day)
    expect pace_of(rae) == 50
    expect outcome(move(boss, path)) == "409 no_room"
  })
}
