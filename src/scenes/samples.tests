// Sending a sample, and withdrawing it.
import tasks
import server/scenarios { Reply, TestClient, kill, start, wait }
import ./agencies { with_agency, with_starting_policy, with_two_genres }
import ./requests {
  accepted, answer, by_genre, enroll, enter_backlog, join_list, limit_used, moment, outcome, read,
  refusal, send_full, set_genres, sign_up, submit, withdraw,
}

with scenarios

test "a writer gets an expected date, or once the week is full, a reopening estimate" {
  with_agency((_, _) => {
    ann = sign_up("ann")
    for date in ["01", "01", "02", "02", "03", "03", "04"] {
      reply = submit(ann)
      expect reply.text_at("expected_on") == "2027-03-{date}"
      expect reply.text_at("due_on") == "2027-03-15"
    }

    refused = submit(ann)
    expect outcome(refused) == "409 no_room"
    expect refused.text_at("reopens_on") == "2027-03-08"
    expect ann.get("/allowances").json_at("genres.0")
      == `{"genre":"crime","allowance":7,"accepted":7,"remaining":0,"waitlist":0}`
    expect ann.get("/submissions").int_at("submissions.size") == 7
  })
}

test "a sample needs a genre, a length within its limit, and a writer who isn't a reader" {
  with_agency((_, rae) => {
    ann = sign_up("ann")
    expect submit(ann, "westerns").text_at("error") == "unknown_genre"
    expect submit(ann, pages: 51).text_at("error") == "too_long"
    expect submit(ann, pages: 0).status() == 400
    expect submit(rae).status() == 403
  })
}

// Sends a title as a sample, as an entry and as part of the backlog.
fn send_title(boss: TestClient, writer: TestClient, title: Str) -> List<Reply> {
  [
    submit(writer, title: title),
    join_list(writer, title: title),
    enter_backlog(boss, "full", 50, "2027-04-26", title: title),
  ]
}

test "a title of only white space is refused, and any other is kept as it was sent" {
  with_two_genres((boss, _, _) => {
    ann = sign_up("ann")
    for title in ["", "   ", "\t\n", "\u{a0}\u{3000}"] {
      for reply in send_title(boss, ann, title) { expect outcome(reply) == "400 bad_request" }
    }

    wait(moment)
    expect limit_used(ann) == 0
    for reply in send_title(boss, ann, " A ") { expect reply.text_at("title") == " A " }
  })
}

test "a title has at most 400 bytes, and a zero-width space is white space" {
  with_two_genres((_, _, _) => {
    (ann, longest) = (sign_up("ann"), "é".repeat(200))
    expect submit(ann, title: longest).status() == 201
    for title in [longest + "a", "\u{200b}"] {
      expect outcome(submit(ann, title: title)) == "400 bad_request"
    }
  })
}

test "writers who submit at once can't share the last places" {
  with_agency((boss, rae) => {
    expect enroll(boss, "rae", 200).status() == 204
    expect set_genres(rae, "rae", ["crime", "poetry"]).status() == 204
    writers = ["ann", "bo", "cy", "di"].map(name => sign_up(name))
    statuses = simulate(only: [], () => tasks.map_index(4, at => {
      submit(writers[at], if at % 2 == 0 { "crime" } else { "poetry" }).status()
    }))

    expect [statuses[0], statuses[2]].sorted() == [201, 409]
    expect [statuses[1], statuses[3]].sorted() == [201, 409]
    for at, writer in writers {
      expect limit_used(writer) == if statuses[at] == 201 { 1 } else { 0 }
    }
  })
}

test "whatever fails, an accepted sample is kept, and a retry uses the limit only once" {
  set_time_limit(2m)
  with_agency((_, _) => {
    ann = sign_up("ann")
    keyed = [0, 1].map(key => ann.with_header("idempotency-key", "key-{key}"))
    replies = simulate(() => tasks.map_index(2, at => submit(keyed[at])))

    saved = ann.get("/submissions")
    for reply in replies {
      if reply.end is :status(201) { expect saved.contains(reply.text_at("id")) }
    }

    for client in keyed { expect submit(client).status() == 201 }
    expect limit_used(ann) == 2
    expect by_genre(ann, :remaining) == [5, 0]
  })
}

test "withdrawing takes pages off the queue, but doesn't give back the limit" {
  with_agency((boss, rae) => {
    ann = sign_up("ann")
    path = accepted(ann)
    expect [sign_up("bo"), rae, boss, ann, ann].map(client => withdraw(client, path).status())
      == [404, 403, 403, 200, 409]
    expect rae.get("/queue").int_at("submissions.size") == 0
    expect limit_used(ann) == 1
    expect by_genre(ann, :remaining) == [7, 0]
  })
}

// Ann, Bob and Cat take all of crime's places, and Ann withdraws her three. Returns Bob's three.
fn fill_and_withdraw(ann: TestClient, bob: TestClient) -> List<Text> {
  (anns, bobs) = (List.filled_by(3, _ => accepted(ann)), List.filled_by(3, _ => accepted(bob)))
  _ = accepted(sign_up("cat"))
  for path in anns { expect withdraw(ann, path).status() == 200 }
  bobs
}

const three_places_freed = `{"genre":"crime","allowance":7,"accepted":4,"remaining":3,"waitlist":0}`

test "withdrawing an untouched sample frees its place in the week, but not its writer's limit" {
  with_starting_policy((boss, _) => {
    ann = sign_up("ann")
    _ = fill_and_withdraw(ann, sign_up("bob"))
    expect boss.get("/allowances").json_at("genres.0") == three_places_freed

    kill()
    start([])
    expect boss.get("/allowances").json_at("genres.0") == three_places_freed
    expect refusal(ann) == ("writer_limit", "2027-08-30")
    _ = accepted(sign_up("dan"))
  })
}

test "withdrawing frees no place once a sample has been answered or partly read" {
  with_starting_policy((boss, rae) => {
    bob = sign_up("bob")
    paths = fill_and_withdraw(sign_up("ann"), bob)
    expect read(rae, paths[0], 10).status() == 200
    expect answer(rae, paths[1], "request_full").status() == 200
    for path in paths[..2] { expect withdraw(bob, path).status() == 200 }
    expect boss.get("/allowances").json_at("genres.0") == three_places_freed

    expect answer(rae, paths[2], "request_full").status() == 200
    expect send_full(bob, paths[2], 400).status() == 200
    expect withdraw(bob, paths[2]).status() == 200
    expect boss.get("/allowances").json_at("genres.0") == three_places_freed
  })
}

test "a sample that's withdrawn twice at once frees one place, which only one writer gets" {
  with_starting_policy((boss, _) => {
    expect enroll(boss, "rae", 90).status() == 204
    writers = ["ann", "bob", "cat"].map(name => sign_up(name))
    path = accepted(writers[0])
    statuses = simulate(only: [], () => tasks.map_index(2, at => {
      (withdraw(writers[0], path).status(), submit(writers[1 + at]).status())
    }))

    expect statuses.map(pair => pair.0).sorted() == [200, 409]
    expect statuses.map(pair => pair.1).sorted() == [201, 409]
  })
}
