// Joining and leaving a waiting list, and how it's served.
import tasks
import server/scenarios { day, kill, move_clock, set_disk_fault, start, wait }
import ./agencies { line_up, with_agency, with_full_week, with_starting_policy }
import ./requests {
  accepted, add_reader, added, answer, by_genre, enroll, enter_backlog, join_list, joined, leave,
  limit_used, listed, log_in, moment, outcome, read, refusal, sample_of, send_full, set_absence,
  set_genres, set_limit, set_policy, set_terms, shown, shown_of_samples, sign_up, submit, withdraw,
}

with scenarios

test "joining has a sample's refusals, and then refuses a writer who is already waiting" {
  with_full_week((boss, rae) => {
    (ann, cat, dan) = (sign_up("ann"), sign_up("cat"), sign_up("dan"))
    _ = joined(ann)
    expect set_limit(boss, "dan", 0).status() == 204
    replies = [
      join_list(ann),
      join_list(rae),
      join_list(cat, pages: 51),
      join_list(cat, "westerns"),
      join_list(dan),
    ]

    expect replies.map(reply => outcome(reply)) == [
      "409 already_waiting",
      "403 is_reader",
      "400 too_long",
      "400 unknown_genre",
      "409 writer_limit",
    ]
    expect replies[4].json_at("reopens_on") == "null"

    expect set_limit(boss, "ann", 0).status() == 204
    expect join_list(ann).text_at("error") == "writer_limit"
    expect set_limit(boss, "other0", 1).status() == 204
    expect join_list(log_in("other0")).text_at("reopens_on") == "2027-08-30"

    expect refusal(cat).0 == "no_room"
    expect by_genre(boss, :accepted)[0] == 7 and by_genre(boss, :remaining)[0] == 0
    expect by_genre(boss, :waitlist)[0] == 1
  })
}

test "only its writer and staff see an entry, and one who leaves starts again at the back" {
  with_full_week((boss, rae) => {
    (ann, bob) = (sign_up("ann"), sign_up("bob"))
    (first, bobs) = (joined(ann), joined(bob))
    for other in [bob, rae] {
      expect other.get(first).status() == 404 and leave(other, first).status() == 404
    }

    left = leave(ann, first)
    expect left.status() == 200
    expect left.body.replace(left.text_at("id"), "ID")
      == `{"id":"ID","writer":"ann","genre":"crime","title":"The Long Wait","pages":50,`
        + `"joined_on":"2027-03-01","status":"left","position":null,"held":null,"submission":null}`
    expect leave(ann, first).text_at("error") == "wrong_stage"

    second = joined(ann)
    expect shown(boss, [first, bobs, second], "position") == ["null", "1", "2"]
    expect listed(ann.get("/waitlist")) == [second, first]
    expect listed(boss.get("/waitlist")) == [bobs, second]
    expect listed(rae.get("/waitlist")).is_empty()
    expect limit_used(ann) == 0

    for client in [ann, boss] {
      page = client.get("/waitlist?limit=1")
      rest = client.get("/waitlist?from={page.text_at("next")}")
      expect listed(page) + listed(rest) == listed(client.get("/waitlist"))
      expect rest.json_at("next") == "null"
    }
  })
}

test "a list takes 200 writers, and keeps its genre from being removed" {
  with_starting_policy((boss, _) => {
    var paths: List<Text> = [joined(sign_up("bob"), "essays")]
    expect shown(boss, paths, "turn_on") == ["null"]
    expect boss.delete("/genres/essays").text_at("error") == "in_use"

    for number in 0..199 { paths.push(joined(sign_up("writer{number}"), "essays")) }
    expect outcome(join_list(sign_up("cat"), "essays")) == "409 list_full"
    expect join_list(log_in("bob"), "essays").text_at("error") == "already_waiting"
    _ = joined(log_in("cat"), "poetry")

    for path in paths { expect leave(boss, path).status() == 200 }
    expect boss.delete("/genres/essays").status() == 204
    expect boss.get(paths[0]).text_at("genre") == "essays"
  })
}

test "a writer who joins where there's room is accepted that day" {
  with_starting_policy((_, _) => {
    ann = sign_up("ann")
    path = joined(ann)
    wait(moment)
    expect shown_of_samples(ann, [path], "expected_on") == ["2027-03-01"]
  })
}

test "a list is served in order when the week begins, with no request" {
  with_full_week((boss, _) => {
    paths = line_up(16)
    expect shown(boss, paths, "position") == List.filled_by(16, at => "{at + 1}")
    expect by_genre(boss, :accepted)[0] == 7 and by_genre(boss, :remaining)[0] == 0
    expect by_genre(boss, :waitlist)[0] == 16
    expect shown(boss, [paths[6], paths[7], paths[15]], "turn_on")
      == ["2027-03-08", "2027-03-15", "2027-03-22"]
    expect refusal(sign_up("ann")) == ("no_room", "2027-03-22")
    expect boss.get("/writers/writer1/limit").int_at("used") == 0

    wait(8 * day)
    expect shown(boss, paths[..7], "status").all(status => status == "accepted")
    expect shown_of_samples(boss, paths[..7], "received_on").all(on => on == "2027-03-08")
    expect shown_of_samples(boss, paths[..7], "due_on").all(on => on == "2027-05-03")
    expect shown_of_samples(boss, [paths[0], paths[6]], "expected_on")
      == ["2027-03-08", "2027-03-11"]
    expect boss.get("/writers/writer1/limit").int_at("used") == 1
    expect boss.get(paths[7]).int_at("position") == 1
    expect shown(boss, paths[6..8], "turn_on") == ["null", "2027-03-15"]

    // The clock may also jump, as when the machine has been suspended.
    move_clock(6 * day)
    wait(moment)
    expect boss.get(paths[7]).text_at("status") == "accepted"
  })
}

test "a freed place goes to the list, and not to a direct sample" {
  with_starting_policy((boss, _) => {
    others = List.filled_by(7, number => accepted(sign_up("other{number}")))
    (ann, bob, cat) = (sign_up("ann"), sign_up("bob"), sign_up("cat"))
    (anns, bobs) = (joined(ann), joined(bob))
    expect withdraw(log_in("other0"), others[0]).status() == 200
    expect refusal(cat).0 == "no_room"

    wait(moment)
    expect shown_of_samples(ann, [anns], "due_on") == ["2027-04-26"]
    expect bob.get(bobs).int_at("position") == 1
    expect outcome(leave(ann, anns)) == "409 wrong_stage"

    expect withdraw(ann, sample_of(ann, anns)).status() == 200
    wait(moment)
    expect shown(boss, [anns, bobs], "status") == ["accepted", "accepted"]
    expect limit_used(ann) == 1
  })
}

test "a held entry is passed over, and keeps its position" {
  with_full_week((boss, rae) => {
    held: List<Text> = [("ann", 30), ("bob", 30), ("cat", 50)].map(((name, pages)) => {
      joined(sign_up(name), "crime", pages)
    })

    dans = joined(sign_up("dan"), pages: 30)
    expect set_limit(boss, "ann", 0).status() == 204
    expect enroll(boss, "bob", 700).status() == 204
    expect set_terms(boss, "crime", sample_pages: 40).status() == 204

    wait(moment)
    expect answer(rae, sample_of(boss, dans), "decline").status() == 200
    expect shown(boss, held, "position") == ["1", "2", "3"]
    expect shown(boss, held, "held") == ["writer_limit", "is_reader", "too_long"]
    expect shown(boss, held, "turn_on") == ["null", "null", "null"]

    expect boss.delete("/writers/ann/limit").status() == 204
    expect shown(boss, held, "held") == ["null", "is_reader", "too_long"]
    expect shown(boss, held, "turn_on") == ["2027-03-08", "null", "null"]
    wait(7 * day)
    expect shown_of_samples(boss, held[..1], "received_on") == ["2027-03-08"]
    expect submit(sign_up("eve"), pages: 30).status() == 201
    expect by_genre(boss, :accepted)[0] == 2 and by_genre(boss, :remaining)[0] == 6
    expect by_genre(boss, :waitlist)[0] == 2
  })
}

test "the oldest entry of all the genres goes first, and may use up its writer's limit" {
  with_starting_policy((boss, rae) => {
    _ = add_reader(boss, "sam", ["poetry"], 700)
    ann = sign_up("ann")
    expect set_limit(boss, "ann", 1).status() == 204
    late = added(enter_backlog(boss, "sample", 1, "2027-02-28"))
    paths: List<Text> = [joined(ann, "poetry"), joined(ann), joined(sign_up("bob"))]
    wait(moment)
    expect shown(boss, paths, "status") == ["waiting", "waiting", "waiting"]
    expect shown(boss, paths, "turn_on") == ["2027-03-02", "2027-09-06", "2027-03-02"]

    expect read(rae, late, 1).status() == 200
    wait(moment)
    expect shown(boss, paths, "status") == ["accepted", "waiting", "accepted"]
    expect shown(boss, paths, "position") == ["null", "1", "null"]
    expect shown(boss, paths, "held") == ["null", "writer_limit", "null"]
  })
}

test "any change that ends a hold or makes room has the list served" {
  with_agency((boss, rae) => {
    ann = sign_up("ann")
    late = added(enter_backlog(boss, "sample", 1, "2027-02-28"))
    path = joined(ann)
    cause = each(0..5)
    blocked = match cause {
      0 => set_limit(boss, "ann", 0)
      1 => set_policy(boss, weeks: 2, writer_limit: 0)
      2 => enroll(boss, "ann", 700)
      3 => set_genres(rae, "rae", [])
      else => set_absence(rae, "rae", "2027-03-01", "2027-04-01")
    }

    expect blocked.status() == 204 and withdraw(boss, late).status() == 200
    wait(moment)
    expect ann.get(path).text_at("status") == "waiting"

    freed = match cause {
      0 => boss.delete("/writers/ann/limit")
      1 => set_policy(boss, weeks: 2)
      2 => boss.delete("/readers/ann")
      3 => set_genres(rae, "rae", ["crime"])
      else => rae.delete("/readers/rae/absences/2027-03-01")
    }

    wait(moment)
    expect freed.status() == 204 and ann.get(path).text_at("status") == "accepted"
  })
}

test "a requested full manuscript and the earlier backlog don't wait for a list" {
  with_starting_policy((boss, rae) => {
    ann = sign_up("ann")
    path = accepted(ann)
    others = List.filled_by(6, number => accepted(sign_up("other{number}")))
    expect answer(rae, path, "request_full").status() == 200
    for other in others { expect answer(rae, other, "decline").status() == 200 }

    bobs = joined(sign_up("bob"))
    full = send_full(ann, path, 400)
    expect full.status() == 200 and full.text_at("expected_on") == "2027-03-04"
    expect enter_backlog(boss, "sample", 50, "2027-04-01").status() == 201
    wait(moment)
    expect boss.get(bobs).int_at("position") == 1
  })
}

test "after a long stop, a list gets one week's places, and nothing is backdated" {
  with_full_week((boss, _) => {
    paths = line_up(10)
    kill()
    wait(16 * day)
    for _ in 0..2 {
      start([])
      wait(moment)
      expect shown_of_samples(boss, paths[..7], "received_on").all(on => on == "2027-03-17")
      expect shown_of_samples(boss, paths[..7], "due_on").all(on => on == "2027-05-12")
      expect by_genre(boss, :accepted)[0] == 7 and by_genre(boss, :remaining)[0] == 0
      expect by_genre(boss, :waitlist)[0] == 3
      kill()
    }
  })
}

test "a list is served as soon as a full disk has room again" {
  with_full_week((boss, _) => {
    paths = line_up(1)
    set_disk_fault(:full)
    move_clock(7 * day)
    wait(5m)
    expect shown(boss, paths, "turn_on") == ["2027-03-08"]

    set_disk_fault(:ok)
    wait(moment)
    expect shown(boss, paths, "status") == ["accepted"]
  })
}

test "whatever fails, a retried entry joins once and becomes one sample" {
  set_time_limit(2m)
  with_agency((_, _) => {
    ann = sign_up("ann")
    keyed = ann.with_header("idempotency-key", "key")
    simulate(() => {
      _ = join_list(keyed, pages: 30)
      wait(moment)
    })

    path = joined(keyed, pages: 30)
    wait(moment)
    expect listed(ann.get("/waitlist")) == [path]
    expect shown_of_samples(ann, [path], "pages") == ["30"]
    expect ann.get("/submissions").int_at("submissions.size") == 1
  })
}

test "when writers leave, join and submit as a place comes free, it goes to the first who stays" {
  set_time_limit(2m)
  with_starting_policy((boss, _) => {
    expect enroll(boss, "rae", 90).status() == 204
    (ann, bob, cat, dan) = (sign_up("ann"), sign_up("bob"), sign_up("cat"), sign_up("dan"))
    (taken, anns, bobs) = (accepted(dan), joined(ann), joined(bob))
    delay = each(0s, 500ms)
    statuses = simulate(only: [], () => tasks.map_index(5, at => match at {
      0 => withdraw(dan, taken).status()
      1 => {
        _ = tasks.sleep(delay)
        leave(ann, anns).status()
      }
      2 => submit(cat).status()
      else => join_list(cat).status()
    }))

    wait(moment)
    has_left = statuses[1] == 200
    expect statuses[2] == 409 and statuses[3..].sorted() == [201, 409]
    expect shown(boss, [anns, bobs], "status").join(" ")
      == if has_left { "left accepted" } else { "accepted waiting" }
    expect limit_used(ann) == if has_left { 0 } else { 1 }
  })
}
