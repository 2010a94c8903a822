// The date that a refusal gives, where nobody is on a waiting list.
import server/scenarios { day, wait }
import ./agencies { with_agency, with_starting_policy }
import ./requests {
  accepted, add_reader, added, answer, by_genre, enroll, enter_backlog, log_in, pace_of, read,
  refusal, set_genres, set_terms, sign_up, submit,
}

with scenarios

test "a genre that nobody reads has no reopening date" {
  with_agency((_, _) => {
    expect submit(sign_up("ann"), "poetry").json_at("reopens_on") == "null"
  })
}

test "an earlier backlog closes the intake until it's read, on the day that was estimated" {
  with_agency((boss, rae) => {
    expect enter_backlog(rae, "full", 300, "2027-02-01").status() == 403
    expect enter_backlog(boss, "full", 300, "9999-12-31").status() == 400
    path = added(enter_backlog(boss, "full", 300, "2027-02-01"))

    ann = sign_up("ann")
    for _ in 0..3 {
      expect submit(ann).text_at("reopens_on") == "2027-03-04"
      expect read(rae, path, 100).status() == 200
      wait(day)
    }

    _ = accepted(ann)
  })
}

test "while full manuscripts that never come close the intake, no reopening date is given" {
  with_agency((boss, rae) => {
    expect set_terms(boss, "crime").status() == 204
    ann = sign_up("ann")
    paths = List.filled_by(4, _ => accepted(ann))
    for path in paths { expect answer(rae, path, "request_full").status() == 200 }
    expect submit(ann).json_at("reopens_on") == "null"

    wait(120 * day)
    bo = sign_up("bo")
    refused = submit(bo)
    expect refused.text_at("error") == "no_room" and refused.json_at("reopens_on") == "null"

    expect answer(log_in("rae"), paths[0], "decline").status() == 200
    _ = accepted(bo)
  })
}

test "where genres share a reader, the intake reopens on the day that was estimated" {
  with_agency((boss, rae) => {
    (ann, sam) = (sign_up("ann"), add_reader(boss, "sam", ["crime", "poetry"], 700))
    crime = added(enter_backlog(boss, "full", 1_400, "2027-03-14"))
    poetry = added(enter_backlog(boss, "full", 1_500, "2027-03-15", "poetry"))
    refused = submit(ann, "poetry")

    // The crime is due first, but the poetry needs all of Sam's time.
    expect sam.get("/readers/sam").text_at("plan.0.genre") == "poetry"
    expect read(sam, poetry, 100).status() == 200
    expect read(rae, crime, 100).status() == 200
    wait(day)
    _ = accepted(ann, "poetry")
    expect refused.text_at("reopens_on") == "2027-03-02"
  })
}

test "a reopening date foresees an idle reader's pace coming back" {
  with_starting_policy((_, rae) => {
    path = accepted(sign_up("ann"))
    wait(15 * day)
    expect answer(rae, path, "decline").status() == 200
    expect refusal(sign_up("bob")) == ("no_room", "2027-05-03")

    wait(41 * day)
    expect by_genre(log_in("bob"), :remaining)[0] == 0
    wait(7 * day)
    expect pace_of(log_in("rae")) == 300
    expect by_genre(log_in("bob"), :remaining)[0] == 3
    _ = accepted(log_in("bob"))
  })
}

test "an estimate keeps today's pace for just the readers who have pages waiting" {
  with_starting_policy((boss, rae) => {
    path = accepted(sign_up("ann"))
    wait(15 * day)
    bob = sign_up("bob")
    expect refusal(bob) == ("no_room", "null")

    expect answer(rae, path, "decline").status() == 200
    _ = add_reader(boss, "sam", ["poetry"], 700)
    _ = accepted(bob, "poetry")
    expect refusal(bob) == ("no_room", "2027-05-03")

    expect set_genres(rae, "rae", ["crime", "poetry"]).status() == 204
    expect refusal(bob) == ("no_room", "null")
  })
}

test "the date in a writer_limit refusal foresees an idle reader's pace coming back" {
  with_starting_policy((_, rae) => {
    ann = sign_up("ann")
    paths = List.filled_by(3, _ => accepted(ann))
    wait(15 * day)
    for path in paths { expect answer(rae, path, "decline").status() == 200 }
    expect refusal(ann) == ("writer_limit", "2027-08-30")
  })
}

test "no date rests on a burst of reading that will have stopped counting by then" {
  with_starting_policy((boss, rae) => {
    ann = sign_up("ann")
    for _ in 0..3 {
      path = accepted(ann)
      expect read(rae, path, 50).status() == 200 and answer(rae, path, "decline").status() == 200
    }

    expect enroll(boss, "rae", 7).status() == 204
    wait(7 * day)
    expect by_genre(ann, :remaining)[0] == 1
    expect refusal(ann) == ("writer_limit", "null")
  })
}
