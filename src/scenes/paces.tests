// How a reader's pace follows from what they read, and from the days on which they had work.
import server/scenarios { TestClient, day, kill, start, wait }
import ./agencies { with_agency, with_two_genres }
import ./requests {
  accepted, add_reader, added, answer, by_genre, enroll, enroll_again, enter_backlog, log_in, move,
  pace_of, read, read_queue, send_full, set_absence, set_genres, set_policy, set_terms, sign_up,
  submit,
}

with scenarios

test "a reader who is slower than they were said to be gets a smaller allowance" {
  with_agency((boss, rae) => {
    expect set_policy(boss, weeks: 8).status() == 204
    ann = sign_up("ann")
    paths = List.filled_by(7, _ => accepted(ann))
    for count in 0..21 {
      expect read(rae, paths[count / 5], 10).status() == 200
      wait(day)
    }

    expect pace_of(rae) == 70
    expect by_genre(ann, :remaining) == [0, 0]
  })
}

test "an idle spell leaves the pace and the allowance as they were" {
  with_agency((_, rae) => {
    wait(21 * day)
    expect pace_of(rae) == 700
    expect by_genre(rae, :remaining) == [7, 0]
  })
}

test "a reader who follows the plan to the page keeps her pace, and every genre stays open" {
  with_two_genres((boss, rae, _) => {
    expect enroll(boss, "rae", 246).status() == 204
    ann = sign_up("ann")
    path = accepted(ann)
    expect answer(rae, path, "request_full").status() == 200
    expect send_full(ann, path, 2_000).text_at("due_on") == "2027-04-26"

    for _ in 0..8 {
      (staff, reader) = (log_in("boss"), log_in("rae"))
      for pages in [35, 35, 35, 35, 35, 35, 36] {
        read_queue(reader, pages)
        wait(day)
        expect pace_of(reader) == 246 and by_genre(staff, :remaining)[1] == 7
        expect by_genre(staff, :pages_at_risk) == [0, 0]
      }
    }
  })
}

test "a pace makes no allowance for which weekdays its reader was away" {
  with_two_genres((boss, rae, _) => {
    expect enroll(boss, "rae", 246).status() == 204
    expect set_absence(rae, "rae", "2027-03-07", "2027-03-07").status() == 204
    expect enter_backlog(boss, "full", 2_000, "2027-06-09").status() == 201

    var paces: List<Int> = [pace_of(rae)]
    for pages in [35, 35, 35, 35, 35, 35, 0, 35, 35, 35, 35, 35, 35, 36] {
      read_queue(rae, pages)
      wait(day)
      paces.push(pace_of(rae))
    }

    expect paces == List.filled(10, 246) + [245, 245, 245, 245, 246]
  })
}

test "an absence that's recorded afterward restores a pace, until it's canceled" {
  with_two_genres((boss, rae, _) => {
    _ = accepted(sign_up("ann"))
    wait(15 * day)
    expect pace_of(rae) == 0
    expect by_genre(boss, :pages_at_risk) == [50, 0] and by_genre(boss, :remaining) == [0, 0]

    expect set_absence(rae, "rae", "2027-03-02", "2027-03-15").status() == 204
    expect pace_of(rae) == 700
    expect by_genre(boss, :pages_at_risk) == [0, 0] and by_genre(boss, :remaining) == [7, 7]

    expect rae.delete("/readers/rae/absences/2027-03-02").status() == 204
    expect pace_of(rae) == 0
  })
}

test "a reader who does a week's reading in a day or two is rated at that week's pages" {
  with_two_genres((boss, _, _) => {
    expect set_terms(boss, "crime", full_percent: 0).status() == 204
    pages_by_weekday = each([700, 0, 0, 0, 0, 0, 0], [0, 690, 10, 0, 0, 0, 0])
    for week in 0..8 {
      rae = log_in("rae")  // A session doesn't last for eight weeks.
      for number in 0..14 { _ = accepted(sign_up("writer{week}-{number}")) }
      for pages in pages_by_weekday {
        read_queue(rae, pages)
        wait(day)
        expect pace_of(rae) == 700
      }
    }

    expect by_genre(log_in("rae"), :remaining)[0] == 14
  })
}

test "a pace rises only as far as the reader's best week" {
  with_two_genres((boss, rae, _) => {
    for _ in 0..2 {
      expect enter_backlog(boss, "full", 2_000, "2027-04-26").status() == 201
    }

    paces = List.filled_by(14, _ => {
      read_queue(rae, 200)
      wait(day)
      pace_of(rae)
    })

    expect paces[..5] == [700, 700, 700, 800, 950] and paces[13] == 1_400
  })
}

test "a pace goes by the genres that the reader had at the time" {
  with_agency((boss, rae) => {
    sam = add_reader(boss, "sam", ["poetry"], 700)
    path = added(enter_backlog(boss, "full", 2_000, "2027-08-01"))
    for _ in 0..21 {
      expect read(rae, path, 20).status() == 200
      wait(day)
    }

    // They swap. Sam isn't blamed for the weeks that crime waited, and Rae is no faster than
    // before.
    expect set_genres(sam, "sam", ["crime"]).status() == 204
    for genres in [List<Text>(), ["poetry"]] {
      expect set_genres(rae, "rae", genres).status() == 204
    }

    expect pace_of(sam) == 700
    expect pace_of(rae) == 140
  })
}

test "a day counts toward a pace by the genres that its reader began it with" {
  with_two_genres((_, rae, sam) => {
    _ = accepted(sign_up("ann"))
    wait(day)
    expect set_genres(rae, "rae", ["poetry"]).status() == 204
    expect set_genres(sam, "sam", ["crime"]).status() == 204
    wait(day)
    expect pace_of(rae) == 650 and pace_of(sam) == 700
  })
}

test "a moved sample's days of waiting count for the readers who could have read it then" {
  with_two_genres((boss, rae, sam) => {
    readers: List<TestClient> = [rae, sam, add_reader(boss, "tom", ["crime", "poetry"], 700)]
    path = accepted(sign_up("ann"))

    // Each whole day that it waits unread takes 50 off a pace.
    wait(5 * day)
    expect readers.map(reader => pace_of(reader)) == [500, 700, 500]
    expect move(boss, path).status() == 200
    expect readers.map(reader => pace_of(reader)) == [500, 700, 500]

    // Only Tom has it for the whole day of the move, and not even he does if it's answered then.
    (days_left, paces) = each((0, [500, 700, 500]), (1, [500, 700, 450]), (3, [500, 600, 350]))
    wait(days_left * day)
    expect readers.map(reader => pace_of(reader)) == paces
    expect answer(boss, path, "decline").status() == 200

    kill()
    wait(2 * day)
    start([])
    expect readers.map(reader => pace_of(reader)) == paces
  })
}

test "the pages that a reader recorded stay theirs when the sample is moved" {
  with_two_genres((boss, rae, sam) => {
    path = added(enter_backlog(boss, "sample", 900, "2027-04-01"))
    expect read(rae, path, 800).status() == 200 and move(boss, path).status() == 200
    wait(day)
    expect pace_of(rae) == 800 and pace_of(sam) == 700
  })
}

test "pages from before retiring use up that day, but count for nothing in the new pace" {
  with_two_genres((boss, rae, _) => {
    path = added(enter_backlog(boss, "full", 2_000, "2027-04-26"))
    expect read(rae, path, 2_000).status() == 200
    enroll_again(boss, "rae", ["crime"], 700)
    expect submit(sign_up("ann")).text_at("expected_on") == "2027-03-02"

    kill()
    wait(day)
    start([])
    expect pace_of(rae) == 700
    expect by_genre(boss, :accepted)[0] == 1 and by_genre(boss, :remaining)[0] == 6
    expect by_genre(boss, :waitlist)[0] == 0
  })
}

test "a reader's first day after being enrolled again counts as a new reader's does" {
  with_two_genres((boss, rae, _) => {
    for _ in 0..2 {
      expect enter_backlog(boss, "full", 2_000, "2027-04-26").status() == 201
    }

    wait(day)
    read_queue(rae, 1_000)
    expect set_genres(rae, "rae", ["poetry"]).status() == 204
    enroll_again(boss, "rae", ["crime"], 700)

    (pages, pace) = each((0, 700), (800, 800))
    read_queue(rae, pages)
    wait(day)
    expect pace_of(rae) == pace
  })
}
