// Takes months of drawn steps on both the server and the plain ledger, and compares them.
import random
import time
import server/scenarios { Reply, TestClient, day, wait }
import ../fixtures
import ./ledger { Submission, Ledger }
import ./agencies { with_agency }
import ./requests {
  add_reader, added, answer, by_genre, enroll_again, enter_backlog, log_in, move, outcome, read,
  send_full, set_absence, set_genres, set_policy, sign_up, submit, withdraw,
}

with scenarios

const genre_names: List<Text> = ["crime", "poetry"]
const trial_limit = 4

fn date(days_in: Int) -> Text { "{time.Date.from_day_number(fixtures.monday + days_in)}" }

// Takes each step on both the server and a ledger.
type Trial {
  rng: random.Rng,
  ledger: Ledger,
  boss: TestClient,
  readers: List<TestClient>,
  writers: List<TestClient>,
}

fn Trial.send_sample(edit self) {
  (writer, genre, pages) = (@rng.below(2), @rng.below(2), 1 + @rng.below(50))
  places = by_genre(@boss, :remaining)[genre]
  reply = submit(@writers[writer], genre_names[genre], pages)
  if @ledger.used(writer, @ledger.today) >= trial_limit {
    expect reply.text_at("error") == "writer_limit"
  } else if places == 0 {
    expect reply.text_at("error") == "no_room"
  } else {
    missing_room = @ledger.shortfall(with_kept_room: true)
    @add_submission(reply, writer, genre, pages, @ledger.today + 7 * @ledger.weeks)
    expect @ledger.shortfall(with_kept_room: false) == 0
    expect @ledger.shortfall(with_kept_room: true) == missing_room
  }
}

fn Trial.enter_backlog(edit self) {
  (pages, due) = (1 + @rng.below(400), @ledger.today + @rng.below(30))
  @add_submission(enter_backlog(@boss, "sample", pages, date(due)), none, 0, pages, due)
}

fn Trial.add_submission(edit self, reply: Reply, writer: Int?, genre: Int, unread: Int, due: Int) {
  (path, today) = (added(reply), @ledger.today)
  expect reply.text_at("due_on") == date(due)
  sent = Submission {
    path,
    writer,
    genre,
    stage: "sample",
    unread,
    submitted: today,
    received: today,
    due,
  }

  @ledger.submissions.push(sent)
}

// Takes the next step for one of the open submissions.
fn Trial.move_on(edit self) {
  open = List
    .filled_by(@ledger.submissions.size, at => at)
    .filter(at => @ledger.submissions[at].stage is "sample" | "full_requested" | "full")
  if open.is_empty() { return }

  at = open[@rng.below(open.size)]
  sent = @ledger.submissions[at]
  sender = if sent.writer is some(writer) { @writers[writer] } else { @boss }
  if sent.stage == "full_requested" and @rng.below(4) > 0 { return @send_full(sender, at) }
  if sent.unread > 0 and @rng.below(3) > 0 { return @read(at) }

  (reply, stage) = match @rng.below(4) {
    0 => (withdraw(sender, sent.path), "withdrawn")
    1 | 2 if sent.stage == "sample" => (answer(@boss, sent.path, "request_full"), "full_requested")
    else => (answer(@boss, sent.path, "decline"), "declined")
  }

  expect reply.text_at("stage") == stage
  was_withdrawn_untouched = stage == "withdrawn" and sent.stage == "sample" and not sent.was_read
  @ledger.submissions[at] = Submission { ..sent, stage, unread: 0, was_withdrawn_untouched }
}

fn Trial.send_full(edit self, sender: TestClient, at: Size) {
  (unread, received) = (1 + @rng.below(1_500), @ledger.today)
  var hoped = copy @ledger
  due = received + 7 * @ledger.weeks
  hoped.submissions[at] = Submission {
    ..hoped.submissions[at],
    stage: "full",
    unread,
    received,
    due,
  }

  reply = send_full(sender, hoped.submissions[at].path, unread)
  if hoped.shortfall(with_kept_room: false) == 0 {
    expect reply.text_at("due_on") == date(due)
    @ledger = hoped
  } else {
    expect reply.text_at("error") == "no_room"
  }
}

fn Trial.read(edit self, at: Size) {
  (reader, sent) = (@rng.below(2), @ledger.submissions[at])
  pages = min(1 + @rng.below(400), sent.unread)
  is_suitable = @ledger.readers[reader].genres.has(sent.genre)
  expect read(@readers[reader], sent.path, pages).status() == if is_suitable { 200 } else { 404 }
  if is_suitable {
    @ledger.submissions[at].unread -= pages
    @ledger.submissions[at].was_read = true
    @ledger.readers[reader].shifts[@ledger.today].pages += pages
    @ledger.readers[reader].time_used_today += pages
  }
}

fn Trial.change_genre(edit self) {
  samples = @ledger.submissions.filter(sent => sent.stage == "sample")
  sent = @rng.choice(samples) else return
  at = @ledger.submissions.find(sent) else panic("it was just listed")
  genre = 1 - sent.genre
  var hoped = copy @ledger, others = copy @ledger
  hoped.submissions[at] = Submission { ..sent, genre, left_today: sent.left_today + [sent.genre] }
  _ = others.submissions.remove(at)
  late_pages = if sent.due < @ledger.today { sent.unread } else { 0 }
  fits =
    hoped.shortfall(with_kept_room: true) == others.shortfall(with_kept_room: true) + late_pages

  result = outcome(move(@boss, sent.path, genre_names[genre]))
  if sent.writer is not none and not fits {
    expect result == "409 no_room"
  } else if sent.writer is not none and sent.submitted / 7 == @ledger.today / 7 {
    expect result is "200" | "409 no_room"  // It needs a place too, and a ledger has no allowances.
  } else {
    expect result == "200"
  }

  if result == "200" { @ledger = hoped }
}

fn Trial.change_reader(edit self) {
  at = @rng.below(2)
  client = @readers[at]
  genres = [0, 1].filter(_ => @rng.below(4) > 0)
  expect set_genres(client, client.name, genres.map(genre => genre_names[genre])).status() == 204
  @ledger.readers[at].genres = genres

  away = @ledger.today - 5 + @rng.below(20)
  expect set_absence(client, client.name, date(away), date(away + 2)).status() == 204
  @ledger.readers[at].days_away.extend([away, away + 1, away + 2])
}

fn Trial.enroll_again(edit self) {
  (at, pace) = (@rng.below(2), 100 + @rng.below(700))
  genres = @ledger.readers[at].genres.map(genre => genre_names[genre])
  enroll_again(@boss, @readers[at].name, genres, pace)
  @ledger.start_afresh(at, pace)
}

fn Trial.pass_days(edit self) {
  count = 1 + @rng.below(7)
  wait(count * day)
  for _ in 0..count { @ledger.end_day() }

  // Sessions don't last for the whole trial.
  @boss = log_in("boss")
  for edit client in @readers { client = log_in(client.name) }
  for edit client in @writers { client = log_in(client.name) }
}

fn Trial.compare(self) {
  (capacity, allowances) = (@boss.get("/capacity"), @boss.get("/allowances"))
  for genre in 0..2 {
    expect capacity.int_at("genres.{genre}.waiting_pages") == @ledger.waiting(genre)
    expect capacity.int_at("genres.{genre}.kept_pages") == @ledger.kept(genre)
    expect allowances.int_at("genres.{genre}.accepted") == @ledger.accepted_this_week(genre)
  }

  for at, reader in @ledger.readers {
    expect capacity.int_at("readers.{at}.pace") == @ledger.pace(reader)
  }

  for at, writer in @writers {
    usage = writer.get("/writers/{writer.name}/limit")
    expect usage.int_at("used") == @ledger.used(at, @ledger.today)
    var free_on = @ledger.today
    while @ledger.used(at, free_on) >= trial_limit { free_on += 1 }
    expect usage.text_at("free_on") == date(free_on)
  }
}

test "over some months, the server agrees with a plain ledger" (seed: u64) {
  set_time_limit(2m)
  with_agency((boss, rae) => {
    var rng = random.new(seed)
    weeks = 1 + rng.below(3)
    expect set_policy(boss, weeks, trial_limit).status() == 204
    readers: List<TestClient> = [rae, add_reader(boss, "sam", genre_names, 500)]
    paper_readers: List<ledger.Reader> = [
      ledger.Reader { starting_pace: 700, genres: [0], genres_this_morning: [] },
      ledger.Reader { starting_pace: 500, genres: [0, 1], genres_this_morning: [] },
    ]

    writers: List<TestClient> = [sign_up("ann"), sign_up("bo")]
    var trial = Trial {
      rng,
      ledger: Ledger { weeks, readers: paper_readers },
      boss,
      readers,
      writers,
    }

    has_retirements = trial.rng.below(2) == 0  // In the other trials, histories outgrow 56 days.
    for _ in 0..120 {
      match trial.rng.below(25) {
        0..=4 => trial.send_sample()
        5 => trial.enter_backlog()
        6..=15 => trial.move_on()
        16 => trial.change_reader()
        17..=20 => trial.change_genre()
        21 if has_retirements => trial.enroll_again()
        else => trial.pass_days()
      }

      trial.compare()
    }
  })
}
