// A slow, plain record of an agency, which ledger_trial.tests keeps beside the server. It's written
// from the rules' words and shares no code with the server, so a slip in one isn't in the other.
//
// There are two genres, 0 and 1, which have the terms of `with_agency`. Day 0 is a Monday.

pub data Submission {
  path: Text,
  writer: Int?,  // It's none for the earlier backlog.
  genre: Int,
  left_today: List<Int> = [],  // The genres that it has been moved out of today.
  stage: Text,
  unread: Int,
  was_read: Bool = false,
  submitted: Int,
  received: Int,
  due: Int,
  was_withdrawn_untouched: Bool = false,
}

pub data Shift { pages: Int = 0, had_work: Bool = false }

pub data Reader {
  starting_pace: Int,
  genres: List<Int>,
  genres_this_morning: List<Int>,
  days_away: Set<Int> = Set(),
  shifts: List<Shift> = [Shift {}],  // One for each day so far, including today.
  time_used_today: Int = 0,
}

pub data Ledger {
  today: Int = 0,
  weeks: Int,
  readers: List<Reader>,
  submissions: List<Submission> = [],
}

pub fn Ledger.end_day(edit self) {
  waited = @submissions.filter(sent => sent.unread > 0 and sent.received < @today)
  for edit reader in @readers {
    reader.shifts[@today].had_work = waited.any(sent => {
      (sent.left_today + [sent.genre]).all(genre => reader.genres_this_morning.has(genre))
    })

    reader.shifts.push(Shift {})
    reader.time_used_today = 0
    reader.genres_this_morning = reader.genres
  }

  for edit sent in @submissions { sent.left_today.clear() }
  @today += 1
}

// A reader is retired, enrolled again, and takes the same genres.
pub fn Ledger.start_afresh(edit self, at: Size, starting_pace: Int) {
  @readers[at] = Reader {
    starting_pace,
    genres: @readers[at].genres,
    genres_this_morning: [],
    shifts: List.filled(@today + 1, Shift {}),
    time_used_today: @readers[at].time_used_today,
  }
}

pub fn Ledger.waiting(self, genre: Int, due_by: Int = Int.max_value()) -> Int {
  @submissions.sum(sent => if sent.genre == genre and sent.due <= due_by { sent.unread } else { 0 })
}

pub fn Ledger.kept(self, genre: Int) -> Int {
  50 * @submissions.count(sent => sent.genre == genre and sent.stage == "sample")
    + 500 * @submissions.count(sent => sent.genre == genre and sent.stage == "full_requested")
}

pub fn Ledger.accepted_this_week(self, genre: Int) -> Int {
  by_writers = @submissions.filter(sent => sent.writer is not none and sent.genre == genre)
  by_writers.count(sent => sent.submitted / 7 == @today / 7 and not sent.was_withdrawn_untouched)
}

// A writer's samples in the four weeks up to a day.
pub fn Ledger.used(self, writer: Int, day: Int) -> Int {
  @submissions.count(sent => sent.writer == writer and day - sent.submitted < 28)
}

pub fn Ledger.pace(self, reader: Reader) -> Int {
  var full_days = List<Int>(), other_days = List<Int>(), by_week = Map<Int, Int>()
  for day in max(@today - 56, 0)..@today {
    shift = reader.shifts[day]
    by_week.get_or_insert(day / 7, 0) += shift.pages
    if shift.had_work and not reader.days_away.has(day) {
      full_days.push(shift.pages)
    } else if shift.pages > 0 {
      other_days.push(shift.pages)
    }
  }

  uncapped = max(weekly(reader, full_days), weekly(reader, full_days + other_days))
  min(uncapped, max(reader.starting_pace, by_week.values().max() else 0))
}

fn weekly(reader: Reader, pages: [Int]) -> Int {
  count = max(pages.size, 14)
  total = 7 * pages.sum() + reader.starting_pace * (count - pages.size)
  total / count + if 2 * (total % count) >= count { 1 } else { 0 }
}

// The pages that a reader has time for, from now through `last`.
fn Ledger.time_until(self, reader: Reader, last: Int) -> Int {
  pace = @pace(reader)
  var total = 0
  for day in @today..=last {
    if reader.days_away.has(day) { continue }
    share = pace * (day + 1) / 7 - pace * day / 7
    total += if day == @today { max(share - reader.time_used_today, 0) } else { share }
  }

  total
}

// The pages that no plan has time for. This looks for no plan. By Hall's theorem it's the most, for
// any cut-off in each genre, by which what's due by then exceeds their readers' time.
pub fn Ledger.shortfall(self, with_kept_room: Bool) -> Int {
  promised = @today + 7 * @weeks
  cut_offs = [Int.min_value(), promised] + @submissions.map(sent => sent.due)
  var most = 0
  for by_genre in cut_offs.flat_map(first => cut_offs.map(second => [first, second])) {
    due = [0, 1].sum(genre => {
      kept = if with_kept_room and promised <= by_genre[genre] { @kept(genre) } else { 0 }
      @waiting(genre, by_genre[genre]) + kept
    })

    time = @readers.sum(reader => {
      @time_until(reader, reader.genres.map(genre => by_genre[genre]).max() else -1)
    })

    most = max(most, due - time)
  }

  most
}
