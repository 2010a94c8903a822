// Outlooks for the tests of the modules that decide from one.
import random
import ./outlook { GenreLoad, Outlook }
import ./pace { Absence, Capacity }
import ./plan { Batch }
import ./terms { Genre }

pub const monday = 20_878  // 2027-03-01

// A sample takes 100 pages of room: its own 50, and a tenth of a full manuscript.
pub const usual_terms = Genre { sample_pages: 50, full_pages: 500, full_percent: 10 }

pub fn reader(genres: [Size], pace: Size) -> Capacity {
  Capacity { genres, pace, absences: [], read_today: 0 }
}

// An agency with nothing waiting, which answers in two weeks.
pub fn agency(genre_count: Size, readers: [Capacity]) -> Outlook {
  genres = List.filled(genre_count, GenreLoad { terms: usual_terms })
  Outlook { today: monday, response_weeks: 2, genres, readers, unread: [] }
}

// A small agency with three genres, which may be anything from idle to late.
pub fn random_outlook(seed: u64) -> Outlook {
  var rng = random.new(seed)
  genres = List.filled_by(3, _ => GenreLoad {
    terms: Genre {
      sample_pages: 1 + rng.below(60),
      full_pages: 1 + rng.below(400),
      full_percent: rng.below(30),
    },
    kept_pages: rng.below(100),
    accepted_this_week: rng.below(3),
  })

  readers = List.filled_by(1 + rng.below(4), _ => {
    first = monday + rng.below(30)
    Capacity {
      genres: List.filled_by(1 + rng.below(4), _ => Size(rng.below(3))),
      pace: rng.below(700),
      absences: [Absence { first, last: first + rng.below(10) }],
      read_today: rng.below(50),
    }
  })

  unread = List.filled_by(rng.below(6), _ => Batch {
    genre: rng.below(3),
    due: rng.below(22) - 1,
    pages: 1 + rng.below(200),
  })

  Outlook {
    today: monday + rng.below(7),
    response_weeks: 1 + rng.below(3),
    genres,
    readers,
    unread: unread.sorted_by(batch => batch.due),
  }
}

// The same, with requests for full manuscripts that are often more than their readers can fit in.
pub fn overfull_outlook(seed: u64) -> Outlook {
  var outlook = random_outlook(seed), rng = random.new(~seed)
  for _ in 0..1 + rng.below(2) {
    edit load = outlook.genres[rng.below(3)]
    requested = rng.below(2_000)
    load.kept_pages += requested
    load.stalled_pages += requested
  }

  outlook
}
