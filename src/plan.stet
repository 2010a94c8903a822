// What it means for pages to be assigned to suitable readers in time, and the check that a plan
// does so. Genres, readers and batches are known by their positions, and days count from today.

// The genres that one reader covers, and the pages that they can read on each day. The days are
// shared among the genres, so a reader who covers several is still counted once.
pub data Calendar { genres: List<Size>, pages: List<Int> }

// Pages of one genre, which have to be read by the end of the day `due`. If that's negative,
// they're already late.
pub data Batch { genre: Size, due: Int, pages: Int }

// One reader reads this many pages of a batch on one day.
pub data Assignment { batch: Size, reader: Size, day: Size, pages: Int }

pub spec fn is_suitable(calendars: [Calendar], batches: [Batch], work: Assignment) -> Bool {
  work.reader < calendars.size
    and work.batch < batches.size
    and work.day < calendars[work.reader].pages.size
    and calendars[work.reader].genres.has(batches[work.batch].genre)
    and work.day <= batches[work.batch].due
    and work.pages > 0
}

pub spec fn pages_due(batches: [Batch], genre: Int, due: Int) -> Int {
  batches.sum(batch => if batch.genre == genre and batch.due == due { batch.pages } else { 0 })
}

pub spec fn pages_of_batch(plan: [Assignment], batch: Int) -> Int {
  plan.sum(work => if work.batch == batch { work.pages } else { 0 })
}

pub spec fn pages_on_day(plan: [Assignment], reader: Int, day: Int) -> Int {
  plan.sum(work => if work.reader == reader and work.day == day { work.pages } else { 0 })
}

// Every page goes to a reader of its genre by its date, and nobody's day is promised twice.
pub spec fn is_sound(calendars: [Calendar], batches: [Batch], plan: [Assignment]) -> Bool {
  (every work in plan { is_suitable(calendars, batches, work) })
    and (every at, batch in batches { pages_of_batch(plan, at) == batch.pages })
    and every reader, calendar in calendars {
      every day, pages in calendar.pages { pages_on_day(plan, reader, day) <= max(pages, 0) }
    }
}

pub spec fn can_be_read(calendars: [Calendar], batches: [Batch]) -> Bool {
  any plan: List<Assignment> { is_sound(calendars, batches, plan) }
}

pub fn passes_check(calendars: [Calendar], batches: [Batch], plan: [Assignment]) -> Bool {
  claim result == is_sound(calendars, batches, plan)

  var unread = batches.map(batch => batch.pages)
  var spare = calendars.map(calendar => calendar.pages)
  for done, work in plan {
    invariant every earlier in plan[..done] { is_suitable(calendars, batches, earlier) }
    invariant every at, batch in batches {
      unread[at] == batch.pages - pages_of_batch(plan[..done], at)
    }

    invariant every reader, calendar in calendars {
      spare[reader].size == calendar.pages.size and every day, pages in calendar.pages {
        spare[reader][day] == pages - pages_on_day(plan[..done], reader, day)
          and spare[reader][day] >= min(pages, 0)
      }
    }

    calendar = calendars.get(work.reader) else return false
    batch = batches.get(work.batch) else return false
    if work.day >= calendar.pages.size or work.day > batch.due { return false }
    if not calendar.genres.has(batch.genre) { return false }
    if not 0 < work.pages <= min(unread[work.batch], spare[work.reader][work.day]) { return false }

    unread[work.batch] -= work.pages
    spare[work.reader][work.day] -= work.pages
  }

  unread.all(pages => pages == 0)
}

// Nobody is given a page on a day when they can't read, as when they're away.
pub proof fn days_off_stay_free(calendars: [Calendar], batches: [Batch], plan: [Assignment]) {
  require is_sound(calendars, batches, plan)
  claim every work in plan { calendars[work.reader].pages[work.day] >= work.pages }
}

// No plan hides pages that are already late.
pub proof fn late_pages_have_no_plan(calendars: [Calendar], batches: [Batch], plan: [Assignment]) {
  require is_sound(calendars, batches, plan)
  claim every batch in batches { batch.due >= 0 or batch.pages == 0 }
}
