// The agency's readers and workload on one day, as plain values. Every decision is made from this.
import ./days { Day }
import ./pace { Capacity }
import ./plan { Batch, Calendar }
import ./terms { Genre, Weeks }

pub data GenreLoad {
  terms: Genre,
  kept_pages: Int = 0,       // The room that's kept for full manuscripts which haven't arrived.
  stalled_pages: Int = 0,    // The part of that whose submissions have no pages left to read.
  requested_pages: Int = 0,  // The part of that whose full manuscripts have been requested.
  accepted_this_week: Int = 0,
  in_line_since: Day? = none,  // When its oldest waiting entry that isn't held joined.
  last_accepted: Day? = none,  // When it last had a sample that counts toward a week.
}

// The day since which its first entry in line has waited with no sample being accepted there.
pub fn GenreLoad.unserved_since(self) -> Day? {
  joined = try @in_line_since
  if @last_accepted is some(day) { max(day, joined) } else { joined }
}

pub data Outlook {
  today: Day,
  response_weeks: Weeks,
  genres: List<GenreLoad>,
  readers: List<Capacity>,
  unread: List<Batch>,  // Each manuscript's unread pages, in the queue's order.
}

// What arrives today is due in this many days.
pub fn Outlook.days_to_answer(self) -> Int { 7 * @response_weeks }

// These reach the last date that's been promised, even if the agency has since shortened its
// promise.
pub fn Outlook.calendars(self) -> List<Calendar> {
  // Each reader has one calendar, which offers no more than their pace allows on any day.
  claim result.size == @readers.size
  claim every at, calendar in result {
    calendar.genres == @readers[at].genres
      and every ahead, pages in calendar.pages { pages <= @readers[at].pages_on(@today + ahead) }
  }

  last_due = max(@days_to_answer(), @unread.map(batch => batch.due).max() else 0)
  @readers.map(reader => reader.calendar(@today, @today + last_due))
}

// The room that's kept, as a batch for each genre. A full manuscript could arrive at any time, so
// it's planned as if it came today, which gives it the earliest date that it could have.
pub fn Outlook.kept(self) -> List<Batch> {
  claim result.size == @genres.size
  claim every genre, batch in result {
    batch.genre == genre
      and batch.due == 7 * @response_weeks
      and batch.pages == @genres[genre].kept_pages
  }

  List.filled_by(@genres.size, genre => Batch {
    genre,
    due: @days_to_answer(),
    pages: @genres[genre].kept_pages,
  })
}

// The agency once everything that has arrived is read and answered, when only requests keep room.
// Today counts in full, or the answer to what could fit would change as each day's pages are read.
pub fn Outlook.cleared(self) -> Outlook {
  Outlook {
    ..self,
    genres: @genres.map(load => {
      GenreLoad { ..load, kept_pages: load.requested_pages, stalled_pages: load.requested_pages }
    }),
    readers: @readers.map(reader => Capacity { ..reader, read_today: 0 }),
    unread: [],
  }
}
