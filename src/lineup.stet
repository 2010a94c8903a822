// The waiting lists as an estimate sees them, and how it supposes that they're served.
import ./allowances { Places }
import ./outlook { Outlook }
import ./plan { Batch }
import ./terms { Pages }
import ./writer_limit { Usage }

// What one estimate may spend on counting a day's places again, in the units of `effort`.
const max_effort = 300_000

pub data Waiter { id: Text, writer: Text, genre: Size, pages: Pages }

pub data Lineup {
  waiters: List<Waiter> = [],        // The entries that aren't held today, with the oldest first.
  usages: Map<Text, Usage> = Map(),  // Those of their writers.
  max_unread: Int? = none,           // This many fill the limit on open submissions.
  effort_left: Int = max_effort,
}

pub fn Lineup.has(self, id: Str) -> Bool { @waiters.any(waiter => waiter.id == id) }

// Whether the lists leave a writer free to send a direct sample on the outlook's day.
pub fn Lineup.allows(self, outlook: Outlook, writer: Str, genre: Size) -> Bool {
  @is_within_limits(outlook, writer)
    and not @waiters.any(
      waiter => waiter.genre == genre and @is_within_limits(outlook, waiter.writer)
    )
}

fn Lineup.is_within_limits(self, outlook: Outlook, writer: Str) -> Bool {
  if @max_unread is some(most) and outlook.waiting.size >= most { return false }
  usage = @usages.get(writer) else return true
  usage.used(outlook.today) < usage.limit
}

// Moves the entries that would be accepted on the outlook's day into its queue.
pub fn Lineup.serve(edit self, edit outlook: Outlook) {
  while @waiters.any(waiter => @is_within_limits(outlook, waiter.writer)) {
    if @fill(edit outlook, allowances.foresee(outlook)) is :done { return }
  }
}

type Progress = done | count_again

// The service counts the places afresh for each sample, which would be too slow here. A sample
// takes one place and leaves the others as they were, unless room is short and it doesn't use all
// of its pages. So only then are they counted again, for as long as there's effort left.
fn Lineup.fill(edit self, edit outlook: Outlook, take places: Places) -> Progress {
  var at = 0
  while @waiters.get(at) is some(next) {
    if places.counts[next.genre] == 0 or not @is_within_limits(outlook, next.writer) {
      at += 1
      continue
    }

    waiter = @waiters.remove(at)
    @accept(edit outlook, waiter)
    places.counts[waiter.genre] -= 1

    leaves_room = waiter.pages < outlook.genres[waiter.genre].terms.sample_pages
    if places.is_room_short and leaves_room and @effort_left > 0 {
      @effort_left -= effort(outlook, places)
      return :count_again
    }
  }

  :done
}

// The manuscripts, readers' days and places that one count goes through.
fn effort(outlook: Outlook, places: Places) -> Int {
  outlook.waiting.size + outlook.readers.size * outlook.days_to_answer() + places.counts.sum()
}

fn Lineup.accept(edit self, edit outlook: Outlook, waiter: Waiter) {
  new = Batch { genre: waiter.genre, due: outlook.days_to_answer(), pages: waiter.pages }
  outlook.waiting.insert(outlook.waiting.partition_point(batch => batch.due <= new.due), new)

  edit load = outlook.genres[waiter.genre]
  load.kept_pages += load.terms.room_per_sample()
  load.accepted_this_week += 1

  edit usage = @usages.get(waiter.writer) else panic("each waiter's writer has a usage")
  usage.accepted.push(outlook.today)
}
