// The waiting lists as an estimate sees them, and how it supposes that they're served.
import ./allowances { Places }
import ./days { Day }
import ./effort { Budget }
import ./outlook { Outlook }
import ./plan { Batch }
import ./terms { Pages }
import ./writer_limit { Usage }

pub data Waiter { id: Text, writer: Text, genre: Size, pages: Pages, joined: Day }

pub data Forecast {
  waiters: List<Waiter> = [],        // The entries that aren't held today, with the oldest first.
  usages: Map<Text, Usage> = Map(),  // Those of their writers.
  max_unread: Int? = none,           // This many fill the limit on open submissions.
  budget: Budget = Budget.new(),
  is_contested: Bool = false,  // As the places were when they were last counted.
}

pub fn Forecast.has(self, id: Str) -> Bool { @waiters.any(waiter => waiter.id == id) }

// Whether the lists leave a writer free to send a direct sample on the outlook's day.
pub fn Forecast.allows(self, outlook: Outlook, writer: Str, genre: Size) -> Bool {
  @is_within_limits(outlook, writer)
    and not @waiters.any(
      waiter => waiter.genre == genre and @is_within_limits(outlook, waiter.writer)
    )
}

fn Forecast.is_within_limits(self, outlook: Outlook, writer: Str) -> Bool {
  if @max_unread is some(most) and outlook.unread.size >= most { return false }
  usage = @usages.get(writer) else return true
  usage.used(outlook.today) < usage.limit
}

// Moves the entries that would be accepted on the outlook's day into its queue.
//
// The service counts the places afresh for each sample, which would be too slow here. So they're
// only counted again after one that may have changed them, for as long as the budget lasts.
pub fn Forecast.serve(edit self, edit outlook: Outlook) {
  @is_contested = false
  var places = @count_places(edit outlook) else return
  var at = 0
  while @waiters.get(at) is some(next) {
    if places.counts[next.genre] == 0 or not @is_within_limits(outlook, next.writer) {
      at += 1
      continue
    }

    waiter = @waiters.remove(at)
    @accept(edit outlook, waiter)
    places.counts[waiter.genre] -= 1

    if not @budget.is_spent() and @may_have_changed(outlook, places, waiter) {
      @budget.spend(outlook, :recount(places.counts.sum()))
      places = @count_places(edit outlook) else return
      at = 0
    }
  }

  @update_lines(edit outlook)
}

// While genres compete for the time that comes free, who gets it depends on every day's turns.
// Returns whether to serve tomorrow too, and if so pays for that.
pub fn Forecast.try_add_day(edit self, outlook: Outlook) -> Bool {
  if not @is_contested or @budget.is_spent() { return false }
  @budget.spend(outlook, :extra_day)
  true
}

// It's none if nobody is in line for them.
fn Forecast.count_places(edit self, edit outlook: Outlook) -> Places? {
  @update_lines(edit outlook)
  if outlook.genres.all(load => load.in_line_since is none) { return none }

  places = allowances.foresee(outlook)
  @is_contested = places.is_contested
  places
}

// Who is first in each line changes as entries are accepted, and as limits fill and come free.
fn Forecast.update_lines(self, edit outlook: Outlook) {
  for edit load in outlook.genres { load.in_line_since = none }
  for waiter in @waiters {
    is_first = outlook.genres[waiter.genre].in_line_since is none
      and @is_within_limits(outlook, waiter.writer)
    if is_first { outlook.genres[waiter.genre].in_line_since = waiter.joined }
  }
}

// A sample usually takes one place, and leaves the others as they were. But where room is short, it
// may leave some of its pages unused, or leave the next in line with no place, so that room is set
// aside. And if it uses up its writer's limit, their other entries lose their turns.
fn Forecast.may_have_changed(self, outlook: Outlook, left: Places, accepted: Waiter) -> Bool {
  leaves_room = accepted.pages < outlook.genres[accepted.genre].terms.sample_pages
  if left.is_room_short and (leaves_room or left.counts[accepted.genre] == 0) { return true }

  not @is_within_limits(outlook, accepted.writer)
    and @waiters.any(other => other.writer == accepted.writer)
}

fn Forecast.accept(edit self, edit outlook: Outlook, waiter: Waiter) {
  new = Batch { genre: waiter.genre, due: outlook.days_to_answer(), pages: waiter.pages }
  outlook.unread.insert(outlook.unread.partition_point(batch => batch.due <= new.due), new)

  edit load = outlook.genres[waiter.genre]
  load.kept_pages += load.terms.room_per_sample()
  load.accepted_this_week += 1
  load.last_accepted = outlook.today

  edit usage = @usages.get(waiter.writer) else panic("each waiter's writer has a usage")
  usage.accepted.push(outlook.today)
}
