// The background task that accepts waiting entries as soon as it can. It keeps nothing of its own,
// so after a crash it just starts again.
import tasks
import server/rules
import ./days { Day }
import ./state { database }
import ./waitlist

// How often it looks for a change or a new day. However many changes come in this time, they cost
// one search for a place.
const interval = 500ms

pub fn run() {
  loop {
    day = today()
    news = database.watch(state => waitlist.next_in_turn(state, day) is not none)
    if news.is_due() {
      // The watch stays due, so a failure such as a full disk is tried again after the interval.
      accept_all() catch e {
        if tasks.is_canceled() { return }
        Log.line("couldn't serve the waiting lists: {e}")
      }
    }

    loop {
      if tasks.sleep(interval) is not :woke { return }
      if news.is_due() or today() != day { break }
    }
  }
}

fn today() -> Day { days.containing(Clock.now()) }

// Each entry has a change of its own, so that other requests get their turns in between.
fn accept_all() {
  while tasks.yield_now() {
    was_accepted = database.change(rules.no_caller(), (state, tx) => {
      waitlist.accept_next(edit state, tx.new_id(), days.containing(tx.now))
    })

    if not was_accepted { return }
  }
}
