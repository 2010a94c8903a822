// How much work one estimate may do to be more exact, so that the largest still takes only seconds.
// It's counted in the manuscripts, readers' days and places that are gone through.
import ./outlook { Outlook }

const max_effort = 300_000

pub type Work =
  | recount(places: Int)  // Counting the places again, when this many were left.
  | extra_day             // Following the plan for one more day, and counting its places.

pub type Budget { left: Int }

pub fn Budget.new() -> Budget { Budget { left: max_effort } }

pub fn Budget.is_spent(self) -> Bool { @left <= 0 }

pub fn Budget.spend(edit self, outlook: Outlook, work: Work) {
  one_plan = outlook.unread.size + outlook.readers.size * outlook.days_to_answer()
  @left -= match work {
    :recount(places) => one_plan + places
    :extra_day => 2 * one_plan
  }
}
