// How much of the room that's kept for full manuscripts the readers can fit in.
//
// If it doesn't all fit, genres that share readers may split what does in several ways. It doesn't
// matter which is chosen: new pages can only use time that none of the missing room could.
import ./bottleneck { is_most }
import ./outlook { Outlook }
import ./plan { Batch, can_be_read, passes_check }
import ./planner { Planner }

pub type KeptRoom {
  pub readonly batches: List<Batch>,  // The part that fits, for each genre.
  planner: Planner,                   // Its batches are the unread pages, and then those.
  first_kept: Size,
  pub readonly has_run_out: Bool = false,  // Whether `try_add` has refused any pages.
}

// Keeps as much room as fits along with the waiting pages. It's none if those can't all be read in
// time.
pub fn fit(outlook: Outlook) -> KeptRoom? {
  claim if result is some(room) {
    is_most(outlook.calendars(), outlook.unread, outlook.kept(), room.batches)
  }

  (calendars, wanted, first_kept) = (outlook.calendars(), outlook.kept(), outlook.unread.size)
  var batches = wanted.map(batch => Batch { ..batch, pages: 0 })
  var planner = Planner(calendars, outlook.unread + batches)
  if not planner.place_all_late() { return none }

  for genre, batch in wanted {
    batches[genre].pages = planner.place(first_kept + genre, batch.pages)
  }

  stuck = wanted.filter(batch => not batches.has(batch))
  if not planner.bottleneck(stuck).explains(calendars, outlook.unread, wanted, batches) {
    panic("more room could have been kept")
  }

  KeptRoom { batches, planner, first_kept }
}

// Plans pages that arrive today, on top of the kept room, or returns false if they don't all fit.
pub fn KeptRoom.try_add(edit self, genre: Size, pages: Int) -> Bool {
  fits = @planner.try_place(@first_kept + genre, pages)
  if not fits { @has_run_out = true }
  fits
}

// Plans as many of these pages as fit, and returns how many that is.
pub fn KeptRoom.add_part(edit self, genre: Size, pages: Int) -> Int {
  @planner.place(@first_kept + genre, pages)
}

pub fn KeptRoom.take_back(edit self, genre: Size, pages: Int) {
  @planner.release(@first_kept + genre, pages)
}

// `workload` is the waiting pages, and then each genre's kept room with what's been added to it.
pub fn KeptRoom.check_plan(self, outlook: Outlook, workload: [Batch]) {
  claim can_be_read(outlook.calendars(), workload)

  if not passes_check(outlook.calendars(), workload, @planner.assignments()) {
    panic("the kept room's plan is unsound")
  }
}

// How many of the kept pages don't fit. It's none if the waiting pages can't all be read in time.
pub fn shortfall(outlook: Outlook) -> Int? {
  claim if result is some(pages) {
    fit(outlook) is some(room)
      and can_be_read(outlook.calendars(), outlook.unread + room.batches)
      and pages == outlook.kept().sum(batch => batch.pages) - room.batches.sum(batch => batch.pages)
  }

  room = try fit(outlook)
  room.check_plan(outlook, outlook.unread + room.batches)
  outlook.kept().sum(batch => batch.pages) - room.batches.sum(batch => batch.pages)
}
