// Assigns pages to readers' days. It's a maximum flow that grows a batch at a time: new pages take
// the earliest spare day, and if there's none in time, other pages move to make way. So it only
// gives up when no plan at all has room.
import ./bottleneck { Bottleneck }
import ./plan { Assignment, Batch, Calendar, is_sound, passes_check }

data Slot { reader: Size, day: Size }
data Booking { batch: Size, pages: Int }
data DiaryDay { spare: Int, bookings: List<Booking> = [] }

// One reader's days. All of those before `first_spare` are full.
data Diary { genres: List<Size>, days: List<DiaryDay>, first_spare: Size = 0 }

// A batch that a search has reached. Except in the first link, it holds pages in a slot that an
// earlier link's batch could use.
data Link { batch: Size, makes_way: Handover? }
data Handover { slot: Slot, to_link: Size }

// Links that end in a spare slot. Each one's `to_link` leads back from the last to the first.
data Chain { links: List<Link>, spare: Slot }

pub type Planner {
  batches: List<Batch>,
  readers_by_genre: List<List<Size>>,
  diaries: List<Diary>,

  // A search of every diary is slow, so these keep what earlier ones found for each genre.
  last_to_make_way: List<List<Size>>,  // The readers whose slots were handed over.
  full_through: List<Int>,             // No more pages fit by this day, until some are released.
}

// Starts with none of the batches' pages placed.
pub fn Planner.new(calendars: [Calendar], batches: [Batch]) -> Planner {
  var readers_by_genre = List<List<Size>>()
  for batch in batches { readers_by_genre.grow_to(batch.genre + 1, []) }
  for genre, edit readers in readers_by_genre {
    for reader, calendar in calendars {
      if calendar.genres.has(genre) { readers.push(reader) }
    }
  }

  var diaries = calendars.map(calendar => Diary {
    genres: calendar.genres,
    days: calendar.pages.map(spare => DiaryDay { spare }),
  })

  for edit diary in diaries { diary.skip_full_days() }

  Planner {
    batches,
    readers_by_genre,
    diaries,
    last_to_make_way: List.filled(readers_by_genre.size, List<Size>()),
    full_through: List.filled(readers_by_genre.size, -1),
  }
}

// Plans a period as if it were one day, so each calendar has a single count of pages. Each genre
// has one batch, at the genre's own position.
pub fn Planner.for_one_period(calendars: [Calendar], genre_count: Size) -> Planner {
  Planner(calendars, List.filled_by(genre_count, genre => Batch { genre, due: 0, pages: 0 }))
}

// Returns a plan for all of the batches, or none if there isn't one. It reads them in about the
// order of their dates, and then of their positions.
pub fn find_plan(calendars: [Calendar], batches: [Batch]) -> List<Assignment>? {
  claim if result is some(plan) { is_sound(calendars, batches, plan) }

  var planner = Planner(calendars, batches)
  if not planner.place_all() { return none }

  plan = planner.assignments()
  if not passes_check(calendars, batches, plan) { panic("the planner made an unsound plan") }
  plan
}

// Places each batch's pages, with the earliest due first, and stops with false at the first batch
// that doesn't fit.
pub fn Planner.place_all(edit self) -> Bool {
  for batch in @by_date() {
    pages = @batches[batch].pages
    if @place(batch, pages) < pages { return false }
  }

  true
}

// The same, but it puts pages as late as it can. More can then be added ahead of them, without a
// whole queue having to make way.
pub fn Planner.place_all_late(edit self) -> Bool {
  var last_days = @diaries.map(diary => diary.days.size - 1), unplaced = List<(Size, Int)>()
  for batch in reverse @by_date() {
    var left = @batches[batch].pages
    while left > 0 and @latest_slot(batch, edit last_days) is some(slot) {
      pages = min(left, @diaries[slot.reader].days[slot.day].spare)
      @book(slot, batch, pages)
      left -= pages
    }

    unplaced.push((batch, left))
  }

  for (batch, pages) in reverse unplaced {
    if @place(batch, pages) < pages { return false }
  }

  true
}

fn Planner.by_date(self) -> List<Size> {
  var batches = List.filled_by(@batches.size, batch => Size(batch))
  batches.sort_by_int(batch => @batches[batch].due)
  batches
}

// The latest slot that has room and suits the batch. It looks back from each reader's day in
// `last_days`, and moves that to where it stopped. A tie goes to the reader with the fewest genres,
// whose pages are the least likely to have to make way.
fn Planner.latest_slot(self, batch: Size, edit last_days: [Int]) -> Slot? {
  Batch { genre, due, .. } = @batches[batch]
  var latest: Slot? = none
  for reader in @readers_by_genre[genre] {
    var day = min(last_days[reader], due)
    while day >= 0 and @diaries[reader].days[day].spare <= 0 { day -= 1 }
    last_days[reader] = day
    wins_tie = latest is some(slot)
      and day == slot.day
      and @diaries[reader].genres.size < @diaries[slot.reader].genres.size
    if day > (latest?.day else -1) or wins_tie { latest = Slot { reader, day } }
  }

  latest
}

// Places as many of these pages as fit, and returns how many that is.
pub fn Planner.place(edit self, batch: Size, pages: Int) -> Int {
  var placed = 0
  while placed < pages {
    chain = @find_chain(batch) else break
    placed += @shift(chain, pages - placed)
  }

  placed
}

// Takes back pages that were placed.
pub fn Planner.release(edit self, batch: Size, pages: Int) {
  for edit day in @full_through { day = -1 }

  var left = pages
  for reader in 0..@diaries.size {
    for day in 0..@diaries[reader].days.size {
      taken = min(left, @diaries[reader].days[day].pages_of(batch))
      if taken > 0 { @book(Slot { reader, day }, batch, -taken) }
      left -= taken
    }
  }
}

// Places all of these pages, or else none of them.
pub fn Planner.try_place(edit self, batch: Size, pages: Int) -> Bool {
  placed = @place(batch, pages)
  if placed < pages { @release(batch, placed) }
  placed == pages
}

pub fn Planner.assignments(self) -> List<Assignment> {
  var plan = List<Assignment>()
  for reader, diary in @diaries {
    for day, booked in diary.days {
      for booking in booked.bookings {
        plan.push(Assignment { batch: booking.batch, reader, day, pages: booking.pages })
      }
    }
  }

  plan
}

// What keeps out the rest of these batches, once no more of them can be placed: the days that they
// could use, those that the pages booked there could use instead, and so on.
pub fn Planner.bottleneck(self, stuck: [Batch]) -> Bottleneck {
  var found = Bottleneck { cut_offs: List.filled(@readers_by_genre.size, -1) }
  var days_seen = List.filled(@diaries.size, Size(0)), reached = copy stuck
  while reached.pop() is some(batch) {
    if found.covers(batch.genre, batch.due) { continue }

    found.cut_offs[batch.genre] = batch.due
    for reader in @readers_by_genre[batch.genre] {
      days = @diaries[reader].days
      while days_seen[reader] < days.size and days_seen[reader] <= batch.due {
        for booking in days[days_seen[reader]].bookings { reached.push(@batches[booking.batch]) }
        days_seen[reader] += 1
      }
    }
  }

  found
}

// Finds a way to place some of a batch's pages, if there is one.
fn Planner.find_chain(edit self, batch: Size) -> Chain? {
  Batch { genre, due, .. } = @batches[batch]
  if due <= @full_through[genre] { return none }
  if @spare_slot(batch) is some(spare) {
    return Chain { links: [Link { batch, makes_way: none }], spare }
  }

  // The readers who made way last time can usually do so again.
  if @search(batch, @last_to_make_way[genre]) is some(chain) { return chain }

  chain = @search(batch, List.filled_by(@diaries.size, reader => Size(reader))) else {
    @full_through[genre] = due
    return none
  }

  @last_to_make_way[genre] = chain.readers()
  chain
}

// Searches these readers' diaries, breadth first, for a chain of batches, each of which makes way
// for the one before, that ends in anyone's spare slot.
fn Planner.search(self, batch: Size, readers: [Size]) -> Chain? {
  var links: List<Link> = [Link { batch, makes_way: none }]

  // A batch can use every slot that an earlier one of its genre can, so only later ones are worth
  // following, and no day needs a second look.
  var latest_due = List.filled(@readers_by_genre.size, -1)
  var days_seen = List.filled(@diaries.size, Size(0))
  latest_due[@batches[batch].genre] = @batches[batch].due

  var at: Size = 0
  while at < links.size {
    wanting = @batches[links[at].batch]
    for reader in readers {
      if days_seen[reader] > wanting.due or not @diaries[reader].genres.has(wanting.genre) {
        continue
      }

      days = @diaries[reader].days
      while days_seen[reader] < days.size and days_seen[reader] <= wanting.due {
        slot = Slot { reader, day: days_seen[reader] }
        days_seen[reader] += 1
        for booking in days[slot.day].bookings {
          holder = @batches[booking.batch]
          if holder.due <= latest_due[holder.genre] { continue }

          latest_due[holder.genre] = holder.due
          links.push(Link { batch: booking.batch, makes_way: Handover { slot, to_link: at } })
          if @spare_slot(booking.batch) is some(spare) { return Chain { links, spare } }
        }
      }
    }

    at += 1
  }

  none
}

fn Chain.readers(self) -> List<Size> {
  var readers = List<Size>(), at = @links.size - 1
  while @links[at].makes_way is some(handover) {
    readers.push_unique(handover.slot.reader)
    at = handover.to_link
  }

  readers
}

// The earliest slot that has room and suits the batch.
fn Planner.spare_slot(self, batch: Size) -> Slot? {
  Batch { genre, due, .. } = @batches[batch]
  var earliest: Slot? = none
  for reader in @readers_by_genre[genre] {
    day = @diaries[reader].first_spare
    if day >= @diaries[reader].days.size or day > due { continue }
    if earliest is some(slot) and slot.day <= day { continue }
    earliest = Slot { reader, day }
  }

  earliest
}

// Moves as many pages along a chain as it can carry, up to `wanted`, and returns how many.
fn Planner.shift(edit self, chain: Chain, wanted: Int) -> Int {
  Chain { links, spare } = chain
  last = links.size - 1
  var pages = min(wanted, @diaries[spare.reader].days[spare.day].spare), at = last
  while links[at].makes_way is some(handover) {
    day = @diaries[handover.slot.reader].days[handover.slot.day]
    pages = min(pages, day.pages_of(links[at].batch))
    at = handover.to_link
  }

  @book(spare, links[last].batch, pages)
  at = last
  while links[at].makes_way is some(handover) {
    @book(handover.slot, links[at].batch, -pages)
    @book(handover.slot, links[handover.to_link].batch, pages)
    at = handover.to_link
  }

  pages
}

// Adds to a batch's pages in a slot, or takes from them if `pages` is negative.
fn Planner.book(edit self, slot: Slot, batch: Size, pages: Int) {
  edit diary = @diaries[slot.reader]
  edit day = diary.days[slot.day]
  total = day.pages_of(batch) + pages
  day.bookings.retain(booking => booking.batch != batch)
  if total > 0 { day.bookings.push(Booking { batch, pages: total }) }
  day.spare -= pages

  diary.first_spare = min(diary.first_spare, slot.day)
  diary.skip_full_days()
}

fn DiaryDay.pages_of(self, batch: Size) -> Int {
  @bookings.sum(booking => if booking.batch == batch { booking.pages } else { 0 })
}

fn Diary.skip_full_days(edit self) {
  while @first_spare < @days.size and @days[@first_spare].spare <= 0 { @first_spare += 1 }
}
