import ./fixtures { agency, monday, random_outlook, reader }
import ./pace { Absence }
import ./plan { Batch }

const sample = Arrival { genre: 0, kind: :sample, pages: 50 }

test "a used allowance reopens next Monday" {
  var outlook = agency(1, [reader([0], 700)])
  outlook.genres[0].accepted_this_week = 7
  expect estimate(outlook, sample, monday + each(1..=7)) == monday + 7
}

test "the intake reopens once late pages have been read" {
  var outlook = agency(2, [reader([0], 700), reader([1], 700)])
  outlook.unread = [Batch { genre: 1, due: -3, pages: 250 }]
  expect estimate(outlook, sample, monday + 1) == monday + 3

  outlook.unread[0].pages = 2_000
  expect estimate(outlook, sample, monday + 1) == monday + 21
}

test "a genre reopens when its reader will be back in time" {
  var outlook = agency(1, [reader([0], 700)])
  outlook.readers[0].absences = [Absence { first: monday, last: monday + 34 }]
  expect estimate(outlook, sample, monday + 1) == monday + 28
}

test "a full manuscript fits once enough of the queue has been read" {
  var outlook = agency(1, [reader([0], 700)])
  outlook.unread = [Batch { genre: 0, due: 14, pages: 1_300 }]
  expect estimate(outlook, Arrival { genre: 0, kind: :full, pages: 500 }, monday + 1) == monday + 3
}

test "reading frees the room that unread samples keep, but not stalled room" {
  var outlook = agency(1, [reader([0], 700)])
  outlook.genres[0].kept_pages = 1_600
  expect estimate(outlook, sample, monday + 1) == monday + 2

  outlook.genres[0].stalled_pages = 1_400
  expect estimate(outlook, sample, monday + 1) == monday + 2

  outlook.genres[0].stalled_pages = 1_401
  expect estimate(outlook, sample, monday + 1) is none
}

test "a shared reader's other genre delays the reopening, or with stalled room prevents it" {
  var outlook = agency(2, [reader([0, 1], 700)])
  outlook.unread = [Batch { genre: 1, due: 14, pages: 1_000 }]
  outlook.genres[1].kept_pages = 700
  outlook.genres[1].stalled_pages = 700
  expect estimate(outlook, sample, monday + 1) == monday + 3

  outlook.genres[1].kept_pages = 1_401
  outlook.genres[1].stalled_pages = 1_401
  expect estimate(outlook, sample, monday + 1) is none
}

test "there's no estimate for a genre without readers, or for more than fits in the promise" {
  expect estimate(agency(2, [reader([1], 700)]), sample, monday + 1) is none

  too_long = Arrival { genre: 0, kind: :full, pages: 1_501 }
  expect estimate(agency(1, [reader([0], 700)]), too_long, monday + 1) is none
}

test "looking ahead never reads more than the readers can" (seed: u64) {
  before = random_outlook(seed)
  var after = copy before
  read_until(edit after, before.today + 5)

  capacity = before.calendars().sum(calendar => calendar.pages[..5].sum())
  expect 0 <= workload(before) - workload(after) <= capacity
}

fn workload(outlook: Outlook) -> Int { (outlook.unread + outlook.kept()).sum(batch => batch.pages) }

test "looking ahead never has an agency that's on time fall behind" (seed: u64) {
  var outlook = random_outlook(seed)
  if not is_on_time(outlook) { return }

  // This leaves no time to spare in one genre, which is when the order of reading matters.
  outlook.unread.push(Batch { genre: 0, due: 21, pages: 0 })
  var filled = Planner(outlook.calendars(), outlook.unread)
  expect filled.place_all()
  last = outlook.unread.size - 1
  outlook.unread[last].pages = filled.place(last, 1_000_000)

  read_until(edit outlook, outlook.today + each(1, 7))
  expect is_on_time(outlook)
}

fn is_on_time(outlook: Outlook) -> Bool {
  planner.find_plan(outlook.calendars(), outlook.unread) is not none
}
