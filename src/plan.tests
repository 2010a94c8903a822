// Reader 0 covers both genres, and is away on day 1. Reader 1 covers only genre 1.
const calendars: List<Calendar> = [
  Calendar { genres: [0, 1], pages: [10, 0, 10] },
  Calendar { genres: [1], pages: [5, 5, 5] },
]

const batches: List<Batch> = [
  Batch { genre: 0, due: 1, pages: 5 },
  Batch { genre: 1, due: 2, pages: 10 },
]

// Each row is a batch, a reader, a day and a number of pages.
fn passes(rows: [(Size, Size, Size, Int)]) -> Bool {
  plan = rows.map(((batch, reader, day, pages)) => Assignment { batch, reader, day, pages })
  passes_check(calendars, batches, plan)
}

test "a sound plan passes" {
  expect passes([(0, 0, 0, 5), (1, 0, 2, 10)])
  expect passes([(0, 0, 0, 5), (1, 0, 0, 5), (1, 1, 2, 5)])
  expect passes_check([], [], [])
}

test "a reader's day can't be promised to two genres" {
  expect not passes([(0, 0, 0, 5), (1, 0, 0, 10)])
}

test "pages can't go to another genre's reader, a late day or a day off" {
  expect not passes([(0, 1, 0, 5), (1, 0, 2, 10)])
  expect not passes([(0, 0, 2, 5), (1, 0, 0, 10)])
  expect not passes([(0, 0, 1, 5), (1, 0, 2, 10)])
}

test "every page is assigned exactly once" {
  expect not passes([(0, 0, 0, 5), (1, 0, 2, 9)])
  expect not passes([(0, 0, 0, 6), (1, 0, 2, 10)])
  expect not passes([(1, 0, 0, -5), (0, 0, 0, 5), (1, 0, 0, 10), (1, 1, 0, 5)])
}

test "a plan can't name what doesn't exist" {
  for stray in [(2, 0, 0, 1), (0, 2, 0, 1), (1, 0, 3, 1)] {
    expect not passes([(stray.0, stray.1, stray.2, stray.3), (0, 0, 0, 5), (1, 0, 2, 10)])
  }
}
