import ./fixtures { agency, monday, overfull_outlook, random_outlook, reader }
import ./pace { Absence }

const sample = Arrival { genre: 0, kind: :sample, pages: 50 }

fn full(pages: Pages) -> Arrival { Arrival { genre: 0, kind: :full, pages } }

test "a sample is expected after the pages that are ahead of it" {
  var outlook = agency(2, [reader([0, 1], 700)])
  expect expected_day(outlook, sample) == monday

  outlook.unread = [Batch { genre: 1, due: 14, pages: 360 }]
  expect expected_day(outlook, sample) == monday + 4

  outlook.readers[0].absences = [Absence { first: monday + 1, last: monday + 2 }]
  expect expected_day(outlook, sample) == monday + 6
}

test "another reader's queue doesn't delay a sample" {
  var outlook = agency(2, [reader([0], 700), reader([1], 700)])
  outlook.unread = [Batch { genre: 1, due: 14, pages: 1_400 }]
  expect expected_day(outlook, sample) == monday
}

test "a full manuscript may use the kept room, and a sample may not" {
  var outlook = agency(1, [reader([0], 700)])
  outlook.genres[0].kept_pages = 1_401
  expect expected_day(outlook, sample) is none
  expect expected_day(outlook, full(1_500)) == monday + 14
  expect expected_day(outlook, full(1_501)) is none
}

test "the week's allowance stops a sample, but not a full manuscript" {
  var outlook = agency(1, [reader([0], 700)])
  outlook.genres[0].accepted_this_week = 7
  expect expected_day(outlook, sample) is none
  expect expected_day(outlook, full(500)) == monday + 4
}

test "a shorter promise doesn't bring forward the dates of earlier pages" {
  var outlook = agency(1, [reader([0], 700)])
  outlook.unread = [Batch { genre: 0, due: 40, pages: 3_000 }]
  expect expected_day(outlook, sample) is some(day) and day <= monday + 14
}

test "a sample is accepted exactly when its genre has allowance left" (seed: u64) {
  outlook = each(random_outlook(seed), overfull_outlook(seed))
  for genre, count in allowances.remaining(outlook) {
    longest = Arrival { genre, kind: :sample, pages: outlook.genres[genre].terms.sample_pages }
    expect (expected_day(outlook, longest) is not none) == (count > 0)
  }
}
