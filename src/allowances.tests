import ./fixtures { agency, monday, overfull_outlook, random_outlook, reader }
import ./flow
import ./pace { Absence }
import ./terms
import ./turns { max_per_week, turn_order }

test "a genre takes one week's reading, with room for full manuscripts" {
  var outlook = agency(1, [reader([0], 700)])
  expect remaining(outlook) == [7]

  outlook.genres[0].terms.full_percent = 0
  expect remaining(outlook) == [14]
}

test "a reader of two genres is counted once, and a genre with no reader gets nothing" {
  expect remaining(agency(3, [reader([0, 1], 600)])) == [3, 3, 0]
}

test "a shared reader's time goes to the genre that has nobody else" {
  expect remaining(agency(2, [reader([0, 1], 300), reader([0], 900)])) == [9, 3]
}

test "genres take turns to win a tie" {
  outlook = agency(3, [reader([0, 1, 2], 100)])
  weeks = [0, 7, 14].map(ahead => remaining(Outlook { ..outlook, today: monday + ahead }))
  expect weeks.sorted() == [[0, 0, 1], [0, 1, 0], [1, 0, 0]]
}

test "waiting pages and kept room come off the allowance" {
  // Today and the next 14 days have 1,500 pages.
  var outlook = agency(1, [reader([0], 700)])
  outlook.unread = [Batch { genre: 0, due: 14, pages: 1_000 }]
  expect remaining(outlook) == [5]

  outlook.genres[0].kept_pages = 201
  expect remaining(outlook) == [2]
}

test "an absence lowers the allowance" {
  var outlook = agency(1, [reader([0], 700)])
  outlook.readers[0].absences = [Absence { first: monday + 7, last: monday + 13 }]
  expect remaining(outlook) == [3]
}

test "a late page closes every genre" {
  var outlook = agency(2, [reader([0], 700), reader([1], 700)])
  outlook.unread = [Batch { genre: 0, due: -1, pages: 1 }]
  expect remaining(outlook) == [0, 0]
}

test "a slow genre takes one sample a week, if that can be answered in time" {
  expect remaining(agency(1, [reader([0], 70)])) == [1]
  expect remaining(agency(1, [reader([0], 35)])) == [0]
}

test "room that a long sample can't use is left for shorter ones" {
  var outlook = agency(2, [reader([0, 1], 700)])
  outlook.genres[1].terms = terms.Genre { sample_pages: 10, full_pages: 1, full_percent: 0 }
  outlook.unread = [Batch { genre: 0, due: 14, pages: 1_410 }]
  expect remaining(outlook) == [0, 9]
}

test "no genre takes more than 500 samples in a week" {
  var outlook = agency(1, [reader([0], 100_000)])
  outlook.genres[0].accepted_this_week = 20
  expect remaining(outlook) == [480]
}

test "using one genre's allowance leaves the others' as they were" (seed: u64) {
  outlook = each(random_outlook(seed), overfull_outlook(seed))
  before = remaining(outlook)
  for genre, count in before {
    if count == 0 { continue }

    var later = copy outlook, expected = copy before
    edit load = later.genres[genre]
    load.accepted_this_week += 1
    load.kept_pages += load.terms.room_per_sample()
    later.unread.push(Batch {
      genre,
      due: outlook.days_to_answer(),
      pages: load.terms.sample_pages,
    })

    expected[genre] -= 1
    expect remaining(later) == expected
  }
}

// The plain way to hand out samples, which plans the whole queue afresh for each one.
fn planned_afresh(outlook: Outlook) -> List<Int> {
  var week = Week(outlook), open = turn_order(outlook)
  var counts = List.filled(outlook.genres.size, 0)
  for round in 0..max_per_week {
    for genre in copy open {
      if outlook.genres[genre].accepted_this_week > round { continue }

      counts[genre] += 1
      if not flow.has_room(outlook, counts) or not week.try_add(genre) {
        counts[genre] -= 1
        open.retain(other => other != genre)
      }
    }
  }

  counts
}

test "within the week's reading, there's a place for each sample that has room" (seed: u64) {
  outlook = each(random_outlook(seed), overfull_outlook(seed))
  expect remaining(outlook) == planned_afresh(outlook)
}

test "two genres that share a reader take turns, however many others there are" {
  outlook = agency(10, [reader([0, 1], 100)])
  weeks = List.filled_by(10, week => remaining(Outlook { ..outlook, today: monday + 7 * week }))
  expect [0, 1].map(genre => weeks.sum(counts => counts[genre])) == [5, 5]
}

test "a genre that shares no reader with the others doesn't affect their allowances" (seed: u64) {
  var outlook = random_outlook(seed)
  outlook.today += 7 * each(0..3)
  before = remaining(outlook)

  outlook.genres.push(outlook.genres[0])
  outlook.genres[3].kept_pages = 0
  if each(false, true) { outlook.readers.push(reader([3], 700)) }
  expect remaining(outlook)[..3] == before
}

// Genre 0 goes first and has an entry in line. Its samples take 300 pages of room, and the other's
// 100. They share a reader, who has time for this many more pages.
fn contested(free_pages: Int) -> Outlook {
  var outlook = agency(2, [reader([0, 1], 700)])
  outlook.genres[0].terms.full_percent = 50
  outlook.genres[0].in_line_since = monday
  outlook.unread = [Batch { genre: 0, due: 14, pages: 1_500 - free_pages }]
  outlook
}

test "room builds up for an entry in its genre's turn, and the turns before it go ahead" {
  expect [299, 300, 599].map(pages => remaining(contested(pages))) == [[0, 0], [1, 0], [1, 2]]
  expect remaining(Outlook { ..contested(299), today: monday + 7 }) == [0, 1]

  var outlook = contested(299)
  outlook.genres[0].accepted_this_week = 1
  expect remaining(outlook) == [0, 1]
}

test "an entry holds nothing back once its genre has had its share of the week" {
  var outlook = contested(299)
  outlook.genres[1].terms.full_percent = 0
  outlook.genres[0].accepted_this_week = 1
  outlook.genres[1].accepted_this_week = 3
  expect remaining(outlook) == [0, 5]
}

test "a genre that shares an entry's reader carries on with another reader's time" {
  var outlook = contested(299)
  outlook.readers.push(reader([1], 140))
  expect remaining(outlook) == [0, 3]
}

test "room builds up for an entry that waits for answers, but not for requested manuscripts" {
  var outlook = Outlook { ..contested(0), unread: [] }
  outlook.genres[0].kept_pages = 1_201
  outlook.genres[0].stalled_pages = 1_201
  outlook.genres[0].requested_pages = 1_200
  expect remaining(outlook) == [0, 0]

  outlook.readers[0].read_today = 99
  expect remaining(outlook) == [0, 0]

  outlook.genres[0].requested_pages = 1_201
  expect remaining(outlook) == [0, 2]
}

test "a genre goes first once its entry has waited a whole round of weeks with no sample there" {
  // There's one place a week, and it's genre 1's week.
  var outlook = Outlook { ..agency(2, [reader([0, 1], 100)]), today: monday + 7 }
  outlook.genres[0].in_line_since = monday - 7
  expect remaining(outlook) == [0, 1]

  outlook.genres[0].in_line_since = monday - 8
  expect remaining(outlook) == [1, 0]

  if each(true, false) {
    outlook.genres[0].last_accepted = monday - 7
  } else {
    outlook.genres[1].in_line_since = monday - 9
  }

  expect remaining(outlook) == [0, 1]
}
