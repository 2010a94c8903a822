// Reader 0 covers both genres, and reader 1 only genre 1.
const calendars: List<Calendar> = [
  Calendar { genres: [0, 1], pages: [10, 10] },
  Calendar { genres: [1], pages: [5, 5] },
]

// Genre 1's waiting pages take all of reader 1's first day, and 3 pages of reader 0's.
fn explains(cut_offs: [Int], kept_pages: Int) -> Bool {
  unread = Batch { genre: 1, due: 0, pages: 8 }
  wanted = Batch { genre: 0, due: 1, pages: 50 }
  kept = Batch { ..wanted, pages: kept_pages }
  Bottleneck { cut_offs }.explains(calendars, [unread], [wanted], [kept])
}

test "a bottleneck has to be full, and to cover the room that wasn't kept" {
  expect explains([1, 0], 17)
  expect not explains([each(-1..=2), each(-1..=2)], 16)
}
