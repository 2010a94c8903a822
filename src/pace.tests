import ./fixtures { monday }

fn spell(
  length: Size,
  pages: Size,
  was_away: Bool = false,
  had_work: Bool = true,
) -> List<PastDay> {
  List.filled(length, PastDay { pages, was_away, had_work })
}

test "the real pace takes over from the starting pace in two weeks" {
  expect uncapped(700, []) == 700
  expect uncapped(700, spell(7, 20)) == 420
  expect uncapped(700, spell(14, 20)) == 140
}

test "days without reading lower the pace only if the reader was there and had work" {
  expect uncapped(700, spell(14, 20) + spell(14, 0)) == 70
  expect uncapped(700, spell(14, 20) + spell(14, 0, was_away: true)) == 140
  expect uncapped(700, spell(14, 20) + spell(14, 0, had_work: false)) == 140
}

test "pages that were read while away count, and so does their day" {
  expect uncapped(700, spell(14, 20) + spell(14, 40, was_away: true)) == 210
}

test "a trickle of samples that are read at once doesn't lower the pace" {
  expect uncapped(700, spell(56, 10, had_work: false)) == 700
  expect uncapped(700, spell(14, 50) + spell(14, 10, had_work: false)) == 350
}

test "a manuscript that's recorded all at once, on its last day, counts in full" {
  expect uncapped(700, spell(19, 0) + spell(1, 400, had_work: false)) == 140
}

test "a calendar leaves out absences and what was read today" {
  away = Absence { first: monday + 2, last: monday + 3 }
  reader = Capacity { genres: [0], pace: 70, absences: [away], read_today: 4 }
  expect reader.calendar(monday, monday + 4).pages == [6, 10, 0, 0, 10]
  expect Capacity { ..reader, read_today: 99 }.calendar(monday, monday + 1).pages == [0, 10]
}

test "a pace of under a page a day isn't rounded away" {
  reader = Capacity { genres: [], pace: 3, absences: [], read_today: 0 }
  expect reader.calendar(monday + 4, monday + 10).pages.sum() == 3
}

test "an absence lowers the weekly average, which is the same all week" {
  away = Absence { first: monday + 7, last: monday + 13 }
  reader = Capacity { genres: [], pace: 400, absences: [away], read_today: 30 }
  expect reader.weekly_pages(monday + each(0..7), 4) == 300
}

test "the cap is the best Monday to Sunday, as far as it's in the 56 days before the pace's day" {
  // From a Saturday to a Tuesday, so the first week has 700 pages and the second 600.
  burst = [300, 400, 400, 200].map(pages => PastDay { pages, was_away: false, had_work: false })
  history = History { starting_pace: 490, days: burst, last: monday + 8 }
  expect history.pace_on(monday + each(9, 5 + 56)) == 700
  expect history.pace_on(monday + each(6 + 56, 7 + 56)) == 600
  expect history.pace_on(monday + 8 + 56) == 490
}

test "a pace is rounded to the nearest page, with halves going up" {
  expect [1, 2, 3].map(extra => uncapped(0, spell(27, 20) + spell(1, 20 + extra)))
    == [140, 141, 141]
}

type Pace = Int where 0 <= it <= 14_000

test "recording just what each day offers never changes a pace" (pace: Pace) {
  reader = Capacity { genres: [], pace, absences: [], read_today: 0 }
  first = monday + each(0..7)
  var history = History { starting_pace: pace, days: [], last: first - 1 }
  for day in first..first + 70 {
    history.days.push(PastDay { pages: reader.pages_on(day), was_away: false, had_work: true })
    history.last = day
    expect history.pace_on(day + 1) == pace
  }
}
