// A check that no plan could keep more room than one that was found.
//
// A bottleneck is a cut-off day for each genre. Pages that are due by their genre's cut-off can
// only use its readers' time until then, so if they already fill that time, no more of them fit.
import ./plan { Assignment, Batch, Calendar, can_be_read, is_sound, pages_of_batch, pages_on_day }

pub data Bottleneck { cut_offs: List<Int> }

pub fn Bottleneck.covers(self, genre: Size, day: Int) -> Bool {
  @cut_offs.get(genre) is some(cut_off) and day <= cut_off
}

fn Bottleneck.pages_in(self, batch: Batch) -> Int {
  if @covers(batch.genre, batch.due) { batch.pages } else { 0 }
}

spec fn Bottleneck.time_on(self, calendar: Calendar, day: Int) -> Int {
  is_covered = any genre in calendar.genres { @cut_offs.get(genre) is some(last) and day <= last }
  if is_covered and calendar.pages.get(day) is some(pages) { max(pages, 0) } else { 0 }
}

spec fn Bottleneck.time_of(self, calendar: Calendar) -> Int {
  range_list(0, calendar.pages.size).sum(day => @time_on(calendar, day))
}

fn Bottleneck.time(self, calendars: [Calendar]) -> Int {
  claim result == calendars.sum(calendar => @time_of(calendar))

  var total = 0
  for calendar in calendars {
    spec before = total
    for day, pages in calendar.pages {
      invariant total == before + range_list(0, day).sum(earlier => @time_on(calendar, earlier))

      if calendar.genres.any(genre => @covers(genre, day)) { total += max(pages, 0) }
    }
  }

  total
}

pub spec fn is_part_of(part: [Batch], wanted: [Batch]) -> Bool {
  part.size == wanted.size and every at, batch in part {
    batch.genre == wanted[at].genre
      and batch.due == wanted[at].due
      and batch.pages <= wanted[at].pages
  }
}

// No part of the wanted room that can be read along with the waiting pages is larger than `kept`.
pub spec fn is_most(
  calendars: [Calendar],
  unread: [Batch],
  wanted: [Batch],
  kept: [Batch],
) -> Bool {
  is_part_of(kept, wanted) and every other: List<Batch> {
    if is_part_of(other, wanted) and can_be_read(calendars, unread + other) {
      other.sum(batch => batch.pages) <= kept.sum(batch => batch.pages)
    }
  }
}

// Whether it's full, and covers all of the wanted room that wasn't kept.
pub fn Bottleneck.explains(
  self,
  calendars: [Calendar],
  unread: [Batch],
  wanted: [Batch],
  kept: [Batch],
) -> Bool {
  require kept.size == wanted.size
  claim if result { is_most(calendars, unread, wanted, kept) }

  for at, batch in kept {
    if batch.genre != wanted[at].genre or batch.due != wanted[at].due { return false }
    if batch.pages > wanted[at].pages { return false }
    if batch.pages < wanted[at].pages and not @covers(batch.genre, batch.due) { return false }
  }

  pages = unread.sum(batch => @pages_in(batch)) + kept.sum(batch => @pages_in(batch))
  if pages < @time(calendars) { return false }

  prove every other: List<Batch> {
    every plan: List<Assignment> {
      if is_part_of(other, wanted) and is_sound(calendars, unread + other, plan) {
        other.sum(batch => batch.pages) <= kept.sum(batch => batch.pages)
      }
    }
  } by {
    @limits_pages(calendars, unread + other, plan)
    @limits_the_rest(other, kept)
  }

  true
}

proof fn Bottleneck.limits_the_rest(self, other: [Batch], kept: [Batch]) {
  require other.size == kept.size
  require every at, batch in other {
    batch.pages - @pages_in(batch) <= kept[at].pages - @pages_in(kept[at])
  }

  claim other.sum(batch => batch.pages) - other.sum(batch => @pages_in(batch))
    <= kept.sum(batch => batch.pages) - kept.sum(batch => @pages_in(batch))
  decreases other.size

  if other.size > 0 {
    @limits_the_rest(other[..other.size - 1], kept[..kept.size - 1])
  }
}

// No sound plan has more pages in a bottleneck than there's time for. This adds up the plan's work
// on those pages twice: by batch, and by reader and day.
proof fn Bottleneck.limits_pages(
  self,
  calendars: [Calendar],
  batches: [Batch],
  plan: [Assignment],
) {
  require is_sound(calendars, batches, plan)
  claim batches.sum(batch => @pages_in(batch)) <= calendars.sum(calendar => @time_of(calendar))

  spec inside = plan.filter(work => {
    batches.get(work.batch) is some(batch) and @covers(batch.genre, batch.due)
  })

  prove batches.sum(batch => @pages_in(batch)) == inside.sum(work => work.pages) by {
    @adds_up_by_batch(batches, inside)
  }

  prove every reader, calendar in calendars {
    every day in 0..calendar.pages.size {
      pages_on_day(inside, reader, day) <= @time_on(calendar, day)
    }
  } by {
    prove pages_on_day(inside, reader, day) <= pages_on_day(plan, reader, day)
    prove every work in inside {
      if work.reader == reader and work.day == day {
        @time_on(calendar, day) == max(calendar.pages[day], 0)
      }
    }
  }

  @adds_up_by_reader(calendars, inside)
}

proof fn Bottleneck.adds_up_by_batch(self, batches: [Batch], plan: [Assignment]) {
  require every at, batch in batches { pages_of_batch(plan, at) == @pages_in(batch) }
  claim plan.sum(work => if work.batch < batches.size { work.pages } else { 0 })
    == batches.sum(batch => @pages_in(batch))
  decreases batches.size

  if batches.size > 0 { @adds_up_by_batch(batches[..batches.size - 1], plan) }
}

proof fn Bottleneck.adds_up_by_reader(self, calendars: [Calendar], plan: [Assignment]) {
  require every work in plan {
    if calendars.get(work.reader) is some(calendar) { work.day < calendar.pages.size }
  }

  require every reader, calendar in calendars {
    every day in 0..calendar.pages.size {
      pages_on_day(plan, reader, day) <= @time_on(calendar, day)
    }
  }

  claim plan.sum(work => if work.reader < calendars.size { work.pages } else { 0 })
    <= calendars.sum(calendar => @time_of(calendar))
  decreases calendars.size

  if calendars.last() is some(calendar) {
    @adds_up_by_reader(calendars[..calendars.size - 1], plan)
    @adds_up_by_day(calendar, calendars.size - 1, calendar.pages.size, plan)
  }
}

proof fn Bottleneck.adds_up_by_day(
  self,
  calendar: Calendar,
  reader: Int,
  days: Int,
  plan: [Assignment],
) {
  require days >= 0
  require every day in 0..days { pages_on_day(plan, reader, day) <= @time_on(calendar, day) }
  claim plan.sum(work => if work.reader == reader and work.day < days { work.pages } else { 0 })
    <= range_list(0, days).sum(day => @time_on(calendar, day))
  decreases days

  if days > 0 { @adds_up_by_day(calendar, reader, days - 1, plan) }
}
