// Totals over every stored submission, which claims use to say that a walk of an index missed none.
part of state

// The unread pages of a genre that are due on one day.
pub spec fn State.unread_pages(self, genre: Str, due: Day) -> Int {
  @submissions.sum(row => unread_part(row, genre, due))
}

pub spec fn unread_part(row: Submission, genre: Str, due: Day) -> Int {
  if row.genre == genre and row.manuscript.due == due { row.waiting_pages() } else { 0 }
}

// The room that a genre keeps for full manuscripts.
pub spec fn State.kept_room(self, genre: Str, terms: Genre) -> Int {
  @submissions.sum(row => kept_part(row, genre, terms))
}

pub spec fn kept_part(row: Submission, genre: Str, terms: Genre) -> Int {
  if row.genre == genre { row.kept_pages(terms) } else { 0 }
}

// The samples that writers got into a genre in one day's week, less those that freed their places.
pub spec fn State.samples_in_week(self, genre: Str, day: Day) -> Int {
  @submissions.sum(row => week_part(row, genre, day))
}

spec fn week_part(row: Submission, genre: Str, day: Day) -> Int {
  is_in_week = (row.submitted - 4).floor_div(7) == (day - 4).floor_div(7)  // Day 4 was a Monday.
  has_place = row.writer is not none and not row.freed_place
  if has_place and row.genre == genre and is_in_week { 1 } else { 0 }
}

// The samples that count toward a writer's limit today.
pub spec fn State.recent_samples(self, writer: Str, today: Day) -> Int {
  @submissions.sum(row => recent_part(row, writer, today - 7 * @policy.limit_weeks))
}

spec fn recent_part(row: Submission, writer: Str, since: Int) -> Int {
  if row.writer == writer and row.submitted > since { 1 } else { 0 }
}

pub spec fn State.limit_of(self, writer: Str) -> Int {
  @writer_limits.row(writer) else @policy.writer_limit
}

pub spec fn State.total_of(self, ids: [Text], amount: fn(Submission) -> Int) -> Int {
  ids.sum(id => if @submissions.row(id) is some(row) { amount(row) } else { 0 })
}

// Some of the rows have the same total as all of them, if the rest add nothing.
pub proof fn State.rest_add_nothing(self, ids: [Text], amount: pure fn(Submission) -> Int) {
  require ids.all_distinct(id => id), every id in ids { @submissions.row(id) is not none }
  require every id: Text {
    if @submissions.row(id) is some(row) { ids.has(id) or amount(row) == 0 }
  }

  claim @total_of(ids, amount) == @submissions.sum(amount)

  spec rows = @submissions.contents().entry_list()
  spec all_ids = rows.map(entry => entry.key)
  prove @submissions.sum(amount) == rows.sum(entry => amount(entry.value))
  prove @submissions.sum(amount) == @total_of(all_ids, amount)
  same_sum(ids, all_ids, id => if @submissions.row(id) is some(row) { amount(row) } else { 0 })
}

proof fn same_sum<T: Exact>(some_items: [T], items: [T], amount: fn(T) -> Int) {
  require some_items.all_distinct(item => item), items.all_distinct(item => item)
  require every item in some_items { items.has(item) }
  require every item in items { some_items.has(item) or amount(item) == 0 }
  claim some_items.sum(amount) == items.sum(amount)
  decreases some_items.size

  if some_items.last() is some(last) and items.find(last) is some(at) {
    same_sum(some_items[..some_items.size - 1], items.without(at), amount)
  }
}
