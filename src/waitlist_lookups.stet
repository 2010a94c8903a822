// Who is on each genre's waiting list. Ids sort by when they were made, so their order is the
// order of joining.
part of state

pub data EntryIndexes {
  waiting: store.Index<Text>,  // by id
  waiting_by_genre: store.Index<Text>,
  by_writer: store.Index<Text>,
}

pub EntryIndexes is store.Indexes<Text, Entry> {
  fn add_keys(edit self, id: Text, entry: Entry) {
    @by_writer.add(entry.writer)
    if entry.status is :waiting {
      @waiting.add(id)
      @waiting_by_genre.add(entry.genre)
    }
  }
}

pub fn State.list_size(self, genre: Str) -> Int {
  @waitlist.count_by(it => it.waiting_by_genre, genre)
}

pub fn State.is_waiting(self, writer: Str, genre: Str) -> Bool {
  waiting = @waitlist.all_with_key(it => it.waiting_by_genre, genre).values()
  waiting.any(entry => entry.writer == writer)
}

// A waiting entry's position in its genre, from 1.
pub fn State.position(self, id: Str, entry: Entry) -> Int {
  @waitlist.all_with_key(it => it.waiting_by_genre, entry.genre).through(id).count()
}

// Whether an entry is waiting and isn't held.
spec fn State.is_in_line(self, entry: Entry, today: Day) -> Bool {
  entry.status is :waiting
    and @readers.row(entry.writer) is none
    and @genres.row(entry.genre) is some(terms)
    and entry.pages <= terms.sample_pages
    and @recent_samples(entry.writer, today) < @limit_of(entry.writer)
}

// It's worked out each time, since a hold can end with nothing but the passing of a day.
pub fn State.hold(self, entry: Entry, today: Day) -> Hold? {
  claim (result is none) == (entry.status is not :waiting or @is_in_line(entry, today))
  claim if result == :writer_limit { @has_used_limit(entry.writer, today) }

  if entry.status is not :waiting { return none }
  if @readers.has(entry.writer) { return :is_reader }

  terms = @genres.get(entry.genre) else panic("a genre that's in use exists")
  if entry.pages > terms.sample_pages { return :too_long }
  if @is_at_limit(entry.writer, today) { :writer_limit } else { none }
}

// The id of a genre's oldest waiting entry that isn't held.
pub fn State.first_in_line(self, genre: Str, today: Day) -> Text? {
  claim if result is some(first) { @is_in_line_at(first, genre, today) }
  claim every id: Text {
    if @is_in_line_at(id, genre, today) { result is some(first) and first <= id }
  }

  var at_limit = Set<Text>()
  @find_first(genre, today, edit at_limit)
}

// By genre, the day on which that entry joined.
pub fn State.in_line_since(self, today: Day) -> Map<Text, Day> {
  claim every genre: Text { result.has(genre) == @has_line(genre, today) }

  var since = Map<Text, Day>(), at_limit = Set<Text>()
  names = @genres.all().keys()
  for done, name in names {
    invariant every genre: Text {
      since.has(genre) == (names[..done].has(genre) and @has_line(genre, today))
    }

    id = @find_first(name, today, edit at_limit) else continue
    entry = @waitlist.get(id) else panic("it was just found")
    since[name] = entry.joined
  }

  since
}

// The walk behind both of those. `at_limit` remembers the writers who were found to be at their
// limit, so that an outlook counts their samples only once, however many lists they're on.
fn State.find_first(self, genre: Str, today: Day, edit at_limit: Set<Text>) -> Text? {
  proved require every writer in at_limit { @has_used_limit(writer, today) }
  claim every writer in at_limit { @has_used_limit(writer, today) }
  claim if result is some(first) { @is_in_line_at(first, genre, today) }
  claim every id: Text {
    if @is_in_line_at(id, genre, today) { result is some(first) and first <= id }
  }

  ids = @waitlist.all_with_key(it => it.waiting_by_genre, genre).keys()
  for done, id in ids {
    invariant every writer in at_limit { @has_used_limit(writer, today) }
    invariant every earlier in ids[..done] {
      @waitlist.row(earlier) is some(held) and not @is_in_line(held, today)
    }

    entry = @waitlist.get(id) else panic("it was just listed")
    if at_limit.has(entry.writer) { continue }

    hold = @hold(entry, today) else return id
    if hold is :writer_limit { at_limit.add(entry.writer) }
  }

  none
}

spec fn State.has_used_limit(self, writer: Str, today: Day) -> Bool {
  @recent_samples(writer, today) >= @limit_of(writer)
}

spec fn State.is_in_line_at(self, id: Str, genre: Str, today: Day) -> Bool {
  @waitlist.row(id) is some(entry) and entry.genre == genre and @is_in_line(entry, today)
}

spec fn State.has_line(self, genre: Str, today: Day) -> Bool {
  any id: Text { @is_in_line_at(id, genre, today) }
}

// Whether a writer's sample that's moved would get into its genre ahead of an entry that came
// before it. A sample from a list came when its own entry joined.
pub fn State.would_overtake(self, id: Str, moved: Submission, today: Day) -> Bool {
  writer = moved.writer else return false
  first = @first_in_line(moved.genre, today) else return false
  own = @waitlist.all_with_key(it => it.by_writer, writer).to_map()
  first < id and not own.any((own_id, entry) => own_id < first and entry.status == :accepted(id))
}
