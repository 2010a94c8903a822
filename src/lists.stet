// Who is on each genre's waiting list. Ids sort by when they were made, so their order is the
// order of joining.
part of state

pub data EntryIndexes {
  waiting: store.Index<Text>,  // by id
  waiting_by_genre: store.Index<Text>,
  by_writer: store.Index<Text>,
}

pub EntryIndexes is store.Indexes<Text, Entry> {
  fn add_keys(edit self, id: Text, entry: Entry) {
    @by_writer.add(entry.writer)
    if entry.status is :waiting {
      @waiting.add(id)
      @waiting_by_genre.add(entry.genre)
    }
  }
}

pub fn State.list_size(self, genre: Str) -> Int {
  @waitlist.count_by(it => it.waiting_by_genre, genre)
}

pub fn State.is_waiting(self, writer: Str, genre: Str) -> Bool {
  waiting = @waitlist.all_with_key(it => it.waiting_by_genre, genre).values()
  waiting.any(entry => entry.writer == writer)
}

// A waiting entry's position in its genre, from 1.
pub fn State.position(self, id: Str, entry: Entry) -> Int {
  @waitlist.all_with_key(it => it.waiting_by_genre, entry.genre).through(id).count()
}

// It's worked out each time, since a hold can end with nothing but the passing of a day.
pub fn State.hold(self, entry: Entry, today: Day) -> Hold? {
  if entry.status is not :waiting { return none }
  if @readers.has(entry.writer) { return :is_reader }

  terms = @genres.get(entry.genre) else panic("a genre that's in use exists")
  if entry.pages > terms.sample_pages { return :too_long }
  if @is_at_limit(entry.writer, today) { :writer_limit } else { none }
}

// The id of a genre's oldest waiting entry that isn't held.
pub fn State.first_in_line(self, genre: Str, today: Day) -> Text? {
  for id in @waitlist.all_with_key(it => it.waiting_by_genre, genre).keys() {
    entry = @waitlist.get(id) else panic("it was just listed")
    if @hold(entry, today) is none { return id }
  }

  none
}
