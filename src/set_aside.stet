// A waiting entry doesn't lose its genre's turn for lack of room. What room there is gets set aside
// for it, so that it builds up instead of going to the later turns.
import ./kept_room { KeptRoom }
import ./outlook { Outlook }

pub type SetAside {
  eligible: List<Size>,
  pub readonly pages: List<(Size, Int)> = [],  // By genre, in the order that they were set aside.
}

pub fn SetAside.new(outlook: Outlook) -> SetAside {
  SetAside { eligible: worth_waiting_for(outlook) }
}

// Takes what room there is toward a sample that doesn't fit. Returns false, and takes none, if the
// genre has no entry that's worth waiting for.
pub fn SetAside.try_take(edit self, edit room: KeptRoom, genre: Size, sample_cost: Int) -> Bool {
  if not @eligible.has(genre) { return false }
  @pages.push((genre, room.add_part(genre, sample_cost)))
  true
}

pub fn SetAside.give_back(self, edit room: KeptRoom) {
  for (genre, pages) in @pages { room.take_back(genre, pages) }
}

// The genres that have an entry in line, and would have room for it once everything that has
// arrived was read and answered.
fn worth_waiting_for(outlook: Outlook) -> List<Size> {
  if outlook.genres.all(load => load.in_line_since is none) { return [] }

  var room = kept_room.fit(outlook.cleared()) else panic("an empty queue is on time")
  var genres = List<Size>()
  for genre, load in outlook.genres {
    if load.in_line_since is not none and room.try_add(genre, load.terms.sample_cost()) {
      room.take_back(genre, load.terms.sample_cost())
      genres.push(genre)
    }
  }

  genres
}
