// The stored data, and the rules that every change to it has to pass.
import error
import server/saved_state { Tx }
import server/store
import ./days { Day }
import ./pace { Absence }
import ./terms { Genre, Policy }

pub const max_genres = 30
pub const max_readers = 50

pub type StartingPace = Int where 0 <= it <= 14_000

pub data Reader {
  name: Text,
  joined: Day,
  starting_pace: StartingPace,  // Pages in a week, until their real pace is known.
  genres: List<Text> = [],
  absences: List<Absence> = [],
}

pub type State {
  pub policy: Policy = Policy {},
  pub genres: store.Table<Text, Genre> = store.Table(),    // by name
  pub readers: store.Table<Text, Reader> = store.Table(),  // by member id
}

pub State is store.Tables

pub const database = saved_state.Database<State>.new()

// Looks up a genre that a request's body names.
pub fn State.genre(self, name: Str) -> Genre {
  @genres.get(name) else fail error.bad_request("There's no such genre.", code: "unknown_genre")
}

pub State is saved_state.Stored {
  keeps_members = true

  fn rules(_before: State, after: State, edit tx: Tx) {
    // A new table won't compile until it's listed here. Give it a rule, or write `name: _`.
    State { policy: _, genres, readers } = after

    tx.guard_rule(
      "the genres are few enough to plan",
      genres.size() <= max_genres,
      message: "There are too many genres.",
    )
    tx.guard_rule(
      "the readers are few enough to plan",
      readers.size() <= max_readers,
      message: "There are too many readers.",
    )
  }
}
