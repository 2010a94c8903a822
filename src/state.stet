// The stored data, and the rules that every change to it has to pass.
import server/saved_state { Tx }
import server/store
import ./terms { Genre, Policy }

pub const max_genres = 30

pub type State {
  pub policy: Policy = Policy {},
  pub genres: store.Table<Text, Genre> = store.Table(),  // by name
}

pub State is store.Tables

pub const database = saved_state.Database<State>.new()

pub State is saved_state.Stored {
  keeps_members = true

  fn rules(_before: State, after: State, edit tx: Tx) {
    // A new table won't compile until it's listed here. Give it a rule, or write `name: _`.
    State { policy: _, genres } = after

    tx.guard_rule(
      "the genres are few enough to plan",
      genres.size() <= max_genres,
      message: "There are too many genres.",
    )
  }
}
