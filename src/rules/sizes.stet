// The checks that have no number in NOTES.md: how large the agency may grow, and removing a genre.
part of state

// These keep the planning in one change short.
const max_genres = 30
const max_readers = 50
pub const max_open_submissions = 10_000

// A request may break these, so they have messages.
inline fn guard_sizes(after: State, edit tx: Tx) {
  tx.guard_rule(
    "genres are limited",
    after.genres.size() <= max_genres,
    message: "There are too many genres.",
  )
  tx.guard_rule(
    "readers are limited",
    after.readers.size() <= max_readers,
    message: "There are too many readers.",
  )
  tx.guard_rule(
    "open submissions are limited",
    after.open_count() <= max_open_submissions,
    message: "There are too many open submissions.",
  )
}

inline fn guard_genres_in_use(before: State, after: State, edit tx: Tx) {
  unused_if_removed = after.genres.all_changes(before.genres, (name, _, now) => {
    now is not none or not after.is_genre_in_use(name)
  })

  tx.guard_rule("a genre that's in use isn't removed", unused_if_removed)
}
