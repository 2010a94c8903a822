// A submission, from its sample to the agency's answer.
import ./days { Day }
import ./terms { Genre, Pages }

pub type Title = Text where 1 <= it.size <= 400

// What a request may send. A title that's already stored may be blank.
pub type NewTitle = Title where not it.is_blank(), "can't be blank"

pub table Stage  | is_open: Bool | has_manuscript: Bool {
  sample         | true          | true
  full_requested | true          | false
  full           | true          | true
  declined       | false         | false
  offered        | false         | false
  withdrawn      | false         | false
}

pub table can_follow(from: Stage, to: Stage) -> Bool {
  :sample                             | :full_requested                     => true
  :full_requested                     | :full                               => true
  :sample or :full_requested or :full | :declined or :offered or :withdrawn => true
  _                                   | _                                   => false
}

pub table Answer | stage: Stage {
  decline        | :declined
  request_full   | :full_requested
  offer          | :offered
}

// The sample, until the full manuscript takes its place.
pub data Manuscript {
  pages: Pages,
  pages_read: Size = 0,
  received: Day,
  due: Day,        // The promise.
  expected: Day?,  // The estimate that was given on acceptance.

  // Ids sort by when they were made, so this is its place among those that are due on the same day.
  // It's none if the manuscript came with its submission, whose own id then serves.
  arrival_id: Text? = none,
} where pages_read <= pages

pub data Submission {
  writer: Text?,  // A member's id. It's none if staff entered it from the agency's earlier backlog.
  genre: Text,
  title: Title,
  submitted: Day,
  stage: Stage,
  manuscript: Manuscript,

  // Whether it was withdrawn unread and unanswered, and so no longer counts toward its week.
  freed_place: Bool = false,
  last_moved: Day? = none,  // When staff last changed its genre.
}

// The day on which its manuscript came into its present genre.
pub fn Submission.in_genre_since(self) -> Day {
  if @last_moved is some(day) { max(day, @manuscript.received) } else { @manuscript.received }
}

pub fn Submission.waiting_pages(self) -> Int {
  claim result
    == if @stage is :sample | :full { @manuscript.pages - @manuscript.pages_read } else { 0 }

  if @stage.has_manuscript { @manuscript.pages - @manuscript.pages_read } else { 0 }
}

// The room that it keeps for a full manuscript which hasn't arrived.
pub fn Submission.kept_pages(self, terms: Genre) -> Int {
  claim if @stage is :sample {
    0 <= 100 * result - terms.full_pages * terms.full_percent < 100
  }

  claim if @stage is :full_requested { result == terms.full_pages }
  claim if @stage is not :sample | :full_requested { result == 0 }

  match @stage {
    :sample => terms.room_per_sample()
    :full_requested => terms.full_pages
    :full | :declined | :offered | :withdrawn => 0
  }
}

// Returns false if fewer pages than that are waiting.
pub fn Submission.read(edit self, pages: Pages) -> Bool {
  claim result == (pages <= (old self).waiting_pages())
  claim @waiting_pages() == (old self).waiting_pages() - if result { pages } else { 0 }

  if pages > @waiting_pages() { return false }
  @manuscript.pages_read += pages
  true
}

// Returns false if it can't go to that stage from this one.
pub fn Submission.advance_to(edit self, stage: Stage) -> Bool {
  if not can_follow(@stage, stage) { return false }
  if @stage is :sample and stage is :withdrawn and @manuscript.pages_read == 0 {
    @freed_place = true
  }

  @stage = stage
  true
}
