// Stored rows, for the tests that build a State by hand.
import ./days { Day }
import ./entry { Entry, Status }
import ./fixtures { monday }
import ./pace { Absence }
import ./state { Reader }
import ./submission { Manuscript, Stage, Submission }

// One with no writer is from the earlier backlog, and so has no expected date.
pub fn sent(
  writer: Text?,
  pages: Int,
  stage: Stage = :sample,
  genre: Str = "crime",
  due: Day = monday + 7,
  received: Day = monday,
  pages_read: Size = 0,
) -> Submission {
  expected = writer.map(_ => received + 1)
  manuscript = Manuscript { pages, pages_read, received, due, expected }
  Submission { writer, genre, title: "A", submitted: received, stage, manuscript }
}

pub fn entry_by(
  writer: Str,
  status: Status = :waiting,
  genre: Str = "crime",
  pages: Int = 1,
  title: Str = "A",
) -> Entry {
  Entry { writer, writer_name: writer, genre, title, pages, joined: monday, status }
}

pub fn reader_of(genres: [Text], starting_pace: Int, absences: [Absence] = []) -> Reader {
  Reader { name: "rae", joined: monday, starting_pace, genres, absences }
}
