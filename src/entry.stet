// An entry on a genre's waiting list. Unlike a submission, it has no promise and is in no plan.
import ./days { Day }
import ./submission { Title }
import ./terms { GenreName, Pages }

// An accepted entry has the id of the submission that it became.
pub type Status = waiting | accepted(Text) | left

pub data Entry {
  writer: Text,  // A member's id.
  writer_name: Text,
  genre: GenreName,
  title: Title,
  pages: Pages,
  joined: Day,
  status: Status,
}

// Why a waiting entry's sample would be refused, however much room there was.
pub type Hold = is_reader | too_long | writer_limit
