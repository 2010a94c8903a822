// The terms that the agency sets.

pub type Pages = Int where 1 <= it <= 2_000
pub type Percent = Int where 0 <= it <= 100

// Names have one spelling, so that "Crime" and "crime" can't be two genres.
pub type GenreName = Text where 1 <= it.size <= 40 and it.bytes.all(is_name_byte)

fn is_name_byte(byte: u8) -> Bool { byte is 'a'..='z' | '0'..='9' | '-' }

pub data Genre {
  sample_pages: Pages,    // The longest sample that a writer may send.
  full_pages: Pages,      // The length of a typical full manuscript.
  full_percent: Percent,  // How many samples in a hundred lead to a request for one.
}
