// The terms that the agency sets.

pub const max_weeks = 26

pub type Pages = Int where 1 <= it <= 2_000
pub type Weeks = Int where 1 <= it <= max_weeks
pub type Percent = Int where 0 <= it <= 100
pub type SampleLimit = Int where 0 <= it <= 100
pub type LimitWeeks = Int where 1 <= it <= 52

// A writer may have `writer_limit` samples accepted in any `limit_weeks` weeks.
pub data Policy {
  response_weeks: Weeks = 8,
  writer_limit: SampleLimit = 3,
  limit_weeks: LimitWeeks = 26,
}

// Names have one spelling, so that "Crime" and "crime" can't be two genres.
pub type GenreName = Text where 1 <= it.size <= 40 and it.bytes.all(is_name_byte)

fn is_name_byte(byte: u8) -> Bool { byte is 'a'..='z' | '0'..='9' | '-' }

pub data Genre {
  sample_pages: Pages,    // The longest sample that a writer may send.
  full_pages: Pages,      // The length of a typical full manuscript.
  full_percent: Percent,  // How many samples in a hundred lead to a request for one.
}

// The pages that are kept for a full manuscript while one sample waits for its answer.
pub fn Genre.room_per_sample(self) -> Int {
  claim 0 <= 100 * result - @full_pages * @full_percent < 100

  (@full_pages * @full_percent).ceil_div(100)
}

// The most room that one new sample can take.
pub fn Genre.sample_cost(self) -> Int { @sample_pages + @room_per_sample() }
