// The order in which genres are offered this week's places. It goes in rounds, so the next turn is
// always that of a genre which has had the fewest samples.
import ./days { Day }
import ./outlook { Outlook }

pub const max_per_week = 500

pub type Turns {
  accepted: List<Int>,  // By genre, the samples that it already has, each of which took a turn.
  open: List<Size>,     // The genres that still get turns, in this week's order.
  round: Int = 0,
  to_come: List<Size>,  // The rest of this round, with the next turn last.
}

pub fn Turns.new(outlook: Outlook) -> Turns {
  open = turn_order(outlook)
  Turns {
    accepted: outlook.genres.map(load => load.accepted_this_week),
    to_come: overdue_first(outlook, open).reversed(),
    open,
  }
}

pub fn Turns.next(edit self) -> Size? {
  loop {
    while @to_come.pop() is some(genre) {
      if @accepted[genre] <= @round { return genre }
    }

    @round += 1
    if @round >= max_per_week or @open.is_empty() { return none }
    @to_come = @open.reversed()
  }
}

// The genre gets no turn in any later round.
pub fn Turns.close(edit self, genre: Size) { @open.retain(other => other != genre) }

// In each group, the first turn moves on each week, so that no genre always loses a tie.
pub fn turn_order(outlook: Outlook) -> List<Size> {
  week = days.monday(outlook.today).floor_div(7)
  linked_groups(outlook).flat_map(group => {
    List.filled_by(group.size, turn => group[(week + turn).floor_mod(group.size)])
  })
}

// A genre is overdue if its entry has waited, with no sample there, for as many whole weeks as it
// takes its group to go round. It then goes first, or room that takes weeks to build up could
// always be used in the weeks when the others do.
fn overdue_first(outlook: Outlook, order: [Size]) -> List<Size> {
  var overdue = List<(Day, Size)>()
  for group in linked_groups(outlook) {
    for genre in group {
      since = outlook.genres[genre].unserved_since() else continue
      if since < days.monday(outlook.today) - 7 * group.size { overdue.push((since, genre)) }
    }
  }

  first = overdue.sorted().map(((_, genre)) => genre)
  first + order.filter(genre => not first.has(genre))
}

// Only genres that are linked by shared readers compete.
fn linked_groups(outlook: Outlook) -> List<List<Size>> {
  var groups = List.filled_by(outlook.genres.size, genre => List.filled(1, Size(genre)))
  for reader in outlook.readers {
    linked = groups.filter(group => group.any(genre => reader.genres.has(genre)))
    groups.retain(group => not linked.has(group))
    groups.push(linked.flat_map(group => group).sorted())
  }

  groups
}

pub fn shares_a_reader(outlook: Outlook, genre: Size) -> Bool {
  not linked_groups(outlook).has([genre])
}
