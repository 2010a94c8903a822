// What fits in the readers' time, worked out without the planner.
import graph
import ./outlook { Outlook }
import ./plan { Batch, Calendar }

// The most pages that any plan can place, as the library's maximum flow works it out. The nodes are
// the source, the sink, each batch, and then each day of each reader.
pub fn most_pages(calendars: [Calendar], batches: [Batch]) -> Int {
  var edges = List<(Int, Int)>(), capacities = List<u32>(), node = 2 + batches.size
  for at, batch in batches {
    edges.push((0, 2 + at))
    capacities.push(u32(batch.pages))
  }

  for calendar in calendars {
    for day, pages in calendar.pages {
      edges.push((node, 1))
      capacities.push(u32(pages))
      for at, batch in batches {
        if calendar.genres.has(batch.genre) and day <= batch.due {
          edges.push((2 + at, node))
          capacities.push(u32(batch.pages))
        }
      }

      node += 1
    }
  }

  network = graph.Network.from_edges(node, edges) else panic("every node exists")
  network.max_flow(0, 1, capacities).total
}

// Whether the waiting pages and these counts of new samples can all be read in time, with the
// samples' own kept room, and as much of the earlier kept room as could be without them.
pub fn has_room(outlook: Outlook, counts: [Int]) -> Bool {
  (calendars, unread, kept) = (outlook.calendars(), outlook.unread, outlook.kept())
  new = kept.map(batch => {
    Batch { ..batch, pages: counts[batch.genre] * outlook.genres[batch.genre].terms.sample_cost() }
  })

  most_pages(calendars, unread + new) == (unread + new).sum(batch => batch.pages)
    and most_pages(calendars, unread + new + kept)
      == most_pages(calendars, unread + kept) + new.sum(batch => batch.pages)
}
