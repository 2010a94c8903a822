# Notes

README.md explains the terms that are used here.

## Rules that must always hold
1. My submission is accepted only if it, and everything else that's waiting, can be read on time by
   readers of the right genre, at their estimated pace.
2. No page of a reader's time is promised twice, however many genres they cover, and none is
   promised while they're away.
3. I never get in more samples than my own limit, and only a sample's acceptance uses any of it.
   Being turned away for lack of room, waiting on a list and leaving it never do. Withdrawing gives
   none of it back, and a move neither uses nor gives back any.
4. No sample gets in beyond its genre's allowance for the week. Withdrawing never frees more than
   that sample's own place in the week's count.
5. A new sample never lessens the room that can be kept for full manuscripts.
6. The date that I was promised never moves, and my accepted submission is never lost, shortened or
   retitled. Its expected date stays as it was given. Moving my sample changes only its genre, so
   its id, writer, title, pages, pages read and three dates stay as they were.
7. No other writer can see or change my submission.
8. If no pages and no entries are waiting, and nobody does anything, my refused sample is accepted
   on its reopening date, and on none of the earlier days that an estimate tries.
9. Nobody who came after me, by the list or directly, gets a sample into my genre while my entry is
   waiting and isn't held.
10. My entry becomes at most one sample, exactly as I sent it, and never after it has left, even
    across crashes. Every rule for accepting a sample holds for it.
11. While readers keep their pace, later samples in other genres can't keep my entry waiting for
    good.
12. My pace is never above both my starting pace and my best week of the last 56 days, since I was
    last enrolled.
13. Staff can set the limit of anyone who joins.

## Other rules
Time and pace
- Days are in UTC, and weeks start on Monday.
- A reader's pace is their average over the 56 days before today, counting the days when they were
  present and pages in their genres waited all day. Other days' pages can raise it but not lower it.
  It's rounded to the nearest page, with halves going up.
- With fewer than 14 such days, the starting pace stands in for the missing ones.
- A day counts toward a pace by the genres that its reader had when it began.
- A reader's best week is the most that they recorded from a Monday to its Sunday, counting only
  those 56 days. A pace that an estimate foresees is capped by the 56 days before the day it tries.
- A pace is spread over all seven days of the week. Today counts, less what's been recorded today.
- Finished pages are dated when they're recorded, and can't be taken back.
- Readers may share a manuscript, since it's pages that are assigned.
- Retiring a reader drops their genres and absences. If they're enrolled again, their pace starts
  afresh. Pages and genres from earlier that day count for nothing in the new pace or its cap,
  though the pages still use up that day's time.
- An absence may be recorded afterward. Absences, genre changes and retirements are never refused
  for putting pages at risk.

Allowances
- While any waiting page is late or can't be read in time, nothing is accepted in any genre, even
  one with other readers. Reading or answering that manuscript reopens the intake.
- The room that a sample keeps is rounded up. A request keeps its room until the full manuscript
  arrives, or it's withdrawn or answered. It doesn't lapse, since staff can decline it.
- A requested full manuscript is refused if its pages can't be read in time, and the request stays
  open. It may use the kept room, so one that's longer than `full_pages` may use what was kept for
  other writers.
- Kept room is planned as if the manuscript came today. If it no longer all fits, as much is kept as
  the readers could fit along with the waiting pages. `GET /capacity` still shows all of it.
- A genre has a place for each sample that fits as well, with its own kept room, without making that
  amount smaller. So an overfull genre is closed, and so is one that could only use time which that
  room needs. The others carry on.
- Allowances are worked out afresh on each request, so they can change during a week. They count
  every sample at its genre's longest, and unused places don't carry over.
- Together they take at most one week's reading, averaged over the weeks of the promise. A genre
  whose readers need more than a week for one sample can still take one, if it can be read in time.
- Genres get equal numbers of samples as far as their readers allow. Linked genres take turns by the
  week to go first in a tie, in the order of their names.

Writers
- A limit belongs to an account, and nothing stops one person from opening several.
- Joining gets 400 for a name that can't be a segment of a path, such as `..` or one with a slash.
- Full manuscripts and the earlier backlog count toward neither the limit nor the allowance.
- If both the writer's limit and the room would refuse a sample, the refusal is `writer_limit`. Its
  date allows for both.
- A reopening estimate supposes that readers follow the plan (or the queue, while there's no plan)
  and answer each sample as they finish it. A pace that it foresees is the one on the day being
  tried, which may be higher or lower than today's.
- In an estimate, the room that an unread sample keeps comes free once its readers would have had
  time to read that much more. The room of a requested full manuscript, or of a sample that's
  already read but unanswered, never does. So if that room alone closes the intake, there's no date.
  Nor is there for a sample if those submissions alone fill the limit on open ones.
- The queue goes by the promised date, and then by when each manuscript arrived. So does the plan,
  except where pages have to make way for others to be on time.
- Other writers can tell from the allowances and their own dates that pages have arrived, or that
  a place was freed, but not whose or what.
- Nobody may record pages for their own submission, answer it or move it, even if they're staff.
- A request stays open while its writer reads its genre, though they can't send the manuscript. A
  reader who takes on a genre where their own pages wait gets 409 `own_pages`.
- The earlier backlog is recorded even if it's late or has no room.

The waiting list
- Joining has a sample's refusals, except that it needs no room, and then `already_waiting` and
  `list_full`. A `writer_limit` refusal has the date that a direct sample would get. A refused
  submission never joins by itself, and joining again after leaving starts at the back.
- A writer may join while 10,000 submissions are open. The entry waits until one closes.
- A waiting entry has no promise and no kept room, and counts toward no limit, `accepted` or pace.
- The lists are served after a change, a new day or a restart, and nothing is backdated.
- A held entry shows the first of `is_reader`, `too_long` and `writer_limit` that applies.
- While a genre has a waiting entry that isn't held, a direct sample there gets `no_room`, even from
  that entry's writer, unless another refusal comes first. Full manuscripts and the earlier backlog
  never wait for a list.
- Places are handed out in turns, to the genre that has had the fewest this week. If a genre has an
  entry that isn't held and no place for it yet, and its turn fits in the week's reading but not in
  the queue, it keeps that part of the week, and as much of the room as there is gets set aside.
  Later turns get only what fits beside that.
- Nothing is set aside if the sample still wouldn't fit with no pages waiting, all of today's time
  free, and room kept only for the full manuscripts that have been requested.
- Whether a genre is overdue goes by its first entry that isn't held. If several are, the one that
  has waited longest gets the week's first turn (rule 11).
- Room is set aside only from places. So it shows in allowances, refusals and estimates, and in a
  move that needs a place. Other moves, full manuscripts and the earlier backlog may take it.
- An accepted entry stays accepted, and shows the genre that was sent, whatever becomes of its
  sample. A waiting entry can't be moved.
- Others can tell how many entries are waiting, and from their own dates, how many of those are
  expected to go first.
- In an estimate, the lists are served today, on the days that an estimate from tomorrow would try,
  and on each day that this one tries, ahead of what was refused. While room is set aside in a genre
  that shares a reader, they're served on every day.
- In an estimate, a sample from the list uses its writer's limit, which may put off their other
  entries and their refused sample.
- `turn_on` tries today too, so an entry that's about to be accepted shows today.

Moving a sample
- Staff may move a submission at the `sample` stage, however much has been read, including one from
  the earlier backlog. The refusals are `wrong_stage`, `unknown_genre`, `too_long` (for a writer's
  sample), `own_pages` and `no_room`, in that order. After the first two, naming the genre that it's
  already in gives 200.
- Its unread pages wait in its new genre, and it keeps room by that genre's terms.
- Its earlier days of waiting count toward the paces of its old genre's readers. On the day of a
  move, it has waited all day only for readers who cover every genre that it was in.
- Unread pages can't be moved into a genre that their own writer reads (409 `own_pages`, rule 1).
- A writer's sample gets 409 `no_room`, with no estimate, in three cases, and staff may not override
  it. The earlier backlog never does.
  - The new genre has a waiting entry that isn't held, and that joined before the sample was sent,
    or before the sample's own entry joined (rule 9).
  - It was received this week, and with it left out, the new genre has no place remaining (rule 4).
  - Its unread pages and its kept room don't fit in the new genre without taking time from other
    waiting pages or kept room (rules 1, 2 and 5). Pages that are already late needn't fit.

Sizes
- There are at most 30 genres, 50 readers, 50 absences for each, and 10,000 open submissions. Past
  those, a request gets 409 with no estimate.
- A genre has at most 200 waiting entries, held or not, and at most one for each writer.
- A genre takes at most 500 samples a week. A manuscript has at most 2,000 pages, a title 400 bytes,
  and a promise 26 weeks. A writer's limit is at most 100, in up to 52 weeks, and a starting pace at
  most 14,000.
- A new title that's all white space, including Unicode's wide and zero-width spaces, gets 400 as an
  empty one does. Any other is kept exactly as it was sent.
- A genre's name has up to 40 lower-case letters, digits and hyphens. It can be removed only when it
  has no readers, no open submissions and no waiting entries.
