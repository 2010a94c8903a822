# Reviews

## 2027-01-08, at a591520

Three bugs were found. None loses data, shows a submission to a stranger, or breaks a numbered rule
in NOTES.md.

Tried on the built server: README.md's example, odd names, titles, numbers, dates and cursors,
strangers, repeats with an `Idempotency-Key`, simultaneous submissions, and kills, including twelve
in a row while the lists were served. Also the limit of 10,000, and about 250 drawn agencies with
9,000 or more open submissions and up to 6,000 entries, where no timed request took over 3 s or got
an unexpected status. Cases that take days ran as uncommitted scenes on the simulated clock.

Unless a case says otherwise, it has the starting policy, and each genre has `sample_pages` 50,
`full_pages` 400 and `full_percent` 10. Rae reads crime and Sam reads poetry, at a starting pace of
700. Those that take days start on Monday 2027-03-01.

### Bugs, worst first

**1. A member who joins under an email address can't be given a limit, see it, or become a reader.**
- Input: `POST /join` with the name `ann@example.com`, which gets 200. Staff then send
  `PUT /writers/ann@example.com/limit` with `{"limit":0}`, and she sends three samples.
- Right: 204, and her samples get 409 `writer_limit`. README.md says that anyone may join, that
  staff set a writer's limit and make a member a reader, and that a writer can see their own limit.
  If such names aren't wanted, joining should refuse them.
- Seen: staff get 404 `not_found`, and all three samples get 201. Staff also get 404 for
  `GET /writers/ann@example.com/limit` and `PUT /readers/ann@example.com`, and she gets 403 for her
  own limit. Yet she can log in, and her entries show that name. It's the same with `%40`, with the
  name `a@b`, and after a restart. So any writer can put themselves beyond a limit that staff set.

**2. A reader who follows the plan to the page closes every genre for most of five weeks.**
- Input: Rae's starting pace is 246. On 03-01 Ann's sample is accepted, Rae requests the full
  manuscript, and its 2,000 pages are accepted, due on 04-26. Each day Rae records exactly what the
  plan that she was shown on 03-01 gives her, starting with 35 and 35. Sam has nothing to read.
- Right: nothing is at risk, and poetry stays open. Rae has kept both her pace and the service's own
  plan, nothing else has changed, and she does finish on 04-26. Even NOTES.md's average, which is
  245.86 on 03-03, leaves time for the 1,930 pages that remain.
- Seen: on 03-03 her pace is 245, her `plan` is null, and crime has 5 `pages_at_risk`. A poetry
  sample gets 409 `no_room` with `reopens_on` 2027-05-03, although poetry has places on 03-08.
  Poetry has none on 25 of the first 35 days: Wednesday to Sunday of each week. It takes a queue
  that fills a reader's time to within a few pages, which the service itself accepts.

**3. A reader who is retired and enrolled again doesn't start afresh, if they read earlier that day.**
- Input: staff enter a backlog manuscript of 2,000 crime pages, and Rae records them all, say by
  mistake. On the same day, staff retire her, enroll her at 700, and she takes crime again.
- Right: on the next day her pace is 700, and crime has 7 places. NOTES.md says "If they're enrolled
  again, their pace starts afresh", and that's what happens if staff do it a day later.
- Seen: her pace shows 700 that day, but 1,650 on the next, and crime has 18 places.

### For the owner to decide

Each of these was seen. They follow NOTES.md or are left open by it, but could hurt someone.

1. **The moves that staff most need get 409 `no_room`,** which the ticket doesn't list. This is the
   open question in NOTES.md.
   - Two of this week's crime samples wait, and Rae is retired. Every genre closes, and neither
     sample can go to poetry, although Sam is idle. Both can on the next Monday.
   - Rae alone reads both genres, and the week's 4 and 3 places are taken. No sample can be moved
     in either direction, although she'd read the same pages.
2. **Moving a backlog sample can close the agency, with no warning.** Ten pages moved to a genre
   that has no reader got 200. Every genre then had no places, and a refusal had no date.
3. **One stalled sample closes every genre long before it's late.** Rae leaves 50 pages unread for
   15 days, with no absence recorded. Her pace is then 0, and poetry refuses writers with no date,
   41 days before those pages are due.
4. **A reader loses their pace while a colleague reads the only manuscript.** Both read crime, and
   Rae reads 1,500 pages in 15 days. Sam's pace falls from 700 to 50, so crime has 8 places, not 15.
5. **Does "pages waited all day" mean the same pages?** For 21 days a sample arrives each day, just
   before Rae finishes the one from the day before. Her queue is never empty and she reads 350 pages
   a week, but her pace stays 700.
6. **Nobody at the agency can see who wrote a sample that was sent directly.** Neither the queue nor
   the submission names its writer, so staff can't tell whose limit to set, or who has their offer.
7. **Any reader can reach any genre's submissions.** Sam got 404 for a crime sample, gave himself
   crime, and declined it.
8. **Accounts are free.** One caller opened 200 and filled a list, so the next writer got
   `list_full`. One account joined and left 3,000 times in two seconds, and such entries are kept.
9. **A turn can slip when a hold ends.** At one place a week, Bob's `turn_on` went from 03-08 to
   03-15 when staff lifted the limit of the writer ahead of him.
