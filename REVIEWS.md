# Reviews

## 2027-01-08, at a591520

Three bugs were found. None loses data, shows a submission to a stranger, or breaks a numbered rule
in NOTES.md.

Tried on the built server: README.md's example, odd names, titles, numbers, dates and cursors,
strangers, repeats with an `Idempotency-Key`, simultaneous submissions, and kills, including twelve
in a row while the lists were served. Also the limit of 10,000, and about 250 drawn agencies with
9,000 or more open submissions and up to 6,000 entries, where no timed request took over 3 s or got
an unexpected status. Cases that take days ran as uncommitted scenes on the simulated clock.

Unless a case says otherwise, it has the starting policy, and each genre has `sample_pages` 50,
`full_pages` 400 and `full_percent` 10. Rae reads crime and Sam reads poetry, at a starting pace of
700. Those that take days start on Monday 2027-03-01.

### Bugs, worst first

**1. A member who joins under an email address can't be given a limit, see it, or become a reader.**
- Input: `POST /join` with the name `ann@example.com`, which gets 200. Staff then send
  `PUT /writers/ann@example.com/limit` with `{"limit":0}`, and she sends three samples.
- Right: 204, and her samples get 409 `writer_limit`. README.md says that anyone may join, that
  staff set a writer's limit and make a member a reader, and that a writer can see their own limit.
  If such names aren't wanted, joining should refuse them.
- Seen: staff get 404 `not_found`, and all three samples get 201. Staff also get 404 for
  `GET /writers/ann@example.com/limit` and `PUT /readers/ann@example.com`, and she gets 403 for her
  own limit. Yet she can log in, and her entries show that name. It's the same with `%40`, with the
  name `a@b`, and after a restart. So any writer can put themselves beyond a limit that staff set.

**2. A reader who follows the plan to the page closes every genre for most of five weeks.**
- Input: Rae's starting pace is 246. On 03-01 Ann's sample is accepted, Rae requests the full
  manuscript, and its 2,000 pages are accepted, due on 04-26. Each day Rae records exactly what the
  plan that she was shown on 03-01 gives her, starting with 35 and 35. Sam has nothing to read.
- Right: nothing is at risk, and poetry stays open. Rae has kept both her pace and the service's own
  plan, nothing else has changed, and she does finish on 04-26. Even NOTES.md's average, which is
  245.86 on 03-03, leaves time for the 1,930 pages that remain.
- Seen: on 03-03 her pace is 245, her `plan` is null, and crime has 5 `pages_at_risk`. A poetry
  sample gets 409 `no_room` with `reopens_on` 2027-05-03, although poetry has places on 03-08.
  Poetry has none on 25 of the first 35 days: Wednesday to Sunday of each week. It takes a queue
  that fills a reader's time to within a few pages, which the service itself accepts.

**3. A reader who is retired and enrolled again doesn't start afresh, if they read earlier that day.**
- Input: staff enter a backlog manuscript of 2,000 crime pages, and Rae records them all, say by
  mistake. On the same day, staff retire her, enroll her at 700, and she takes crime again.
- Right: on the next day her pace is 700, and crime has 7 places. NOTES.md says "If they're enrolled
  again, their pace starts afresh", and that's what happens if staff do it a day later.
- Seen: her pace shows 700 that day, but 1,650 on the next, and crime has 18 places.

### For the owner to decide

Each of these was seen. They follow NOTES.md or are left open by it, but could hurt someone.

1. **The moves that staff most need get 409 `no_room`,** which the ticket doesn't list. This is the
   open question in NOTES.md.
   - Two of this week's crime samples wait, and Rae is retired. Every genre closes, and neither
     sample can go to poetry, although Sam is idle. Both can on the next Monday.
   - Rae alone reads both genres, and the week's 4 and 3 places are taken. No sample can be moved
     in either direction, although she'd read the same pages.
2. **Moving a backlog sample can close the agency, with no warning.** Ten pages moved to a genre
   that has no reader got 200. Every genre then had no places, and a refusal had no date.
3. **One stalled sample closes every genre long before it's late.** Rae leaves 50 pages unread for
   15 days, with no absence recorded. Her pace is then 0, and poetry refuses writers with no date,
   41 days before those pages are due.
4. **A reader loses their pace while a colleague reads the only manuscript.** Both read crime, and
   Rae reads 1,500 pages in 15 days. Sam's pace falls from 700 to 50, so crime has 8 places, not 15.
5. **Does "pages waited all day" mean the same pages?** For 21 days a sample arrives each day, just
   before Rae finishes the one from the day before. Her queue is never empty and she reads 350 pages
   a week, but her pace stays 700.
6. **Nobody at the agency can see who wrote a sample that was sent directly.** Neither the queue nor
   the submission names its writer, so staff can't tell whose limit to set, or who has their offer.
7. **Any reader can reach any genre's submissions.** Sam got 404 for a crime sample, gave himself
   crime, and declined it.
8. **Accounts are free.** One caller opened 200 and filled a list, so the next writer got
   `list_full`. One account joined and left 3,000 times in two seconds, and such entries are kept.
9. **A turn can slip when a hold ends.** At one place a week, Bob's `turn_on` went from 03-08 to
   03-15 when staff lifted the limit of the writer ahead of him.

## 2027-01-08, at 0c0ac35

A second look at the same code, where the review above didn't go. Four more bugs were found, and
that review's three are still open. None loses data or breaks a numbered rule in NOTES.md.

Tried on the built server, with nothing found: upgrading the data of three earlier builds, and going
back to them, which is refused; a second server on the same data; one `Idempotency-Key` used by two
writers, on two routes and across an upgrade; another list's cursor; 26 more names; five queues of
9,900 one-page samples; and up to 200 estimates at once, with up to 6,000 entries. Every estimate
was answered, and the slowest, one of 120 at once, took 8 s.

Tried as uncommitted scenes: months of steady demand, readers who read on one day a week, changes
around midnight, and a clock that goes back. In 60 small drawn agencies with shared readers and kept
room, where readers followed the plan, no entry was accepted later than its `turn_on` in 50 days.

The cases start as in the review above, and all of them ran on the simulated clock.

### Bugs, worst first

**1. A reader who reads 700 pages every week is rated at 3,100, and 66 answers are late.**
- Input: crime's `full_percent` is 0. Each Monday writers send their samples, and then Rae reads and
  declines 700 pages of them. For eight weeks 14 samples come, which empties her queue. From 04-26,
  writers send samples each Monday until one is refused.
- Right: her pace stays near 700, and no answer is late. SPEC.md sets the intake by the "readers'
  real pace", and she has never read more or less in a week. NOTES.md lets a day that wasn't busy
  raise a pace, but no owner would want that to make it four times what was ever read.
- Seen: her pace rises by 300 a week, to 3,100 on 04-26, when 62 samples are accepted. In six weeks
  231 are accepted, with no `pages_at_risk` until 06-07. Of those, 66 are answered late, by up to
  three weeks, and nothing is accepted for eleven Mondays. It takes a queue that she empties on the
  day. With `full_percent` 10, her pace reached 2,700 if she declined everything, and 962 if she
  requested one in ten, and in those two runs nothing was late.

**2. While the queue is full, a genre whose samples take less room shuts another out for good.**
- Input: Rae reads both genres, and there's no Sam. Crime's `full_percent` is 25 and poetry's is 0.
  Staff enter three backlog manuscripts of 1,900 crime pages, due on 04-26, which fill her time. Bob
  joins crime's list. Each day two new writers send poetry samples, and then Rae reads and declines
  100 pages in the queue's order.
- Right: Bob is accepted within a week or two. NOTES.md says "Genres get equal numbers of samples as
  far as their readers allow". A crime sample takes 150 pages of room and a poetry sample 50, so her
  700 a week allow three of each.
- Seen: after 140 days poetry has had 278 samples, and crime none. Bob is still at position 1 and
  isn't held, and whenever he looked, his `turn_on` was two days away. It's the same if the poets
  join their list, although all of them joined after him. When each poetry sample kept 5 pages,
  which came free as she declined it, he was accepted within three weeks.

**3. A `turn_on` can be three months too early, when everything that it supposes comes true.**
- Input: as in bug 2, but 200 poets join their list just after Bob on 03-01, and after that nobody
  joins, leaves or submits. Rae's pace stays 700, and she reads what the plan gives her.
- Right: Bob is accepted by his `turn_on`. None of the reasons that README.md gives for a later turn
  applies. Of trying only Mondays, it says just that "a turn may come sooner".
- Seen: on 03-01 his `turn_on` is 03-15, and he's accepted on 06-11, 88 days after that. On every
  Monday through 05-31 he's told that it's two weeks away.

**4. A reader who changes genre is charged a whole day for pages that they could no longer read.**
- Input: Ann's crime sample is accepted on 03-01. At 00:01 on 03-02, Rae and Sam swap genres. No
  poetry is waiting, then or later.
- Right: Rae's pace stays 700. NOTES.md counts the days when "pages in their genres waited all day",
  and says that other days can't lower a pace. Pages waited in hers for one minute of 03-02.
- Seen: her pace is 650 on 03-03, and still on 04-27. It's 700 again on 04-28.

### For the owner to decide

Each of these was seen. They follow NOTES.md, but could hurt someone.

1. **An answer that's overdue goes unreported once its pages are read.** Rae read Ann's sample and
   never answered. Forty-four days after its `due_on`, `GET /capacity` showed nothing at risk, and
   new samples were accepted. The agency's promise is to answer.
2. **Places that nobody wants aren't passed to a list.** Rae alone reads seven genres, and 30
   writers join crime's list. One is accepted, six places stay unused in the other genres, and the
   last writer's `turn_on` is 09-20, although Rae has time for seven samples a week.
3. **A manuscript that's accepted just before midnight counts on that whole day.** At a pace of 245,
   a full manuscript of 1,990 pages was accepted at 23:58. Three minutes later 30 pages were at
   risk, and an idle poetry genre refused a sample, with `reopens_on` 05-03.
4. **One long full manuscript can take another writer's kept room.** At a pace of 280, Rae requests
   Ann's and Bob's. Ann's 2,000 pages are accepted, and Bob's 400, for which room was kept, get
   `no_room` with a date three days later.
