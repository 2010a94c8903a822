# Manuscript Intake Allowance

An HTTP service that sets how many submissions a literary agency accepts in each genre, from its
readers' real pace and the pages already waiting. A writer gets either acceptance with an expected
date, or an estimate of when to try again. Or they can join a genre's waiting list, and be accepted
in turn. Staff can move a sample that was sent to the wrong genre. NOTES.md has the detailed rules.

## Running it

    stet build
    ADMIN_NAME=boss ADMIN_PASSWORD='a long password' tmp/main

It listens on 127.0.0.1:8080 and keeps its data in data/, unless HOST, PORT or DATA say otherwise.
The admin is the agency's *staff*. Anyone may join as a *writer*, and staff make a member a *reader*.
In another shell:

    token() {
      curl -s "127.0.0.1:8080/$1" -d "name=$2&password=a+long+password" |
        sed 's/.*"token":"\([^"]*\)".*/\1/'
    }
    api() {
      curl -s -H "Authorization: Bearer $1" -X "$2" "127.0.0.1:8080$3" ${4:+--json} ${4:+"$4"}
    }
    boss=$(token login boss) rae=$(token join rae) ann=$(token join ann)

    api $boss PUT /genres/crime '{"sample_pages":50,"full_pages":400,"full_percent":10}'
    api $boss PUT /readers/rae '{"starting_pace":700}'
    api $rae PUT /readers/rae/genres '{"genres":["crime"]}'
    api $ann GET /allowances
    api $ann POST /submissions '{"genre":"crime","title":"The Long Wait","pages":50}'

Crime has an allowance of 7 a week: 700 pages, at 50 for each sample and 40 kept for the full
manuscript that it may lead to. Ann gets 201, with an `expected_on` and the promised `due_on`. A
refusal is a 409, whose `error` is `no_room` or `writer_limit`, and whose `reopens_on` is a date, or
null if none is in sight.

At a slower pace, Ann's sample fills the week, so Bob joins the waiting list:

    api $boss PUT /readers/rae '{"starting_pace":90}'
    bob=$(token join bob)
    id=$(api $bob POST /waitlist '{"genre":"crime","title":"Next in Line","pages":50}' |
      sed 's/.*"id":"\([^"]*\)".*/\1/')
    api $bob GET /waitlist/$id

His entry is `waiting` at `position` 1, with next Monday as its `turn_on`, and until it's accepted a
direct crime sample gets `no_room`. The service accepts it within seconds of there being a place,
and the entry then shows the id of its `submission`:

    api $boss PUT /readers/rae '{"starting_pace":700}'
    sleep 2; api $bob GET /waitlist/$id

If it's the queue that has no room for him, the time that comes free builds up for his entry, and
genres that share his readers get only their own turns until there's enough.

## What staff should know

- A reader's pace is capped at their best week of the last 56 days, or their starting pace if that's
  higher. The cap makes no allowance for absences, so a reader who was away for part of every week
  may be rated below what they could read in a whole one.
- A starting pace that's too high needs correcting by staff, with `PUT /readers/:name`. The cap
  never goes below it, and it comes back whenever the reader has had too few busy days to go by.
- A pace makes no allowance for which weekdays its reader was away. At 246, one who's away on a
  Sunday, her day of 36 pages, can drop to 245, and a queue with no time to spare then closes every
  genre.
- An overdue genre goes first, even if the genres that share its readers lose their week's share
  while its room builds up. If two such genres have long lists of samples that each take a month's
  reading, a third genre's writers get in only by joining its list.
- A name never shows who owns an address. Anyone may join as `ann@example.com`, and nothing confirms
  that it's theirs, so check whose account it is before you enroll it or raise its limit.

## What the dates can't foresee

`reopens_on` and `turn_on` are estimates, and hold no place.
- They foresee a change of pace only for readers who have no pages waiting today in any of their
  genres. The others are taken to keep today's pace, even after they'd have finished those pages. So
  while a stalled reader's pages still wait, writers may get a late date, or none.
- They suppose that the lists are served as the weeks pass, that those samples are then read like
  any others, and that nobody else joins, leaves or submits.
- They leave out the entries that are held today. One whose hold ends still has its position, and
  puts off those behind it.
- After the first possible week they try only Mondays, for a year, so a turn may come sooner.
- A reopening date is exact only where no pages and no entries are waiting.
- They suppose that the room which samples keep is needed. Declining frees it sooner, and where
  genres compete, that can bring one's turn forward and put another's off.
- Where room is short, a short sample may leave enough for another on the same day, and where genres
  compete for it, each day's turns matter. An estimate counts those places again only so many times:
  several hundred in a small agency, and a dozen or so at the largest. After that, it leaves the
  spare room for the next day that it tries, so a later date may be off in either direction.

## Routes

| Route | Who | Body, or what it shows |
|-|-|-|
| `POST /join`, `/login` | anyone | `name`, `password` |
| `POST /logout` | members | |
| `GET /policy`, `/genres`, `/healthz` | anyone | |
| `PUT /policy` | staff | `response_weeks`, and a `writer_limit` of samples in `limit_weeks` |
| `PUT`, `DELETE /genres/:name` | staff | the longest `sample_pages`, the typical `full_pages`, and the `full_percent` of samples that lead to one |
| `PUT`, `DELETE /readers/:name` | staff | `starting_pace`, in pages a week |
| `PUT`, `DELETE /writers/:name/limit` | staff | `limit`, in place of the policy's |
| `POST /backlog` | staff | what was already waiting: `genre`, `title`, `kind` (`sample` or `full`), `pages`, `due_on` |
| `GET /capacity` | staff | paces, and the pages that are waiting, kept or at risk |
| `GET /readers/:name` | that reader, staff | their pace, and their part of the plan, which is null while the agency is behind |
| `PUT /readers/:name/genres` | that reader, staff | `genres`, none of which has the reader's own pages waiting |
| `PUT`, `DELETE /readers/:name/absences/:first` | that reader, staff | `last`; both are dates such as 2027-03-01, and both are days away |
| `GET /queue` | readers, staff | open submissions, with the earliest due first |
| `POST /submissions/:id/pages` | its genre's readers | `pages` just finished; record them before answering |
| `POST /submissions/:id/answer` | its genre's readers, staff | `answer`: `decline`, `request_full` or `offer` |
| `POST /submissions/:id/move` | staff | the `genre` that a sample belongs in. It keeps its dates, and a writer's gets `no_room` if that genre can't take it |
| `GET /allowances` | members | each genre's allowance for this week, what's left, and how many are on its `waitlist` |
| `POST /submissions` | members who aren't readers | `genre`, `title`, `pages` |
| `GET /submissions` | members | their own |
| `GET /submissions/:id` | its writer, its genre's readers, staff | |
| `POST /submissions/:id/full` | its writer, unless they read its genre | `pages`, once it's been requested |
| `POST /submissions/:id/withdraw` | its writer | |
| `POST /waitlist` | members who aren't readers | `genre`, `title`, `pages` |
| `GET /waitlist` | members | `entries`: their own, newest first, or for staff all that are waiting, oldest first |
| `GET /waitlist/:id` | its writer, staff | the entry, with its `turn_on` |
| `POST /waitlist/:id/leave` | its writer, staff | |
| `GET /writers/:name/limit` | that writer, staff | how much of it is used |

The lists of submissions and entries take `?limit=`, and `?from=` with the last reply's `next`. Send
an `Idempotency-Key` header to make a submission, an entry or a record of pages safe to retry.

## How sure it is

The rules' numbers are those in NOTES.md. The proofs take the store and sign-in at their word, and
most say nothing of a request that panics, which saves nothing. They're about what's stored and
planned. That a route stores what it was sent, and that a reply shows the stored values, is mostly
only tested.

**Checked at run time,** by a check that's proved to pass exactly the sound plans:
- A manuscript is accepted only with a plan that gives every waiting page to a reader of its genre
  by its date, and promises no reader's day twice. For a sample, the plan also has its own kept
  room, and as much of the earlier kept room as was found to fit without it (rules 1, 2 and 5).
  That's checked whenever one is accepted, by any route.
- No plan could have kept more of that room than was found (rule 5). This has a check of its own,
  which is proved to pass only if that's so.
- If every waiting page could be read in time before a writer's sample is moved, that's still so
  afterward, and no more of the kept room fails to fit (rules 1, 2 and 5).
- All the genres' remaining allowances fit in one such plan together.

None of that keeps the agency on time afterward. Accepted pages can be put at risk by a lower pace,
an absence, a reader who retires or changes genres, or entering or moving the earlier backlog.

Each saved change is also checked for the limits on genres, readers and open submissions, and for
removing a genre that's in use.

**Proved for every route, and for the task that serves the lists:**
- No new sample takes a writer over their limit, or a genre over the allowance that it had left. A
  writer's sample from this week is moved only to a genre that has a place, with that sample left
  out (rules 3 and 4). How it's left out, and how large an allowance should be, are only tested.
- A sample leaves its week's count exactly when it's withdrawn unread and unanswered, and takes no
  other with it. If it's moved, it counts for the same week, in its new genre alone. No change to a
  sample alters its writer's count (rules 3 and 4).
- A writer's submission starts as a sample, dated today and no longer than its genre allows. Every
  accepted manuscript starts unread, is due in the policy's weeks, and is expected no later.
- No submission is removed, and its writer and title never change. Nor do a manuscript's length and
  dates, until the requested full manuscript takes its place with its own (rule 6).
- Only staff change a submission's genre, and only at the `sample` stage. The new genre exists, and
  allows the length of a writer's sample. Its writer, title, pages, pages read and dates stay as
  they were (rule 6).
- Only its writer sends a submission, directly or by their entry, or withdraws it. Staff do so for
  the earlier backlog. Any other change is made by staff or a reader of its genre, and never by its
  writer (rule 7).
- While an entry is waiting and isn't held, the only writer's sample that can enter its genre is its
  own, an older entry's, or one that was sent before it joined and is moved there (rule 9).
- An entry is never removed or altered, and stops waiting at most once. If it's accepted, the same
  change adds one sample, with its writer, genre, title and pages (rule 10).
- Only its writer adds an entry, and only they or staff make it leave.
- Nobody comes to read a genre in which their own pages are waiting, so a plan never counts on a
  writer to read their own (rule 1). In data from a build without this rule, such a case lasts until
  those pages stop waiting.
- A submission is shown only to its writer, staff and its genre's readers (rule 7). That covers every
  reply that's made by `views.of`, as all of today's are. A route that copied a title into a reply of
  its own would be left to the tests. In the same way, `views.of_entry` shows an entry only to its
  writer and staff.

Those rules go by the stored limits, terms and readers, and who may change those is only tested.
Readers choose their own genres, so rule 7 doesn't keep a submission from a reader who wants it.

**Proved of the functions that the routes call:**
- Plans start from every stored submission's unread pages and kept room, each counted once, and from
  each stored reader once, with their absences, today's pages and no genre that isn't theirs. A
  writer's count and a week's count have every stored sample that they should, and no other.
- A plan gives a reader nothing on a day that they're away, and no more than the day's share of
  their pace. That it leaves out the time they've already used today is partly proved, and otherwise
  tested.
- No pace, today's or a foreseen one, is above both the starting pace and the best week of the 56
  days before, in the history that it's worked out from (rule 12). Gathering that history, which
  leaves out pages from before retiring, is only tested, as is most of the rest of the pace.
- A refusal changes no stored data, so it can't use a writer's limit (rule 3).
- A move that's refused, or that names the sample's own genre, changes nothing. No move changes an
  entry, or the pages that a reader has recorded.
- Joining and leaving change nothing but the list, so they can't use a writer's limit (rule 3).
- A sample that's otherwise allowed is refused for its writer's limit exactly when that's used up.
- A manuscript that's sent is refused for lack of room only if the search for room finds none, or
  it's a sample that would jump a list. That the search misses no room is only tested.
- A waiting entry is held exactly when its writer is a reader or at their limit, or it's too long.
- The search for entries to set room aside for never finds one that's held.
- Looking up a submission gives the same row or refusal whether or not one that the caller may not
  see exists.

**Only tested:**
- That room is found whenever there is some. The search for a plan is compared with a library's
  maximum flow, and so are the allowances, including where the kept room doesn't all fit.
- Gathering the readers' history, and most of the pace estimate. Over months of generated requests,
  the paces, counts and acceptances are compared with a plain ledger that shares no code with them.
- What a move does to paces, and whether a moved sample fits, even while the agency is behind. Both
  are compared with that ledger. Only examples show the order of a move's refusals, and that the
  others refuse no more than they should.
- That recording just what each day offers never changes the pace of a reader who is never away.
- The sizes and fairness of the allowances, and when room is set aside for an entry.
- That other genres can't keep an entry waiting (rule 11). That's tried in drawn agencies with three
  genres, shared readers and samples of any size, whose other writers take every place that they
  can.
- The expected date, which is compared with the day on which following the plan finishes the pages.
- The reopening estimate, which is compared with what then happens to the stored queue. Where each
  genre has one reader, that includes late pages and kept room. With shared readers it's for an
  agency that's on time and keeps no room, and kept room has one example. Where nothing is waiting,
  it includes shared readers, requests, changing paces and the writer's limit (rule 8).
- That the lists are served promptly, oldest first over all genres, until no more would be accepted.
  That's compared with trying every entry's sample in turn.
- The refusals for joining, the limit of 200, the positions, and which word a hold shows.
- The dates where entries are waiting. They're compared with what then happens where each genre has
  one reader and only requests keep room, and where all readers cover every genre and no room is
  kept. With shared readers and samples' kept room, only today's turns and two examples are.
- That no other reply tells another writer or a reader an entry's title or its writer.
- That no other reply, count or cursor tells another writer a submission's title, its writer, or
  whether it had an offer or was declined. Timing isn't tested.
- Who may enroll a reader, and see or edit a reader's record, a writer's limit or the agency's terms.
- That every route reaches any name that can join (rule 13), and that a blank title is refused.
- That readers who keep their pace and follow the plan are never late, over six simulated weeks.
- Simultaneous requests, crashes and disk faults, and the built server at its largest size, under
  drawn promises, paces and genres, some of them overfull. There an acceptance usually took under
  0.1 s, and the slowest about half a second, during which other writes wait. The longest search for
  a reopening date took about two and a half seconds, or with every list full, about four and a
  half. Entries are accepted one at a time, with other requests in between, so thousands take
  minutes. The slowest move took about a quarter of a second.
