# Manuscript Intake Allowance

A literary agency promises to answer each writer within a set number of weeks. This HTTP service
helps it keep that promise, by accepting only what its readers can read in time. It works out how
fast they really read, and from that how many submissions each genre can take this week. A writer
is either accepted with an expected date, or told when to try again. They can also join a genre's
waiting list, and be accepted in turn.

## Terms

- *Staff* run the agency. Anyone may join as a *writer*, and staff make a member a *reader*.
- A submission starts as a *sample*, which a reader reads and answers. The answer may be a request
  for the *full manuscript*. The *earlier backlog* is what the agency had already promised to answer
  before it took up this service.
- The *policy* sets the weeks in which an answer is due, and each writer's *limit* on samples. It
  starts as an answer in 8 weeks, and 3 samples in 26 weeks.
- A reader's *pace* is the pages that they read in a week. Staff give them a *starting pace*, which
  stands in until their recorded pages show the real one.
- The *queue* has the submissions that are still open, and their unread pages are *waiting*. The
  *plan* gives each waiting page to a reader of its genre, on a day no later than it's due. Pages
  that are late, or that no plan has time for, are *at risk*.
- *Room* is reading time that's still free before a new submission would be due. *Kept room* is time
  that's saved for full manuscripts which haven't arrived. An unanswered sample keeps its genre's
  `full_percent` of `full_pages`, and a request keeps all of `full_pages`.
- A *place* lets one more sample into a genre this week. A genre's *allowance* is its places for the
  week, whether they've been used or not.
- An *entry* is a sample on a waiting list. It's *held* while its writer is a reader or at their
  limit, or it's too long for its genre. A held entry is passed over, and keeps its position.
- Genres that share readers are *linked*, and take turns at the places. If an entry has no room in
  its genre's turn, what room there is gets *set aside* for it until there's enough. Its genre is
  *overdue* once it has waited, with no sample accepted there, for as many whole weeks as there are
  linked genres.

## Running it

    stet build
    ADMIN_NAME=boss ADMIN_PASSWORD='a long password' tmp/main

The service listens on 127.0.0.1:8080 and keeps its data in data/, unless HOST, PORT or DATA say
otherwise. The admin is the agency's staff.

### A sample, from sending to answer

In another shell, define three helpers, log in as staff, and let Rae and Ann join:

    token() {
      curl -s "127.0.0.1:8080/$1" -d "name=$2&password=a+long+password" |
        sed 's/.*"token":"\([^"]*\)".*/\1/'
    }
    api() {
      curl -s -H "Authorization: Bearer $1" -X "$2" "127.0.0.1:8080$3" ${4:+--json} ${4:+"$4"}
    }
    id_of() { sed 's/.*"id":"\([^"]*\)".*/\1/'; }
    boss=$(token login boss) rae=$(token join rae) ann=$(token join ann)

Staff add a genre and make Rae a reader, and she takes the genre on:

    api $boss PUT /genres/crime '{"sample_pages":50,"full_pages":400,"full_percent":10}'
    api $boss PUT /readers/rae '{"starting_pace":700}'
    api $rae PUT /readers/rae/genres '{"genres":["crime"]}'
    api $ann GET /allowances

Crime has an allowance of 7. Rae reads 700 pages a week, and each sample takes 50 of them and keeps
room for 40 more. Ann sends hers:

    sample=$(api $ann POST /submissions '{"genre":"crime","title":"The Long Wait","pages":50}' |
      id_of)
    api $ann GET /submissions/$sample

It's accepted, with today as its `expected_on`, and a promised `due_on` in eight weeks. A refusal
would have been a 409, whose `error` is `no_room` or `writer_limit`, and whose `reopens_on` is a
date, or null if none is in sight.

Rae finds the sample in her queue, records the pages that she has read, and answers it:

    api $rae GET /queue
    api $rae POST /submissions/$sample/pages '{"pages":50}'
    api $rae POST /submissions/$sample/answer '{"answer":"decline"}'
    api $ann GET /submissions/$sample

Ann now sees 50 `pages_read`, and the `stage` `declined`.

### The waiting list

At a slower pace, Ann's sample has used the week's only place, so Bob joins the list:

    api $boss PUT /readers/rae '{"starting_pace":90}'
    bob=$(token join bob)
    entry=$(api $bob POST /waitlist '{"genre":"crime","title":"Next in Line","pages":50}' | id_of)
    api $bob GET /waitlist/$entry

His entry is `waiting` at `position` 1, with next Monday as its `turn_on`. Until it's accepted, a
crime sample that's sent directly gets `no_room`. The service accepts it within seconds of there
being a place, and the entry then shows the id of its `submission`:

    api $boss PUT /readers/rae '{"starting_pace":700}'
    sleep 2; api $bob GET /waitlist/$entry

## What staff should know

- A reader's pace is capped at their best week of the last 56 days, or their starting pace if that's
  higher. The cap makes no allowance for absences, so a reader who was away for part of every week
  may be rated below what they could read in a whole one.
- A pace makes no allowance for which weekdays its reader was away. At a pace of 246, Sunday has 36
  pages and the other days 35, so a reader who's away on a Sunday can drop to 245. A queue with no
  time to spare then closes every genre.
- A starting pace that's too high needs correcting by staff, with `PUT /readers/:name`. The cap
  never goes below it, and it comes back whenever the reader has had too few busy days to go by.
- An overdue genre goes first, even if linked genres lose their week's share while its room builds
  up. If two linked genres have long lists of samples that each take a month's reading, a third
  genre's writers get in only by joining its list.
- Accepting only what fits doesn't keep the agency on time afterward. Accepted pages can be put at
  risk by a lower pace, an absence, a reader who retires or changes genres, or entering or moving
  the earlier backlog.
- Readers choose their own genres, so any reader can reach any submission. Enroll only those whom
  you trust.
- A name never shows who owns an address. Anyone may join as `ann@example.com`, and nothing confirms
  that it's theirs, so check whose account it is before you enroll it or raise its limit.

## What the dates can't foresee

A refusal's `reopens_on` and an entry's `turn_on` are estimates, and reserve no place.
- They foresee a change of pace only for readers who have no pages waiting today in any of their
  genres. The others are taken to keep today's pace, even after they'd have finished those pages. So
  while a stalled reader's pages still wait, writers may get a late date, or none.
- They suppose that the lists are served as the weeks pass, that those samples are then read like
  any others, and that nobody else joins, leaves or submits.
- They leave out the entries that are held today. One whose hold ends still has its position, and
  puts off those behind it.
- After the first possible week they try only Mondays, for a year, so a turn may come sooner.
- A reopening date is exact only where no pages and no entries are waiting.
- They suppose that the room which samples keep is needed. Declining frees it sooner, and where
  genres compete, that can bring one's turn forward and put another's off.
- Where room is short, a short sample may leave enough for another on the same day, and where genres
  compete for it, each day's turns matter. An estimate counts those places again only so many times:
  several hundred in a small agency, and a dozen or so at the largest. After that, it leaves the
  spare room for the next day that it tries, so a later date may be off in either direction.

## Routes

| Route | Who | Body, or what it shows |
|-|-|-|
| `POST /join`, `/login` | anyone | `name`, `password` |
| `POST /logout` | members | |
| `GET /policy`, `/genres`, `/healthz` | anyone | |
| `PUT /policy` | staff | `response_weeks`, and a `writer_limit` of samples in `limit_weeks` |
| `PUT`, `DELETE /genres/:name` | staff | the longest `sample_pages`, the typical `full_pages`, and the `full_percent` of samples that lead to one |
| `PUT`, `DELETE /readers/:name` | staff | `starting_pace`, in pages a week |
| `PUT`, `DELETE /writers/:name/limit` | staff | `limit`, in place of the policy's |
| `POST /backlog` | staff | what was already waiting: `genre`, `title`, `kind` (`sample` or `full`), `pages`, `due_on` |
| `GET /capacity` | staff | paces, and the pages that are waiting, kept or at risk |
| `GET /readers/:name` | that reader, staff | their pace, and their part of the plan, which is null while the agency is behind |
| `PUT /readers/:name/genres` | that reader, staff | `genres`, none of which has the reader's own pages waiting |
| `PUT`, `DELETE /readers/:name/absences/:first` | that reader, staff | `last`; both are dates such as 2027-03-01, and both are days away |
| `GET /queue` | readers, staff | open submissions, with the earliest due first |
| `POST /submissions/:id/pages` | its genre's readers | `pages` just finished; record them before answering |
| `POST /submissions/:id/answer` | its genre's readers, staff | `answer`: `decline`, `request_full` or `offer` |
| `POST /submissions/:id/move` | staff | the `genre` that a sample belongs in. It keeps its dates, and a writer's gets `no_room` if that genre can't take it |
| `GET /allowances` | members | each genre's allowance for this week, what's left, and how many are on its `waitlist` |
| `POST /submissions` | members who aren't readers | `genre`, `title`, `pages` |
| `GET /submissions` | members | their own |
| `GET /submissions/:id` | its writer, its genre's readers, staff | |
| `POST /submissions/:id/full` | its writer, unless they read its genre | `pages`, once it's been requested |
| `POST /submissions/:id/withdraw` | its writer | |
| `POST /waitlist` | members who aren't readers | `genre`, `title`, `pages` |
| `GET /waitlist` | members | `entries`: their own, newest first, or for staff all that are waiting, oldest first |
| `GET /waitlist/:id` | its writer, staff | the entry, with its `turn_on` |
| `POST /waitlist/:id/leave` | its writer, staff | |
| `GET /writers/:name/limit` | that writer, staff | how much of it is used |

The lists of submissions and entries take `?limit=`, and `?from=` with the last reply's `next`. Send
an `Idempotency-Key` header to make a submission, an entry or a record of pages safe to retry.

## How sure it is

Something that's **proved** holds for every input, and for every route and the task that serves the
lists, unless it's said of one function. Something that's **checked** is tried as the service runs,
and a request that fails the check saves nothing. Something that's **only tested** has been tried on
examples or drawn cases. The rules' numbers are those in NOTES.md.

The proofs take the store and sign-in at their word, and most say nothing of a request that panics,
which saves nothing. They're about what's stored and planned. That a route stores what it was sent,
and that a reply shows the stored values, is mostly only tested.

### What a writer can rely on

**Your promise stands (rule 6).** It's proved that your submission starts as a sample, dated today
and no longer than its genre allows. Each accepted manuscript starts unread, is due in the policy's
weeks, and is expected no later. No submission is removed, and its writer and title never change.
Nor do its length and dates, until the requested full manuscript takes its place with its own. Only
staff change its genre, only at the `sample` stage, and only to one that exists and allows its
length. A move leaves its pages read as they were, too.

**Your limit is used only by your accepted samples (rule 3).** It's proved that no new sample takes
you over your limit, and that no later change to a sample alters your count. The functions behind
the routes are proved to count every stored sample that they should and no other, and to refuse a
sample that's otherwise allowed for your limit exactly when that's used up. In them, a refused
manuscript changes no stored data, and joining and leaving change nothing but the list.

**Your work is private (rule 7).** It's proved that only you send or withdraw your submission, and
that any other change is made by staff or a reader of its genre, and never by you. Staff act for
the writers of the earlier backlog. Only you, staff and its genre's readers are shown it, and the
function that looks one up gives anyone else what it would if yours didn't exist. Only you add your
entry, and only you and staff see it or make it leave. The proofs about showing cover the replies
that `views.of` and `views.of_entry` make, as all of today's are.

It's only tested that no other reply, count or cursor tells another writer a submission's title,
writer or answer, or tells another writer or a reader an entry's title or writer. Timing isn't
tested.

**You keep your turn on a list (rules 9 to 11).** It's proved that while your entry is waiting and
isn't held, the only writer's sample that can enter its genre is yours, an older entry's, or one
that was sent before you joined and is moved there. Your entry is never removed or altered, and
stops waiting at most once. If it's accepted, the same change adds one sample, with its writer,
genre, title and pages. The function that decides on holds is proved to hold it exactly when you're
a reader or at your limit, or it's too long. The search for lists to set room aside for is proved to
find exactly those that have an entry which isn't held.

It's only tested that the lists are served promptly, oldest first over all genres, until no more
would be accepted. So are the refusals for joining, the limit of 200, the positions, which word a
hold shows, and when room is set aside. That other genres can't keep you waiting for good is tried
in drawn agencies with three genres, shared readers and samples of any size, whose other writers
take every place that they can.

**The dates are only tested (rule 8),** by comparing each with what then happens:
- The expected date is compared with the day on which following the plan finishes the pages.
- A reopening date is compared where each genre has one reader, with late pages and kept room. With
  shared readers it's compared for an agency that's on time and keeps no room, and kept room has one
  example. Where nothing is waiting, the comparison includes shared readers, requests, changing
  paces and the writer's limit.
- Where entries are waiting, the dates are compared where each genre has one reader and only
  requests keep room, and where all readers cover every genre and no room is kept. With shared
  readers and samples' kept room, only today's turns and two examples are.

### What the agency can rely on

**Nothing is accepted that can't be read in time (rules 1, 2 and 5).** Every acceptance is checked
against a plan that gives each waiting page to a reader of its genre by its date, and promises no
reader's day twice. For a sample, the plan also has its own kept room, and as much of the earlier
kept room as could fit without it. All the genres' remaining places are checked to fit in one such
plan together. If everything could be read in time before a writer's sample is moved, it's checked
that this is still so, and that no more of the kept room fails to fit. The check of a plan is proved
to pass exactly the sound ones, and the check of the kept room to pass only if no plan keeps more.

The functions that gather a plan's inputs are proved to count each submission's unread pages and
kept room once, and each reader once, with their absences, today's pages and no genre that isn't
theirs. A reader is given nothing on a day that they're away, and no more than the day's share of
their pace. Leaving out the time that they've already used today is partly proved, and otherwise
tested. It's proved that nobody comes to read a genre in which their own pages are waiting. In data
from a build without that rule, such a case lasts until those pages stop waiting.

It's only tested that readers who keep their pace and follow the plan are never late, over six
simulated weeks.

**Room is found when there is some.** The functions that accept a manuscript are proved
to refuse it for lack of room only if the search for room finds none, or it's a sample that would
jump a list. That the search misses no room is only tested, against a library's maximum flow. So are
the allowances, including where the kept room doesn't all fit. Their sizes and fairness are only
tested too.

**A week's allowance isn't exceeded (rule 4).** It's proved that no new sample takes a genre over
the places that it had left, and that a writer's sample from this week is moved only to a genre that
has a place with that sample left out. A sample leaves its week's count exactly when it's withdrawn
unread and unanswered, and takes no other with it. If it's moved, it counts for the same week, in
its new genre alone. The function that counts a week is proved to miss no sample and add none, and
the one that moves a sample to change no entry or recorded pages, and nothing at all if it refuses
or the genre is the same.

How a moved sample is left out, and whether it fits, even while the agency is behind, are only
tested. Only examples show the order of a move's refusals, and that the others refuse no more than
they should.

**A pace isn't inflated (rule 12).** The function that works out a pace, today's or a foreseen one,
is proved never to go above both the starting pace and the best week of the 56 days before, in the
history that it's given. Gathering that history, what retiring or a move does to it, and most of the
rest of the pace are only tested. Over months of drawn requests, the paces, counts, acceptances and
moves are compared with a plain ledger that shares no code with them. It's also tested that
recording just what each day offers never changes the pace of a reader who is never away.

**Staff stay in control (rule 13).** The proofs go by the stored limits, terms and readers. Who may
see or change those is only tested, and so is that every route reaches any name that can join, and
that a blank title is refused. Each change is checked for the limits on genres, readers and open
submissions, and for removing a genre that's in use.

**It copes with faults and load.** Simultaneous requests, crashes and disk faults are only tested.
So is the built server at its largest size, under drawn promises, paces and genres, some of them
overfull. There an acceptance usually took under 0.1 s, and the slowest about half a second, during
which other writes wait. The slowest move took about a quarter of a second. The longest search for a
reopening date took about two and a half seconds, or with every list full, about four and a half.
Entries are accepted one at a time, with other requests in between, so thousands take minutes.

## Working on it

NOTES.md has the rules that must always hold, and the details that this page leaves out. Run
`stet test` as you work, and `.ci/run` for every proof and test.

| To find | Look in |
|-|-|
| The routes | the files that src/main.stet lists |
| What's stored, and what guards each numbered rule | src/state.stet and src/rules.stet |
| How stored rows become a pace, a plan and an allowance | src/snapshot.stet, and then reader_history.stet, pace.stet, planner.stet and allowances.stet |
| Accepting a manuscript, and estimating a date | src/intake.stet and src/reopening.stet |
| The waiting lists | src/waitlist.stet, and the files whose names begin the same way |
| Tests that call the server, by subject | src/scenes/, whose helpers are in requests.tests and agencies.tests |
| Tests that run drawn agencies for weeks | src/simulations/ |
| The built server at its largest size | test/largest.py |
