# Notes

## Open questions
- **Should one late manuscript close every genre?** SPEC.md accepts a submission only if *all*
  waiting pages can be read in time, and the service takes that literally. While any page is overdue
  or can't be read by its date, nothing is accepted, even in a genre with other readers. Reading or
  answering the late manuscript reopens the intake.
- **May a requested full manuscript be refused?** It's taken to be a submission too, so it's refused
  if its pages can't be read in time. It may use the room that was kept for full manuscripts, and
  the request stays open.
- **May readers share a manuscript?** SPEC.md assigns pages and not manuscripts, so they may.

## Rules that must always hold
1. My submission is accepted only if it, and everything else that's waiting, can be read on time by
   readers of the right genre, at their estimated pace.
2. No page of a reader's time is promised twice, however many genres they cover, and none is
   promised while they're away.
3. Being turned away for lack of room never uses up any of my own limit.
4. No writer gets in more samples than their own limit, or than the genre's allowance for the week.
5. New samples never take the room that's kept for full manuscripts.
6. The date that I was promised never moves, and my accepted submission is never lost.
7. No other writer can see or change my submission.
