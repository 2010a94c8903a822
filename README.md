# Manuscript Intake Allowance

An HTTP service that sets how many submissions a literary agency accepts in each genre, from its
readers' real pace and the pages already waiting. A writer gets either acceptance with an expected
date, or an estimate of when to try again. NOTES.md has the detailed rules and the open questions.

## Running it

    stet build
    ADMIN_NAME=boss ADMIN_PASSWORD='a long password' tmp/main

It listens on 127.0.0.1:8080 and keeps its data in data/, unless HOST, PORT or DATA say otherwise.
The admin is the agency's *staff*. Anyone may join as a *writer*, and staff make a member a *reader*.
In another shell:

    token() {
      curl -s "127.0.0.1:8080/$1" -d "name=$2&password=a+long+password" |
        sed 's/.*"token":"\([^"]*\)".*/\1/'
    }
    api() {
      curl -s -H "Authorization: Bearer $1" -X "$2" "127.0.0.1:8080$3" ${4:+--json} ${4:+"$4"}
    }
    boss=$(token login boss) rae=$(token join rae) ann=$(token join ann)

    api $boss PUT /genres/crime '{"sample_pages":50,"full_pages":400,"full_percent":10}'
    api $boss PUT /readers/rae '{"starting_pace":700}'
    api $rae PUT /readers/rae/genres '{"genres":["crime"]}'
    api $ann GET /allowances
    api $ann POST /submissions '{"genre":"crime","title":"The Long Wait","pages":50}'

Crime has an allowance of 7 a week: 700 pages, at 50 for each sample and 40 kept for the full
manuscript that it may lead to. Ann gets 201, with an `expected_on` and the promised `due_on`. A
refusal is a 409, whose `error` is `no_room` or `writer_limit`, and whose `reopens_on` is a date, or
null if none is in sight.

## Routes

| Route | Who | Body, or what it shows |
|-|-|-|
| `POST /join`, `/login` | anyone | `name`, `password` |
| `POST /logout` | members | |
| `GET /policy`, `/genres`, `/healthz` | anyone | |
| `PUT /policy` | staff | `response_weeks`, and a `writer_limit` of samples in `limit_weeks` |
| `PUT`, `DELETE /genres/:name` | staff | the longest `sample_pages`, the typical `full_pages`, and the `full_percent` of samples that lead to one |
| `PUT`, `DELETE /readers/:name` | staff | `starting_pace`, in pages a week |
| `PUT`, `DELETE /writers/:name/limit` | staff | `limit`, in place of the policy's |
| `POST /backlog` | staff | what was already waiting: `genre`, `title`, `kind` (`sample` or `full`), `pages`, `due_on` |
| `GET /capacity` | staff | paces, and the pages that are waiting, kept or at risk |
| `GET /readers/:name` | that reader, staff | their pace, and their part of the plan, which is null while the agency is behind |
| `PUT /readers/:name/genres` | that reader, staff | `genres` |
| `PUT`, `DELETE /readers/:name/absences/:first` | that reader, staff | `last`; both are dates such as 2027-03-01, and both are days away |
| `GET /queue` | readers, staff | open submissions, with the earliest due first |
| `POST /submissions/:id/pages` | its genre's readers | `pages` just finished; record them before answering |
| `POST /submissions/:id/answer` | its genre's readers, staff | `answer`: `decline`, `request_full` or `offer` |
| `GET /allowances` | members | each genre's allowance for this week, and what's left |
| `POST /submissions` | members who aren't readers | `genre`, `title`, `pages` |
| `GET /submissions` | members | their own |
| `GET /submissions/:id` | its writer, its genre's readers, staff | |
| `POST /submissions/:id/full` | its writer, unless they read its genre | `pages`, once it's been requested |
| `POST /submissions/:id/withdraw` | its writer | |
| `GET /writers/:name/limit` | that writer, staff | how much of it is used |

The two lists of submissions take `?limit=`, and `?from=` with the last reply's `next`. Send an
`Idempotency-Key` header to make a submission or a record of pages safe to retry.

## How sure it is

**Checked on every call,** by a check that's proved to pass exactly the sound plans:
- A manuscript is accepted only with a plan that gives every waiting page to a reader of its genre by
  its date, and promises no reader's day twice. For a sample, the plan also leaves all the room that's
  kept for full manuscripts.
- All the genres' remaining allowances fit in one such plan together.

Checked on every saved change: no writer goes over their limit.

**Proved:**
- A refusal changes no stored data, so it can't use a writer's limit.
- A sample is accepted only while its genre has allowance left, and is expected no later than it's
  due.
- No route can remove a submission, change its writer or move its date. A full manuscript gets a date
  of its own.
- A plan is offered nothing on a day that the reader is away, and no more than the day's share of
  their pace.
- The test for access gives someone who is only a writer no submission but their own. That every
  route asks it is only tested.

**Only tested:**
- Gathering the waiting pages, the kept room, the readers' history and a writer's count from the
  stored rows, and most of the pace estimate.
- That a plan is found whenever there is one, which is compared with a library's maximum flow.
- The sizes and fairness of the allowances, the expected date and the reopening estimate.
- That readers who keep their pace and follow the plan are never late, over six simulated weeks.
- Simultaneous requests, crashes and disk faults, and the built server at its largest size. There an
  acceptance took about 40 ms, and the longest search for a reopening date about half a second.
