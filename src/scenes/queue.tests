// The queue and the plan, and how readers work through them.
import server/scenarios
import ./agencies { with_agency, with_two_genres }
import ./requests {
  accepted, add_reader, answer, enter_backlog, read, send_full, set_genres, sign_up, submit,
}

with scenarios

test "a reader records pages and answers, which takes a submission off the queue" {
  with_agency((boss, rae) => {
    (ann, sam) = (sign_up("ann"), add_reader(boss, "sam", ["poetry"], 700))
    path = accepted(ann)
    expect [rae, boss, sam].map(client => client.get("/queue").int_at("submissions.size"))
      == [1, 1, 0]
    expect ann.get("/queue").status() == 403

    expect [ann, boss, sam].map(client => read(client, path, 1).status()) == [403, 403, 404]
    expect read(rae, path, 30).int_at("pages_read") == 30
    expect read(rae, path, 21).text_at("error") == "too_many_pages"

    expect answer(ann, path, "offer").status() == 403
    expect answer(rae, path, "decline").status() == 200
    expect answer(rae, path, "offer").text_at("error") == "wrong_stage"
    expect read(rae, path, 1).status() == 409
    expect ann.get(path).text_at("stage") == "declined"
    expect rae.get("/queue").int_at("submissions.size") == 0
  })
}

test "pages that were read today aren't promised again" {
  with_agency((_, rae) => {
    ann = sign_up("ann")
    for _ in 0..2 { expect read(rae, accepted(ann), 50).status() == 200 }
    expect submit(ann).text_at("expected_on") == "2027-03-02"
  })
}

test "a reader sees their part of the plan" {
  with_agency((boss, rae) => {
    sam = add_reader(boss, "sam", ["poetry"], 140)
    _ = accepted(sign_up("ann"), "poetry")
    expect rae.get("/readers/rae").json_at("plan") == "[]"

    plan = sam.get("/readers/sam")
    expect plan.int_at("plan.size") == 3
    expect plan.json_at("plan.2")
      == `{"on":"2027-03-03","genre":"poetry","due_on":"2027-03-15","pages":10}`
  })
}

test "a sample isn't expected after a backlog that's due later than it is" {
  with_agency((boss, rae) => {
    expect enter_backlog(boss, "full", 1_000, "2027-08-01").status() == 201
    reply = submit(sign_up("ann"))
    expect rae.get("/readers/rae").json_at("plan.0")
      == `{"on":"2027-03-01","genre":"crime","due_on":"2027-03-15","pages":50}`
    expect reply.text_at("expected_on") == "2027-03-01"
  })
}

test "the plan doesn't put a day's later samples ahead of one in another genre" {
  with_agency((_, rae) => {
    expect set_genres(rae, "rae", ["crime", "poetry"]).status() == 204
    ann = sign_up("ann")
    for genre in ["crime", "poetry"] {
      expect submit(ann, genre).text_at("expected_on") == "2027-03-01"
    }

    for _ in 0..2 { expect submit(ann).text_at("expected_on") == "2027-03-02" }
    reader = rae.get("/readers/rae")
    expect [0, 1, 2].map(at => reader.json_at("plan.{at}")) == [
      `{"on":"2027-03-01","genre":"crime","due_on":"2027-03-15","pages":50}`,
      `{"on":"2027-03-01","genre":"poetry","due_on":"2027-03-15","pages":50}`,
      `{"on":"2027-03-02","genre":"crime","due_on":"2027-03-15","pages":100}`,
    ]
  })
}

test "a full manuscript queues behind the samples that came before it" {
  with_agency((_, rae) => {
    ann = sign_up("ann")
    path = accepted(ann)
    expect answer(rae, path, "request_full").status() == 200
    expect submit(sign_up("bo")).text_at("expected_on") == "2027-03-01"
    expect send_full(ann, path, 1_000).text_at("expected_on") == "2027-03-11"

    queue = rae.get("/queue")
    expect [0, 1].map(at => queue.text_at("submissions.{at}.stage")) == ["sample", "full"]
  })
}

test "the earlier backlog is due within 26 weeks" {
  with_two_genres((boss, _, _) => {
    expect enter_backlog(boss, "full", 400, "2027-08-30").status() == 201
    expect enter_backlog(boss, "full", 400, "2027-08-31").status() == 400
  })
}

test "the queue is shown from 1 to 200 submissions at a time" {
  with_two_genres((_, rae, _) => {
    expect [0, 1, 200, 201].map(limit => rae.get("/queue?limit={limit}").status())
      == [400, 200, 200, 400]
  })
}
