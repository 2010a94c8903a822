// A writer's own limit on samples.
import tasks
import server/scenarios { day, wait }
import ./agencies { with_agency }
import ./requests {
  accepted, add_reader, answer, limit_used, outcome, read, set_limit, set_policy, sign_up, submit,
}

with scenarios

test "a refusal for lack of room doesn't use the writer's limit" {
  with_agency((boss, _) => {
    expect set_policy(boss, weeks: 2, writer_limit: 1).status() == 204
    ann = sign_up("ann")
    for _ in 0..3 { expect submit(ann, "poetry").text_at("error") == "no_room" }
    expect limit_used(ann) == 0

    _ = accepted(ann)
    expect ann.get("/writers/ann/limit").body
      == `{"limit":1,"limit_weeks":4,"used":1,"free_on":"2027-03-29"}`

    refused = submit(ann)
    expect outcome(refused) == "409 writer_limit"
    expect refused.text_at("reopens_on") == "2027-03-29"
    _ = accepted(sign_up("bo"))
  })
}

test "staff give one writer a limit of their own" {
  with_agency((boss, _) => {
    ann = sign_up("ann")
    expect set_limit(ann, "ann", 9).status() == 403
    expect sign_up("bo").get("/writers/ann/limit").status() == 403

    expect set_limit(boss, "ann", 0).status() == 204
    refused = submit(ann)
    expect refused.text_at("error") == "writer_limit" and refused.json_at("reopens_on") == "null"

    expect boss.delete("/writers/ann/limit").status() == 204
    _ = accepted(ann)
  })
}

test "a writer's limit comes back on the day that they were told" {
  with_agency((boss, rae) => {
    expect set_policy(boss, weeks: 2, writer_limit: 1).status() == 204
    ann = sign_up("ann")
    expect answer(rae, accepted(ann), "decline").status() == 200

    wait(27 * day)
    expect submit(ann).text_at("reopens_on") == "2027-03-29"
    wait(day)
    _ = accepted(ann)
  })
}

test "a writer can't get past their limit, nor readers past the last page, by acting at once" {
  with_agency((boss, rae) => {
    expect set_policy(boss, weeks: 2, writer_limit: 2).status() == 204
    (ann, sam) = (sign_up("ann"), add_reader(boss, "sam", ["crime"], 700))
    path = accepted(ann)
    statuses = simulate(only: [], () => tasks.map_index(4, at => match at {
      0 => read(rae, path, 30).status()
      1 => read(sam, path, 30).status()
      else => submit(ann).status()
    }))

    expect statuses.sorted() == [200, 201, 409, 409]
  })
}
