// How the dates in refusals and entries allow for the waiting lists.
import server/scenarios
import ./agencies { line_up, with_agency, with_full_week }
import ./requests {
  accepted, answer, joined, log_in, refusal, send_full, set_absence, set_limit, set_policy, sign_up,
}

with scenarios

test "a reopening date allows for the limit that the writer's own entry will use" {
  with_full_week((boss, _) => {
    ann = sign_up("ann")
    _ = joined(ann)
    expect refusal(ann) == ("no_room", "2027-03-08")
    expect set_limit(boss, "ann", 1).status() == 204
    expect refusal(ann) == ("no_room", "2027-09-06")
  })
}

test "a date supposes that the list is served while the writer waits for their limit" {
  with_full_week((boss, _) => {
    _ = line_up(14)
    expect set_limit(boss, "other0", 1).status() == 204
    (weeks, reopens_on) = each((2, "2027-03-22"), (3, "2027-03-22"), (4, "2027-03-29"))
    expect set_policy(boss, weeks: 8, writer_limit: 3, limit_weeks: weeks).status() == 204
    expect refusal(log_in("other0")) == ("writer_limit", reopens_on)
  })
}

test "dates leave out an entry that's held today" {
  with_full_week((boss, _) => {
    (paths, ann) = (line_up(8), sign_up("ann"))
    expect set_limit(boss, "writer1", 0).status() == 204
    expect boss.get(paths[7]).text_at("turn_on") == "2027-03-08"
    expect refusal(ann) == ("no_room", "2027-03-15")
    expect set_limit(boss, "writer2", 0).status() == 204
    expect refusal(ann) == ("no_room", "2027-03-08")
  })
}

test "a full manuscript's date allows for the samples that the list will add" {
  with_agency((_, rae) => {
    ann = sign_up("ann")
    paths = List.filled_by(7, _ => accepted(ann))
    expect answer(rae, paths[0], "request_full").status() == 200
    for path in paths[1..] { expect answer(rae, path, "decline").status() == 200 }
    expect set_absence(rae, "rae", "2027-03-01", "2027-03-07").status() == 204
    expect send_full(ann, paths[0], 1_500).text_at("reopens_on") == "2027-03-08"

    _ = joined(sign_up("bo"))
    expect send_full(ann, paths[0], 1_500).text_at("reopens_on") == "2027-03-15"
  })
}
