// Enrolling readers, and their genres and absences.
import server/scenarios
import ./agencies { with_agency, with_two_genres }
import ./requests {
  accepted, add_reader, answer, by_genre, enroll, outcome, read, set_absence, set_genres, sign_up,
  submit,
}

with scenarios

test "a reader records their genres and absences" {
  with_agency((boss, rae) => {
    expect set_genres(rae, "rae", ["poetry", "crime", "poetry"]).status() == 204
    expect set_genres(rae, "rae", ["westerns"]).text_at("error") == "unknown_genre"
    expect rae.get("/readers/rae").json_at("genres") == `["crime","poetry"]`

    expect set_absence(rae, "rae", "2027-04-02", "2027-04-01").status() == 400
    expect set_absence(rae, "rae", "2027-04-01", "2027-04-01").status() == 204
    expect set_absence(boss, "rae", "2027-04-01", "9999-12-31").status() == 204
    expect boss.get("/readers/rae").json_at("absences")
      == `[{"first":"2027-04-01","last":"9999-12-31"}]`

    expect rae.delete("/readers/rae/absences/2027-04-01").status() == 204
    expect rae.delete("/readers/rae/absences/2027-04-01").status() == 404
  })
}

test "only staff enroll and retire readers, and nobody else sees or edits another reader" {
  with_agency((boss, rae) => {
    ann = sign_up("ann")
    expect enroll(ann, "ann", 1).status() == 403
    expect set_genres(ann, "ann", ["crime"]).status() == 404
    for other in [ann, add_reader(boss, "sam", ["crime"], 700)] {
      expect set_genres(other, "rae", []).status() == 403
      expect set_absence(other, "rae", "2027-04-01", "2027-04-01").status() == 403
      expect other.delete("/readers/rae/absences/2027-04-01").status() == 403
      expect other.get("/readers/rae").status() == 403
      expect other.get("/readers/nobody").status() == 403
    }

    expect enroll(boss, "rae", 1).status() == 204
    expect rae.get("/readers/rae").json_at("genres") == `["crime"]`

    expect rae.delete("/readers/rae").status() == 403
    expect boss.delete("/readers/rae").status() == 204
    expect rae.get("/readers/rae").status() == 404
  })
}

test "retiring drops a reader's genres and absences" {
  with_two_genres((boss, rae, _) => {
    expect set_absence(rae, "rae", "2027-04-01", "2027-04-09").status() == 204
    expect boss.delete("/readers/rae").status() == 204
    expect enroll(boss, "rae", 350).status() == 204
    expect rae.get("/readers/rae").body
      == `{"name":"rae","genres":[],"absences":[],"starting_pace":350,"pace":350,"plan":[]}`
  })
}

test "a reader has at most 50 absences, not counting old ones" {
  with_agency((_, rae) => {
    expect set_absence(rae, "rae", "2026-01-01", "2026-01-01").status() == 204
    for year in 2030..=2080 {
      status = set_absence(rae, "rae", "{year}-01-01", "{year}-01-01").status()
      expect status == if year < 2080 { 204 } else { 409 }
    }
  })
}

test "a writer takes on a genre only once their own pages are read, and can't answer those" {
  with_agency((boss, rae) => {
    ann = sign_up("ann")
    path = accepted(ann)
    expect enroll(boss, "ann", 700).status() == 204
    expect set_genres(ann, "ann", ["poetry"]).status() == 204
    for client in [ann, boss] {
      expect outcome(set_genres(client, "ann", ["crime", "poetry"])) == "409 own_pages"
    }

    expect read(rae, path, 50).status() == 200
    expect set_genres(ann, "ann", ["crime"]).status() == 204
    expect answer(ann, path, "offer").status() == 403 and read(ann, path, 1).status() == 403
  })
}

test "nothing is accepted while the only reader left for some pages is their own writer" {
  with_agency((boss, _) => {
    ann = sign_up("ann")
    _ = accepted(ann)
    expect enroll(boss, "ann", 700).status() == 204
    _ = set_genres(ann, "ann", ["crime"])
    expect boss.delete("/readers/rae").status() == 204

    expect by_genre(boss, :pages_at_risk)[0] == 50
    expect submit(sign_up("bo")).text_at("error") == "no_room"
  })
}
