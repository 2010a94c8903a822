// Who can see and do what, and that every member can be reached by name.
import json
import random
import server/access_test { Customer }
import server/request_search
import server/scenarios { anonymous, as_user, kill, start }
import server/two_worlds
import ./agencies { with_agency, with_two_genres }
import ./requests {
  accepted, add_reader, added, answer, enroll, join_list, joined, leave, log_in, move, outcome,
  read, refusal, send_full, set_absence, set_genres, set_limit, sign_up, submit, withdraw,
}

with scenarios

test "a submission is seen by its writer, its genre's readers and staff" {
  with_agency((boss, rae) => {
    (ann, bo, sam) = (sign_up("ann"), sign_up("bo"), add_reader(boss, "sam", ["poetry"], 700))
    path = accepted(ann)
    expect [ann, rae, boss, bo, sam].map(client => client.get(path).status())
      == [200, 200, 200, 404, 404]
    expect bo.get("/submissions").int_at("submissions.size") == 0
  })
}

// The access test and the search share an agency among writers, each of whom is a customer.
fn with_shared_agency(pace: Int, scene: fn()) {
  with_agency((boss, rae) => {
    expect enroll(boss, "rae", pace).status() == 204
    expect set_absence(rae, "rae", "2027-05-01", "2027-05-02").status() == 204
    scene()
  })
}

fn set_up_customer(name: Str) -> Customer {
  (writer, spare, boss, rae) = (sign_up(name), log_in(name), log_in("boss"), log_in("rae"))
  paths = List.filled_by(2, _ => { added(submit(writer, pages: 5, title: "A book by {name}")) })

  expect move(boss, paths[1], "crime").status() == 200
  expect read(rae, paths[0], 2).status() == 200
  expect answer(rae, paths[0], "request_full").status() == 200
  expect writer.get("/writers/{name}/limit").status() == 200

  // Nobody reads poetry, so this goes on waiting.
  expect join_list(writer, "poetry", title: "A poem by {name}").status() == 201

  Customer {
    people: [writer],
    staff: [boss, rae],
    staff_only: [
      "PUT /policy",
      "PUT DELETE /genres/:name",
      "PUT DELETE /readers/:name",
      "PUT DELETE /writers/:name/limit",
      "/queue",
      "/capacity",
      "/backlog",
      "/submissions/:id/pages",
      "/submissions/:id/answer",
      "/submissions/:id/move",
    ],
    leavers: [(spare, spare.new_request("POST", "/logout", ""))],
  }
}

test "each route keeps writers apart" {
  set_time_limit(5m)

  // It sets up many writers on one server, so they need a fast reader.
  access_test.run(scene => with_shared_agency(14_000, scene), set_up_customer, [
    :shared_reply("GET /allowances"),  // These count every writer's samples.
    // A writer has no reader's record to try these on, so other tests have them.
    :untested("GET /readers/:name"),
    :untested("PUT /readers/:name/genres"),
    :untested("/readers/:name/absences/:first"),
  ])
}

// This fails if a generated request breaks a rule, causes a panic or gets a 500.
test "no sequence of requests breaks a rule" (seed: request_search.Seed) {
  request_search.run(scene => with_shared_agency(700, scene), seed, set_up_customer)
}

fn set_up_reader(name: Str) -> Customer {
  boss = log_in("boss")
  reader = add_reader(boss, name, ["crime"], 700)
  expect set_absence(reader, name, "2027-05-01", "2027-05-02").status() == 204
  Customer { people: [reader], staff: [boss], staff_only: ["PUT DELETE /readers/:name"] }
}

test "no reader can edit another's record" {
  set_time_limit(5m)
  access_test.run(scene => with_agency((_, _) => scene()), set_up_reader, [
    // Only the name in its path marks this reply as one reader's, so a scene above tests it.
    :untested("GET /readers/:name"),

    // The test above has these.
    :untested("/allowances"),
    :untested("/backlog"),
    :untested("/capacity"),
    :untested("/genres/*"),
    :untested("/policy"),
    :untested("/queue"),
    :untested("/submissions/*"),
    :untested("/waitlist/*"),
    :untested("/writers/*"),
  ])
}

type Secret = title | writer | answer

// The allowances and dates do show that someone has sent some pages, so each world has a
// submission.
test "no other writer, nor a reader of another genre, can tell what's in a submission" {
  set_time_limit(2m)
  secret = each(Secret.all)
  two_worlds.run(
    scene => with_agency((_, _) => scene()),
    worlds => {
      (ann, bo, cy, rae) = (sign_up("ann"), sign_up("bo"), sign_up("cy"), log_in("rae"))
      sam = add_reader(log_in("boss"), "sam", ["poetry"], 700)
      _ = accepted(bo)
      earlier = accepted(ann)

      reply = worlds.secretly_either(
        owner: ann,
        outsiders: [bo, sam, anonymous()],
        () => match secret {
          :title | :writer => submit(ann)
          :answer => answer(rae, earlier, "offer")
        },
        () => match secret {
          :title => submit(ann, title: "A Short Pause")
          :writer => submit(cy)
          :answer => answer(rae, earlier, "decline")
        },
      )

      path = "/submissions/{reply.text_at("id")}"
      for outsider in [bo, sam] {
        expect outsider.get(path).status() == 404
        expect withdraw(outsider, path).status() == 404
        expect send_full(outsider, path, 400).status() == 404
        expect read(outsider, path, 1).status() == 404
        expect answer(outsider, path, "decline").status() == 404
        expect move(outsider, path).status() == 404
      }

      worlds.also_get(["/submissions?limit=1", "/queue?limit=1"])
    },
    except: ["PUT /readers/:name/genres"],  // A reader may take on the genre, and then sees it.
  )
}

test "no other writer, nor any reader, can tell an entry's title or its writer" {
  set_time_limit(2m)
  hides_title = each(true, false)
  two_worlds.run(
    scene => with_agency((_, _) => scene()),
    worlds => {
      (ann, bo, cy, rae) = (sign_up("ann"), sign_up("bo"), sign_up("cy"), log_in("rae"))
      sample = accepted(bo)
      expect enroll(log_in("boss"), "rae", 0).status() == 204
      reply = worlds.secretly_either(
        owner: ann,
        outsiders: [bo, rae],
        () => join_list(ann),
        () => if hides_title { join_list(ann, title: "A Short Pause") } else { join_list(cy) },
      )

      path = "/waitlist/{reply.text_at("id")}"
      for outsider in [bo, rae] {
        expect outsider.get(path).status() == 404 and leave(outsider, path).status() == 404
      }

      expect [bo, rae].map(outsider => send_full(outsider, sample, 400).status()) == [409, 403]
      expect refusal(bo) == ("no_room", "null") and submit(rae).status() == 403
      expect bo.get(joined(bo)).int_at("position") == 2
      worlds.also_get(["/waitlist?limit=1"])
    },
  )
}

test "a member who is named by an email address is treated like any other" {
  with_two_genres((boss, _, _) => {
    ann = sign_up("ann@example.com")
    kill()
    start([])

    name = each("ann@example.com", "ann%40example.com")
    expect set_limit(boss, name, 0).status() == 204
    expect [ann, sign_up("bob")].map(client => client.get("/writers/{name}/limit").status())
      == [200, 403]
    expect outcome(submit(ann)) == "409 writer_limit"

    expect enroll(boss, name, 700).status() == 204
    expect set_genres(ann, name, ["crime"]).status() == 204
  })
}

test "a name is either refused on joining, or reached by every route that takes one" (seed: u64) {
  with_agency((boss, _) => {
    var rng = random.new(seed)
    pieces = `a,É,@,@b.co,.,..,/,\,%,%2F,%2e,;,?,#, ,+,:`.split(',').list()
    drawn = List.filled_by(60, _ => {
      List.filled_by(1 + rng.below(4), _ => pieces[rng.below(pieces.size)]).join("")
    })

    for name in Set.of(drawn) {
      form = json.object().put("name", name).put("password", "a long password")
      reply = anonymous().post("/join", form.finish())
      if reply.status() == 400 { continue }

      (member, segment) = (as_user("member").with_login(reply), name.percent_encode())
      expect set_limit(boss, segment, 7).status() == 204
      expect member.get("/writers/{segment}/limit").int_at("limit") == 7
      expect [
        boss.delete("/writers/{segment}/limit"),
        enroll(boss, segment, 700),
        set_genres(member, segment, ["crime"]),
        set_absence(member, segment, "2027-04-01", "2027-04-01"),
        member.delete("/readers/{segment}/absences/2027-04-01"),
        member.get("/readers/{segment}"),
        boss.delete("/readers/{segment}"),
      ].map(response => response.status()) == [204, 204, 204, 204, 204, 200, 204]
    }
  })
}
