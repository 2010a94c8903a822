// How the scenes call the server, and read its replies.
import json
import server/scenarios { Reply, TestClient, anonymous, as_user }

pub fn sign_up(name: Str) -> TestClient {
  as_user(name).with_login(anonymous().post("/join", "name={name}&password={name}+password", :form))
}

pub fn log_in(name: Str) -> TestClient {
  as_user(name)
    .with_login(anonymous().post("/login", "name={name}&password={name}+password", :form))
}

pub fn set_policy(
  boss: TestClient,
  weeks: Int,
  writer_limit: Int = 100,
  limit_weeks: Int = 4,
) -> Reply {
  form = json.object().put("response_weeks", weeks).put("writer_limit", writer_limit)
  boss.put("/policy", form.put("limit_weeks", limit_weeks).finish())
}

// By default a sample takes 90 pages of room: its own 50, and a tenth of a full manuscript.
pub fn set_terms(
  boss: TestClient,
  genre: Str,
  sample_pages: Int = 50,
  full_pages: Int = 400,
  full_percent: Int = 10,
) -> Reply {
  form = json.object().put("sample_pages", sample_pages).put("full_pages", full_pages)
  boss.put("/genres/{genre}", form.put("full_percent", full_percent).finish())
}

pub fn set_limit(boss: TestClient, name: Str, limit: Int) -> Reply {
  boss.put("/writers/{name}/limit", json.object().put("limit", limit).finish())
}

// Makes a member a reader, or changes a reader's starting pace.
pub fn enroll(boss: TestClient, name: Str, pace: Int) -> Reply {
  boss.put("/readers/{name}", json.object().put("starting_pace", pace).finish())
}

pub fn set_genres(client: TestClient, name: Str, genres: [Text]) -> Reply {
  client.put("/readers/{name}/genres", json.object().put("genres", genres).finish())
}

pub fn set_absence(client: TestClient, name: Str, first: Str, last: Str) -> Reply {
  client.put("/readers/{name}/absences/{first}", json.object().put("last", last).finish())
}

pub fn submit(
  writer: TestClient,
  genre: Str = "crime",
  pages: Int = 50,
  title: Str = "The Long Wait",
) -> Reply {
  form = json.object().put("genre", genre).put("title", title).put("pages", pages)
  writer.post("/submissions", form.finish())
}

pub fn send_full(writer: TestClient, path: Str, pages: Int) -> Reply {
  writer.post("{path}/full", json.object().put("pages", pages).finish())
}

pub fn withdraw(writer: TestClient, path: Str) -> Reply { writer.post("{path}/withdraw", "") }

pub fn read(reader: TestClient, path: Str, pages: Int) -> Reply {
  reader.post("{path}/pages", json.object().put("pages", pages).finish())
}

pub fn answer(reader: TestClient, path: Str, word: Str) -> Reply {
  reader.post("{path}/answer", json.object().put("answer", word).finish())
}

pub fn move(client: TestClient, path: Str, genre: Str = "poetry") -> Reply {
  client.post("{path}/move", json.object().put("genre", genre).finish())
}

pub fn enter_backlog(
  staff: TestClient,
  kind: Str,
  pages: Int,
  due_on: Str,
  genre: Str = "crime",
  title: Str = "Old",
) -> Reply {
  form = json.object().put("genre", genre).put("title", title).put("kind", kind)
  staff.post("/backlog", form.put("pages", pages).put("due_on", due_on).finish())
}

pub fn join_list(
  writer: TestClient,
  genre: Str = "crime",
  pages: Int = 50,
  title: Str = "The Long Wait",
) -> Reply {
  form = json.object().put("genre", genre).put("title", title).put("pages", pages)
  writer.post("/waitlist", form.finish())
}

pub fn leave(client: TestClient, path: Str) -> Reply { client.post("{path}/leave", "") }

// Expects a reply to have added a submission, and returns its path.
pub fn added(reply: Reply) -> Text {
  expect reply.status() == 201
  "/submissions/{reply.text_at("id")}"
}

// Expects a sample to be accepted, and returns its path.
pub fn accepted(writer: TestClient, genre: Str = "crime") -> Text { added(submit(writer, genre)) }

// Expects a sample to be refused, and returns the reason and the reopening date.
pub fn refusal(writer: TestClient, genre: Str = "crime") -> (Text, Text) {
  reply = submit(writer, genre)
  expect reply.status() == 409
  (reply.text_at("error"), reply.json_at("reopens_on").replace(`"`, ""))
}

// Expects a writer to join a list, and returns the entry's path.
pub fn joined(writer: TestClient, genre: Str = "crime", pages: Int = 50) -> Text {
  reply = join_list(writer, genre, pages)
  expect reply.status() == 201 and reply.text_at("status") == "waiting"
  "/waitlist/{reply.text_at("id")}"
}

// Records this many pages in the queue's order, and declines what's finished.
pub fn read_queue(reader: TestClient, pages: Int) {
  var left = pages
  while left > 0 {
    next = reader.get("/queue?limit=1")
    path = "/submissions/{next.text_at("submissions.0.id")}"
    unread = next.int_at("submissions.0.pages") - next.int_at("submissions.0.pages_read")
    expect read(reader, path, min(left, unread)).status() == 200
    if left >= unread { expect answer(reader, path, "decline").status() == 200 }
    left -= unread
  }
}

pub fn add_reader(boss: TestClient, name: Str, genres: [Text], pace: Int) -> TestClient {
  reader = sign_up(name)
  expect enroll(boss, name, pace).status() == 204
  expect set_genres(reader, name, genres).status() == 204
  reader
}

pub fn enroll_again(boss: TestClient, name: Str, genres: [Text], pace: Int) {
  expect boss.delete("/readers/{name}").status() == 204
  expect enroll(boss, name, pace).status() == 204
  expect set_genres(boss, name, genres).status() == 204
}

// A reply's status, and its error if it has one.
pub fn outcome(reply: Reply) -> Text {
  if reply.status() < 400 {
    "{reply.status()}"
  } else {
    "{reply.status()} {reply.text_at("error")}"
  }
}

// One field of each of these entries or submissions, without quotes.
pub fn shown(client: TestClient, paths: [Text], field: Str) -> List<Text> {
  paths.map(path => client.get(path).json_at(field).replace(`"`, ""))
}

// The path of the sample that an entry became.
pub fn sample_of(client: TestClient, path: Str) -> Text {
  "/submissions/{client.get(path).text_at("submission")}"
}

// One field of the sample that each of these entries became.
pub fn shown_of_samples(client: TestClient, paths: [Text], field: Str) -> List<Text> {
  shown(client, paths.map(path => sample_of(client, path)), field)
}

// The paths of the entries in a reply.
pub fn listed(reply: Reply) -> List<Text> {
  List.filled_by(reply.int_at("entries.size"), at => "/waitlist/{reply.text_at("entries.{at}.id")}")
}

pub fn pace_of(reader: TestClient) -> Int { reader.get("/readers/{reader.name}").int_at("pace") }

// How many samples count toward a writer's limit.
pub fn limit_used(writer: TestClient) -> Int {
  writer.get("/writers/{writer.name}/limit").int_at("used")
}

pub table Figure | report: Str {
  accepted       | "/allowances"
  remaining      | "/allowances"
  waitlist       | "/allowances"
  waiting_pages  | "/capacity"
  kept_pages     | "/capacity"
  pages_at_risk  | "/capacity"
}

// One figure for every genre, in the order of their names.
pub fn by_genre(client: TestClient, figure: Figure) -> List<Int> {
  reply = client.get(figure.report)
  List.filled_by(reply.int_at("genres.size"), at => reply.int_at("genres.{at}.{figure.name}"))
}

// The lists are served within this time.
pub const moment = 2s
