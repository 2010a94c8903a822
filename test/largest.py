#!/usr/bin/env python3
"""Fills the built server to its limits, and times the routes that plan, before and after a kill."""
import datetime
import http.client
import json
import os
import random
import subprocess
import time
from concurrent.futures import ThreadPoolExecutor

GENRES = [f"genre-{number:02}" for number in range(30)]
READERS = [f"reader-{number}" for number in range(50)]
MAX_OPEN = 10_000
MAX_WAITING = 200
SERVED = 50
SHAPES = 20
PASSWORD = "a long password"
TODAY = datetime.datetime.now(datetime.timezone.utc).date()
rng = random.Random(1)


def start():
    settings = dict(os.environ, ADMIN_NAME="boss", ADMIN_PASSWORD=PASSWORD)
    with open("server.log", "a") as log:
        server = subprocess.Popen(
            [os.environ["PROGRAM"]], env=settings, stdout=subprocess.PIPE, stderr=log
        )
    assert server.stdout.readline(), "the server didn't start"
    return server


def call(token, method, path, body, status):
    headers = {"content-type": "application/json"}
    if token:
        headers["authorization"] = f"Bearer {token}"
    connection = http.client.HTTPConnection("127.0.0.1", int(os.environ["PORT"]), timeout=60)
    connection.request(method, path, body and json.dumps(body), headers)
    response = connection.getresponse()
    text = response.read()
    connection.close()
    assert response.status == status, (method, path, response.status, text)
    return json.loads(text) if text else None


def timed(token, method, path, body, status):
    began = time.monotonic()
    reply = call(token, method, path, body, status)
    seconds = time.monotonic() - began
    print(f"{seconds:6.3f} s  {status} {method} {path}")
    assert seconds < 4, "planning has become slow"
    return reply


def call_all(calls):
    with ThreadPoolExecutor(8) as pool:
        return list(pool.map(lambda each: call(*each), calls))


def log_in(path, name):
    return call(None, "POST", path, {"name": name, "password": PASSWORD}, 200)["token"]


def date(days_ahead):
    return str(TODAY + datetime.timedelta(days_ahead))


def entry(genre, pages, days_ahead):
    due_on = date(days_ahead)
    return {"genre": genre, "title": "t" * 400, "kind": "sample", "pages": pages, "due_on": due_on}


def sample(genre):
    return {"genre": genre, "title": "t" * 400, "pages": 1}


def set_up(boss):
    policy = {"response_weeks": 26, "writer_limit": 100, "limit_weeks": 52}
    call(boss, "PUT", "/policy", policy, 204)
    terms = {"sample_pages": 1, "full_pages": 100, "full_percent": 1}
    call_all((boss, "PUT", f"/genres/{genre}", terms, 204) for genre in GENRES)
    for number, name in enumerate(READERS):
        log_in("/join", name)
        path = f"/readers/{name}"
        call(boss, "PUT", path, {"starting_pace": 700}, 204)

        # Half of them cover all but the last genre, which nobody reads.
        genres = GENRES[:-1] if number % 2 else rng.sample(GENRES[:-1], 2)
        call(boss, "PUT", f"{path}/genres", {"genres": genres}, 204)
        away = [date(ahead) for ahead in rng.sample(range(700), 50)]
        call_all((boss, "PUT", f"{path}/absences/{day}", {"last": day}, 204) for day in away)

    # These take about nine tenths of the readers' time.
    entries = [
        entry(rng.choice(GENRES[:-1]), rng.randint(1, 150), rng.randint(7, 182))
        for _ in range(MAX_OPEN - 3)
    ]
    call_all((boss, "POST", "/backlog", each, 201) for each in entries)


def check(boss, ann):
    allowances = timed(ann, "GET", "/allowances", None, 200)
    assert sum(genre["remaining"] for genre in allowances["genres"]) > 10_000
    assert timed(boss, "GET", f"/readers/{READERS[1]}", None, 200)["plan"]
    assert len(timed(boss, "GET", "/queue?limit=200", None, 200)["submissions"]) == 200

    # This searches the whole year.
    assert timed(ann, "POST", "/submissions", sample(GENRES[-1]), 409)["reopens_on"] is None

    sent = timed(ann, "POST", "/submissions", sample(GENRES[0]), 201)
    path = f"/submissions/{sent['id']}"
    call(boss, "POST", f"{path}/answer", {"answer": "request_full"}, 200)
    timed(ann, "POST", f"{path}/full", {"pages": 2_000}, 200)

    # With late pages, the intake closes until they've been read.
    call_all((boss, "POST", "/backlog", entry(GENRES[0], 2_000, -1), 201) for _ in range(2))
    call(boss, "POST", "/backlog", entry(GENRES[0], 1, 100), 409)
    assert timed(ann, "POST", "/submissions", sample(GENRES[0]), 409)["reopens_on"]

    # At a tenth of the pace, most pages are at risk.
    call_all((boss, "PUT", f"/readers/{name}", {"starting_pace": 70}, 204) for name in READERS)
    assert timed(boss, "GET", "/capacity", None, 200)["genres"][0]["pages_at_risk"] > 4_000
    assert timed(ann, "POST", "/submissions", sample(GENRES[0]), 409)["reopens_on"] is None
    return path


def reshape(boss, weeks, readers):
    """Keeps the queue, and changes the promise and each reader's pace and genres."""
    policy = {"response_weeks": weeks, "writer_limit": 100, "limit_weeks": 52}
    call(boss, "PUT", "/policy", policy, 204)
    for name, (pace, genres) in zip(READERS, readers):
        call(boss, "PUT", f"/readers/{name}", {"starting_pace": pace}, 204)
        call(boss, "PUT", f"/readers/{name}/genres", {"genres": genres}, 204)


def withdraw(token, sent):
    call(token, "POST", f"/submissions/{sent['id']}/withdraw", None, 200)


def check_short_promise(boss, ann):
    """Every new sample has to go ahead of a backlog that's due later."""
    for late in call(boss, "GET", "/queue?limit=2", None, 200)["submissions"]:
        withdraw(boss, late)

    reshape(boss, 16, [(700, GENRES[:-1])] * len(READERS))
    assert timed(ann, "GET", "/allowances", None, 200)["genres"][0]["remaining"] > 400
    withdraw(ann, timed(ann, "POST", "/submissions", sample(GENRES[0]), 201))


def draw_readers(rng=rng):
    """Some cover everything, at about the queue's pace. The rest each cover a few genres."""
    wide, width = rng.randint(0, 50), rng.randint(1, 6)
    wide_pace = min(rng.randint(20_000, 40_000) // max(wide, 1), 14_000)
    narrow_pace, covered = rng.choice([700, 1_400, 14_000]), rng.choice([10, 29])
    in_a_row = rng.choice([False, True])

    def few_genres(first):
        if in_a_row:
            return [GENRES[(first + step) % covered] for step in range(width)]
        return rng.sample(GENRES[:covered], width)

    narrow = [(narrow_pace, few_genres(first)) for first in range(50 - wide)]
    return [(wide_pace, GENRES[:-1])] * wide + narrow


def try_sample(ann, genre):
    """Returns whether it was accepted, which it has to be if the genre has a place left."""
    has_place = genre["remaining"] > 0
    reply = timed(ann, "POST", "/submissions", sample(genre["genre"]), 201 if has_place else 409)
    if has_place:
        withdraw(ann, reply)
    return has_place


def check_moves(boss, ann):
    """However the readers share the queue, a sample is moved unless nobody can take it."""
    sent = call(ann, "POST", "/submissions", sample(GENRES[0]), 201)
    path, moves = f"/submissions/{sent['id']}/move", 0
    moves_rng = random.Random(2)
    for _ in range(SHAPES):
        reshape(boss, 16, draw_readers(moves_rng))
        assert timed(boss, "POST", path, {"genre": GENRES[-1]}, 409)["error"] == "no_room"
        genres = call(ann, "GET", "/allowances", None, 200)["genres"]
        with_places = [genre["genre"] for genre in genres if genre["remaining"] > 0]
        if with_places:
            timed(boss, "POST", path, {"genre": moves_rng.choice(with_places)}, 200)
            moves += 1

    assert moves >= SHAPES // 4, "too few of the shapes had room"
    withdraw(ann, sent)


def check_drawn_shapes(boss, ann):
    """However the readers share the queue, a sample is accepted if its genre has a place left."""
    accepted = 0
    for _ in range(SHAPES):
        reshape(boss, rng.randint(1, 26), draw_readers())
        genre = rng.choice(timed(ann, "GET", "/allowances", None, 200)["genres"])
        if try_sample(ann, genre):
            accepted += 1

    assert accepted >= SHAPES // 4, "too few of the shapes had room"


def check_overfull_shapes(boss, ann):
    """Four genres keep more room than their readers usually have, and the others may carry on."""
    terms = {"sample_pages": 1, "full_pages": 2_000, "full_percent": 100}
    call_all((boss, "PUT", f"/genres/{genre}", terms, 204) for genre in GENRES[20:24])
    carried_on = 0
    for _ in range(SHAPES):
        reshape(boss, rng.randint(1, 26), draw_readers())
        genres = timed(ann, "GET", "/allowances", None, 200)["genres"]
        is_overfull = not try_sample(ann, genres[20])
        if try_sample(ann, max(genres, key=lambda genre: genre["remaining"])) and is_overfull:
            carried_on += 1

    assert carried_on >= SHAPES // 4, "too few of the shapes had room beside an overfull genre"


def count_waiting(token):
    genres = timed(token, "GET", "/allowances", None, 200)["genres"]
    return sum(genre["waitlist"] for genre in genres)


def check_full_lists(boss, ann):
    """Fills every list while the intake is closed, and then opens it."""
    reshape(boss, 26, [(0, GENRES[:-1])] * len(READERS))
    terms = {"sample_pages": 250, "full_pages": 100, "full_percent": 1}
    call_all((boss, "PUT", f"/genres/{genre}", terms, 204) for genre in GENRES)
    writers = [log_in("/join", f"writer-{number}") for number in range(MAX_WAITING)]
    call_all(
        (writer, "POST", "/waitlist", dict(sample(genre), pages=rng.randint(1, 250)), 201)
        for writer in writers
        for genre in GENRES
    )
    assert timed(ann, "POST", "/waitlist", sample(GENRES[0]), 409)["error"] == "list_full"
    assert len(timed(boss, "GET", "/waitlist?limit=200", None, 200)["entries"]) == 200

    # These make way under the limit on open submissions, and a late page keeps the intake closed.
    for sent in call(boss, "GET", f"/queue?limit={SERVED}", None, 200)["submissions"]:
        withdraw(boss, sent)
    late = call(boss, "POST", "/backlog", entry(GENRES[0], 1, -1), 201)

    # Nobody reads the last genre, so its dates are searched for through the whole year.
    own = call(writers[-1], "GET", "/waitlist", None, 200)["entries"]
    paths = {each["genre"]: f"/waitlist/{each['id']}" for each in own}
    shapes = [(rng.randint(1, 26), draw_readers()) for _ in range(SHAPES // 4)]
    for weeks, readers in shapes + [(26, [(840, GENRES[:-1])] * len(READERS))]:
        reshape(boss, weeks, readers)
        assert timed(boss, "GET", paths[GENRES[-1]], None, 200)["turn_on"] is None
        assert timed(ann, "POST", "/submissions", sample(GENRES[-1]), 409)["reopens_on"] is None
        reopens_on = timed(ann, "POST", "/submissions", sample(GENRES[0]), 409)["reopens_on"]

    assert timed(boss, "GET", paths[GENRES[0]], None, 200)["turn_on"] <= reopens_on

    # Reads and writes are answered while the lists are served.
    withdraw(boss, late)
    total, deadline, counts = MAX_WAITING * len(GENRES), time.monotonic() + 60, set()
    while total - SERVED not in counts:
        assert time.monotonic() < deadline, "the lists weren't served"
        timed(boss, "PUT", "/writers/ann/limit", {"limit": 100}, 204)
        counts.add(count_waiting(ann))

    assert len(counts) > 2, "requests waited for the whole list"


def check_contested_lists(boss, ann):
    """Every list is long, and samples are so large that room has to build up for them."""
    terms = {"sample_pages": 2_000, "full_pages": 2_000, "full_percent": 2}
    call_all((boss, "PUT", f"/genres/{genre}", terms, 204) for genre in GENRES)
    genres = timed(ann, "GET", "/allowances", None, 200)["genres"]
    assert all(genre["remaining"] == 0 for genre in genres)

    first = call(boss, "GET", "/waitlist", None, 200)["entries"]
    entry_id = next(each["id"] for each in first if each["genre"] != GENRES[-1])
    assert timed(boss, "GET", f"/waitlist/{entry_id}", None, 200)["turn_on"]
    assert timed(ann, "POST", "/submissions", sample(GENRES[-1]), 409)["reopens_on"] is None


server = start()
try:
    boss, ann = log_in("/login", "boss"), log_in("/join", "ann")
    set_up(boss)
    path = check(boss, ann)

    server.kill()
    server.wait()
    server = start()
    assert call(ann, "GET", path, None, 200)["stage"] == "full"
    check_short_promise(boss, ann)
    check_moves(boss, ann)
    check_drawn_shapes(boss, ann)
    check_overfull_shapes(boss, ann)
    check_full_lists(boss, ann)
    check_contested_lists(boss, ann)

    server.terminate()
    assert server.wait(30) == 0, "the server didn't stop cleanly"
finally:
    server.kill()
