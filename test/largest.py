#!/usr/bin/env python3
"""Runs the built server with as many moves, attendees and marks as it allows, in the shapes that
are hardest to plan, and checks each drill from its JSON alone."""
import json
import os
import random
import subprocess
import time
import unicodedata
import urllib.error
import urllib.request
from collections import Counter
from concurrent.futures import ThreadPoolExecutor

ADMIN_TOKEN = "a token for the largest classes"
MAX_MOVES, MAX_ATTENDEES = 500, 200
ATTENDEES = range(2, 2 + MAX_ATTENDEES)


def call(method, path, body=None, token=ADMIN_TOKEN):
    request = urllib.request.Request(
        os.environ["URL"] + path,
        method=method,
        data=None if body is None else json.dumps(body).encode(),
        headers={"authorization": f"Bearer {token}", "content-type": "application/json"},
    )
    with urllib.request.urlopen(request, timeout=60) as reply:
        return json.load(reply)


def wait_until_up():
    for _ in range(300):
        try:
            return call("GET", "/moves")
        except OSError:
            time.sleep(0.1)
    raise SystemExit("the server didn't start")


def long_name(number):
    return str(number).rjust(60, "\N{DANCER}")


def long_hold(number):
    """The longest that an older version could save, when the limit only held of what was typed. A
    hold is saved in Unicode's normal form, where each of these notes is three characters."""
    return unicodedata.normalize("NFC", str(number).rjust(60, "\N{MUSICAL SYMBOL EIGHTH NOTE}"))


def load(moves):
    """Each move is (start, end, beats, level), and every attendee gives it that level. This writes
    straight to the database, since 100,000 marks would take minutes by HTTP."""
    lines = ["truncate move cascade;"]
    for id, (start, end, beats, level) in enumerate(moves, 1):
        name, start, end = long_name(id), long_hold(start), long_hold(end)
        lines.append(
            f"insert into move values ({id}, '{name}', '{name}', '{start}', 'left', '{end}', 'left', {beats});"
        )
        if level:
            lines.append(f"insert into mark select id, {id}, '{level}' from account where id > 1;")
    subprocess.run(
        ["psql", "-Xq1", "-v", "ON_ERROR_STOP=1", "-f", "-", os.environ["DATABASE_URL"]],
        input="\n".join(["set client_encoding = utf8; set client_min_messages = warning;"] + lines).encode(),
        check=True,
    )


def check_loop(drill, moves):
    """Returns the ids of the drill's moves."""
    danced = [step["move"] for step in drill["steps"]]
    beats = 0
    for i, step in enumerate(drill["steps"]):
        assert danced[i]["start"] == danced[i - 1]["end"]
        assert (step["phrase"], step["count"]) == (beats // 8 + 1, beats % 8 + 1)
        assert moves[danced[i]["id"] - 1][3] == {"practice": "shaky", "link": "known"}[step["purpose"]]
        beats += danced[i]["beats"]
    assert beats == drill["beats"] == 8 * drill["phrases"]

    on_one = {step["move"]["start"]["hold"] for step in drill["steps"] if step["count"] == 1}
    for step, move in zip(drill["steps"], danced):
        is_turn = move["start"] == move["end"] and move["beats"] % 8 == 0
        assert step["count"] == 1 or not is_turn or move["start"]["hold"] not in on_one
    return {move["id"] for move in danced}


def check_drill(drill, moves, left_out_count):
    danced = check_loop(drill, moves)
    shaky = {id for id, move in enumerate(moves, 1) if move[3] == "shaky"}
    left_out = {entry["move"]["id"] for entry in drill["left_out"]}
    assert shaky - danced == left_out
    assert len(left_out) == left_out_count, len(left_out)


def check_practice(practice, moves, max_phrases):
    drills = practice["drills"]
    shaky = {id for id, move in enumerate(moves, 1) if move[3] == "shaky"}
    practiced = [check_loop(drill, moves) & shaky for drill in drills]
    holds = [{step["move"]["start"]["hold"] for step in drill["steps"]} for drill in drills]
    drill_counts = Counter(id for ids in practiced for id in ids)
    for i, drill in enumerate(drills):
        assert drill["phrases"] <= max_phrases and drill["steps"][0]["move"]["id"] == min(practiced[i])
        assert drill["shaky_for"] == list(ATTENDEES) and drill["new_to"] == []
        assert any(drill_counts[id] == 1 for id in practiced[i])
        assert all(drill["phrases"] + drills[j]["phrases"] > max_phrases or not holds[i] & holds[j] for j in range(i))

    assert [entry["move"]["id"] for entry in practice["left_out"]] == sorted(shaky - set(drill_counts))
    assert all(entry["reason"] == "no_way_back" or entry["phrases_needed"] > max_phrases for entry in practice["left_out"])


def practice_of(name, query, moves, max_phrases):
    began = time.monotonic()
    practice = call("GET", f"/practice?{query}&max_phrases={max_phrases}")
    took, drills = time.monotonic() - began, practice["drills"]
    print(f"{name}: /practice took {took:.2f} s for {len(drills)} drills of up to {max_phrases} phrases", flush=True)
    check_practice(practice, moves, max_phrases)
    return drills


def shapes():
    """Yields a name, the moves, and how many of them have to be left out."""
    rng, half = random.Random(1), MAX_MOVES // 2
    ring = [(i, (i + 1) % half, 8, "known") for i in range(half)]

    def at_random(holds, level):
        return (rng.randrange(holds), rng.randrange(holds), rng.randint(1, 256), level)

    yield "all shaky", [at_random(12, "shaky") for _ in range(MAX_MOVES)], 0
    yield "one hold", [(0, 0, 1 + i % 7, "shaky") for i in range(MAX_MOVES)], 0
    yield "one ring of odd beats", [(i, (i + 1) % MAX_MOVES, 255 + min(i, 1), "shaky") for i in range(MAX_MOVES)], 0
    yield "a long way back each time", ring + [(0, 1, 3, "shaky")] * half, 0
    yield "a shaky move at each hold", ring + [(i, i, 4, "shaky") for i in range(half)], 0
    yield "turns among long laps", ring + [(0, 1, 3, "shaky")] * (half // 2) + [(0, 0, 8, "shaky")] * (half // 2), 0
    yield "turns among taps", [(0, 0, 1 if i < 8 else 8, "shaky") for i in range(MAX_MOVES)], 0
    yield "nothing joins", [(2 * i, 2 * i + 1, 8, "shaky" if i % 2 else None) for i in range(MAX_MOVES)], half

    # The suggestion looks for loops once for each unlearned move, and these take the most searches.
    unlearned = [at_random(170, None) for _ in range(160)]
    chain = [(i, i + 1, 8, "shaky") for i in range(340)]
    yield "a one-way chain", chain + unlearned, 340
    yield "a chain of separate loops", chain[:170] + [(i, i, 8, "shaky") for i in range(170)] + unlearned, 339
    yield "a long way back to learn", [(half, 0, 8, "shaky")] * half + [(i, i + 1, 8, None) for i in range(half)], half
    yield "nothing learned", [at_random(100, None) for _ in range(MAX_MOVES)], 0


def mark_at_once():
    """A roomful of students all mark their moves at the same time, and no mark is lost."""
    open_hold = {"hold": "open", "foot": "left"}
    ids = [
        call("POST", "/moves", {"name": f"Turn {n}", "start": open_hold, "end": open_hold, "beats": 8})["id"]
        for n in range(10)
    ]

    def mark_all(account):
        token = call("POST", f"/accounts/{account}/token")["token"]
        for id in ids:
            call("PUT", f"/moves/{id}/mark", {"level": "shaky"}, token)
        return [mark["move_id"] for mark in call("GET", "/marks", token=token)["items"]]

    with ThreadPoolExecutor(30) as pool:
        assert all(marked == ids for marked in pool.map(mark_all, ATTENDEES[:30]))


def plan_at_every_size(query):
    """Plans get an answer however long they take. The sizes rise in small steps, so that on any
    machine that reaches one of the server's limits, some plan only just does."""
    half = MAX_MOVES // 2
    load([(0, 1, 8, None)] * half + [(i, (i + 1) % half, 8, "known") for i in range(half)])

    # Each included move takes a whole lap of the ring to get back to its start.
    for count in range(10, half + 1, 10):
        plan = query + "".join(f"&include={id}" for id in range(1, count + 1))
        assert len(call("GET", f"/drill?{plan}")["steps"]) == count * half
        assert call("GET", f"/dead-ends?{plan}")["items"] == []
        assert (call("GET", f"/next-move?{plan}")["suggestion"] is None) == (count == half)


def plan_the_longest_practice(query):
    """Each shaky move takes eight laps of a ring to fill its last phrase, and no two fit together."""
    ring = [(i, (i + 1) % 63, 1, "known") for i in range(63)]
    moves = ring + [(0, 1, 9, "shaky")] * (MAX_MOVES - 63)
    load(moves)
    drills = practice_of("the longest practice", query, moves, 64)
    assert [len(drill["steps"]) for drill in drills] == [8 * 63] * (MAX_MOVES - 63)


def shorten_the_fullest_loop(query):
    """The loop of /drill fits the limit with nearly every move in it, and takes a long familiar move
    where a repeat would save phrases."""
    moves = [(0, 0, 1, "shaky")] * (MAX_MOVES - 5) + [(0, 0, 17, "known")]
    load(moves)
    assert call("GET", f"/drill?{query}")["phrases"] == 64
    assert [drill["phrases"] for drill in practice_of("the fullest loop", query, moves, 64)] == [62]


def exclude_every_move(query):
    load([(0, 0, 8, "shaky")] * MAX_MOVES)
    plan = query + "".join(f"&exclude={id}" for id in range(1, MAX_MOVES + 1))
    for path, danced in [("/drill", "steps"), ("/practice", "drills")]:
        reply = call("GET", f"{path}?{plan}")
        assert reply[danced] == [] and len(reply["requested"]) == MAX_MOVES
        assert [entry["reason"] for entry in reply["left_out"]] == ["excluded"] * MAX_MOVES
    assert call("GET", f"/dead-ends?{plan}")["items"] == []
    assert call("GET", f"/next-move?{plan}")["suggestion"] is None


def practice_at_home():
    """Students ask at the same time, each with every move shaky or included, and each gets what a
    teacher would get for them."""
    rng, students = random.Random(3), ATTENDEES[:4]
    load([(rng.randrange(12), rng.randrange(12), rng.randint(1, 256), "shaky" if i % 2 else None) for i in range(MAX_MOVES)])
    path = "/practice?max_phrases=64" + "".join(f"&include={id}" for id in range(1, MAX_MOVES + 1))

    def ask(account):
        practice = call("GET", path, token=call("POST", f"/accounts/{account}/token")["token"])
        assert practice == call("GET", f"{path}&attendee={account}")
        return len({step["move"]["id"] for drill in practice["drills"] for step in drill["steps"]})

    with ThreadPoolExecutor(len(students)) as pool:
        assert list(pool.map(ask, students)) == [MAX_MOVES] * len(students)


def main(query):
    mark_at_once()
    try:
        call("GET", f"/drill?{query}&attendee=1")
        raise SystemExit("one attendee too many wasn't refused")
    except urllib.error.HTTPError as refusal:
        assert refusal.code == 400

    plan_at_every_size(query)
    exclude_every_move(query)
    practice_at_home()
    for name, moves, left_out_count in shapes():
        load(moves)
        assert len(call("GET", "/moves")["items"]) == MAX_MOVES
        for path in ["/drill", "/dead-ends", "/next-move"]:
            began = time.monotonic()
            reply = call("GET", f"{path}?{query}")
            print(f"{name}: {path} took {time.monotonic() - began:.2f} s", flush=True)
            if path == "/drill":
                check_drill(reply, moves, left_out_count)

    shorten_the_fullest_loop(query)
    plan_the_longest_practice(query)


def with_largest_class(check):
    """Starts the server, adds the attendees, and gives `check` the query that names them all."""
    server = subprocess.Popen([os.environ["PROGRAM"]], env={**os.environ, "ADMIN_TOKEN": ADMIN_TOKEN})
    try:
        wait_until_up()
        for number in ATTENDEES:
            call("POST", "/accounts", {"name": long_name(number), "role": "student"})
        check("&".join(f"attendee={id}" for id in ATTENDEES))
    finally:
        server.terminate()
        server.wait()


if __name__ == "__main__":
    with_largest_class(main)
