#!/usr/bin/env python3
"""Runs the built server, for what a simulation can't show: real sockets, files and speed.

It also audits each record as a resident could, with none of the server's code.
"""
import hashlib
import json
import os
import random
import subprocess
import sys
import time
import urllib.error
import urllib.request

MANAGER = {"name": "manager", "password": "a long password"}
SIZES = ["small", "medium", "large"]
WORST_FIRST = ["no_space", "vehicle_left_out", "leftover", "lower_choice", "top_five", "first_choice"]


class Server:
    """The built program."""

    def start(self):
        settings = {"MANAGER_NAME": MANAGER["name"], "MANAGER_PASSWORD": MANAGER["password"]}
        self.process = subprocess.Popen(
            [os.environ["PROGRAM"]], env={**os.environ, **settings}, stdout=subprocess.PIPE
        )
        assert self.process.stdout.readline(), "the server didn't start"

    def kill(self):
        self.process.kill()
        self.process.wait()

    def stop(self):
        self.process.terminate()
        assert self.process.wait(10) == 0, "the server didn't stop cleanly"


def call(token, method, path, body=None, refused=None):
    headers = {"content-type": "application/json"}
    if token:
        headers["authorization"] = f"Bearer {token}"
    data = None if body is None else json.dumps(body).encode()
    request = urllib.request.Request(os.environ["URL"] + path, data, headers, method=method)
    try:
        with urllib.request.urlopen(request, timeout=600) as response:
            assert refused is None, f"{method} {path} wasn't refused"
            return json.loads(response.read() or "null")
    except urllib.error.HTTPError as refusal:
        if refusal.code == refused:
            return json.loads(refusal.read())
        raise AssertionError(f"{method} {path}: {refusal.code} {refusal.read()}") from None


def sha256(text):
    return hashlib.sha256(text.encode()).hexdigest()


def largest_garage(pair_count):
    rng = random.Random(1)
    spaces = [
        {"name": f"space-{n:018}", "size": rng.choice(SIZES), "accessible": n >= 980}
        for n in range(1000)
    ]
    pairs = [
        {"front": spaces[2 * n]["name"], "back": spaces[2 * n + 1]["name"]}
        for n in range(pair_count)
    ]
    return {"spaces": spaces, "pairs": pairs}


def entries(garage, count, vehicles_each, trusted_each):
    """Each vehicle ranks as many spaces as it may, and each apartment trusts those next to it."""
    rng = random.Random(2)
    fitting = {
        size: [space["name"] for space in garage["spaces"] if space["size"] in SIZES[at:]]
        for at, size in enumerate(SIZES)
    }
    names = [f"apartment-{n:014}" for n in range(count)]
    steps = [step * sign for step in range(1, trusted_each // 2 + 1) for sign in (1, -1)]
    return [
        {
            "apartment": name,
            "last_year": rng.choice(WORST_FIRST),
            "approved_need": n % 100 == 0,
            "vehicles": [
                {"size": size, "choices": rng.sample(fitting[size], 100)}
                for size in rng.choices(SIZES, k=vehicles_each)
            ],
            "trusts": [names[(n + step) % count] for step in steps],
        }
        for n, name in enumerate(names)
    ]


def tower(garage):
    """As many vehicles as spaces. They all want the single ones, and trust only their own floor."""
    rng = random.Random(3)
    spaces = garage["spaces"]

    def vehicle():
        size = rng.choices(SIZES, [2, 2, 1])[0]
        fitting = [n for n, space in enumerate(spaces) if fits(size, space)]
        fitting.sort(key=lambda n: rng.randrange(10) - n)
        return {"size": size, "choices": [spaces[n]["name"] for n in fitting[:100]]}

    return [
        {
            "apartment": str(n),
            "approved_need": n % 25 == 0,
            "vehicles": [vehicle() for _ in range(1 + n % 2)],
            "trusts": [str(n ^ step) for step in (1, 2, 3) if rng.random() < 0.8],
        }
        for n in range(len(spaces) * 2 // 3 + 1)
    ]


def fits(size, space):
    return SIZES.index(size) <= SIZES.index(space["size"])


def audit(record):
    inputs, outcome = record["inputs"], record["outcome"]
    entered = {entry["apartment"]: entry for entry in inputs["entries"]}
    spaces = {space["name"]: space for space in inputs["garage"]["spaces"]}
    partners = {}
    for pair in inputs["garage"]["pairs"]:
        partners.update({pair["front"]: pair["back"], pair["back"]: pair["front"]})

    def turn(name):
        return WORST_FIRST.index(entered[name]["last_year"]), sha256(f"{inputs['seed']}:{name}")

    assert record["commitment"] == sha256(inputs["seed"])
    assert outcome["order"] == sorted(entered, key=turn)

    placements = outcome["placements"]
    assert sorted((placed["apartment"], placed["vehicle"]) for placed in placements) == sorted(
        (name, number) for name in entered for number in range(len(entered[name]["vehicles"]))
    )

    holders = {}

    def vehicle(placed):
        return entered[placed["apartment"]]["vehicles"][placed["vehicle"]]

    def obstacle(placed, name):
        own, other = placed["apartment"], holders.get(partners.get(name))
        has_need = entered[own]["approved_need"] and placed["vehicle"] == 0
        if not fits(vehicle(placed)["size"], spaces[name]):
            return "too_small"
        if has_need and "no_bay" not in placed and not spaces[name]["accessible"]:
            return "not_accessible"
        if name in holders:
            return "taken"
        if other not in (None, own):
            if other not in entered[own]["trusts"] or own not in entered[other]["trusts"]:
                return "no_trust"

    def park(placed):
        assert obstacle(placed, placed["space"]) is None
        holders[placed["space"]] = placed["apartment"]

    for placed in placements:
        choices, missed = vehicle(placed)["choices"], placed["missed"]
        if "space" in placed:
            ranked = [miss["space"] for miss in missed] + [placed["space"]]
            assert ranked[: len(choices)] == choices[: len(ranked)]

        # In an inexact draw, a vehicle that's offered a spare space chooses out of turn.
        for miss in missed if outcome["exact"] else []:
            assert miss["reason"] == (obstacle(placed, miss["space"]) or "no_room")
        if "choice" in placed:
            park(placed)

    for placed in placements:
        if "space" in placed and "choice" not in placed:
            park(placed)

    assert outcome["spare_spaces"] == [name for name in spaces if name not in holders]
    for placed in placements:
        assert "space" in placed or all(obstacle(placed, name) for name in outcome["spare_spaces"])
    return len(holders)


def close_a_draw(manager, garage, residents):
    call(manager, "PUT", "/garage", garage)
    ballots = []
    for entry in residents:
        name = entry["apartment"]
        rights = {"allowance": len(entry["vehicles"]), "last_year": entry["last_year"]}
        call(manager, "PUT", f"/apartments/{name}", rights)
        code = call(manager, "POST", f"/apartments/{name}/invitation")["code"]
        joining = {"name": name, "password": "a long password", "code": code}
        token = call(None, "POST", "/join", joining)["token"]
        ballots.append((token, {"vehicles": entry["vehicles"], "trusts": entry["trusts"]}))

    call(manager, "POST", "/draws", {"closes_at": "2999-01-01T00:00:00Z"})
    for token, ballot in ballots:
        call(token, "PUT", "/draws/1/ballot", ballot)
    call(manager, "POST", "/draws/1/close")
    return [token for token, _ in ballots]


def wait_for_record(manager):
    for _ in range(3000):
        if call(manager, "GET", "/draws/1")["status"] == "drawn":
            return call(manager, "GET", "/draws/1/record")
        time.sleep(0.2)
    raise AssertionError("the draw never finished")


def audit_parking(manager, record):
    """Parking starts as the record says."""
    given = {(it["apartment"], it["vehicle"]): it.get("space") for it in record["outcome"]["placements"]}
    parking = call(manager, "GET", "/parking")
    assert parking["spare_spaces"] == record["outcome"]["spare_spaces"]
    assert given == {
        (holding["apartment"], number): vehicle.get("space")
        for holding in parking["apartments"]
        for number, vehicle in enumerate(holding["vehicles"])
    }


def make_largest_move(manager, tokens):
    """Ten apartments give up their spaces, for six small cars each, and then all who can are served."""
    before = call(manager, "GET", "/parking")["apartments"]
    parties = [{**holding, "vehicles": [{"size": "small"}] * 6} for holding in before[:10]]
    move = call(tokens[0], "POST", "/moves", {"apartments": parties})
    for token in tokens[1:10]:
        assert call(manager, "GET", "/parking")["apartments"] == before
        move = call(token, "POST", f"/moves/{move['number']}/accept")
    assert move["status"] == "done" and call(manager, "GET", "/moves") == {"moves": [move]}

    after = call(manager, "GET", "/parking")
    for earlier, later in zip(before[10:], after["apartments"][10:], strict=True):
        for was, now in zip(earlier["vehicles"], later["vehicles"], strict=True):
            assert "space" not in was or was == now
    return sum("space" in it for holding in after["apartments"][:10] for it in holding["vehicles"])


def flood_with_moves(manager, tokens):
    """One apartment proposes the largest move until it's stopped, and a neighbor lists them all."""
    move = {"apartments": call(manager, "GET", "/parking")["apartments"][:10]}
    for _ in range(100):
        call(tokens[1], "POST", "/moves", move)
    for _ in range(1000):
        assert call(tokens[1], "POST", "/moves", move, refused=429)["error"] == "too_many_moves"
    listed = call(tokens[2], "GET", "/moves")["moves"]
    assert [it["status"] for it in listed] == ["done"] + ["pending"] * 100


def lower_every_allowance(manager):
    """Each apartment keeps its spaces, and only a first vehicle still waits."""
    before = call(manager, "GET", "/parking")["apartments"]
    for holding in before:
        call(manager, "PUT", f"/apartments/{holding['apartment']}", {"allowance": 1})

    for earlier, later in zip(before, call(manager, "GET", "/parking")["apartments"], strict=True):
        first, *others = earlier["vehicles"]
        assert later["vehicles"] == [first] + [it for it in others if "space" in it]


def draw_through_a_kill(server, manager, garage, apartments):
    """Each apartment has six vehicles. Returns their tokens, and how many vehicles were parked."""
    residents = entries(garage, apartments, vehicles_each=6, trusted_each=10)
    tokens = close_a_draw(manager, garage, residents)
    server.kill()
    server.start()

    record = wait_for_record(manager)
    parked = audit(record)
    assert call(manager, "POST", "/replay", record["inputs"]) == record
    audit_parking(manager, record)
    return tokens, parked


def replay(manager, garage, entered):
    """Returns how many vehicles were parked, and whether the draw was exact."""
    record = call(manager, "POST", "/replay", {"seed": "1", "garage": garage, "entries": entered})
    return audit(record), record["outcome"]["exact"]


def replay_largest_tower(manager):
    garage = largest_garage(pair_count=400)
    _, is_exact = replay(manager, garage, tower(garage))
    assert is_exact, "a search gave up in the largest tower"


def quick_run(server, manager):
    """The gate's run has few pairs, and room for every resident."""
    garage = largest_garage(pair_count=100)
    tokens, parked = draw_through_a_kill(server, manager, garage, apartments=12)
    assert parked == 72, parked

    served = make_largest_move(manager, tokens)
    assert served == 60, served
    flood_with_moves(manager, tokens)
    lower_every_allowance(manager)

    parked, is_exact = replay(manager, garage, entries(garage, 2000, vehicles_each=1, trusted_each=2))
    assert parked == 1000 and is_exact, parked
    replay_largest_tower(manager)


def slow_run(server, manager):
    """slow/crowded.sh has every space in a pair, and as many vehicles and as much trust as allowed."""
    garage = largest_garage(pair_count=500)
    tokens, parked = draw_through_a_kill(server, manager, garage, apartments=333)
    assert parked == 1000, parked

    assert make_largest_move(manager, tokens) > 0
    flood_with_moves(manager, tokens)
    lower_every_allowance(manager)

    replay(manager, garage, entries(garage, 2000, vehicles_each=1, trusted_each=10))
    replay_largest_tower(manager)


def main():
    run = slow_run if sys.argv[1:] == ["--slow"] else quick_run
    server = Server()
    server.start()
    try:
        run(server, call(None, "POST", "/login", MANAGER)["token"])
        server.stop()
    finally:
        server.kill()


main()
