#!/usr/bin/env python3
"""Tries EXTEND beside a zone whose feed is days ahead, as in a replay. The runner sets PROGRAM and
PORT. slow/replays.py has the larger cases."""
import random

from client import ask, send_all, send_beside_feed, stamp, start_server

HOUR, DAY = 3_600, 86_400
SWITCH, WEEK = 3 * DAY + 12 * HOUR, 7 * DAY
OUTSIDE = f"{stamp(-DAY)} off {stamp(1 - DAY)}"


def send_plan(name, zones, suburb, washout=300):
    """The zones' schedules end where the week begins, and they all touch the suburb."""
    send_all([f"EXPERIMENT {name} {washout} 3600", f"SCHEDULE {name} suburb {suburb}"])
    send_all([f"SCHEDULE {name} z{zone} {stamp(-HOUR)} off {stamp(0)}" for zone in range(zones)])
    send_all([f"TOUCH {name} suburb z{zone}" for zone in range(zones)])
    send_all([f"START {name} {zones + 1} {zones}"])


def send_week(name, trips):
    for first in range(0, trips, 100_000):
        part = range(first, min(first + 100_000, trips))
        send_all([f"REQUEST {name} t{at:07} {stamp(at * WEEK / trips)} suburb" for at in part])


def send_promptly(lines):
    replies, longest, feed_longest = send_beside_feed(lines)
    print(f"{len(lines)} lines: {longest:.2f} s, and a feed waited {feed_longest:.2f} s", flush=True)
    assert longest < 10, "an EXTEND was slow"
    assert feed_longest < 5, "EXTENDs stalled a feed"
    return replies


def extend(name, zones):
    blocks = f"{stamp(0)} on {stamp(SWITCH)} off {stamp(WEEK)}"
    return send_promptly([f"EXTEND {name} z{zone} {blocks}" for zone in zones])


def trip_in(conflict):
    assert conflict.startswith("ERR conflict"), conflict
    return conflict.partition("the trip ")[2].partition(",")[0]


def check_status(name, blocks, requests, reason):
    told = ask(f"STATUS {name}")
    assert (told["blocks"], told["requests"], told["excluded"][reason]) == (blocks, requests, requests)


def check_outside_zone():
    send_plan("m", 20, OUTSIDE)
    send_week("m", 1_000_000)
    send_all([f"REQUEST m lone {stamp(4 * DAY)} z19"])
    assert extend("m", range(19)) == ["OK"] * 19
    assert trip_in(*extend("m", [19])) == "lone"
    check_status("m", 59, 1_000_001, "unscheduled")


def check_requests_in_a_block():
    """Only the last zone to be switched on would have the suburb's trips included."""
    send_plan("b", 20, f"{stamp(-DAY)} on {stamp(WEEK)}")
    send_week("b", 300_000)
    *accepted, refused = extend("b", range(20))
    assert accepted == ["OK"] * 19
    requested_at = ask(f"TRIP b {trip_in(refused)}")["requested_at"]
    assert stamp(300) <= requested_at[:19] + "Z" < stamp(SWITCH)

    assert send_promptly([f"EXTEND b z19 {stamp(SWITCH)} on {stamp(WEEK)}"]) == ["OK"]
    check_status("b", 60, 300_000, "neighbor")


def drawn_week(rng):
    count = rng.choice([1, 168, 4_000])
    arms = rng.choice([["on"], ["off"], ["on", "off"], ["on", "off", "gap"]])
    edges = [0] + sorted(rng.sample(range(1, WEEK), count - 1))
    steps = " ".join(f"{stamp(edge)} {rng.choice(arms)}" for edge in edges)
    return f"{steps} {stamp(WEEK)} on {stamp(WEEK + 1)}"


def check_drawn_plan(seed):
    """Whatever the schedules and the washout, each EXTEND is promptly accepted or refused."""
    rng, name = random.Random(seed), f"drawn{seed}"
    zones, washout = rng.choice([20, 100]), rng.choice([0, 300, DAY, 30 * DAY])
    send_plan(name, zones, drawn_week(rng), washout)
    send_week(name, 40_000)

    weeks = [drawn_week(rng) for _ in range(rng.choice([1, 5]))]
    replies = send_promptly([f"EXTEND {name} z{zone} {rng.choice(weeks)}" for zone in range(zones)])
    assert all(reply == "OK" or trip_in(reply) for reply in replies)


if __name__ == "__main__":
    server = start_server()
    try:
        for seed in range(10):
            check_drawn_plan(seed)
        check_outside_zone()
        check_requests_in_a_block()
    finally:
        server.kill()
