#!/usr/bin/env python3
"""Tries EXTEND beside a zone whose feed is days ahead, as in a replay. The runner sets PROGRAM and
PORT. slow/replays.py has the larger cases."""
import random

from support.client import ask, send_all, serving
from support.lines import stamp
from support.suburb import DAY, OUTSIDE, SWITCH, WEEK
from support.suburb import check_status, extend, send_plan, send_promptly, send_week


def trip_in(conflict):
    assert conflict.startswith("ERR conflict"), conflict
    return conflict.partition("the trip ")[2].partition(",")[0]


def check_outside_zone():
    send_plan("m", 20, OUTSIDE)
    send_week("m", 1_000_000)
    send_all([f"REQUEST m lone {stamp(4 * DAY)} z19"])
    assert extend("m", range(19)) == ["OK"] * 19
    assert trip_in(*extend("m", [19])) == "lone"
    check_status("m", 59, 1_000_001, "unscheduled")


def check_requests_in_a_block():
    """Only the last zone to be switched on would have the suburb's trips included."""
    send_plan("b", 20, f"{stamp(-DAY)} on {stamp(WEEK)}")
    send_week("b", 300_000)
    *accepted, refused = extend("b", range(20))
    assert accepted == ["OK"] * 19
    requested_at = ask(f"TRIP b {trip_in(refused)}")["requested_at"]
    assert stamp(300) <= requested_at[:19] + "Z" < stamp(SWITCH)

    assert send_promptly([f"EXTEND b z19 {stamp(SWITCH)} on {stamp(WEEK)}"]) == ["OK"]
    check_status("b", 60, 300_000, "neighbor")


def drawn_week(rng):
    count = rng.choice([1, 168, 4_000])
    arms = rng.choice([["on"], ["off"], ["on", "off"], ["on", "off", "gap"]])
    edges = [0] + sorted(rng.sample(range(1, WEEK), count - 1))
    steps = " ".join(f"{stamp(edge)} {rng.choice(arms)}" for edge in edges)
    return f"{steps} {stamp(WEEK)} on {stamp(WEEK + 1)}"


def check_drawn_plan(seed):
    """Whatever the schedules and the washout, each EXTEND is promptly accepted or refused."""
    rng, name = random.Random(seed), f"drawn{seed}"
    zones, washout = rng.choice([20, 100]), rng.choice([0, 300, DAY, 30 * DAY])
    send_plan(name, zones, drawn_week(rng), washout)
    send_week(name, 40_000)

    weeks = [drawn_week(rng) for _ in range(rng.choice([1, 5]))]
    replies = send_promptly([f"EXTEND {name} z{zone} {rng.choice(weeks)}" for zone in range(zones)])
    assert all(reply == "OK" or trip_in(reply) for reply in replies)


with serving("data"):
    for seed in range(10):
        check_drawn_plan(seed)
    check_outside_zone()
    check_requests_in_a_block()
