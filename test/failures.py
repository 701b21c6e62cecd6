#!/usr/bin/env python3
"""Tries lines that the server can't carry out, because its memory is full or its files are damaged.
The runner sets PROGRAM and PORT. slow/memory.py and slow/damage.py have the longer cases."""
import random
from concurrent.futures import ThreadPoolExecutor

from support.client import send_all, serving, timed
from support.lines import blocks, one_block_plan, request, stamp
from support.outages import SAVED_TRIPS, save_damaged_trips, send_until_down


def check_full_memory():
    """Plans fill it until an EXTEND fails, and then their blocks' totals until a REQUEST does."""
    names, more = range(100), blocks(1, 40_000)
    for name in names:
        send_all(one_block_plan(name, 1))
    send_all([f"EXTEND 0 z {more}"] + [request(0, at) for at in range(40_000)])

    extended = send_until_down([f"EXTEND {name} z {more}" for name in names], "memory")
    feeds = ([request(name, at) for at in range(40_000)] for name in names[:extended])
    assert extended and any(send_until_down(feed, "memory") is not None for feed in feeds)
    send_all(["STATUS 0"])


def check_damaged_trip():
    """Returns the first trip that's damaged."""
    first = send_until_down([f"TRIP 0 t{at:06}" for at in range(SAVED_TRIPS)], "damaged")
    assert send_until_down([request(0, first)], "damaged") == 0
    around = [request(0, at) for at in range(first - 700, first + 700)]
    assert send_until_down(around, "damaged") == 700
    send_all(["TRIP 0 t000000"])
    return first


def drawn_line(rng, plan, at):
    """Any kind of line that the first experiment should accept."""
    trip, later = f"t{at:06}", stamp(at + 1)
    return rng.choice(plan + [
        "EXPERIMENT 0 0 60", "START 0 1 0", request(0, at), f"PICKUP 0 {trip} {later}",
        f"CANCEL 0 {trip} {later}" if at % 2 else f"COMPLETE 0 {trip} {later} 900",
        f"CLOCK 0 {later}", f"REWIND 0 {later}", "STATUS 0", f"TRIP 0 {trip}", f"TRIPS 0 {trip}",
        "SUMMARIES 0", "COMPARE 0", f"ESTIMATE 0 {stamp(0)} {later} 1",
    ])


def check_drawn_lines_in_full_memory():
    """Lines of every kind and length come on several connections at once."""
    rng = random.Random(1)
    plan = [f"EXTEND 0 z {blocks(0, size)}" for size in [1, 5_000, 20_000, 40_000]]
    streams = [[drawn_line(rng, plan, rng.randrange(40_000)) for _ in range(6)] for _ in range(60)]
    with ThreadPoolExecutor(3) as pool:
        stopped_at = set(pool.map(lambda lines: send_until_down(lines, "memory"), streams))

    # Any outcome is allowed for one stream, so these make sure that the run showed something.
    assert 0 in stopped_at, "no first line failed, so the memory may not be full"
    assert stopped_at != {0}, "every first line failed, so no later line was tried"


def check_drawn_lines_near_damage(first):
    """The line that's blamed is one that fails by itself too."""
    rng = random.Random(2)
    plan = [f"EXTEND 0 z {stamp(0)} on {stamp(SAVED_TRIPS)}"]
    for _ in range(40):
        lines = [drawn_line(rng, plan, rng.choice([first, 0, 1, 2])) for _ in range(200)]
        blamed = lines[send_until_down(lines, "damaged")]
        assert send_until_down([blamed], "damaged") == 0


with serving("full", STET_MEMORY="64M"):
    timed("filling the memory", check_full_memory)
    timed("drawn lines", check_drawn_lines_in_full_memory)

timed("the trips to damage", lambda: save_damaged_trips("damaged"))
with serving("damaged"):
    damaged = timed("a damaged trip", check_damaged_trip)
    timed("drawn lines", lambda: check_drawn_lines_near_damage(damaged))
