#!/usr/bin/env python3
"""Tries ESTIMATE on the largest plan, where each of a million blocks can be a period of its own.
The runner sets PROGRAM and PORT. For a longer run by hand, pass how many blocks get a trip."""
import math
import random
import sys
import time
from concurrent.futures import ThreadPoolExecutor

from support.client import ask, send, send_all, serving, timed
from support.lines import stamp

TRIPS = int(sys.argv[1]) if len(sys.argv) > 1 else 30_000
ZONES = [f"z{number}".ljust(64, "_") for number in range(10_000)]
BLOCKS, LENGTH = 1_000_000, len(ZONES)
EVERY_SECOND = "ESTIMATE big 0001-01-01T00:00:00Z 9999-01-01T00:00:00Z 1"


def send_plan():
    """A block starts at each second, and they all end less than a timeout before the clock.
    Returns the setting and the fare of each block that has a trip, by its start."""
    rng = random.Random(1)
    arms = [rng.choice(["on", "off"]) for _ in range(BLOCKS)]
    send_all(["EXPERIMENT big 0 2592000"])
    send_all([
        f"SCHEDULE big {zone} {stamp(first)} "
        + " ".join(f"{arms[at]} {stamp(at + LENGTH)}" for at in range(first, BLOCKS, LENGTH))
        for first, zone in enumerate(ZONES)
    ])
    send_all(["START big"])

    trips = {at: (arms[at], rng.randrange(10**9)) for at in rng.sample(range(BLOCKS), TRIPS)}
    send_all([f"REQUEST big {at} {stamp(at)} {ZONES[at % LENGTH]}" for at in trips])
    send_all([f"COMPLETE big {at} {stamp(at + 1)} {fare}" for at, (_, fare) in trips.items()])
    send_all([f"CLOCK big {stamp(BLOCKS + LENGTH)}"])
    return trips


def check_interval(trips, told):
    """Each trip is the only one in its period."""
    on, off = ([fare for arm, fare in trips.values() if arm == each] for each in ["on", "off"])
    squares = 0
    for fares in [on, off]:
        total, count = sum(fares), len(fares)
        squares += math.fsum(((total - fare) / (count - 1) - total / count) ** 2 for fare in fares)

    error = math.sqrt(squares * (TRIPS - 1) / TRIPS)
    difference, margin = sum(on) / len(on) - sum(off) / len(off), 1.960 * error
    assert told["periods"] == TRIPS
    exact = {"std_error": error, "low": difference - margin, "high": difference + margin}
    for field, value in exact.items():
        assert abs(told[field] - value) <= 0.00001 + error / 1e6, (field, told, value)


def seconds_for(line):
    began = time.monotonic()
    reply = ask(line)
    return reply, time.monotonic() - began


def check_largest(trips):
    compared, allowed = seconds_for("COMPARE big")
    longest_periods = f"ESTIMATE big {stamp(0)} {stamp(BLOCKS)} 2592000"
    for line, ready in [
        (longest_periods, 1),
        (EVERY_SECOND + " z0".ljust(65, "_") * 5_000 + " " + " ".join(reversed(ZONES)), BLOCKS),
        (EVERY_SECOND, BLOCKS),
    ]:
        reply, took = seconds_for(line)
        print(f"{ready} periods: {took:.2f} s, and COMPARE took {allowed:.2f} s", flush=True)
        assert took < allowed + 5, "ESTIMATE is slow on a large plan"
        assert (reply["ready"], reply["waiting"]) == (ready, 0)
        for measure, usual in compared.items():
            assert usual.items() <= reply[measure].items()

    check_interval(trips, reply["fare_per_request"])
    return took


def check_new_feeds_keep_going(connections, lines, allowed):
    """Each request comes on a new connection. The ESTIMATEs mustn't run out of memory either."""
    waits = []
    with ThreadPoolExecutor(connections) as pool:
        floods = [pool.submit(send, [EVERY_SECOND] * lines) for _ in range(connections)]
        while not all(flood.done() for flood in floods):
            time.sleep(0.02)
            waits.append(seconds_for(f"REQUEST feed {time.monotonic_ns()} {stamp(0)} z")[1])

    replies = {reply for flood in floods for reply in flood.result()}
    assert replies == set(send([EVERY_SECOND]))
    assert max(waits) < allowed, "ESTIMATEs stalled a feed"


with serving("data", STET_MEMORY=f"{128 + TRIPS // 5_000}M"):
    trips = timed("the plan and its trips", send_plan)
    send_all(["EXPERIMENT feed 0 60", f"SCHEDULE feed z {stamp(0)} on {stamp(60)}", "START feed"])
    allowed = max(2, check_largest(trips))
    timed("a run of them", lambda: check_new_feeds_keep_going(1, 10, allowed))
    timed("many at once", lambda: check_new_feeds_keep_going(12, 1, allowed))
