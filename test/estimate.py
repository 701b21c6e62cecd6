#!/usr/bin/env python3
"""Tries ESTIMATE on the largest plan, where each of a million blocks can be a period of its own.
The runner sets PROGRAM and PORT. For a longer run by hand, pass how many blocks get a trip."""
import math
import random
import sys
from concurrent.futures import ThreadPoolExecutor

from support.client import ask, send, send_all, serving, timed, with_seconds
from support.feeds import beside_feeds
from support.lines import one_block_plan, stamp

TRIPS = int(sys.argv[1]) if len(sys.argv) > 1 else 30_000
ZONES = [f"z{number}".ljust(64, "_") for number in range(10_000)]
BLOCKS, LENGTH = 1_000_000, len(ZONES)
EVERY_SECOND = "ESTIMATE big 0001-01-01T00:00:00Z 9999-01-01T00:00:00Z 1"


def send_plan():
    """A block starts at each second, and they all end less than a timeout before the clock.
    Returns the setting and the fare of each block that has a trip, by its start."""
    rng = random.Random(1)
    arms = [rng.choice(["on", "off"]) for _ in range(BLOCKS)]
    send_all(["EXPERIMENT big 0 2592000"])
    send_all([
        f"SCHEDULE big {zone} {stamp(first)} "
        + " ".join(f"{arms[at]} {stamp(at + LENGTH)}" for at in range(first, BLOCKS, LENGTH))
        for first, zone in enumerate(ZONES)
    ])
    send_all(["START big"])

    trips = {at: (arms[at], rng.randrange(10**9)) for at in rng.sample(range(BLOCKS), TRIPS)}
    send_all([f"REQUEST big {at} {stamp(at)} {ZONES[at % LENGTH]}" for at in trips])
    send_all([f"COMPLETE big {at} {stamp(at + 1)} {fare}" for at, (_, fare) in trips.items()])
    send_all([f"CLOCK big {stamp(BLOCKS + LENGTH)}"])
    return trips


def check_interval(trips, told):
    """Each trip is the only one in its period."""
    on, off = ([fare for arm, fare in trips.values() if arm == each] for each in ["on", "off"])
    squares = 0
    for fares in [on, off]:
        total, count = sum(fares), len(fares)
        squares += math.fsum(((total - fare) / (count - 1) - total / count) ** 2 for fare in fares)

    error = math.sqrt(squares * (TRIPS - 1) / TRIPS)
    difference, margin = sum(on) / len(on) - sum(off) / len(off), 1.960 * error
    assert told["periods"] == TRIPS
    exact = {"std_error": error, "low": difference - margin, "high": difference + margin}
    for field, value in exact.items():
        assert abs(told[field] - value) <= 0.00001 + error / 1e6, (field, told, value)


def check_largest(trips):
    compared, allowed = with_seconds(lambda: ask("COMPARE big"))
    longest_periods = f"ESTIMATE big {stamp(0)} {stamp(BLOCKS)} 2592000"
    for line, ready in [
        (longest_periods, 1),
        (EVERY_SECOND + " z0".ljust(65, "_") * 5_000 + " " + " ".join(reversed(ZONES)), BLOCKS),
        (EVERY_SECOND, BLOCKS),
    ]:
        reply, took = with_seconds(lambda: ask(line))
        print(f"{ready} periods: {took:.2f} s, and COMPARE took {allowed:.2f} s", flush=True)
        assert took < allowed + 5, "ESTIMATE is slow on a large plan"
        assert (reply["ready"], reply["waiting"]) == (ready, 0)
        for measure, usual in compared.items():
            assert usual.items() <= reply[measure].items()

    check_interval(trips, reply["fare_per_request"])
    return took


def check_many_estimates(connections, lines_each, allowed):
    """They mustn't stall a feed, or run out of memory."""
    def flood():
        with ThreadPoolExecutor(connections) as pool:
            streams = pool.map(send, [[EVERY_SECOND] * lines_each] * connections)
            return {reply for stream in streams for reply in stream}

    replies, feed_wait = beside_feeds(flood, "feed", "z")
    assert replies == set(send([EVERY_SECOND]))
    assert feed_wait < allowed, "ESTIMATEs stalled a feed"


with serving("data", STET_MEMORY=f"{128 + TRIPS // 5_000}M"):
    trips = timed("the plan and its trips", send_plan)
    send_all(one_block_plan("feed", 60))
    allowed = max(2, check_largest(trips))
    timed("a run of them", lambda: check_many_estimates(1, 10, allowed))
    timed("many at once", lambda: check_many_estimates(12, 1, allowed))
