#!/usr/bin/env python3
"""Tries the built server on real sockets: a busy day from several feeds, a kill, the largest plans,
and more trips than fit in memory. The runner sets PROGRAM and PORT. For a longer run by hand, pass
a number of trips."""
import random
import sys
from concurrent.futures import ThreadPoolExecutor

from support.client import ask, every_item, send, send_all, serving, timed, with_seconds
from support.feeds import check_feeds_get_turns
from support.lines import blocks, one_block_plan, stamp

TRIPS = int(sys.argv[1]) if len(sys.argv) > 1 else 30_000


def busy_day():
    """Returns a plan, and a feed for each kind of event. The rule adds 150 to every fare."""
    rng = random.Random(1)
    arms = [[rng.choice(["on", "off"]) for _ in range(48)] for _ in range(40)]
    plan = ["EXPERIMENT day 300 3600"]
    for zone, settings in enumerate(arms):
        steps = " ".join(f"{arm} {stamp(1800 * (at + 1))}" for at, arm in enumerate(settings))
        plan.append(f"SCHEDULE day z{zone} {stamp(0)} {steps}")
    plan += [f"TOUCH day z{zone} z{zone + 1}" for zone in range(0, 40, 2)] + ["START day"]

    requests, pickups, endings = [], [], []
    for number in range(TRIPS):
        trip, zone, at = f"{rng.getrandbits(128):032x}", rng.randrange(40), number * 86400 // TRIPS
        fare = 1150 if arms[zone][at // 1800] == "on" else 1000
        requests.append(f"REQUEST day {trip} {stamp(at)} z{zone}")
        pickups.append(f"PICKUP day {trip} {stamp(at + 240)}")
        endings.append(f"COMPLETE day {trip} {stamp(at + 1500)} {fare}")
    return plan, [requests, pickups, endings]


def send_together(feeds):
    with ThreadPoolExecutor(len(feeds)) as pool:
        list(pool.map(send_all, feeds))


def check_day():
    status, summaries = ask("STATUS day"), list(every_item("SUMMARIES day", "blocks"))
    assert status["requests"] == TRIPS == status["included"] + sum(status["excluded"].values())
    assert len(summaries) == 40 * 48 and sum(block["requests"] for block in summaries) == TRIPS
    assert sum(block["completed"] for block in summaries) == status["included"] > 0
    assert sum(trip["wait_seconds"] == 240 for trip in every_item("TRIPS day", "trips")) == TRIPS
    assert ask("COMPARE day")["fare_per_request"]["difference"] == 150


def check_largest_plan():
    """A million blocks, a zone with 100 neighbors, and a washout that spans all of their blocks."""
    steps = blocks(0, 10_000)
    send_all(["EXPERIMENT big 9900 2592000"])
    send_all([f"SCHEDULE big z{zone} {steps}" for zone in range(99)])
    half = " on ".join(stamp(2 * second) for second in range(5_001))
    send_all([f"SCHEDULE big z{zone} {half}" for zone in (99, 100)])
    assert send([f"SCHEDULE big more {stamp(0)} on {stamp(1)}"])[0].startswith("ERR too_large")

    send_all([f"TOUCH big z0 z{zone}" for zone in range(1, 101)] + ["START big"])
    send_all([f"REQUEST big {trip} {stamp(9_999)} z0" for trip in range(100)])
    send_all([f"COMPLETE big {trip} {stamp(20_000)} 1000000000" for trip in range(100)])
    send_all([f"CLOCK big {stamp(20_000)}"])
    assert ask("COMPARE big")["fare_per_request"]["on"] == 1_000_000_000
    assert len(ask(f"SUMMARIES big z50 {stamp(9_500)}")["blocks"]) == 1_000


def check_most_borders():
    """10,000 zones with 100 neighbors each. Counting them again and again mustn't stall a feed."""
    zones = range(10_000)
    send_all(["EXPERIMENT web 0 60"])
    send_all([f"SCHEDULE web z{zone} {stamp(0)} on {stamp(60)}" for zone in zones])
    pairs = [(zone, (zone + step) % len(zones)) for zone in zones for step in range(1, 51)]
    touches = [f"TOUCH web z{first} z{second}" for first, second in pairs]
    send_all(touches[1:])
    refusal = "ERR plan_mismatch the plan has zones=10000 borders=499999"
    start = "START web 10000 500000"
    assert send([start, touches[0], start]) == [refusal, "OK", "OK"]
    assert ask("STATUS web")["borders"] == 500_000

    _, seconds = with_seconds(lambda: send_all(["STATUS web"] * 1_000))
    assert seconds < 5, "STATUS is slow on a large plan"

    for line in [start, "START web 1 1"]:
        replies = check_feeds_get_turns(lambda: send([line] * 300), "web", "z0")
        assert replies == send([line]) * 300


def check_longest_line():
    longest = "STATUS day".ljust(1 << 20)
    assert send([longest])[0].startswith("OK")
    assert send([longest + " "])[0].startswith("ERR too_long")


def check_more_trips_than_memory():
    """A row in memory for each of these trips would be too much for a server that has 48 MB."""
    rng = random.Random(2)
    trips = [f"{number:06}{rng.getrandbits(232):058x}" for number in range(600_000)]
    send_all(one_block_plan("m", 60))
    send_all([f"REQUEST m {trip} {stamp(0)} z" for trip in trips])
    send_all([f"CLOCK m {stamp(60)}"])
    assert ask("SUMMARIES m")["blocks"][0]["timed_out"] == len(trips)


with serving("data"):
    plan, feeds = busy_day()
    send_all(plan)
    timed(f"{3 * TRIPS} events", lambda: send_together(feeds))
    send_all([f"CLOCK day {stamp(90_000)}"])

with serving("data") as server:  # It was killed.
    timed("reading everything", check_day)
    timed("the requests again", lambda: send_all(plan + feeds[0]))
    assert ask("STATUS day")["requests"] == TRIPS

    timed("the largest plan", check_largest_plan)
    timed("the most borders", check_most_borders)
    check_longest_line()

    server.terminate()
    assert server.wait(20) == 0, "the server didn't stop cleanly"

with serving("small", STET_MEMORY="48M"):
    timed("more trips than fit in memory", check_more_trips_than_memory)
