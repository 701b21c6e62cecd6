#!/usr/bin/env python3
"""Tries EXTEND on the longest schedules, and on an experiment with many trips. The runner sets
PROGRAM and PORT. For a longer run by hand, pass a number of trips."""
import sys
import time

from support.client import ask, send, send_all, serving, timed
from support.feeds import check_feeds_get_turns
from support.lines import blocks, one_block_plan, stamp

TRIPS = int(sys.argv[1]) if len(sys.argv) > 1 else 100_000


def verdicts(lines):
    return [reply.split()[1] if reply.startswith("ERR") else reply for reply in send(lines)]


def check_longest_schedules():
    """Four zones with a million blocks each are more than one change can save."""
    for name in "abcd":
        send_all(one_block_plan(name, 1))
    for first in range(1, 999_800, 43_000):
        more = blocks(first, min(first + 43_000, 999_800))
        send_all([f"EXTEND {name} z {more}" for name in "abcd"])
    send_all([f"EXTEND {name} z {blocks(999_800, 999_801)}" for name in "abcd"])


def check_run_of_extends():
    lines = [f"EXTEND a z {blocks(at, at + 1)}" for at in range(999_801, 999_999)]
    check_feeds_get_turns(lambda: send_all(lines), "b", "z")


def check_block_limit():
    assert verdicts([f"EXTEND a z {blocks(999_999, 1_000_001)}"]) == ["too_large"]
    assert ask("STATUS a")["blocks"] == 999_999
    send_all([f"EXTEND a z {blocks(999_999, 1_000_000)}"] * 2 + [f"SCHEDULE a z {blocks(0, 1)}"])
    assert ask("STATUS a")["blocks"] == 1_000_000

    # Either kind of conflict comes before too_large.
    send_all([f"REQUEST a t {stamp(1_000_001)} z", f"CLOCK a {stamp(1_000_000)}"])
    spans = [(999_999, 1_000_001), (1_000_000, 1_000_002), (1_000_000, 1_000_001)]
    told = verdicts([f"EXTEND a z {blocks(*span)}" for span in spans])
    assert told == ["conflict", "conflict", "too_large"]
    assert len(ask(f"SUMMARIES a z {stamp(999_989)}")["blocks"]) == 10


def check_many_trips():
    """The feed has run on past the schedule. Reading every trip for each line would take minutes."""
    zones = [f"z{zone}" for zone in range(2_000)]
    send_all(["EXPERIMENT m 0 60"] + [f"SCHEDULE m {zone} {blocks(0, 1)}" for zone in zones])
    send_all([f"TOUCH m {one} {other}" for one, other in zip(zones, zones[1:])] + ["START m"])
    send_all([f"REQUEST m {at} {stamp(at + 1)} {zones[at % len(zones)]}" for at in range(TRIPS)])

    began = time.monotonic()
    for start, verdict in [(1, "conflict"), (TRIPS + 1, "OK")]:
        lines = [f"EXTEND m {zone} {stamp(start)} on {stamp(2 * TRIPS)}" for zone in zones]
        assert set(verdicts(lines)) == {verdict}
    assert time.monotonic() - began < 20, "EXTEND is slow when there are many trips"


with serving("data"):
    timed("the longest schedules", check_longest_schedules)
    timed("a run of EXTENDs", check_run_of_extends)
    check_block_limit()
    timed("many trips", check_many_trips)

with serving("data"):  # It was killed.
    assert ask("STATUS a")["blocks"] == 1_000_000
    assert verdicts([f"EXTEND a z {blocks(1_000_000, 1_000_002)}"]) == ["conflict"]
