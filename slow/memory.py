#!/usr/bin/env python3
"""Takes more trips than fit in memory through every stage, and then fills the memory with plans.
It's too slow for the gate, so run it after a change to what's stored:
stet build && PROGRAM=tmp/main PORT=7071 slow/memory.py"""
import pathlib
import random
import sys
import tempfile

sys.path.insert(0, str(pathlib.Path(__file__).resolve().parents[1] / "test"))
from support.client import ask, send_all, serving, timed
from support.lines import blocks, one_block_plan, request, stamp
from support.outages import send_until_down


def check_every_stage():
    """A row in memory for each of these trips would be too much for a server that has 48 MB.
    They all go through each stage together, so that no stage can keep one."""
    rng = random.Random(2)
    trips = [f"{number:06}{rng.getrandbits(232):058x}" for number in range(600_000)]
    send_all(one_block_plan("m", 60))
    send_all([f"PICKUP m {trip} {stamp(1)}" for trip in trips])
    assert ask("STATUS m")["awaiting_request"] == len(trips)

    send_all([f"REQUEST m {trip} {stamp(0)} z" for trip in trips])
    send_all([f"CLOCK m {stamp(60)}"])
    assert ask("SUMMARIES m")["blocks"][0]["timed_out"] == len(trips)

    send_all([f"COMPLETE m {trip} {stamp(2)} 900" for trip in trips])
    assert ask("SUMMARIES m")["blocks"][0]["completed"] == len(trips)

    # Nor can there be a row for each trip that's in no block, or for each zone that isn't planned.
    send_all([f"REQUEST m u{trip[:-1]} {stamp(0)} {trip}" for trip in trips])
    assert ask("STATUS m")["excluded"]["unscheduled"] == len(trips)


def check_full_memory():
    """Builds one experiment after another, with a request in every block, until a request fails."""
    size = 300_000
    extensions = [blocks(at, min(at + 40_000, size)) for at in range(1, size, 40_000)]
    for name in range(20):
        send_all(one_block_plan(name, 1))
        for more in extensions:
            send_until_down([f"EXTEND {name} z {more}"], "memory")

        events = [request(name, at) for at in range(size)] + [f"CLOCK {name} {stamp(size + 60)}"]
        if send_until_down(events, "memory") is not None:
            break
    else:
        assert False, "the memory never filled"

    send_until_down([f"ESTIMATE 0 {stamp(0)} {stamp(size)} 1"], "memory")
    send_all(["STATUS 0"])


with tempfile.TemporaryDirectory() as folder, serving(folder, STET_MEMORY="48M"):
    timed("every stage", check_every_stage)
with tempfile.TemporaryDirectory() as folder, serving(folder, STET_MEMORY="256M"):
    timed("a full memory", check_full_memory)
