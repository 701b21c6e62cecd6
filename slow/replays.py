#!/usr/bin/env python3
"""Tries EXTEND beside millions of requests. It's too slow for the gate, so run it after a change to
EXTEND: stet build && PROGRAM=tmp/main PORT=7071 slow/replays.py"""
import pathlib
import sys
import tempfile

sys.path.insert(0, str(pathlib.Path(__file__).resolve().parents[1] / "test"))
from support.client import send_all, serving
from support.lines import stamp
from support.suburb import OUTSIDE, check_status, extend, send_plan, send_week, time_extends


def check_most_neighbors(trips, lines):
    with tempfile.TemporaryDirectory() as folder:
        with serving(folder):
            send_plan("m", 100, OUTSIDE)
            send_week("m", trips)
            assert extend("m", range(lines)) == ["OK"] * lines
            check_status("m", 101 + 2 * lines, trips, "unscheduled")
        with serving(folder):
            check_status("m", 101 + 2 * lines, trips, "unscheduled")


def check_worst_case():
    """There's no washout, and two of the suburb's 100 neighbors take turns to be on, for a second
    each. The suburb has a request in each of those seconds, so none can be skipped, and nearly all
    of the other neighbors have long schedules that are searched first."""
    seconds = 500_000
    with tempfile.TemporaryDirectory() as folder, serving(folder):
        send_plan("w", 100, f"{stamp(0)} off {stamp(seconds)}", washout=0)
        always_off = " off ".join(stamp(at / 10_000) for at in range(5_001))
        send_all([f"EXTEND w z{zone} {always_off}" for zone in range(93)])
        for turn, zone in enumerate(["z93", "z94"], 1):
            blocks = [f"{stamp(at)} on {stamp(at + 1)}" for at in range(turn, seconds, 2)]
            for first in range(0, len(blocks), 20_000):
                send_all([f"EXTEND w {zone} {' gap '.join(blocks[first:first + 20_000])}"])

        send_all([f"REQUEST w t{at:07} {stamp(at)} suburb" for at in range(seconds)])
        lines = [f"EXTEND w z{zone} {stamp(1)} on {stamp(seconds)}" for zone in range(95, 100)]
        first, alone, _ = time_extends(lines[:1])
        rest, reply_wait, feed_wait = time_extends(lines[1:])
        print(f"the worst case: {alone:.2f} s alone, and {reply_wait:.2f} s in a run", flush=True)
        assert first + rest == ["OK"] * len(lines)
        assert max(reply_wait, feed_wait) < 2 * alone, "a run of EXTENDs stalled a feed"


check_worst_case()
check_most_neighbors(3_000_000, 4)
check_most_neighbors(9_000_000, 1)
