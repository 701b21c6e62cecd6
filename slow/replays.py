#!/usr/bin/env python3
"""Tries EXTEND beside millions of requests. It's too slow for the gate, so run it after a change to
EXTEND: stet build && PROGRAM=tmp/main PORT=7071 slow/replays.py"""
import contextlib
import pathlib
import sys
import tempfile

sys.path.insert(0, str(pathlib.Path(__file__).resolve().parents[1] / "test"))
from client import start_server
from replay import OUTSIDE, check_status, extend, send_plan, send_week


@contextlib.contextmanager
def serving(folder):
    with start_server(folder) as server:
        try:
            yield
        finally:
            server.kill()


def check_most_neighbors(trips, lines):
    with tempfile.TemporaryDirectory() as folder:
        with serving(folder):
            send_plan("m", 100, OUTSIDE)
            send_week("m", trips)
            assert extend("m", range(lines)) == ["OK"] * lines
            check_status("m", 101 + 2 * lines, trips, "unscheduled")
        with serving(folder):
            check_status("m", 101 + 2 * lines, trips, "unscheduled")


check_most_neighbors(3_000_000, 4)
check_most_neighbors(9_000_000, 1)
