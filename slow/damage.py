#!/usr/bin/env python3
"""Keeps a feed going after a file was damaged, though none of its lines reads that file. It's too
slow for the gate: stet build && PROGRAM=tmp/main PORT=7071 slow/damage.py"""
import pathlib
import sys
import tempfile

sys.path.insert(0, str(pathlib.Path(__file__).resolve().parents[1] / "test"))
from support.client import serving, timed
from support.lines import stamp
from support.outages import save_damaged_trips, send_until_down


def check_feed_after_damage():
    """New trips are taken until the store has to merge the damaged file."""
    for first in range(0, 5_000_000, 50_000):
        trips = [f"t{at % 1_000}x{at:050}" for at in range(first, first + 50_000)]
        lines = [f"REQUEST 0 {trip} {stamp(0)} z" for trip in trips]
        if send_until_down(lines, "damaged") is not None:
            return
    assert False, "the store never stopped"


with tempfile.TemporaryDirectory() as folder:
    save_damaged_trips(folder)
    with serving(folder, STET_MEMORY="48M"):
        timed("new trips", check_feed_after_damage)
