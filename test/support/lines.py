"""Writes lines of the protocol, and parts of them. Times are in seconds from one midnight."""
import datetime

MIDNIGHT = datetime.datetime(2026, 3, 2)


def stamp(second):
    return (MIDNIGHT + datetime.timedelta(seconds=second)).isoformat() + "Z"


def blocks(first, last):
    """An `on` block for each second."""
    return " on ".join(stamp(second) for second in range(first, last + 1))


def one_block_plan(name, seconds):
    """Starts an experiment whose only zone, z, is on for that long."""
    schedule = f"SCHEDULE {name} z {stamp(0)} on {stamp(seconds)}"
    return [f"EXPERIMENT {name} 0 60", schedule, f"START {name} 1 0"]


def request(name, at):
    """A request in z, for a trip that's named after its time."""
    return f"REQUEST {name} t{at:06} {stamp(at)} z"
