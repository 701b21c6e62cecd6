"""Sets up and extends an experiment in which a suburb's feed is a week ahead of its neighbors'."""
from .client import ask, send_all, send_with_longest_wait
from .feeds import beside_feeds
from .lines import one_block_plan, stamp

HOUR, DAY = 3_600, 86_400
SWITCH, WEEK = 3 * DAY + 12 * HOUR, 7 * DAY
OUTSIDE = f"{stamp(-DAY)} off {stamp(1 - DAY)}"


def send_plan(name, zones, suburb, washout=300):
    """The zones' schedules end where the week begins, and they all touch the suburb."""
    send_all([f"EXPERIMENT {name} {washout} 3600", f"SCHEDULE {name} suburb {suburb}"])
    send_all([f"SCHEDULE {name} z{zone} {stamp(-HOUR)} off {stamp(0)}" for zone in range(zones)])
    send_all([f"TOUCH {name} suburb z{zone}" for zone in range(zones)])
    send_all([f"START {name} {zones + 1} {zones}"])


def send_week(name, trips):
    for first in range(0, trips, 100_000):
        part = range(first, min(first + 100_000, trips))
        send_all([f"REQUEST {name} t{at:07} {stamp(at * WEEK / trips)} suburb" for at in part])


def time_extends(lines):
    """Returns the replies, the longest wait for one, and that of another experiment's feeds."""
    send_all(one_block_plan("feed", 60))
    (replies, reply_wait), feed_wait = beside_feeds(lambda: send_with_longest_wait(lines), "feed", "z")
    return replies, reply_wait, feed_wait


def send_promptly(lines):
    replies, reply_wait, feed_wait = time_extends(lines)
    print(f"{len(lines)} lines: {reply_wait:.2f} s, and a feed waited {feed_wait:.2f} s", flush=True)
    assert reply_wait < 10, "an EXTEND was slow"
    assert feed_wait < 5, "EXTENDs stalled a feed"
    return replies


def extend(name, zones):
    blocks = f"{stamp(0)} on {stamp(SWITCH)} off {stamp(WEEK)}"
    return send_promptly([f"EXTEND {name} z{zone} {blocks}" for zone in zones])


def check_status(name, blocks, requests, reason):
    told = ask(f"STATUS {name}")
    assert (told["blocks"], told["requests"], told["excluded"][reason]) == (blocks, requests, requests)
