"""Measures how long some work keeps the server's other feeds waiting."""
import time
import uuid
from concurrent.futures import ThreadPoolExecutor

from .client import connect, send_all, send_on, with_seconds
from .lines import stamp


def beside_feeds(work, name, zone):
    """Runs the work while two feeds send requests to this zone of a started experiment. One is
    already connected. The other connects for each request, since a busy listener could hold back
    just new callers. Returns the work's result, and the longest wait of either feed in seconds."""
    def new_request():
        return f"REQUEST {name} {uuid.uuid4()} {stamp(0)} {zone}"

    def on_open_connection():
        reply = send_on(connection, new_request())
        assert reply.startswith("OK"), reply

    def on_new_connection():
        send_all([new_request()])

    def longest_wait(send_request):
        longest = 0
        while not working.done():
            longest = max(longest, with_seconds(send_request)[1])
            time.sleep(0.02)
        return longest

    with connect() as connection, ThreadPoolExecutor(3) as pool:
        on_open_connection()
        working = pool.submit(work)
        feed_wait = max(pool.map(longest_wait, [on_open_connection, on_new_connection]))
    return working.result(), feed_wait


def check_feeds_get_turns(work, name, zone):
    """For work that's a run of many lines. Unless it's under a second, no feed may wait for half of
    the run. Returns the work's result."""
    (result, seconds), feed_wait = beside_feeds(lambda: with_seconds(work), name, zone)
    assert feed_wait < max(1, seconds / 2), f"a feed waited {feed_wait:.2f} s of {seconds:.2f} s"
    return result
