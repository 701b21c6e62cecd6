"""Starts the built server and talks to it, for the scripts. They need PROGRAM and PORT to be set."""
import contextlib
import json
import os
import socket
import subprocess
import threading
import time
from concurrent.futures import ThreadPoolExecutor, wait

from .lines import stamp

PORT = int(os.environ["PORT"])


@contextlib.contextmanager
def serving(data, **settings):
    """Runs the server on this data folder, with these environment variables, and then kills it."""
    command = [os.environ["PROGRAM"], "--listen", f"127.0.0.1:{PORT}", "--data", data]
    with subprocess.Popen(command, stdout=subprocess.PIPE, env={**os.environ, **settings}) as server:
        try:
            greeting = timed("the server's start", server.stdout.readline)
            assert greeting.startswith(b"listening"), "the server didn't start"
            yield server
        finally:
            server.kill()


def connect():
    return socket.create_connection(("127.0.0.1", PORT), timeout=120)


@contextlib.contextmanager
def streaming(lines):
    """Sends the lines in one write on a new connection, and gives a file of their replies."""
    def write():
        with contextlib.suppress(OSError):  # If the server closes early, its replies will show why.
            connection.sendall(data)

    data = "".join(line + "\n" for line in lines).encode()
    with connect() as connection, connection.makefile() as replies:
        writer = threading.Thread(target=write)
        writer.start()
        try:
            yield replies
        finally:
            writer.join()


def send(lines):
    with streaming(lines) as replies:
        return [replies.readline().rstrip() for _ in lines]


def send_all(lines):
    rejected = [reply for reply in send(lines) if not reply.startswith("OK")]
    assert not rejected, rejected[:3]


def ask(query):
    [reply] = send([query])
    assert reply.startswith("OK "), reply
    return json.loads(reply[3:])


def every_item(query, field):
    page = ask(query)
    yield from page[field]
    while page["next"]:
        page = ask(f"{query} {page['next']}")
        yield from page[field]


def timed(what, action):
    began = time.monotonic()
    result = action()
    print(f"{what}: {time.monotonic() - began:.2f} s", flush=True)
    return result


def send_beside_feed(lines):
    """Sends the lines in one write, while another experiment's feed sends a request every 50 ms.
    Returns the replies, the longest wait for one of them, and the feed's longest wait."""
    send_all(["EXPERIMENT feed 0 60", f"SCHEDULE feed z {stamp(0)} on {stamp(60)}", "START feed"])
    replies, waits, feed_waits = [], [], [0]

    def read_replies():
        with streaming(lines) as reader:
            for _ in lines:
                began = time.monotonic()
                replies.append(reader.readline().rstrip())
                waits.append(time.monotonic() - began)

    with ThreadPoolExecutor(1) as pool:
        reading = pool.submit(read_replies)
        while wait([reading], timeout=0.05).not_done:
            began = time.monotonic()
            send_all([f"REQUEST feed {time.monotonic_ns()} {stamp(0)} z"])
            feed_waits.append(time.monotonic() - began)

    reading.result()
    return replies, max(waits), max(feed_waits)
