"""Starts the built server and talks to it, for the scripts. They need PROGRAM and PORT to be set."""
import contextlib
import json
import os
import socket
import subprocess
import threading
import time
from concurrent.futures import ThreadPoolExecutor, wait

from .lines import stamp

PORT = int(os.environ["PORT"])


def start_server(data="data", **settings):
    command = [os.environ["PROGRAM"], "--listen", f"127.0.0.1:{PORT}", "--data", data]
    process = subprocess.Popen(command, stdout=subprocess.PIPE, env={**os.environ, **settings})
    assert process.stdout.readline().startswith(b"listening"), "the server didn't start"
    return process


@contextlib.contextmanager
def serving(data, **settings):
    with start_server(data, **settings) as server:
        try:
            yield server
        finally:
            server.kill()


def send(lines):
    """Streams the lines while it reads their replies."""
    with socket.create_connection(("127.0.0.1", PORT), timeout=120) as connection:
        data = "".join(line + "\n" for line in lines).encode()
        writer = threading.Thread(target=connection.sendall, args=(data,))
        writer.start()
        reader = connection.makefile()
        replies = [reader.readline().rstrip() for _ in lines]
        writer.join()
        return replies


def send_all(lines):
    rejected = [reply for reply in send(lines) if not reply.startswith("OK")]
    assert not rejected, rejected[:3]


def ask(query):
    [reply] = send([query])
    assert reply.startswith("OK "), reply
    return json.loads(reply[3:])


def every_item(query, field):
    page = ask(query)
    yield from page[field]
    while page["next"]:
        page = ask(f"{query} {page['next']}")
        yield from page[field]


def timed(what, action):
    began = time.monotonic()
    result = action()
    print(f"{what}: {time.monotonic() - began:.2f} s", flush=True)
    return result


def send_beside_feed(lines):
    """Sends the lines in one write, while another experiment's feed sends a request every 50 ms.
    Returns the replies, the longest wait for one of them, and the feed's longest wait."""
    send_all(["EXPERIMENT feed 0 60", f"SCHEDULE feed z {stamp(0)} on {stamp(60)}", "START feed"])
    replies, waits, feed_waits = [], [], [0]

    def read_replies():
        with socket.create_connection(("127.0.0.1", PORT), timeout=120) as connection:
            data = "".join(line + "\n" for line in lines).encode()
            threading.Thread(target=connection.sendall, args=(data,)).start()
            reader = connection.makefile()
            for _ in lines:
                began = time.monotonic()
                replies.append(reader.readline().rstrip())
                waits.append(time.monotonic() - began)

    with ThreadPoolExecutor(1) as pool:
        reading = pool.submit(read_replies)
        while wait([reading], timeout=0.05).not_done:
            began = time.monotonic()
            send_all([f"REQUEST feed {time.monotonic_ns()} {stamp(0)} z"])
            feed_waits.append(time.monotonic() - began)

    reading.result()
    return replies, max(waits), max(feed_waits)
