"""Starts the built server and talks to it, for the scripts. They need PROGRAM and PORT to be set."""
import contextlib
import json
import os
import socket
import subprocess
import threading
import time

PORT = int(os.environ["PORT"])


@contextlib.contextmanager
def serving(data, **settings):
    """Runs the server on this data folder, with these environment variables, and then kills it."""
    command = [os.environ["PROGRAM"], "--listen", f"127.0.0.1:{PORT}", "--data", data]
    with subprocess.Popen(command, stdout=subprocess.PIPE, env={**os.environ, **settings}) as server:
        try:
            greeting = timed("the server's start", server.stdout.readline)
            assert greeting.startswith(b"listening"), "the server didn't start"
            yield server
        finally:
            server.kill()


def connect():
    return socket.create_connection(("127.0.0.1", PORT), timeout=120)


def send_on(connection, line):
    """Sends one line on a connection that stays open, and returns its reply."""
    connection.sendall(f"{line}\n".encode())
    with connection.makefile() as replies:
        return replies.readline().rstrip()


@contextlib.contextmanager
def streaming(lines):
    """Sends the lines in one write on a new connection, and gives a file of their replies."""
    def write():
        with contextlib.suppress(OSError):  # If the server closes early, its replies will show why.
            connection.sendall(data)

    data = "".join(line + "\n" for line in lines).encode()
    with connect() as connection, connection.makefile() as replies:
        writer = threading.Thread(target=write)
        writer.start()
        try:
            yield replies
        finally:
            writer.join()


def send(lines):
    with streaming(lines) as replies:
        return [replies.readline().rstrip() for _ in lines]


def send_with_longest_wait(lines):
    """Returns the replies, and the most seconds that one came after the one before."""
    with streaming(lines) as replies:
        arrivals = [with_seconds(replies.readline) for _ in lines]
    return [reply.rstrip() for reply, _ in arrivals], max(seconds for _, seconds in arrivals)


def send_all(lines):
    rejected = [reply for reply in send(lines) if not reply.startswith("OK")]
    assert not rejected, rejected[:3]


def ask(query):
    [reply] = send([query])
    assert reply.startswith("OK "), reply
    return json.loads(reply[3:])


def every_item(query, field):
    page = ask(query)
    yield from page[field]
    while page["next"]:
        page = ask(f"{query} {page['next']}")
        yield from page[field]


def with_seconds(action):
    """Returns the action's result, and how long it took."""
    began = time.monotonic()
    result = action()
    return result, time.monotonic() - began


def timed(what, action):
    result, seconds = with_seconds(action)
    print(f"{what}: {seconds:.2f} s", flush=True)
    return result
