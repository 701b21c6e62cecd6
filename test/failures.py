#!/usr/bin/env python3
"""Tries lines that the server can't carry out, because its memory is full or its files are damaged.
The runner sets PROGRAM and PORT. slow/memory.py fills a larger memory."""
import contextlib
import itertools
import pathlib
import socket
import threading

from client import PORT, send_all, serving, stamp

TRIPS = 400_000


def send_until_down(lines, reason):
    """Every line must get OK, until one gets ERR down with this reason and the connection is closed.
    Returns that line's position, if there's one."""
    with socket.create_connection(("127.0.0.1", PORT), timeout=120) as connection:
        def write():
            with contextlib.suppress(OSError):
                connection.sendall("".join(line + "\n" for line in lines).encode())

        writer = threading.Thread(target=write)
        writer.start()
        try:
            with connection.makefile() as reader:
                for at, line in enumerate(lines):
                    reply = reader.readline()
                    if not reply.startswith("OK"):
                        assert reply.startswith("ERR down") and reason in reply, (line[:60], reply)
                        assert reader.read() == ""
                        return at
        finally:
            writer.join()


def blocks(first, last):
    return " on ".join(stamp(second) for second in range(first, last + 1))


def request(name, at):
    return f"REQUEST {name} t{at:06} {stamp(at)} z"


def check_full_memory(size):
    """Builds one experiment of this many blocks after another, until a request fails."""
    extensions = [blocks(at, min(at + 40_000, size)) for at in range(1, size, 40_000)]
    for name in itertools.count():
        plan = [f"EXPERIMENT {name} 0 60", f"SCHEDULE {name} z {blocks(0, 1)}", f"START {name} 1 0"]
        if send_until_down(plan, "memory") is not None:
            break
        for more in extensions:
            send_until_down([f"EXTEND {name} z {more}"], "memory")

        events = [request(name, at) for at in range(size)] + [f"CLOCK {name} {stamp(size + 60)}"]
        if send_until_down(events, "memory") is not None:
            break

    send_until_down([f"ESTIMATE 0 {stamp(0)} {stamp(size)} 1"], "memory")
    send_all(["STATUS 0"])


def save_damaged_trips(folder):
    with serving(folder) as server:
        send_all(["EXPERIMENT 0 0 60", f"SCHEDULE 0 z {stamp(0)} on {stamp(TRIPS)}", "START 0 1 0"])
        send_all([request(0, at) for at in range(TRIPS)])
        server.terminate()
        server.wait()

    file = max(pathlib.Path(folder).glob("store/*.table"), key=lambda path: path.stat().st_size)
    contents = bytearray(file.read_bytes())
    for fraction in [0.2, 0.4]:  # The trips take up the first half of a file.
        contents[int(len(contents) * fraction)] ^= 1
    file.write_bytes(contents)


def check_damaged_trip():
    """Returns the first trip that's damaged."""
    first = send_until_down([f"TRIP 0 t{at:06}" for at in range(TRIPS)], "damaged")
    assert send_until_down([request(0, first)], "damaged") == 0
    assert send_until_down([request(0, at) for at in range(first - 700, first + 700)], "damaged") == 700
    send_all(["TRIP 0 t000000"])
    return first


if __name__ == "__main__":
    with serving("full", STET_MEMORY="48M"):
        check_full_memory(100_000)

    save_damaged_trips("damaged")
    with serving("damaged"):
        check_damaged_trip()
