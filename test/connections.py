#!/usr/bin/env python3
"""Tries a client that closes its sending side, and more clients than there's room for. The runner
sets PROGRAM and PORT."""
import socket
import time

from support.client import ask, connect, send_all, send_on, serving
from support.lines import stamp


def at(hour, minute=0):
    return stamp(3_600 * hour + 60 * minute)


def check_unended_last_line():
    with connect() as connection, connection.makefile() as replies:
        connection.sendall(f"REQUEST x a {at(8, 10)} north\nCOMPLETE x a {at(8, 20)} 12".encode())
        connection.shutdown(socket.SHUT_WR)
        [reply] = replies.readlines()
        assert reply.startswith('OK {"block":'), reply

    trip = ask("TRIP x a")
    assert (trip["outcome"], trip["fare"]) == ("open", None)
    send_all([f"COMPLETE x a {at(8, 20)} 1250"])


def check_too_many_connections():
    held = []
    for _ in range(32):
        held.append(connect())
        assert send_on(held[-1], "STATUS x").startswith("OK")

    with connect() as extra, extra.makefile() as replies:
        assert replies.read() == "ERR busy the server has no room for this connection\n"
    assert all(send_on(connection, "STATUS x").startswith("OK") for connection in held)

    held.pop().close()
    time.sleep(1)
    send_all(["STATUS x"])


with serving("data"):
    schedule = f"SCHEDULE x north {at(8)} on {at(9)} off {at(10)}"
    send_all(["EXPERIMENT x 0 3600", schedule, "START x 1 0"])
    check_unended_last_line()

with serving("data", STET_MEMORY="256M"):
    check_too_many_connections()
