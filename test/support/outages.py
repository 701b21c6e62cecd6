"""For the scripts that expect ERR down."""
import pathlib

from .client import send_all, serving, streaming
from .lines import one_block_plan, request

SAVED_TRIPS = 400_000


def send_until_down(lines, reason):
    """Every line must get OK, until one gets ERR down with this reason and the connection is closed.
    Returns that line's position, if there's one."""
    with streaming(lines) as replies:
        for at, line in enumerate(lines):
            reply = replies.readline()
            if not reply.startswith("OK"):
                assert reply.startswith("ERR down") and reason in reply, (line[:60], reply)
                assert replies.read() == ""
                return at


def save_damaged_trips(folder):
    """Saves an experiment named 0 with a request each second, and flips a few bits of its trips."""
    with serving(folder) as server:
        send_all(one_block_plan(0, SAVED_TRIPS))
        send_all([request(0, at) for at in range(SAVED_TRIPS)])
        server.terminate()
        server.wait()

    # There may be several, and a start removes one that a merge hadn't finished.
    for file in pathlib.Path(folder).glob("store/*.table"):
        contents = bytearray(file.read_bytes())
        for fraction in [0.2, 0.4] if contents else []:  # The trips take up the first half of a file.
            contents[int(len(contents) * fraction)] ^= 1
        file.write_bytes(contents)
