#!/usr/bin/env python3
"""Drops a player's network under the built server, which takes over three minutes of real time. A
socket filter has Ann's end ignore every packet, so this needs Linux.

    stet build && PROGRAM=tmp/main slow/dropped_network.py
"""
import ctypes
import os
import socket
import struct
import sys
import tempfile
import time
from concurrent.futures import ThreadPoolExecutor

sys.path.insert(0, os.path.join(os.path.dirname(__file__), "..", "test"))
import harness

SO_ATTACH_FILTER, SO_DETACH_FILTER = 26, 27
KEEP_NO_BYTES = ctypes.create_string_buffer(struct.pack("HBBI", 0x06, 0, 0, 0))  # BPF's `ret #0`
NEVER = float("inf")


class Player(harness.Player):
    patience = 5

    def lose_network(self):
        time.sleep(0.5)  # for her end to acknowledge what it has
        program = struct.pack("HP", 1, ctypes.addressof(KEEP_NO_BYTES))
        self.socket.setsockopt(socket.SOL_SOCKET, SO_ATTACH_FILTER, program)

    def regain_network(self):
        self.socket.setsockopt(socket.SOL_SOCKET, SO_DETACH_FILTER, 0)

    def sees_ann_go(self, within, quiet_for):
        """Listens, and speaks every second once the quiet is over."""
        began = time.monotonic()
        while (elapsed := time.monotonic() - began) < within:
            if elapsed >= quiet_for:
                self.send("say Ann?\n")
            if self.hears("Ann wanders off.", within=min(1, within - elapsed)):
                return True
        return False


# What Ann sends last. She reads none of the replies.
LAST_WORDS = {
    "nothing": "",
    "part of a line": "say hel",
    "part of a long line": "say " + "x" * 900,
    "a paste": "help\n" * 1000,
    "a paste that gets no replies": "\n" * 2000,
}


def lost_for_good(server, ann, bob, quiet_for, after=0, last_words="nothing"):
    ann.send(LAST_WORDS[last_words])
    assert not bob.sees_ann_go(after, NEVER)
    ann.lose_network()
    assert bob.sees_ann_go(180, quiet_for), "Ann is still here after three minutes"
    assert bob.hears('"lost wifi"')
    again = Player(server).join("Ann")
    again.send("take A\n")
    assert again.hears("Ann takes the amber ribbon")


def lost_for_half_a_minute(server, ann, bob, quiet_for, after=0):
    assert not bob.sees_ann_go(after, NEVER)
    ann.lose_network()
    assert not bob.sees_ann_go(30, quiet_for)
    bob.send("say you missed this\n")
    assert bob.hears("you missed this") and not ann.hears("you missed this", within=0.1)
    ann.regain_network()
    assert ann.hears("you missed this", within=40)
    assert ann.heard.count(b"Ann?") == bob.heard.count(b"Ann?")
    assert not bob.sees_ann_go(100, NEVER)
    ann.send("over right\n")
    assert ann.hears("That buries Ann's note #1.")


def only_listens(server, ann, bob, quiet_for):
    assert not bob.sees_ann_go(200, quiet_for)
    ann.send("over right\n")
    assert ann.hears("That buries Ann's note #1.")


# TCP times an idle connection, an unanswered write and a full window in different ways. So these vary
# when the outage begins, when the first news is sent into it, and what Ann was doing.
CASES = [
    *[(lost_for_good, {"quiet_for": quiet}) for quiet in [0, *range(8, 90, 10), NEVER]],
    *[
        (lost_for_good, {"quiet_for": NEVER, "after": after, "last_words": words})
        for after in [1, 44]
        for words in LAST_WORDS
    ],
    *[
        (lost_for_half_a_minute, {"quiet_for": quiet, "after": after})
        for quiet in [0, 4, 20, NEVER]
        for after in [0, 14, 29]
    ],
    *[(only_listens, {"quiet_for": quiet}) for quiet in [0, NEVER]],
]


def passes(case):
    """Each case has a server of its own, with a note under Ann's thumb."""
    play, settings = case
    with (
        tempfile.TemporaryDirectory() as folder,
        harness.server("--data", f"{folder}/data", port=0) as server,
    ):
        began, outcome = time.monotonic(), "passed"
        try:
            bob, ann = Player(server).join("Bob"), Player(server).join("Ann")
            ann.send("take A\ntuck lost wifi\n")
            assert ann.hears("has hidden something")
            play(server, ann, bob, **settings)
        except (AssertionError, OSError) as failure:
            outcome = f"FAILED with {failure!r}"
    print(f"{play.__name__} {settings}: {outcome} after {time.monotonic() - began:.0f} s\n", end="")
    return outcome == "passed"


with ThreadPoolExecutor(len(CASES)) as pool:
    sys.exit(0 if all(list(pool.map(passes, CASES))) else 1)
