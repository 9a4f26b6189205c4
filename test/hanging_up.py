#!/usr/bin/env python3
"""Pastes lines into the built server, and hangs up in each way that TCP has. The longest paste is
100 lines of up to 500 bytes, most of which the system still holds when the first reply fails."""
import fcntl
import itertools
import socket
import struct
import termios
import time

import harness

RIBBONS = "ABCDEFGH"
PADDINGS = ["who\n" * 35, f"{'who':500}\n" * 96]


def paste_and_hang_up(server, ribbon, padding, is_welcomed_first, resets):
    name, paste = f"Di{ribbon}", f"take {ribbon}\ntuck paste\n{padding}over right\n"
    di = harness.Player(server)
    with di.socket:
        if is_welcomed_first:
            di.join(name)
        if resets:
            di.socket.setsockopt(socket.SOL_SOCKET, socket.SO_LINGER, struct.pack("ii", 1, 0))
        di.send(paste if is_welcomed_first else f"{name}\n{paste}")

        # Lines that haven't reached the server would be lost on the way.
        while any(fcntl.ioctl(di.socket, termios.TIOCOUTQ, bytes(4))):
            time.sleep(0.001)


with harness.server() as server:
    bob = harness.Player(server).join("Bob")
    for ribbon, way in zip(RIBBONS, itertools.product(PADDINGS, [False, True], [False, True])):
        paste_and_hang_up(server, ribbon, *way)

    deadline = time.monotonic() + 60
    for ribbon in RIBBONS:
        assert bob.hears(f"Di{ribbon} wanders off.", within=deadline - time.monotonic()), bob.heard
        assert f"Di{ribbon} ({ribbon}) goes right".encode() in bob.heard, bob.heard

    assert b"paste" not in bob.heard, bob.heard
