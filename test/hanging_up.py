#!/usr/bin/env python3
"""Pastes lines into the built server, and hangs up in each way that TCP has. The longest paste is
100 lines of up to 500 bytes, most of which the system still holds when the first reply fails."""
import fcntl
import itertools
import os
import socket
import struct
import subprocess
import termios
import time

PORT = int(os.environ["PORT"])
PADDINGS = ["who\n" * 35, f"{'who':500}\n" * 96]


def connect():
    return socket.create_connection(("127.0.0.1", PORT), timeout=60)


def lines_through(lines, words):
    heard = ""
    while words not in heard:
        line = lines.readline()
        assert line, heard
        heard += line
    return heard


def paste_and_hang_up(ribbon, padding, is_welcomed_first, resets):
    with connect() as di:
        name, paste = f"Di{ribbon}\n", f"take {ribbon}\ntuck paste\n{padding}over right\n"
        if is_welcomed_first:
            di.sendall(name.encode())
            with di.makefile() as lines:
                lines_through(lines, "`help`")
        if resets:
            di.setsockopt(socket.SOL_SOCKET, socket.SO_LINGER, struct.pack("ii", 1, 0))
        di.sendall((paste if is_welcomed_first else name + paste).encode())

        # Lines that haven't reached the server would be lost on the way.
        while any(fcntl.ioctl(di, termios.TIOCOUTQ, bytes(4))):
            time.sleep(0.001)


server = subprocess.Popen(
    [os.environ["PROGRAM"], "--listen", f"127.0.0.1:{PORT}", "--no-rumors"], stdout=subprocess.PIPE
)
try:
    assert server.stdout.readline().startswith(b"listening")
    bob = connect()
    news = bob.makefile()
    bob.sendall(b"Bob\n")
    lines_through(news, "`help`")

    for ribbon, way in zip("ABCDEFGH", itertools.product(PADDINGS, [False, True], [False, True])):
        paste_and_hang_up(ribbon, *way)

    heard, deadline = "", time.monotonic() + 60
    while heard.count("wanders off.") < 8:
        assert time.monotonic() < deadline, heard
        heard += lines_through(news, "\n")
        assert "paste" not in heard, heard

    assert all(f"Di{ribbon} ({ribbon}) goes right" in heard for ribbon in "ABCDEFGH"), heard
finally:
    server.kill()
