"""How the scripts in test/ and slow/ start the built server, and play on it."""
import contextlib
import os
import socket
import subprocess
import time


@contextlib.contextmanager
def server(*flags, port=None):
    """Runs $PROGRAM with no rumors, and kills it afterward. The port is $PORT unless one is given, and
    0 means any that's free."""
    port = os.environ["PORT"] if port is None else port
    command = [os.environ["PROGRAM"], "--listen", f"127.0.0.1:{port}", "--no-rumors", *flags]
    with subprocess.Popen(command, stdout=subprocess.PIPE) as process:
        try:
            announcement = process.stdout.readline()
            assert announcement.startswith(b"listening"), announcement
            process.port = int(announcement.split(b":")[-1])
            yield process
        finally:
            process.kill()


class Player:
    """One connection. `heard` is all that has been read from it."""

    patience = 60  # seconds

    def __init__(self, server):
        self.socket = socket.create_connection(("127.0.0.1", server.port), timeout=self.patience)
        self.heard = b""

    def send(self, text):
        self.socket.settimeout(self.patience)
        self.socket.sendall(text.encode())

    def hears(self, text, within=5):
        """Reads until the text has been heard or the time is up, and returns whether it was."""
        deadline = time.monotonic() + within
        while text.encode() not in self.heard and (left := deadline - time.monotonic()) > 0:
            self.socket.settimeout(left)
            try:
                more = self.socket.recv(1 << 20)
            except socket.timeout:
                break
            assert more, "the server hung up"
            self.heard += more
        return text.encode() in self.heard

    def join(self, name):
        """Gives a name, and reads up to the end of the welcome."""
        self.send(f"{name}\n")
        assert self.hears("or `help` for the steps.\n", within=self.patience), self.heard
        assert f"{name} strolls onto the green.".encode() in self.heard, self.heard
        return self

    def finish(self, lines):
        """Sends the lines, goes home, and returns everything that was heard."""
        self.send("".join(f"{line}\r\n" for line in [*lines, "quit"]))
        with self.socket:
            while more := self.socket.recv(1 << 20):
                self.heard += more
        return self.heard.decode()
