#!/usr/bin/env python3
"""Runs the built server at its limits: 200 of the longest secrets under 1,000 crossings, with a
crowd watching. The server is killed, and then the whole tangle is danced out. Then the pole is
filled again, and dug out by the longest figures."""
import itertools

import harness

NOTES, CROSSINGS, CROWD = 200, 1000, 240
names = (f"Player{number:010}" for number in itertools.count(1))


def visit(server, commands):
    """Plays as someone new, and returns everything that they heard."""
    return harness.Player(server).finish([next(names), *commands])


def secret(number):
    return f"secret {number} ".ljust(495, "x")


def quotation(number):
    """The secret's last word is too long for any row, so it fills each of them."""
    line = f'***   "{secret(number)}"'
    return "\n***    ".join([line[:79]] + [line[at : at + 72] for at in range(79, len(line), 72)])


def fill_pole(server):
    """Amber goes round and round the pole, so each crossing pins every note before it."""
    for number in range(NOTES):
        heard = visit(server, ["take A", f"tuck {secret(number)}"] + ["over right"] * 5)
        assert "That buries" in heard and "xxx" not in heard, heard


with harness.server() as server:
    fill_pole(server)
    heard = visit(server, ["ask A over right", "look 200", "notes"])
    assert "The braid has reached the ground" in heard, heard
    assert "garland" in heard and "#1 under A" in heard, heard
    assert f"note #1 is pinned by {CROSSINGS:,} crossings" in heard, heard

    heard = visit(server, ["find secret", f"find player{1:010}"])
    assert f"No note fits that.\nPlayer{1:010}'s note #1 is pinned by 1,000" in heard, heard

# That server has been killed, and this one opens what it left.
with harness.server() as server:
    # Each visit undoes five crossings, so the deepest notes collect the most helpers there can be.
    for number in reversed(range(NOTES)):
        if number == 4:
            crowd = [harness.Player(server).join(next(names)) for _ in range(CROWD)]

        heard = visit(server, ["ask A over left"] * 5)
        assert heard.count("flutters down") == 1 and quotation(number) in heard, heard

    heard = visit(server, ["look", "notes", "gossip"])
    assert "The pole has no secrets" in heard and "and many others" in heard, heard
    assert "~\n  A   B   C   D   E   F   G   H\n" in heard and "\\" not in heard, heard

    heard = visit(server, ["find secret"])
    assert all(heard.count(quotation(number)) == 1 for number in range(NOTES)), heard

    for watcher in crowd:
        heard = watcher.finish([])
        assert all(heard.count(quotation(number)) == 1 for number in range(5)), heard

    fill_pole(server)
    heard = visit(server, [f"trace {NOTES + 1}", "look 200", "call A over right, A over left"])
    assert heard.count(" A*") == 10 and heard.count(f"pinned by {CROSSINGS:,} crossings") == 2, heard
    assert "The braid has reached the ground" in heard and "calls a figure" not in heard, heard

    # The other seven take turns to pass amber, so the first figure adds eight helpers to every note.
    for depth in range(CROSSINGS, 0, -20):
        steps = [f"{'BCDEFGH'[(depth - 1 - done) % 7]} to dance under amber" for done in range(20)]
        heard = visit(server, [f"trace {NOTES + 1}", f"call {', '.join(steps)}"])
        assert heard.count("comes undone") == 20 and heard.count("flutters down") == 4, heard

    assert "The pole has no secrets" in visit(server, ["notes"])

    server.terminate()
    assert server.wait(10) == 0
