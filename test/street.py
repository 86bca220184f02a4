#!/usr/bin/env python3
"""The built program chooses any window on the street in under a quarter of a second."""
import time

from game import Game

# The tests in src/ give the same pars, from code that isn't optimized.
PARS = {12: "10.48 s", 14: "10.00 s", 143: "8.40 s", 999: "11.20 s"}


def seconds_to_show(game, keys, text):
    began = time.monotonic()
    game.press(keys)
    game.wait_for(text)
    return time.monotonic() - began


def shows_in_time(game, keys, text, undo):
    """A shared machine can freeze for longer than the limit, so a late step is undone and timed
    again. The game works each window out afresh, so one that's slow is slow every time."""
    tries = [seconds_to_show(game, keys, text)]
    while tries[-1] >= 0.25:
        assert len(tries) < 3, f"{text} took {tries} s"
        seconds_to_show(game, *undo)
        tries.append(seconds_to_show(game, keys, text))


with Game() as game:
    game.start()
    shows_in_time(game, "999", "ж No. 999 ", undo=("\x1b[C", "ж No. 1 "))
    for number in range(1, 1000):
        previous = f"ж No. {number - 1 or 999} "
        shows_in_time(game, "\x1b[C", f"ж No. {number} ", undo=("\x1b[D", previous))
        if number in PARS:
            game.wait_for(PARS[number])
            shows_in_time(game, "\r", "retry", undo=("\x1b", "quit"))
            shows_in_time(game, "v", "Watching", undo=("r", "retry"))
            shows_in_time(game, "t", "go back", undo=("v", "Watching"))
            game.press("\x1b")
            game.wait_for("quit")
