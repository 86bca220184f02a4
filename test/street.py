#!/usr/bin/env python3
"""The built program chooses any window on the street in under a quarter of a second."""
import time

from game import Game

# The tests in src/ give the same pars, from code that isn't optimized.
PARS = {12: "10.48 s", 14: "10.00 s", 143: "8.40 s", 999: "11.20 s"}


def shows_in_time(game, keys, text):
    began = time.monotonic()
    game.press(keys)
    game.wait_for(text)
    seconds = time.monotonic() - began
    assert seconds < 0.25, f"{text} took {seconds:.3f} s"


game = Game()
try:
    game.start()
    shows_in_time(game, "999", "ж No. 999 ")
    for number in range(1, 1000):
        shows_in_time(game, "\x1b[C", f"ж No. {number} ")
        if number in PARS:
            game.wait_for(PARS[number])
            shows_in_time(game, "\r", "retry")
            shows_in_time(game, "v", "Watching")
            shows_in_time(game, "t", "go back")
            game.press("\x1b")
            game.wait_for("quit")
finally:
    game.process.kill()
