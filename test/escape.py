#!/usr/bin/env python3
"""The built program tells Alt-Esc from a lone Esc, even if the terminal stalls between two bytes."""
import termios

from game import Game

ESCAPE = "\x1b"


def press_during_stall(game, *bursts):
    """The slide makes it wait to draw, so it reads the first burst and then nothing for a while."""
    termios.tcflow(game.terminal, termios.TCOOFF)
    game.press("d" + bursts[0])
    for keys in bursts[1:]:
        game.read_for(0.02)
        game.press(keys)

    game.read_for(0.5)
    termios.tcflow(game.terminal, termios.TCOON)
    game.read_for(0.5)


with Game() as game:
    game.start()
    game.press("\r")
    game.wait_for("Jam 0/4")
    game.press(ESCAPE * 2)
    game.read_for(0.5)
    assert game.process.poll() is None and "quit" not in game.words()

    press_during_stall(game, ESCAPE, ESCAPE)
    assert game.process.poll() is None and "quit" not in game.words()

    press_during_stall(game, ESCAPE)
    game.wait_for("quit")
    assert game.process.poll() is None
