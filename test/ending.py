#!/usr/bin/env python3
"""However the built program ends, it puts the terminal back as it was."""
import os
import signal
import termios

from game import LEAVE_FULL_SCREEN, Game


def check(end, exit_code):
    with Game() as game:
        modes = termios.tcgetattr(game.terminal)
        game.start(env={"HOME": os.getcwd(), "TERM": "xterm-256color"})
        assert termios.tcgetattr(game.terminal) != modes

        end(game)
        assert game.wait_for_exit() == exit_code
        assert LEAVE_FULL_SCREEN in game.output
        assert termios.tcgetattr(game.terminal) == modes


check(lambda game: game.press("\x1b"), 0)
check(lambda game: game.press("\x03"), 130)
check(lambda game: game.process.terminate(), -signal.SIGTERM)
