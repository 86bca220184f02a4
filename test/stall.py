#!/usr/bin/env python3
"""A time that couldn't be saved at first is saved at the end, even if the terminal has stalled."""
import json
import os
import re
import signal
import time

from game import Game


def win_kitchen(game):
    """Returns the time in milliseconds."""
    for jam, keys in enumerate(["\r\x1b[C", "d" * 10, "d" * 6], start=1):
        game.press(keys)
        end = time.monotonic() + 20
        while not re.search(rb"\x1b\[1;20H(\x1b\[0m)?%d" % jam, game.output):
            assert time.monotonic() < end, f"it didn't show Jam {jam}/4"
            game.read_for(0.02)

    game.press("a" * 24)
    game.wait_for("Press Enter")
    return round(1000 * float(re.search(r"All the jam in (\S+) s", game.words())[1]))


def check(stall, ending):
    game = Game()
    try:
        game.start(start_new_session=True)
        open(game.state, "x").close()
        milliseconds = win_kitchen(game)
        game.wait_for("couldn't be saved")
        os.remove(game.state)

        stall(game)
        game.process.send_signal(ending)
        assert game.process.wait(40) == -ending
        with open(f"{game.state}/interference/best-times.json") as saved:
            assert json.load(saved) == {"milliseconds": {"Kitchen": milliseconds}}
    finally:
        game.process.kill()


def stop_reading_the_menu(game):
    """Its bands drift, so they soon fill the terminal's buffer, part of the way through a frame."""
    game.press("\x1b")
    time.sleep(3)


check(stop_reading_the_menu, signal.SIGTERM)
