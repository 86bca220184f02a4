#!/usr/bin/env python3
"""A time that couldn't be saved at first is saved at the end, even if the terminal has stalled."""
import itertools
import json
import os
import re
import signal
import termios
import time
from concurrent.futures import ThreadPoolExecutor

from game import Game


def win_kitchen(game):
    """Returns the time in milliseconds."""
    for jam, keys in enumerate(["\r\x1b[C", "d" * 10, "d" * 6], start=1):
        game.press(keys)
        end = time.monotonic() + 20
        while not re.search(rb"\x1b\[1;20H(\x1b\[0m)?%d" % jam, game.output):
            assert time.monotonic() < end, f"it didn't show Jam {jam}/4"
            game.read_for(0.02)

    game.press("a" * 24)
    game.wait_for("Press Enter")
    return round(1000 * float(re.search(r"All the jam in (\S+) s", game.words())[1]))


def check(stall, ending):
    game = Game()
    try:
        game.start(start_new_session=True)
        open(game.state, "x").close()
        milliseconds = win_kitchen(game)
        game.wait_for("couldn't be saved")
        os.remove(game.state)

        stall(game)
        game.process.send_signal(ending)
        assert game.process.wait(40) == -ending
        with open(f"{game.state}/interference/best-times.json") as saved:
            assert json.load(saved) == {"milliseconds": {"Kitchen": milliseconds}}
    finally:
        game.process.kill()


def stop_reading_the_menu(game):
    """Its bands drift, so they soon fill the terminal's buffer, part of the way through a frame."""
    game.press("\x1b")
    time.sleep(3)


def stop_output(is_in_menu, key):
    """This stalls it between two frames, where it still reads a key, and may then try to leave."""

    def stall(game):
        if is_in_menu:
            game.press("\x1b")
            game.wait_for("quit")

        termios.tcflow(game.terminal, termios.TCOOFF)
        game.press(key)
        time.sleep(1)

    return stall


stalls = {"an unread menu": stop_reading_the_menu}
for is_in_menu, key in itertools.product([False, True], ["", "q", "\x1b", "\x03", "\x1a"]):
    place = "the menu" if is_in_menu else "a won round"
    stalls[f"{key!r} in {place}"] = stop_output(is_in_menu, key)

# Each game spends most of its time waiting, so they all run at once.
cases = list(itertools.product(stalls, [signal.SIGTERM, signal.SIGHUP]))
with ThreadPoolExecutor(len(cases)) as pool:
    runs = [pool.submit(check, stalls[name], ending) for name, ending in cases]

failures = [f"{case}: {run.exception()!r}" for case, run in zip(cases, runs) if run.exception()]
assert not failures, f"{len(failures)} of {len(cases)} failed:\n" + "\n".join(failures)
