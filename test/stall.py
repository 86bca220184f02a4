#!/usr/bin/env python3
"""A time that the file lacks is saved at the end, even if the terminal has stalled."""
import itertools
import json
import os
import re
import signal
import termios
import time

from game import Game, check_all


def win_kitchen(game):
    """Returns the time in milliseconds."""
    for jam, keys in enumerate(["\r\x1b[C", "d" * 10, "d" * 6], start=1):
        game.press(keys)
        count = rb"\x1b\[1;20H(\x1b\[0m)?%d" % jam
        game.wait_until(lambda: re.search(count, game.output), f"it didn't show Jam {jam}/4")

    game.press("a" * 24)
    game.wait_for("Press Enter")
    return round(1000 * float(re.search(r"All the jam in (\S+) s", game.words())[1]))


def fail_to_save(game):
    open(game.state, "x").close()
    milliseconds = win_kitchen(game)
    game.wait_for("couldn't be saved")
    os.remove(game.state)
    return milliseconds


def remove_after_saving(game):
    milliseconds = win_kitchen(game)
    game.wait_until(lambda: os.path.exists(game.times_file), "it didn't save")
    os.remove(game.times_file)
    return milliseconds


def stop_reading_the_menu(game):
    """Its bands drift, so they soon fill the terminal's buffer, part of the way through a frame."""
    game.press("\x1b")
    time.sleep(3)


def stop_output(is_in_menu, key):
    """This stalls it between two frames, where it still reads a key, and may then try to leave."""

    def stall(game):
        if is_in_menu:
            game.press("\x1b")
            game.wait_for("quit")

        termios.tcflow(game.terminal, termios.TCOOFF)
        game.press(key)
        time.sleep(1)

    return stall


losses = {"a failed save": fail_to_save, "a removed file": remove_after_saving}
stalls = {"an unread menu": stop_reading_the_menu}
for is_in_menu, key in itertools.product([False, True], ["", "q", "\x1b", "\x03", "\x1a"]):
    place = "the menu" if is_in_menu else "a won round"
    stalls[f"{key!r} in {place}"] = stop_output(is_in_menu, key)


def check(loss, stall, ending):
    with Game() as game:
        game.start(start_new_session=True)
        milliseconds = losses[loss](game)
        stalls[stall](game)
        game.process.send_signal(ending)
        assert game.process.wait(40) == -ending
        with open(game.times_file) as saved:
            assert json.load(saved) == {"milliseconds": {"Kitchen": milliseconds}}


# Each game spends most of its time waiting, so all of one loss's stalls run at once.
cases = list(itertools.product(losses, stalls, [signal.SIGTERM, signal.SIGHUP]))
check_all(check, cases, at_once=len(cases) // len(losses))
