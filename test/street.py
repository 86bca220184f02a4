#!/usr/bin/env python3
"""The built program chooses any window on the street in under a quarter of a second, the first time.

A busy machine can hold the game up for longer than that, so each step is timed in two ways:
- By the processor time that the game used, which the machine's other work doesn't add to. A step
  that's over the limit fails at once.
- By the clock, which also shows a game that waits for something. A step that's late fails unless
  it's in time in a new game, where it's a first try again.
"""
import os
import time

from game import Game

LIMIT = 0.25
MAX_GAMES = 3

# The tests in src/ give the same pars, from code that isn't optimized.
PARS = {12: "10.48 s", 14: "10.00 s", 143: "8.40 s", 999: "11.20 s"}


def walk_the_street():
    """Yields the window of each step, its keys, and what they should show."""
    yield 999, "999", ["ж No. 999 "]
    for number in range(1, 1000):
        if number not in PARS:
            yield number, "\x1b[C", [f"ж No. {number} "]
            continue

        yield number, "\x1b[C", [f"ж No. {number} ", PARS[number]]
        for keys, text in [("\r", "retry"), ("v", "Watching"), ("t", "go back"), ("\x1b", "quit")]:
            yield number, keys, [text]


def processor_time(game):
    """Without Linux's /proc, this falls back on the clock, which is stricter."""
    if not os.path.exists("/proc/self/stat"):
        return time.monotonic()

    with open(f"/proc/{game.process.pid}/stat") as stat:
        user, system = stat.read().rpartition(")")[2].split()[11:13]

    return (int(user) + int(system)) / os.sysconf("SC_CLK_TCK")


def find_late_steps(steps):
    """Takes the steps in a new game, and returns the places in the list of those that were late."""
    late = set()
    with Game() as game:
        game.start()
        for index, (number, keys, texts) in enumerate(steps):
            began, used_before = time.monotonic(), processor_time(game)
            game.press(keys)
            for text in texts:
                game.wait_for(text)

            used = processor_time(game) - used_before
            assert used < LIMIT, f"{keys!r} took {used:.2f} s of processor time at No. {number}"
            if time.monotonic() - began >= LIMIT:
                late.add(index)

    return late


steps = list(walk_the_street())
late = find_late_steps(steps)
for _ in range(MAX_GAMES - 1):
    if late:
        late &= find_late_steps(steps[: max(late) + 1])

assert not late, f"these were late in every game: {[steps[index] for index in sorted(late)]}"
