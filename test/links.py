#!/usr/bin/env python3
"""Wherever a link to the file of times leads, the built program uses it or refuses in one line.

The advice on limits comes from Stet's runtime, and a simulated machine doesn't show it."""
import itertools
import os

from game import LEAVE_FULL_SCREEN, Game, check_all

TIMES = '{"milliseconds":{"Kitchen":8400}}'
REFUSAL = "it's a link out of its folder, so link the folder instead"

# These are relative to where the game's folder really is.
TARGETS = [
    "mine.json",
    "old/mine.json",
    "missing.json",
    "../mine.json",
    "../interference-old/mine.json",
    "../missing/mine.json",
]

SPELLINGS = {
    "relative": lambda real, usual, target: target,
    "roundabout": lambda real, usual, target: f"old/.././..//{os.path.basename(real)}/{target}",
    "absolute": lambda real, usual, target: os.path.normpath(f"{real}/{target}"),
    "usual": lambda real, usual, target: f"{usual}/{target}",
}


def write(path):
    os.makedirs(os.path.dirname(path), 0o700, exist_ok=True)
    with open(path, "w") as file:
        file.write(TIMES)


def make_folder(game, is_linked):
    """Returns where the game's folder really is."""
    usual = os.path.dirname(game.times_file)
    real = os.path.realpath(f"{game.state}/../dotfiles/game" if is_linked else usual)
    for target in TARGETS:
        if "missing" not in target:
            write(os.path.normpath(f"{real}/{target}"))

    if is_linked:
        os.mkdir(game.state)
        os.symlink(real, usual)

    return real


def make_link(game, real, text, route):
    if route == "by a link to the file":
        os.symlink(text, f"{real}/next")
        text = "next"
    elif route == "by a link to its folder":
        os.symlink(os.path.dirname(text) or ".", f"{real}/next")
        text = f"next/{os.path.basename(text)}"

    os.symlink(text, f"{real}/link")
    os.replace(f"{real}/link", game.times_file)
    return text


def check(is_folder_linked, target, spelling, route, is_during_game):
    leads_out = target.startswith("..")
    with Game() as game:
        real = make_folder(game, is_folder_linked)
        text = SPELLINGS[spelling](real, os.path.dirname(game.times_file), target)
        if is_during_game:
            write(game.times_file)
            game.start()
            text = make_link(game, real, text, route)
            game.press("\r")  # It reads the file each second while the clock is stopped.
            game.read_for(1.2)
        else:
            text = make_link(game, real, text, route)
            game.launch()
            if not leads_out:
                game.wait_for("Kitchen -" if "missing" in target else "Kitchen 8.40 s")

        if is_during_game or not leads_out:
            game.press("\x03")

        exit_code = game.wait_for_exit()
        said = game.output.split(LEAVE_FULL_SCREEN)[-1].decode(errors="replace")
        verb = "save the best times:" if is_during_game else "read"
        refusal = f"interference: can't {verb} {game.times_file}: {REFUSAL}\r\n"
        assert (exit_code, said) == ((1, refusal) if leads_out else (130, "")), (exit_code, said)
        assert b"package.stet" not in game.output
        assert os.readlink(game.times_file) == text

        if "missing" in target and (leads_out or not is_during_game):
            assert not os.path.exists(game.times_file)
        else:
            with open(game.times_file) as file:
                assert file.read() == TIMES


routes = ["directly", "by a link to the file", "by a link to its folder"]
cases = list(itertools.product([False, True], TARGETS, SPELLINGS, routes, [False, True]))

# street.py runs beside this and times the game, so it comes first.
os.nice(19)
check_all(check, cases, at_once=8)
