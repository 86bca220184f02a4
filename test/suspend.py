#!/usr/bin/env python3
"""Ctrl-Z stops the built program and gives the terminal back, and the round returns paused."""
import fcntl
import os
import re
import signal
import sys
import termios
import time

from game import LEAVE_FULL_SCREEN, Game


def start_as_job(game):
    """Plays the part of a shell, since only a job in the foreground can be suspended."""
    os.setsid()
    fcntl.ioctl(game.terminal, termios.TIOCSCTTY, 0)
    signal.signal(signal.SIGHUP, lambda *_: None)

    def take_foreground():
        signal.signal(signal.SIGTTOU, signal.SIG_IGN)
        os.tcsetpgrp(0, os.getpid())
        signal.signal(signal.SIGTTOU, signal.SIG_DFL)

    game.start(process_group=0, preexec_fn=take_foreground)


def suspend(game):
    game.press("\x1a")
    game.wait_until(
        lambda: os.waitid(os.P_PID, game.process.pid, os.WSTOPPED | os.WNOHANG), "it didn't stop"
    )
    game.read_for(0.1)
    assert LEAVE_FULL_SCREEN in game.output and b"\x1b[?25h" in game.output


def resume(game):
    game.output = b""
    game.process.send_signal(signal.SIGCONT)
    game.wait_for("Esc windows")
    game.read_for(0.5)


# The leader of a process group can't start a session, but its child can.
if os.fork():
    sys.exit(os.waitstatus_to_exitcode(os.wait()[1]))

with Game() as game:
    modes = termios.tcgetattr(game.terminal)
    start_as_job(game)
    game.press("\r")
    game.wait_for("Jam 0/4")
    began = time.monotonic()
    game.press("\x1b[B")
    game.wait_for("8")  # Only the digit that changes is sent, at the first tick.

    clocks = []
    for _ in range(2):
        suspend(game)
        at_most = time.monotonic() - began
        assert termios.tcgetattr(game.terminal) == modes

        time.sleep(2)
        resume(game)
        screen = game.words()
        assert "Kitchen" in screen and "Paused. Any move carries on." in screen
        assert screen.count("●") == 4 and screen.count("ж") == 1
        clocks.append(float(re.search(r"Time (\S+) s", screen)[1]))
        assert 0 < clocks[-1] <= at_most

    assert clocks[0] == clocks[1]
