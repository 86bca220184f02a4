#!/usr/bin/env python3
"""However the built program ends, it puts the terminal back as it was."""
import os
import pty
import select
import signal
import subprocess
import termios

LEAVE_FULL_SCREEN = b"\x1b[?1049l"


def wait_for(keyboard, text):
    output = b""
    while text not in output:
        assert select.select([keyboard], [], [], 20)[0], f"it didn't show {text}"
        output += os.read(keyboard, 65536)


def check(end, exit_code):
    keyboard, terminal = pty.openpty()
    termios.tcsetwinsize(terminal, (24, 80))
    modes = termios.tcgetattr(terminal)
    environment = {"HOME": os.getcwd(), "TERM": "xterm-256color"}
    game = subprocess.Popen(os.environ["PROGRAM"], stdin=terminal, stdout=terminal, env=environment)
    try:
        wait_for(keyboard, b"INTERFERENCE")
        assert termios.tcgetattr(terminal) != modes

        end(game, keyboard)
        wait_for(keyboard, LEAVE_FULL_SCREEN)
        assert game.wait(20) == exit_code
        assert termios.tcgetattr(terminal) == modes
    finally:
        game.kill()


check(lambda game, keyboard: os.write(keyboard, b"\x1b"), 0)
check(lambda game, keyboard: os.write(keyboard, b"\x03"), 130)
check(lambda game, keyboard: game.terminate(), -signal.SIGTERM)
