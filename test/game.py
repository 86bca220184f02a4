"""Runs the built program on a terminal of its own, for the other scripts."""
import os
import pty
import re
import select
import subprocess
import tempfile
import termios
import time
from concurrent.futures import ThreadPoolExecutor

LEAVE_FULL_SCREEN = b"\x1b[?1049l"


class Game:
    """Use it in a `with`, which ends the program and closes its terminal."""

    def __init__(self):
        self.keyboard, self.terminal = pty.openpty()
        termios.tcsetwinsize(self.terminal, (24, 80))
        self.state = tempfile.mkdtemp(dir=os.getcwd()) + "/state"
        self.times_file = f"{self.state}/interference/best-times.json"
        self.output = b""
        self.process = None

    def __enter__(self):
        return self

    def __exit__(self, *_):
        if self.process:
            self.process.kill()

        os.close(self.keyboard)
        os.close(self.terminal)

    def start(self, **options):
        self.launch(**options)
        self.wait_for("INTERFERENCE")

    def launch(self, env=None, **options):
        usual = {"XDG_STATE_HOME": self.state, "COLORTERM": "truecolor", "TERM": "xterm-256color"}
        self.process = subprocess.Popen(
            os.environ["PROGRAM"],
            stdin=self.terminal,
            stdout=self.terminal,
            stderr=self.terminal,
            env=env or usual,
            **options,
        )

    def press(self, keys):
        self.output = b""
        os.write(self.keyboard, keys.encode())

    def read_for(self, seconds):
        end = time.monotonic() + seconds
        while select.select([self.keyboard], [], [], max(end - time.monotonic(), 0))[0]:
            self.output += os.read(self.keyboard, 65536)

    def words(self):
        """Returns what has been drawn since the last key, with a space for each escape sequence."""
        return re.sub(r"(\x1b\[[0-9;?]*[a-zA-Z]|\s)+", " ", self.output.decode(errors="replace"))

    def wait_until(self, is_done, failure):
        """Goes on reading meanwhile, so that the program never waits for its terminal."""
        end = time.monotonic() + 20
        while not is_done():
            assert time.monotonic() < end, failure
            self.read_for(0.02)

    def wait_for(self, text):
        self.wait_until(lambda: text in self.words(), f"it didn't show {text}")

    def wait_for_exit(self):
        self.wait_until(lambda: self.process.poll() is not None, "it didn't end")
        self.read_for(0.1)
        return self.process.returncode


def check_all(check, cases, at_once):
    """Calls `check` with each case's arguments, and then lists all the cases that failed."""
    with ThreadPoolExecutor(at_once) as pool:
        runs = [pool.submit(check, *case) for case in cases]

    failures = [f"{case}: {run.exception()!r}" for case, run in zip(cases, runs) if run.exception()]
    assert not failures, f"{len(failures)} of {len(cases)} failed:\n" + "\n".join(failures)
