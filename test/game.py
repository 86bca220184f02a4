"""Runs the built program on a terminal of its own, for the other scripts."""
import os
import pty
import re
import select
import subprocess
import tempfile
import termios
import time


class Game:
    def __init__(self):
        self.keyboard, self.terminal = pty.openpty()
        termios.tcsetwinsize(self.terminal, (24, 80))
        self.state = tempfile.mkdtemp(dir=os.getcwd()) + "/state"
        self.times_file = f"{self.state}/interference/best-times.json"
        self.output = b""

    def start(self, **options):
        self.launch(**options)
        self.wait_for("INTERFERENCE")

    def launch(self, **options):
        self.process = subprocess.Popen(
            os.environ["PROGRAM"],
            stdin=self.terminal,
            stdout=self.terminal,
            stderr=self.terminal,
            env={"XDG_STATE_HOME": self.state, "COLORTERM": "truecolor", "TERM": "xterm-256color"},
            **options,
        )

    def wait_for_exit(self):
        end = time.monotonic() + 20
        while self.process.poll() is None:
            assert time.monotonic() < end, "it didn't end"
            self.read_for(0.02)

        self.read_for(0.1)
        return self.process.returncode

    def close(self):
        self.process.kill()
        os.close(self.keyboard)
        os.close(self.terminal)

    def press(self, keys):
        self.output = b""
        os.write(self.keyboard, keys.encode())

    def read_for(self, seconds):
        end = time.monotonic() + seconds
        while select.select([self.keyboard], [], [], max(end - time.monotonic(), 0))[0]:
            self.output += os.read(self.keyboard, 65536)

    def words(self):
        """Returns what has been drawn since the last key, with a space for each escape sequence."""
        return re.sub(r"(\x1b\[[0-9;?]*[a-zA-Z]|\s)+", " ", self.output.decode(errors="replace"))

    def wait_for(self, text):
        end = time.monotonic() + 20
        while text not in self.words():
            assert time.monotonic() < end, f"it didn't show {text}"
            self.read_for(0.02)
