"""Runs $PROGRAM on a terminal of its own, for the scripts beside this file."""
import fcntl
import os
import pty
import re
import select
import struct
import subprocess
import termios


class Screen:
    def __init__(self, plan_path):
        self.keyboard, terminal = pty.openpty()
        fcntl.ioctl(terminal, termios.TIOCSWINSZ, struct.pack("4H", 30, 100, 0, 0))
        command = [os.environ["PROGRAM"], plan_path]
        self.program = subprocess.Popen(command, stdin=terminal, stdout=terminal)
        os.close(terminal)
        self.spent_before_keys = 0

    def __enter__(self):
        return self

    def __exit__(self, *_):
        self.program.kill()

    def send(self, keys):
        if keys:
            self.spent_before_keys = self.cpu_seconds()
            os.write(self.keyboard, keys)

    def press(self, keys, expected, seconds=60):
        self.send(keys)
        output = b""
        while expected not in output:
            assert select.select([self.keyboard], [], [], seconds)[0], f"it didn't show {expected}"
            output += os.read(self.keyboard, 65536)

    def text_after(self, keys, seconds=60):
        """Returns the words on the whole screen, which Ctrl-L draws again once the keys are done."""
        self.send(keys + b"\x0c")
        output = b""
        while not (frame := re.search(rb"\x1b\[H\x1b\[2J(.*)\x1b\[\?2026l", output, re.DOTALL)):
            assert select.select([self.keyboard], [], [], seconds)[0], f"{keys} took too long"
            output += os.read(self.keyboard, 65536)
        return " ".join(re.sub(r"\x1b\[[\d;?]*[A-Za-z]", " ", frame[1].decode()).split())

    def took_under(self, seconds, what):
        """Checks the processor time since the last keys were sent, or else since the start."""
        spent = self.cpu_seconds() - self.spent_before_keys
        print(f"{what}: {spent:.2f} s", flush=True)
        assert spent < seconds, f"{what} took {spent:.2f} s, and has {seconds}"

    def cpu_seconds(self):
        """The processor time so far. Unlike the clock, it leaves out the scripts that run alongside."""
        with open(f"/proc/{self.program.pid}/stat") as file:
            fields = file.read().rpartition(")")[2].split()
        return (int(fields[11]) + int(fields[12])) / os.sysconf("SC_CLK_TCK")

    def quit(self):
        os.write(self.keyboard, b"q")
        try:
            while os.read(self.keyboard, 65536):
                pass
        except OSError:
            pass  # This is how Linux says that the program has closed the terminal.
        assert self.program.wait() == 0
