#!/usr/bin/env python3
"""Types into the built program, $PROGRAM, on a pseudo-terminal, and checks what it draws and saves."""
import fcntl
import os
import pty
import re
import select
import signal
import struct
import subprocess
import termios


class Session:
    def __init__(self, *arguments, typed_ahead=""):
        self.keyboard, terminal = pty.openpty()
        fcntl.ioctl(terminal, termios.TIOCSWINSZ, struct.pack("4H", 24, 80, 0, 0))
        os.write(self.keyboard, typed_ahead.encode())
        if typed_ahead:
            self.press("", until="\n")  # The echo shows that the terminal has taken the line.
        command = [os.environ["PROGRAM"], *arguments]
        self.program = subprocess.Popen(command, stdin=terminal, stdout=terminal)
        os.close(terminal)

    def __enter__(self):
        return self

    def __exit__(self, *_):
        self.program.kill()

    def read(self):
        assert select.select([self.keyboard], [], [], 50)[0], "the program went quiet"
        try:
            return os.read(self.keyboard, 65536)
        except OSError:
            return b""  # On Linux, this is how a read says that the program has closed the terminal.

    def press(self, keys, until):
        os.write(self.keyboard, keys.encode())
        drawn = b""
        while until.encode() not in drawn:
            more = self.read()
            assert more, f"it ended without showing {until!r}: {drawn!r}"
            drawn += more

    def exit_code(self, keys=""):
        os.write(self.keyboard, keys.encode())
        while self.read():
            pass
        return self.program.wait()


def check_saved(name, pages):
    with open(name, encoding="utf-8") as file:
        panels = "".join(line for line in file if "╎" in line)
    assert sorted(map(int, re.findall(r"\d+", panels))) == list(range(1, pages + 1))
    os.remove(name)


# A binder's visit, from the opening question to the saved text.
with Session() as session:
    session.press("", until="How many pages?")
    session.press("70\r+", until="Sheet 1 of 6")
    session.press(" ", until="Sheet 2 of 6")
    session.press("g5\r", until="backed by 6")
    session.press("s", until="Saved in this folder")
    assert session.exit_code("q") == 0
check_saved("70pp-octavo-nest2.txt", 96)

# An Enter that's typed before the program starts has been turned into a line feed.
with Session(typed_ahead="70\r") as session:
    session.press("", until="Sheet 1 of 5")
    assert session.exit_code("q") == 0

# A book far longer than any that's been bound.
with Session("200000", "--nest", "5") as session:
    session.press("", until="Sheet 1 of 12500")
    session.press("s", until="Saved in this folder")
    assert session.exit_code("q") == 0
check_saved("200000pp-octavo-nest5.txt", 200000)

# The same with the longest list of sizes, evened out, and saved from its plan.
with Session("200000", "--nest", ",".join(map(str, range(50, 0, -1)))) as session:
    session.press("", until="Sheet 1 of 12500")
    session.press("eo", until="Plan: 11275 gatherings")
    session.press("s", until="Saved in this folder")
    assert session.exit_code("q") == 0
check_saved("200000pp-octavo-mixed-even.txt", 200000)

# A book as long as those, tumbled. It's a quarto so that its sheets fit the window.
with Session("200000", "--folding", "quarto", "--nest", "5", "--tumble") as session:
    session.press("", until="▼")
    session.press("s", until="Saved in this folder")
    assert session.exit_code("q") == 0
check_saved("200000pp-quarto-nest5-tumble.txt", 200000)

# The longest plan opens at once, at either end.
with Session(str(10**16), "--folding", "folio", "--nest", "3", "--even") as session:
    session.press("", until="Sheet 1 of 2500000000000000")
    session.press("o", until="More rows")
    session.press("\x1b[F", until="Gathering 833333333333334: 2 sheets")
    assert session.exit_code("q") == 0

# The longest book of all can't be saved in a lifetime, so a key or a signal has to stop it.
with Session(str(10**16), "--folding", "folio") as session:
    session.press("", until="Sheet 1 of 2500000000000000")
    session.press("s", until="Press any key to stop")
    session.press("\x03", until="Not saved: you stopped it")
    session.press("s", until="Press any key to stop")
    session.program.terminate()
    assert session.exit_code() == -signal.SIGTERM
assert not [name for name in os.listdir() if name.endswith((".txt", ".part"))]
