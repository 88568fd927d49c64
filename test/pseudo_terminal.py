"""Runs the built program, $PROGRAM, on real pseudo-terminals, for the scripts beside this file.

Importing it gives a script a plan of its own, and two minutes to finish in.
"""
import contextlib
import fcntl
import os
import pty
import re
import select
import signal
import struct
import termios
import time

PROGRAM = os.environ["PROGRAM"]
KITCHEN = "state/dinner"
os.environ.update(XDG_STATE_HOME=os.path.abspath("state"), TERM="xterm")
signal.alarm(120)


def write_recipe(name, steps):
    with open(name, "w") as recipe:
        recipe.write(f"dish {name}\n{steps}\n")


@contextlib.contextmanager
def plan_locked():
    lock = os.open(KITCHEN, os.O_RDONLY)
    fcntl.flock(lock, fcntl.LOCK_EX)
    yield
    os.close(lock)


def draw(output):
    """Returns the text on the screen. Of the escapes, only moving and erasing affect that."""
    rows, row, column = {}, 1, 1
    pattern = r"\x1b\[([?\d;]*)([A-Za-z])|([^\x00-\x1f])"
    for numbers, command, char in re.findall(pattern, output.decode(errors="ignore")):
        if char:
            rows.setdefault(row, {})[column] = char
            column += 1
        elif command == "H":
            row, column = map(int, (numbers or "1;1").split(";"))
        elif command == "K":
            rows[row] = {x: c for x, c in rows.get(row, {}).items() if numbers != "2" and x < column}
        elif command == "J":
            rows = {}
    return "\n".join(
        "".join(cells.get(x, " ") for x in range(1, max(cells, default=0) + 1))
        for _, cells in sorted(rows.items())
    )


class Terminal:
    def __init__(self, name):
        self.output = b""
        self.pid, self.master = pty.fork()
        if self.pid == 0:
            fcntl.ioctl(0, termios.TIOCSWINSZ, struct.pack("HHHH", 24, 80, 0, 0))
            os.execv(PROGRAM, [PROGRAM, "cook", name])
        # If a later terminal had a copy of this end, closing it wouldn't hang up.
        os.set_inheritable(self.master, False)
        self.wait_for("quit")

    def type(self, keys):
        os.write(self.master, keys.encode())

    def wait_for(self, text):
        deadline = time.monotonic() + 20
        while text not in (screen := draw(self.output)):
            assert time.monotonic() < deadline, f"{text!r} isn't on the screen:\n{screen}"
            if select.select([self.master], [], [], 0.1)[0]:
                self.output += os.read(self.master, 65536)

    def close_window(self):
        os.close(self.master)
        os.waitpid(self.pid, 0)

    def kill(self):
        os.kill(self.pid, signal.SIGKILL)
        self.close_window()
