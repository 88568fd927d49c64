#!/usr/bin/env python3
"""Runs three copies of the built program, $PROGRAM, on real pseudo-terminals, and closes them."""
import fcntl
import json
import os
import pty
import re
import select
import signal
import struct
import subprocess
import termios
import time

PROGRAM = os.environ["PROGRAM"]
os.environ.update(XDG_STATE_HOME=os.path.abspath("state"), TERM="xterm")
signal.alarm(120)


def draw(output):
    """Returns the text on the screen. Of the escapes, only moving and erasing affect that."""
    rows, row, column = {}, 1, 1
    pattern = r"\x1b\[([?\d;]*)([A-Za-z])|([^\x00-\x1f])"
    for numbers, command, char in re.findall(pattern, output.decode(errors="ignore")):
        if char:
            rows.setdefault(row, {})[column] = char
            column += 1
        elif command == "H":
            row, column = map(int, (numbers or "1;1").split(";"))
        elif command == "K":
            rows[row] = {x: c for x, c in rows.get(row, {}).items() if numbers != "2" and x < column}
        elif command == "J":
            rows = {}
    return "\n".join(
        "".join(cells.get(x, " ") for x in range(1, max(cells, default=0) + 1))
        for _, cells in sorted(rows.items())
    )


class Terminal:
    def __init__(self, name):
        self.output = b""
        self.pid, self.master = pty.fork()
        if self.pid == 0:
            fcntl.ioctl(0, termios.TIOCSWINSZ, struct.pack("HHHH", 24, 80, 0, 0))
            os.execv(PROGRAM, [PROGRAM, "cook", name])
        # If a later terminal had a copy of this end, closing it wouldn't hang up.
        os.set_inheritable(self.master, False)
        self.wait_for("quit")

    def type(self, keys):
        os.write(self.master, keys.encode())

    def wait_for(self, text):
        deadline = time.monotonic() + 20
        while text not in (screen := draw(self.output)):
            assert time.monotonic() < deadline, f"{text!r} isn't on the screen:\n{screen}"
            if select.select([self.master], [], [], 0.1)[0]:
                self.output += os.read(self.master, 65536)

    def close_window(self):
        os.close(self.master)
        os.waitpid(self.pid, 0)

    def kill(self):
        os.kill(self.pid, signal.SIGKILL)
        self.close_window()


def board():
    return subprocess.run([PROGRAM, "show"], check=True, capture_output=True, text=True).stdout


for name, minutes in [("Fish", 30), ("Rice", 28), ("Salad", 5)]:
    with open(name, "w") as recipe:
        recipe.write(f"dish {name}\nstep {minutes}m Cook\nwait at most 5m\n")

fish, rice, salad = Terminal("Fish"), Terminal("Rice"), Terminal("Salad")
fish.type("\r")
fish.wait_for("Cook has")
rice.type("\r")
rice.wait_for("d done")
fish.type("mmmmm")
salad.wait_for("Rice can no longer meet Fish at the table.")
rice.type("aaa")
salad.wait_for("Dinner is at")


def begun_steps():
    return [line for line in board().splitlines() if "began" in line]


before = begun_steps()
assert len(before) == 2, before
fish.close_window()
rice.kill()
salad.wait_for("Rice (no terminal)")
salad.close_window()
assert begun_steps() == before and "Salad" not in board(), board()

rice = Terminal("Rice")
rice.wait_for("Rice (yours)")
rice.type("q")
rice.wait_for("Rice stays in the plan.")
assert os.waitpid(rice.pid, 0)[1] == 0
assert begun_steps() == before, board()

# A timer rings while another process holds the lock, even with keys waiting for it.
os.environ["XDG_STATE_HOME"] = os.path.abspath("breakfast")
with open("Egg", "w") as recipe:
    recipe.write("dish Egg\nstep 10s Boil\nwait 10m to 20m\n")

egg = Terminal("Egg")
egg.type("\r")
egg.wait_for("d done")
lock = os.open("breakfast/dinner", os.O_RDONLY)
fcntl.flock(lock, fcntl.LOCK_EX)
egg.type("aaaaaa")
egg.wait_for("Boil's timer has ended.")
os.close(lock)
egg.wait_for("Egg (yours)")
egg.type("q")
egg.wait_for("Egg stays in the plan.")
assert os.waitpid(egg.pid, 0)[1] == 0
assert egg.output.count(b"\a") == 2, egg.output.count(b"\a")

# A key that waits behind a refresh doesn't reach the step that the refresh finds begun.
os.environ["XDG_STATE_HOME"] = os.path.abspath("lunch")
with open("Lamb", "w") as recipe:
    recipe.write("dish Lamb\nstep 5m Season\nstep 35m Roast\n")

lamb = Terminal("Lamb")
lamb.type("\r")
lamb.wait_for("Season has")
lock = os.open("lunch/dinner", os.O_RDONLY)
fcntl.flock(lock, fcntl.LOCK_EX)
with open("lunch/dinner/plan.json") as saved:
    plan = json.load(saved)
runs, now = plan["dishes"][0]["runs"], int(time.time())
runs[0]["end"] = now
runs.append({"start": now, "end": now + 35 * 60})
with open("lunch/dinner/plan.json", "w") as saved:
    json.dump(plan, saved)
time.sleep(0.6)  # The refresh is waiting for the lock by now.
lamb.type("d")
time.sleep(0.1)
os.close(lock)
lamb.wait_for("wasn't recorded")
lamb.wait_for("Roast has")
lamb.type("d")
lamb.wait_for("Lamb (yours): Done.")
lamb.kill()
