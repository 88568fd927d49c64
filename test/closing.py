#!/usr/bin/env python3
"""Three terminals share a plan, and a dish that has begun stays however its terminal closes."""
import os
import subprocess

from pseudo_terminal import PROGRAM, Terminal, write_recipe


def board():
    return subprocess.run([PROGRAM, "show"], check=True, capture_output=True, text=True).stdout


def begun_steps():
    return [line for line in board().splitlines() if "began" in line]


for name, minutes in [("Fish", 30), ("Rice", 28), ("Salad", 5)]:
    write_recipe(name, f"step {minutes}m Cook\nwait at most 5m")

fish, rice, salad = Terminal("Fish"), Terminal("Rice"), Terminal("Salad")
fish.type("\r")
fish.wait_for("Cook has")
rice.type("\r")
rice.wait_for("d done")
fish.type("mmmmm")
salad.wait_for("Rice can no longer meet Fish at the table.")
rice.type("aaa")
salad.wait_for("Dinner is at")

before = begun_steps()
assert len(before) == 2, before
fish.close_window()
rice.kill()
salad.wait_for("Rice (no terminal)")
salad.close_window()
assert begun_steps() == before and "Salad" not in board(), board()

rice = Terminal("Rice")
rice.wait_for("Rice (yours)")
rice.type("q")
rice.wait_for("Rice stays in the plan.")
assert os.waitpid(rice.pid, 0)[1] == 0
assert begun_steps() == before, board()
