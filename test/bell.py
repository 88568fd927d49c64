#!/usr/bin/env python3
"""A timer rings while another process holds the lock, even with keys waiting for it."""
import os

from pseudo_terminal import Terminal, plan_locked, write_recipe

write_recipe("Egg", "step 10s Boil\nwait 10m to 20m")
egg = Terminal("Egg")
egg.type("\r")
egg.wait_for("d done")
with plan_locked():
    egg.type("aaaaaa")
    egg.wait_for("Boil's timer has ended.")

egg.wait_for("Egg (yours)")
egg.type("q")
egg.wait_for("Egg stays in the plan.")
assert os.waitpid(egg.pid, 0)[1] == 0
assert egg.output.count(b"\a") == 2, egg.output.count(b"\a")
