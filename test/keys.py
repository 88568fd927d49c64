#!/usr/bin/env python3
"""A key that waits behind a refresh doesn't reach the step that the refresh finds begun."""
import json
import time

from pseudo_terminal import KITCHEN, Terminal, plan_locked, write_recipe


def start_roast():
    """Does what `start lamb` would, which can't run while this script has the lock."""
    with open(f"{KITCHEN}/plan.json") as saved:
        plan = json.load(saved)
    runs, now = plan["dishes"][0]["runs"], int(time.time())
    runs[0]["end"] = now
    runs.append({"start": now, "end": now + 35 * 60})
    with open(f"{KITCHEN}/plan.json", "w") as saved:
        json.dump(plan, saved)


write_recipe("Lamb", "step 5m Season\nstep 35m Roast")
lamb = Terminal("Lamb")
lamb.type("\r")
lamb.wait_for("Season has")
with plan_locked():
    start_roast()
    time.sleep(0.6)  # The refresh is waiting for the lock by now.
    lamb.type("d")
    time.sleep(0.1)

lamb.wait_for("wasn't recorded")
lamb.wait_for("Roast has")
lamb.type("d")
lamb.wait_for("Lamb (yours): Done.")
lamb.kill()
