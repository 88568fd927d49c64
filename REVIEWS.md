# Reviews

## 2027-01-08, at 48cd0fb
**Tried, on the built program.** Updates of cooking dishes, with repeated titles, allowances, delays and a plan in the old format. Odd lengths, titles, times and time zones. Three real terminals, with an update under an open question, a paste, Ctrl-Z, a tiny window, and plan.json cut short, put back and removed. Links, pipes and the board as a recipe. 180 updates and reports at once, 400 random dinners of 80 commands or jumps in time, and a dish of 20,000 steps. Nothing panicked, was slow or lost a report. Separate accounts and real power cuts weren't tried.

### Bugs
Both use this recipe, and begin with an empty plan.

    dish Bread
    step 5m Knead
    step 1h Rise
    step 2m Knead
    step 45m Rise
    step 30m Bake

**1. An update that removes begun steps is accepted if later steps have their titles, and those later steps are lost.**
- Input: `add` it, and `start bread` twice. Delete the lines `step 5m Knead` and `step 1h Rise`, and `update`.
- Right answer: exit 1, with the plan unchanged. README.md says "An update that removes or moves a begun step is refused", and that's what happens if the later two are called Punch and Prove. NOTES.md knows a begun step by its place and title, but here the file has exactly the three steps still to come, with their lengths.
- What it did: exit 0. The 2m Knead and the 45m Rise, which are in the file and were never begun, left the board. It said "Start Bake in 1h.", and dinner came 47m sooner. Standard error said only "Rise has already begun, so it stays at 1h. Only more or done changes that."

**2. A new title for a begun step is refused, though the file keeps its length and adds, removes and moves no step.**
- Input: misspell the first step as `step 5m Knaed`, `add` it and `start bread`. Correct that to `Knead`, and `update`.
- Another input: `add` the sample Chicken, and `start chicken` twice. Change the file's Roast to 45m and `update`, then `more chicken 10m`, as its message advises. The file and the board now both say 45m. Change only the title, to `Roast at 200C`, and `update`.
- Right answer: exit 0, with the new title. README.md and NOTES.md both allow it on just those terms.
- What it did: exit 1, with "Bread: Knaed has already begun, so it has to stay as step 1" and "Chicken: Roast has already begun, so it has to stay as step 2". Each is still that step, so the message doesn't say what to change.

### For the owner to decide
These follow README.md or NOTES.md, or fall in a gap that they name. Each was seen, and could hurt a cook.

- **Should a small delay outlive the plan that it was counted from?** It's kept as a time of day, and the printed board doesn't mention it while dinner is possible. With Chicken and Rice added, `delay rice 1m` puts dinner in 46m. An update that puts `step 20m Soak` first in Rice then makes that 1h6m, where 45m would do. With dinner set for 19:00 tomorrow, `delay rice 1m` and then `at any` leave it at 19:01 tomorrow. `delay rice 0` mends both, but nothing suggests it.
- **Should a delay come back?** Start Rice, delay it 20m, and update it to Rinse alone. `delay rice 0` is now refused. Update it back, and Simmer is held for the 20m again.
- **Should an allowance count twice?** After `allow beans 14m` on Blanch, a cook who writes that into the file, as `wait 1m to 34m`, and updates gets a limit of 48m, with no word of it. No command lowers an allowance.
- **Should a shorter wait be ignored in an old plan?** If Rinse was begun before `update` existed, changing `wait at most 30m` to `10m` exits 0 and silently keeps 30m, though nothing was ever allowed.
- **Should the cook's screen say that a timer didn't follow the file?** If Roast has begun, the ticket's change to 45m leaves everyone planning for 35m. Only the terminal that ran `update` is told.
- **Should a different step pass as a new title?** With `5m Boil eggs` begun and `10m Cool` to come, an update to `5m Make dressing` and `10m Boil the eggs` shows the dressing as begun.
- **Should more split lengths be refused?** `step 1h 30m: Roast` and `step 1h and 30m Roast` are one-hour steps, and `step 20m - 25m Roast` takes 20m. The rest goes into the title. README.md warns only of a number with no unit.
