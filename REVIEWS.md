# Reviews

## 2027-01-08, at 48cd0fb
**Tried, on the built program.** Updates of cooking dishes, with repeated titles, allowances, delays and a plan in the old format. Odd lengths, titles, times and time zones. Three real terminals, with an update under an open question, a paste, Ctrl-Z, a tiny window, and plan.json cut short, put back and removed. Links, pipes and the board as a recipe. 180 updates and reports at once, 400 random dinners of 80 commands or jumps in time, and a dish of 20,000 steps. Nothing panicked, was slow or lost a report. Separate accounts and real power cuts weren't tried.

### Bugs
Both use this recipe, and begin with an empty plan.

    dish Bread
    step 5m Knead
    step 1h Rise
    step 2m Knead
    step 45m Rise
    step 30m Bake

**1. An update that removes begun steps is accepted if later steps have their titles, and those later steps are lost.**
- Input: `add` it, and `start bread` twice. Delete the lines `step 5m Knead` and `step 1h Rise`, and `update`.
- Right answer: exit 1, with the plan unchanged. README.md says "An update that removes or moves a begun step is refused", and that's what happens if the later two are called Punch and Prove. NOTES.md knows a begun step by its place and title, but here the file has exactly the three steps still to come, with their lengths.
- What it did: exit 0. The 2m Knead and the 45m Rise, which are in the file and were never begun, left the board. It said "Start Bake in 1h.", and dinner came 47m sooner. Standard error said only "Rise has already begun, so it stays at 1h. Only more or done changes that."

**2. A new title for a begun step is refused, though the file keeps its length and adds, removes and moves no step.**
- Input: misspell the first step as `step 5m Knaed`, `add` it and `start bread`. Correct that to `Knead`, and `update`.
- Another input: `add` the sample Chicken, and `start chicken` twice. Change the file's Roast to 45m and `update`, then `more chicken 10m`, as its message advises. The file and the board now both say 45m. Change only the title, to `Roast at 200C`, and `update`.
- Right answer: exit 0, with the new title. README.md and NOTES.md both allow it on just those terms.
- What it did: exit 1, with "Bread: Knaed has already begun, so it has to stay as step 1" and "Chicken: Roast has already begun, so it has to stay as step 2". Each is still that step, so the message doesn't say what to change.

### For the owner to decide
These follow README.md or NOTES.md, or fall in a gap that they name. Each was seen, and could hurt a cook.

- **Should a small delay outlive the plan that it was counted from?** It's kept as a time of day, and the printed board doesn't mention it while dinner is possible. With Chicken and Rice added, `delay rice 1m` puts dinner in 46m. An update that puts `step 20m Soak` first in Rice then makes that 1h6m, where 45m would do. With dinner set for 19:00 tomorrow, `delay rice 1m` and then `at any` leave it at 19:01 tomorrow. `delay rice 0` mends both, but nothing suggests it.
- **Should a delay come back?** Start Rice, delay it 20m, and update it to Rinse alone. `delay rice 0` is now refused. Update it back, and Simmer is held for the 20m again.
- **Should an allowance count twice?** After `allow beans 14m` on Blanch, a cook who writes that into the file, as `wait 1m to 34m`, and updates gets a limit of 48m, with no word of it. No command lowers an allowance.
- **Should a shorter wait be ignored in an old plan?** If Rinse was begun before `update` existed, changing `wait at most 30m` to `10m` exits 0 and silently keeps 30m, though nothing was ever allowed.
- **Should the cook's screen say that a timer didn't follow the file?** If Roast has begun, the ticket's change to 45m leaves everyone planning for 35m. Only the terminal that ran `update` is told.
- **Should a different step pass as a new title?** With `5m Boil eggs` begun and `10m Cool` to come, an update to `5m Make dressing` and `10m Boil the eggs` shows the dressing as begun.
- **Should more split lengths be refused?** `step 1h 30m: Roast` and `step 1h and 30m Roast` are one-hour steps, and `step 20m - 25m Roast` takes 20m. The rest goes into the title. README.md warns only of a number with no unit.

## 2027-01-08, again, at bb54f42
The code is as it was above, so those two bugs stand. This review looked elsewhere.

**Tried, on the built program.** Keys on an out-of-date screen, keypad and mouse codes, scrolling, stalled output, an ignored hangup, `cook` in the background and the bell during a conflict. 30 terminals with 300 keys at once, one's memory over two minutes, and a screen of 20,000 steps. Odd values of HOME, XDG_STATE_HOME and `--kitchen`, a linked kitchen, a linked or foreign plan.json, and seats/ removed. An error and a kill at each sync of a save. No-break spaces, line endings and other scripts in recipes. Separate accounts, real power cuts and setting the clock weren't tried. Long waits were made by moving the times in plan.json.

### Bugs
Each begins with an empty plan.

**1. The key d ends a step that its cook hasn't seen, if another terminal has just started it.**
- Input: `add` the sample Rice, `cook` the sample Chicken, and press Enter. From another terminal, `start chicken`. Press d 50 ms later, while the screen still says "Season the thighs has 4m58s left". That's two people reporting that the seasoning is over. They have to fall within one refresh of the screen, a quarter of a second.
- Right answer: Roast keeps its 35m. The cook reported the end of Season the thighs, and nobody reported Roast's. SPEC.md says that a begun step is never rescheduled. Enter, pressed in the same way, changes nothing.
- What it did, three times out of three: Roast ended within a second of its start, with no question or notice. The board said "Chicken: Done." and "Chicken can no longer meet Rice at the table." The key m also went to the unseen step, and made Roast 36m.

**2. A no-break space gets a split length accepted, and makes a name that can't be typed as it's shown.** Text that's copied from a web page often has one. Below, `~` stands for U+00A0.
- Input: `add` a recipe with `step 1h 30~min Roast`, as made by `printf 'dish Lamb\nstep 1h 30\302\240min Roast\n'`. Or use `step 1h 30m~Roast` or `step 20m to~25m Roast`.
- Right answer: exit 2, as for the line with a plain space, which looks the same. README.md says that `1h 30m` and `20m to 25m` are refused.
- What it did: exit 0, with a one-hour step named "30 min Roast", so dinner was planned 30m too soon. The others took 1h and 20m.
- Another input: `add` a recipe with `dish Green~beans`, and then `drop 'Green beans'`.
- Right answer: the dish is dropped, or else `add` refuses the name.
- What it did: exit 1, "Green beans isn't in the plan", while `serve` said "Green beans isn't ready, so finish it or drop it first". `start` was refused too. With the name retyped in the file, `update` was refused, and `add` put a second Green beans on the board.

### For the owner to decide
These follow README.md or NOTES.md, or neither settles them. Each was seen, and could hurt a cook.

- **Should one dish's conflict hide another's deadline?** Give Y `wait 5s to 8s` before Fry, and let X run out of time first. Y's bell rings for X's conflict, and then its advice is only "Next is Fry." Nothing rings when Y's own wait opens or runs out, and its deadline is first shown once it has passed.
- **Should m forgive a wait that has run out?** Beans had stood for 25m after Blanch, with a limit of 20m. `more beans 1m` ended the conflict, recorded a Blanch of 29m and gave them a fresh 20m. `done` didn't bring the true end back. The key m asks nothing.
- **Should setting the time clear a dish that was made ahead?** Start a Trifle with `step 20m Layer` and `wait at least 2h`. Six hours later, `at` for that evening clears it as "the last dinner", though its wait has no end.
- **Should s ask before it clears a time that's far ahead?** With dinner set for tomorrow and only a finished Salad in the plan, one press removed both.
- **Should a command say that a failed save may have counted?** With an error at the last sync, `start rice` exits 3 with "the system reported an error", but Rinse has begun. Typing it again starts Simmer, which can't be taken back. With its output on a full disk, it exits 101, also after saving.
- **Should the advice leave time to serve?** Start both of Chicken's steps and two of Beans', allow the advised 9m, and start Fry with garlic at the suggested second. "Dinner is ready. Serve it now." lasts one second, and then Beans "can no longer be served in time".
- **Should a relative XDG_STATE_HOME be ignored?** `rel`, or a `~/st` that the shell didn't expand, silently makes a plan under the current folder, so cooks in different folders don't share one.
