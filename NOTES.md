# Notes

## Open questions
None.

## Rules that must always hold
1. A step that I've begun is never rescheduled.
2. Every start that's suggested to me respects all the recorded waits, and brings every dish to the table together, within the set times. Every start that I'm allowed can be used for that, and no start that could be is left out.
3. We're told that dinner is impossible only when it is, and then we're shown a chain of steps that conflict, and an allowance or a later end that ends that conflict. An advised allowance, typed within a minute with nothing else reported, leaves my dish neither out of time nor too early, for another dish or for the set start. Advice that would be refused for passing 365 days is left out.
4. A dish that's already cooking is never removed by closing a terminal, however it closes, and one that's still on the stove is never cleared by `serve`. Clearing an old dinner never removes a dish that has a step running or to come, a stated wait that hasn't run out, or a set time that's less than three hours past.
5. Nothing that a cook reports is lost or half saved, even if we all report at once or the power fails. No report erases a wait, and only `delay` or a start changes my delay.
6. A change to the set time touches no dish, except by clearing a dinner that's over. An update touches no other dish and neither set time, and nothing at all if it's refused.
7. An update never takes a step that's still to come for a begun one of another length.
8. An open question names just the harms that my start would do now.
9. A key never changes a step that another terminal began, until my screen has shown it as begun.
10. Recipes or names that differ only in their kinds of space are read alike.

## Other rules
These are the ones that neither SPEC.md nor README.md gives.

**Steps and their starts**
- A dish's steps run one at a time, in order. Dishes don't compete for an oven or a cook.
- A step ends when its timer does, unless its cook reports `done` or `more`, or begins the next step. After the timer has rung, `more` counts from now.
- A step that's really begun outside its wait is recorded, and marked. A wait between two steps that have both begun no longer makes the plan impossible.
- A step is suggested as late as it can start without holding dinner up, but a minute before its own dish's deadline where there's room. While a step that's due hasn't begun, dinner slips with the clock.
- `delay` counts from the suggested start. While dinner is impossible, it counts from the start that would be suggested for a dinner at the later of the set start and the slowest dish's ready time, whatever the end. If the dish is itself too early for either, or out of time, it counts from its own earliest start.
- Times are whole seconds of the computer's clock, so setting that clock moves the timers. One step, wait or report is at most 365 days, and a longer one exits 2.

**Set times**
- `at` exits 2 for an end that isn't after the start, or a time that the clock skips or shows twice. It exits 1 if its last time has passed or is over 365 days ahead, or if its start is before 1970. A time that makes dinner impossible is accepted.
- `postpone` moves the times by a length of real time, even across a change of the clocks, and even if they're then still past. It exits 1 if no time is set, or if one would be over 365 days ahead, as with `postpone 366d`.
- A late dinner that's ready keeps "Dinner is ready. Serve it now.", and a line below it says how late it is. An empty plan and an impossible one don't say.

**Conflicts**
- A dish that's out of time gets no conflict with slower dishes or the set start.
- The advised allowance is the least that leaves the dish neither out of time nor too early, rounded up to whole minutes, plus one. The dish may still be the slower one in another's conflict, or too slow for the set end.
- The set end's conflict names even a dish that's done and hasn't been served. It advises the slowest one's ready time, rounded up to a whole minute, plus one, even if the clock shows that time twice and `at` would refuse it.

**Questions and keys**
- A start can't be taken back, except by dropping the dish and adding it again. So Enter asks first, and names every reason: a step is still running, its shortest wait isn't over, or the dish would be too early for another or for the set start, even if it already is. Of those two it names the one that the conflict would.
- The question closes, and starts nothing, once no harm is left, the step has been begun from elsewhere, an update has changed which step is next or the plan can't be read. If a new harm arises just before Enter or y, the key asks about it and doesn't start the step. If an update has just put a step with another title next, the key starts nothing, and says so.
- A key is for the screen at which it was pressed, even if it was typed before the screen opened. A screen counts as shown from when the program begins to draw it, so a terminal's own lag isn't allowed for. A start by command is another terminal's. The keys o, p and s work whether or not a start has been shown.

**Names and terminals**
- Dishes are known by name, in any case, and each has at most one terminal. So `cook` is refused while a dish's old terminal is open, even if its dinner is over. Clearing that dinner closes its terminals, as `serve` does.
- A run of spaces in a name counts as one, whether it's typed, saved or in a recipe. An old plan may have two dishes whose names differed only in their spaces. Both stay, and a command or a terminal goes to the first, until that's dropped.

**Updates**
- If an update gives another length to a begun step whose title is its own, the rest is accepted. If that's the dish's latest step and its timer differs too, a line on standard error says so, and points to `more` and `done`.
- A step that was begun before `update` existed has no record of its allowance, so whatever its limit has over the file's is taken to be one.

**A plan that can't be read**
- An open terminal reads the plan four times a second. Any process waits up to 5 seconds for the plan's lock, and then says that it's held. A damaged plan.json is never overwritten, so remove it to start afresh.
- A terminal shows no times while it can't read the plan. A key that's pressed then isn't recorded, and the screen says so until the next report.
- The bell rings once when the plan becomes unreadable. A running timer then rings at the end that was last read, at most ten seconds late, and the screen names its step. It doesn't ring for that end again when the plan is back, though it does for anything else that's new, such as a step that's due.
