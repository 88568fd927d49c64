# Notes

## Open questions
None.

## Rules that must always hold
1. A step that I've begun is never rescheduled.
2. Every start that's suggested to me respects all the recorded waits, and brings every dish to the table together, within the set times. Every start that I'm allowed can be used for that, and no start that could be is left out.
3. We're told that dinner is impossible only when it is, and then we're shown a chain of steps that conflict, and an allowance or a later end that ends that conflict. Advice that would be refused for passing 365 days is left out.
4. Closing a terminal, however it closes, never removes a dish that's already cooking. Nor does `serve` clear one that's still on the stove.
5. Nothing that a cook reports is lost or half saved, even if we all report at once or the power fails. No report erases a wait, and only `delay` or a start changes my delay.
6. An open question names just the harms that my start would do now.
7. An advised allowance, typed within a minute with nothing else reported, leaves my dish neither out of time nor too early, for another dish or for the set start.
8. Clearing an old dinner never removes a dish that has a step running or to come, or a stated wait that hasn't run out. Nor does it clear a set time that's less than three hours past.
9. Setting, postponing or removing the time changes no dish's steps, waits or delay, except by clearing a dinner that's over.
10. An update changes no other dish, and neither set time.
11. An update that's refused leaves the plan as it was.
12. An update never takes a step that's still to come for a begun one of another length.
13. A key never changes a step that another terminal began, until my screen has shown it as begun.
14. Recipes or names that differ only in their kinds of space are read alike.

## Other rules
- A step that's really begun outside its wait is recorded, and marked. A wait between two steps that have both begun no longer makes the plan impossible.
- A dish that hasn't begun leaves with the terminal that added it.
- No start is suggested, for any dish, while dinner is impossible.
- Dinner is planned for as soon as every dish can be ready, but not before the set start. While a step that's due hasn't begun, dinner slips with the clock. Running past the start is only late, and running past the end is a conflict, even for a dish that's done and hasn't been served.
- A late dinner that's ready keeps "Dinner is ready. Serve it now.", and a line below it says how late it is. An empty plan and an impossible one don't say.
- `at` exits 2 for an end that isn't after the start, or a time that the clock skips or shows twice. It exits 1 if its last time has passed or is over 365 days ahead, or if its start is before 1970. A time that makes dinner impossible is accepted.
- `postpone` moves both times by a length of real time, even across a change of the clocks, and even if they're then still past. It exits 1 if no time is set, or if one would be over 365 days ahead, as with `postpone 366d`. That length in a report exits 2.
- The set times outlast every terminal, and the dropping of every dish. `serve` clears them, and is accepted before the start too.
- A dish that can't wait for the set start gets that conflict in place of one with slower dishes, only where the start is later than the slowest dish can be ready. A dish that's out of time gets neither.
- The dishes that can't be ready by the end share one conflict, after any others. It advises the slowest one's ready time, rounded up to a whole minute, plus one, even if the clock shows that time twice and `at` would refuse it.
- A step is suggested as late as it can start without holding dinner up, but a minute before its own dish's deadline where there's room.
- The allowed starts are those of any workable plan, so starting late within them can make dinner later.
- A dish's steps run one at a time, in order. Dishes don't compete for an oven or a cook.
- A step ends when its timer does, unless its cook reports `done` or `more`, or begins the next step. After the timer has rung, `more` counts from now.
- `delay` counts from the suggested start. While dinner is impossible, it counts from the start that would be suggested for a dinner at the later of the set start and the slowest dish's ready time, whatever the end. If the dish is itself too early for either, or out of time, it counts from its own earliest start. Beginning the step ends the delay.
- The advised allowance is the least that leaves the dish neither out of time nor too early, rounded up to whole minutes, plus one. It covers the wait for the set start. The dish may still be the slower one in another's conflict, or too slow for the set end.
- A start can't be taken back, except by dropping the dish and adding it again. So Enter asks first, and names every reason: a step is still running, its shortest wait isn't over, or the dish would be too early for another or for the set start, even if it already is. Of those two it names the one that the conflict would. The `start` command never asks.
- The question follows the plan and the clock. It closes, and starts nothing, once no harm is left, the step has been begun from elsewhere, an update has changed which step is next or the plan can't be read. If a new harm arises just before Enter or y, the key asks about it and doesn't start the step. If an update has just put a step with another title next, the key starts nothing, and says so.
- A key is for the screen at which it was pressed, even if it waited behind another key or a refresh, or was typed before the screen opened. A screen counts as shown from when the program begins to draw it, so a terminal's own lag isn't allowed for. A start by command is another terminal's. The keys o, p and s work whether or not a start has been shown.
- `serve` is refused until every dish's last step has ended.
- Only `cook`, `add` and an `at` that sets a time clear a dinner that's over, and not if they're refused. Its times go with it. Its terminals close, as they do at `serve`. `cook` is still refused while that dish's old terminal is open.
- Dishes are known by name, in any case, and each has at most one terminal. A dish that's taken up again keeps its recorded steps, even if the recipe's file has changed.
- A run of spaces in a name counts as one, whether it's typed, saved or in a recipe. An old plan may have two dishes whose names differed only in their spaces. Both stay, and a command or a terminal goes to the first, until that's dropped.
- `update` gives a dish its file's steps and waits, even if that makes dinner impossible. The dish keeps its place, the spelling of its name and its terminal, and still leaves with that terminal if it hasn't begun. An update never adds a dish or clears an old dinner.
- An update that removes or moves a begun step, or puts another before it, exits 1. A begun step is known by its place and its title, in any case, and where that title is new or shared, by its length too.
- If an update gives another length to a begun step whose title is its own, the rest is accepted, and that step keeps its length and its timer. If it's the dish's latest step and its timer differs too, a line on standard error says so, and points to `more` and `done`.
- An update is refused if an allowance on top of the file's longest wait passes 365 days. A step that was begun before `update` existed has no record of its allowance, so whatever its limit has over the file's is taken to be one.
- The file holds the constraints and not the times. Each process works those out again when it reads or changes the plan, which an open terminal does four times a second.
- A process waits up to 5 seconds for the plan's lock, and then says that it's held. A terminal shows no times while it can't read the plan. A key that's pressed then isn't recorded, and the screen says so until the next report. A damaged plan.json is never overwritten, so remove it to start afresh.
- The bell rings once when the plan becomes unreadable. A running timer then rings at the end that was last read, at most ten seconds late, and the screen names its step. It doesn't ring for that end again when the plan is back, though it does for anything else that's new, such as a step that's due.
- Times are whole seconds of the computer's clock, so setting that clock moves the timers. One step, wait or report is at most 365 days, which keeps the sums from overflowing.
- The exit code is 1 if the plan refuses a change, 2 for a mistake in the command, the recipe or the settings, and 3 if the plan can't be read or saved.
