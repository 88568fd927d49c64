# Notes

## Open questions
SPEC.md leaves these open. Each has the answer that the program gives today.

- **What if a cook really begins a step outside its wait?** It's recorded, since it happened. A wait between two steps that have both begun is history: it's shown as broken, and no longer makes the plan impossible. Otherwise one late start would leave everyone without times for the rest of the evening.
- **Does closing a terminal remove a dish that hasn't begun?** Yes, if that terminal added it. Nobody is going to cook it, and it would hold dinner up for ever.
- **Are there suggestions while the plan is impossible?** No, not for any dish, since none could respect all the waits.

## Rules that must always hold
1. A step that I've begun is never rescheduled.
2. Every start that's suggested to me respects all the recorded waits, and brings every dish to the table together.
3. We're told that dinner is impossible only when it is, and then we're shown a chain of steps that conflict.
4. Closing a terminal, however it closes, never removes a dish that's already cooking.
5. Nothing that a cook reports is lost or half saved, even if we all report at once or the power fails.
