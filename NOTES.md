# Notes

## Open questions about the spec
- **What is "once per period" while a rate changes?** Here a device's periods start at the frames that are multiples of its period. A change waits for a frame where an old period ends and a new one starts, so no period is cut short. Edits take effect in order, so those made after it wait with it, for at most the longest period among the waiting changes.
- **Which periods are there?** Only powers of two, up to the length of the frame list, since those are what a tree can share. Any other is refused, and not rounded without the caller knowing.
- **Does a hub have a budget of its own?** Not here. A slow device holds the whole bus for its turn, and each hub on the way adds to that turn.
- **May others be moved to make room?** Not here. A request is refused if none of its phases has room as things stand.

## Rules that must always hold
1. Every admitted device is visited exactly once in each of its periods, whoever joins, changes or leaves meanwhile.
2. No frame takes more time than its budget, even the one in which the schedule changes.
3. A removed descriptor isn't reused while the controller can still reach it.
4. A refused request changes no reservation, so a refused rate change leaves the old one working.
5. A request is refused for time only if none of its phases has room, and the refusal names exactly the frames that are too full.
6. All of that holds however far the controller gets between any two of the driver's steps.
