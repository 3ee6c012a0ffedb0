# Notes

## Open questions about the spec
- **Is a device "admitted" when `join` returns, or when the join takes effect?** Here it's when the join takes effect, and another device's change can put that off. A microphone with a period of 1 gets no visit for up to 1,023 frames (a second) if a device with a period of 1,024 has just changed, and for up to 32,767 on the longest frame list. The alternative is a controller that switches each device separately. Joins would then start in the next frame, but one that needs the time that a waiting change frees would be refused.
- **What is "once per period" while a rate changes?** Here a device's periods start at the frames that are multiples of its period. A change waits for a frame where an old period ends and a new one starts, so no period is cut short. Edits take effect in order, so those made after it wait with it, for at most the longest period among the waiting changes.
- **May a change hold up an earlier edit?** Here it does, if that edit hasn't taken effect yet, as when a join and another device's change are made in the same frame. The controller has one register for the waiting version, so the two start together. To avoid that, wait for `has_taken_effect` before making the change.
- **Which periods are there?** Only powers of two, up to the length of the frame list, since those are what a tree can share. Any other is refused, and not rounded without the caller knowing.
- **Does a hub have a budget of its own?** Not here. A slow device holds the whole bus for its turn, and each hub on the way adds to that turn.
- **May others be moved to make room?** Not here. A request is refused if none of its phases has room as things stand.
- **Should a tie avoid a branch that's empty?** Not here. The fixed order fills one branch before the next, but takes no account of one that a leave or a change has emptied. If the only device left is in phase 1 of 8, the next gets phase 0 and not 5, so a large device with a period of 2 may then be refused.
- **Should an earlier Timetable be stopped from working?** It isn't here, since the controller can't say who started it. One that's used after `Timetable.new` writes over the new schedule, and devices lose their turns with no error.

## Rules that must always hold
1. Every admitted device is visited exactly once in each of its periods, whoever joins, changes or leaves meanwhile.
2. No frame takes more time than its budget, even the one in which the schedule changes.
3. A removed descriptor isn't reused while the controller can still reach it.
4. A refused request changes no reservation, so a refused rate change leaves the old one working.
5. A request is refused for time only if none of its phases has room, and the refusal names exactly the frames that are too full.
6. All of that holds however far the controller gets between any two of the driver's steps.

## Other rules
- A join or a leave takes effect at the start of the next frame, unless it follows a change that's still waiting, or a change follows it before then. So a device's first period, and its last, may be only part of one, with one visit or none.
- A rate change keeps the device in step with its old phase if there's room, even if another phase is lighter. If it has to move, that one gap between visits is irregular, though shorter than the two periods together.
- Of phases that are equally light, a device gets the first in a fixed order, which for a period of 8 is 0, 4, 2, 6, 1, 5, 3, 7.
- A rate change needs a spare descriptor. A request that has the time but no descriptor is refused with `no_descriptor`, and leaving never needs one.
- A removed descriptor comes back after two calls of `reclaim` in different frames, once its removal has taken effect. None comes back while the controller isn't moving. So a change that waits a long time holds every descriptor that's removed meanwhile, and requests can run out of them on a nearly empty bus.
- An address has one reservation. A device that needs two takes two addresses.
- `Timetable.new` restarts the controller, and drops any schedule that it had. The earlier Timetable mustn't be used again.
