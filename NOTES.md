# Notes

## Open questions about the spec
None.

## Rules that must always hold
1. A device is admitted when `join` returns. From the first frame that begins after that, it's visited exactly once in each whole period, whatever other devices do.
2. No frame takes more time than its budget, however waiting changes overlap other edits.
3. A removed descriptor isn't reused while the controller can still reach it.
4. A refused request changes no reservation, so a refused rate change leaves the old one working.
5. A request is refused for time only if none of its phases has room, and the refusal names exactly the frames that are too full.
6. Once `has_taken_effect` is true of an edit, it stays true. If that's a change or a leave, the old transfer is never carried out again.
7. All of that holds however far the controller gets between any two of the driver's steps.

## Other rules
- Periods are powers of two, up to the length of the frame list. Any other is refused, and not rounded.
- A device's periods start at the frames that are multiples of its period. So its first period, and its last, may be only part of one, with one visit or none.
- A hub has no budget of its own. A slow device holds the whole bus for its turn, and each hub on the way adds to that turn.
- Nobody is moved to make room. A request is refused if none of its phases has room as things stand.
- Of phases that are equally light, a device gets the first in a fixed order, which for a period of 8 is 0, 4, 2, 6, 1, 5, 3, 7. That's so even if it breaks up the one branch that's empty.
- A rate change keeps the device in step with its old phase if there's room, even if another phase is lighter. If it has to move, that one gap between visits is irregular, though shorter than the two periods together.
- A change is refused for the first of these that applies: its address, its period, `change_waiting`, time, descriptors.
- Any join, change or leave, even a refused one, frees the old time of the changes that have taken effect, and so does `reclaim`. `frame_times` and `has_taken_effect` free nothing.
- A change that takes effect partway through a call may still count as waiting for that call. If the call is that device's leave, both its descriptors count as removed by the leave.
- A rate change needs a spare descriptor. A request that has the time but no descriptor is refused with `no_descriptor`, and leaving never needs one.
- A removed descriptor comes back after two calls of `reclaim` in different frames, once its own removal has taken effect. None comes back while the controller isn't moving.
- An address has one reservation. A device that needs two takes two addresses.
