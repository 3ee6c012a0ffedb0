# Notes

## Open questions about the spec
- How strictly is rule 10 meant? Today a text speaks of the device's latest setting, and of the moment when the call asked the controller. So `not_joined` says "has no stream at that endpoint" of one that a waiting setting drops, though it still runs. And `change_waiting` says "last change" of a setting too, and that may take effect just before the call returns.

## Rules that must always hold
1. Every stream in force is visited exactly once in each whole period, whatever other devices do. A new device's streams are in force from the first frame that begins after `join` or `configure` returns.
2. A device never runs part of a setting. Each frame follows all of the old one or all of the new one, and a leave ends all its streams in one frame.
3. No frame takes more time than its budget, however waiting changes and settings overlap other edits. A new budget applies from the first frame that begins after `set_budget` returns.
4. A removed descriptor isn't reused while the controller can still reach it.
5. A refused request publishes nothing, changes no reservation, and takes no time, descriptor or version. So all of the old setting goes on working, and a refused budget leaves the old one in force.
6. A join, a change or a setting is refused for time only if none of a stream's phases has room when that stream is tried, and the refusal names its endpoint and exactly the frames that are too full. A budget is refused only if some frame holds more than it, and the refusal names exactly those frames.
7. Once `has_taken_effect` is true of an edit, it stays true, and the streams that it replaced, dropped or ended are never visited again.
8. Setting the budget, whether it's granted or refused, changes no reservation and no visit.
9. From its admission until it leaves, all of a device's streams have the same speed and hubs.
10. A refusal's text is true whenever it's given.
11. All of that holds however far the controller gets between any two of the driver's steps.

## Other rules
- Periods are powers of two, up to the length of the frame list. Any other is refused, and not rounded.
- A stream's periods start at the frames that are multiples of its period. So its first period, and its last, may be only part of one, with one visit or none.
- A hub has no budget of its own. A slow device holds the whole bus for its turn, and each hub on the way adds to that turn.
- Nobody is moved to make room, not even a stream that its own device's setting keeps. A setting's other streams are placed in one order, and it's refused if that fails, even if another arrangement would fit.
- Of phases that are equally light, a stream gets the first in a fixed order, which for a period of 8 is 0, 4, 2, 6, 1, 5, 3, 7. That's so even if it breaks up the one branch that's empty.
- A replaced stream stays in step with its old phase if there's room, even if another phase is lighter. If it has to move, that one gap between visits is irregular, though shorter than the two periods together.
- A change is refused for the first of these that applies: its address, its endpoint, its period, its speed and hubs, `change_waiting`, time, descriptors.
- `change` and `reservation` go by the latest setting, even while it waits. So at an endpoint that it drops, they give `not_joined` and none, though that stream still runs. At one that it adds, `change` gives `change_waiting`.
- A setting that's the same as the waiting one is refused with `change_waiting` too.
- A stream that's dropped and then added again is a new stream, even if no frame ran in between. Its last period and its new first one may overlap, and each may have a visit.
- A waiting device counts against a lower budget for the larger of its old and new totals in each frame, even if no old turn is left to run. A refusal's `needed` and totals go by that too.
- Any join, change, setting, leave or `set_budget`, even a refused one, frees the old time of the changes and settings that have taken effect, and so does `reclaim`. `frame_times` and `has_taken_effect` free nothing.
- A change or a setting that takes effect partway through a call may still count as waiting for that call. If the call is that device's leave, its old and new descriptors all count as removed by the leave.
- Each replaced or added stream needs a spare descriptor, and those that the same request gives up don't count. A request that has the time but no descriptor is refused with `no_descriptor`, and leaving never needs one.
- A removed descriptor comes back after two calls of `reclaim` in different frames, once its own removal has taken effect. None comes back while the controller isn't moving.
