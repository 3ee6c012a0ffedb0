# Notes

## Rules that must always hold
These hold however far the controller gets between any two of the driver's steps.
1. Every stream in force is visited exactly once in each whole period, whatever other devices do. A new device's streams are in force from the first frame that begins after `join` or `configure` returns.
2. A device never runs part of a setting. Each frame follows all of the old one or all of the new one, and a leave ends all its streams in one frame.
3. No frame takes more time than its budget, however waiting changes and settings overlap other edits. A new budget applies from the first frame that begins after `set_budget` returns, and changes no reservation and no visit.
4. A removed descriptor isn't reused while the controller can still reach it.
5. A refused request publishes nothing, changes no reservation and no visit, and takes no time, descriptor or version. So all of the old setting goes on working, and a refused budget leaves the old one in force.
6. A join, a change or a setting is refused for time only if none of a stream's phases has room when that stream is tried, and the refusal names its endpoint and exactly the frames that are too full. A budget is refused only if some frame holds more than it, and the refusal names exactly those frames. Frames are named in order.
7. Once `has_taken_effect` is true of an edit, it stays true, and the streams that it replaced, dropped or ended are never visited again.
8. From its admission until it leaves, all of a device's streams have the same speed and hubs.
9. A refusal's text is true whenever it's given. It speaks of the device's latest setting, and of the moment when the call asked the controller. "Last change" covers a setting too.

## Other rules
- A stream's periods start at the frames that are multiples of its period, so its first and its last may be only part of one, with one visit or none. A stream that's dropped and added again is a new stream, even if no frame ran in between, so its old last period and its new first one may overlap, and each may have a visit.
- A hub has no budget of its own. A slow device holds the whole bus for its turn, and each hub on the way adds to that turn. At high speed hubs add no time, but their count still can't change until the device leaves.
- Nobody is moved to make room. Even a stream that its own device's setting keeps has its whole reservation and its descriptor as before, though the setting makes a new version.
- A setting's other streams are placed one at a time, as a change or a join would place them: period 1 first, then the longer turn, then the lower endpoint. No other arrangement is tried. Its `too_full` is for the first that finds no room, with the free times as they stood then.
- Of phases that are equally light, a stream gets the first in a fixed order, which for a period of 8 is 0, 4, 2, 6, 1, 5, 3, 7. That's so even if it breaks up the one branch that's empty.
- A replaced stream takes the lightest phase that's in step with its old one if there's room, even if another is lighter. Otherwise it takes the lightest of all, and that one gap between visits is irregular, though shorter than the two periods together.
- A change or a setting is refused for the first of these that applies: `bad_setting` (a setting has no streams, more than one address, or an endpoint twice), `bad_address`, `not_joined` (a change's endpoint has no stream), `bad_period`, `bad_route`, `change_waiting`, `too_full`, `no_descriptor`.
- Calls go by a device's latest setting, even while it waits. At an endpoint that it drops, `change` gives `not_joined` and `reservation` gives none, though that stream still runs. A change at an endpoint that it adds gets `change_waiting`, and so does the same setting again.
- A waiting device holds the larger of its old and new totals even if no old turn is left to run. A lower budget goes by that, and so do its refusal's `needed` and totals.
- Any join, change, setting, leave or `set_budget`, even a refused one, frees the old time of the changes and settings that have taken effect, and so does `reclaim`. `frame_times` and `has_taken_effect` free nothing. One that takes effect partway through a call may still count as waiting for that call, and if that's its device's leave, its old and new descriptors all count as removed by the leave.
- A leave and a budget need no descriptor. A budget makes no version, and once granted, it's in `config.budget` at once, and every later request goes by it.
- Each `Timetable` numbers its versions from 1.
