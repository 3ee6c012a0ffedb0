# timetable
The periodic schedule of a host controller driver, as a Stet package. It gives microphones, cameras and mice a repeating turn on one bus, picks phases that balance the load, and edits the schedule while the controller is following it.

## Using it
Add it with `stet add PATH_TO_THIS_FOLDER bus/timetable`. This program runs on the simulated controller that comes with it:

```stet
import bus/timetable { Config, Stream, Timetable, Transfer }
import bus/timetable/hardware { Controller }
import bus/timetable/simulator { Simulator }

fn main() {
  config = Config {}  // 1,024 frames, with 900 us of each to give out, and 128 addresses
  var controller = Simulator.new(config.memory_words())
  mouse = Transfer { address: 1, speed: :low, bytes: 4, hubs: 1 }
  video = Transfer { address: 2, endpoint: 1, speed: :full, bytes: 1000 }
  sound = Transfer { address: 2, endpoint: 2, speed: :full, bytes: 96 }

  with Controller = edit controller {
    var bus = Timetable.new(config)
    _ = bus.configure([Stream { transfer: video, period: 2 }, Stream { transfer: sound, period: 1 }])
    Console.print("the mouse has phase {bus.join(mouse, period: 8).phase}")

    // This doesn't fit, so the mouse keeps its turn in every eighth frame.
    _ = bus.change(mouse, period: 1) catch refusal { Console.print("{refusal}") }
  }

  for _ in 0..2 { Console.print("{controller.run_frame().transfers.map(each => each.address)}") }
}
```
```text
the mouse has phase 1
a turn takes 109,000 ns, and these frames are too full: 0, 2, 4, 6, 8, 10, 12, 14 and 504 more
[2, 2]
[1, 2]
```

A *stream* is a transfer and its period. A device's *setting* is all its streams, at most one for each endpoint from 0 to 15. A transfer that names no endpoint has 0.

A device has one speed and one count of hubs, from its admission until it leaves, even at high speed, where hubs add no time. A change or a setting is refused with `:bad_route` if any of its streams differs from those, and so is a new device's setting if its streams differ from each other. A transfer that leaves out `hubs` has 0, so give them in every request. After a leave, the address can be used at once with any speed and hubs.

| Call | What it does |
|-|-|
| `Timetable.new(config)` | Restarts the controller with an empty schedule. It's your duty to drop any earlier `Timetable`: using one writes over the new schedule, and devices lose their turns with no error. |
| `join(transfer, period)` | Admits a device with one stream, in the phase whose busiest frame is lightest. The period is a power of two, in frames. |
| `change(transfer, period)` | Replaces the stream at the transfer's endpoint, even with an equal one, and keeps the rest. |
| `configure(streams)` | Gives a new or joined device its whole setting. Its `Grant` has the `reservations`, in the order given, and one new `version`. |
| `leave(address)` | Ends all a device's streams in one frame, and cancels its waiting change or setting. All its time, and its address, can be given to another at once. |
| `set_budget(budget)` | Sets how much of each frame may be reserved, from 0 to 1,000,000 ns. It's refused with `:over_budget` if any frame holds more than that. |
| `reclaim()` | Takes back old time and removed descriptors as the controller moves on. Call it about once a frame. |
| `has_taken_effect(version)` | Says whether the edit that returned this version has taken effect, even if later ones have overtaken it. A cancelled change or setting has once the leave has. Keep a device's old buffers until it's true. |
| `period_for(interval)` | Rounds the interval that a device asks for down to a period. |
| `reservation(address, endpoint = 0)`, `frame_times()`, `free_descriptors()` | Report a stream's latest grant, the time that's held, and what's left. |

No call waits for the controller, and no device waits for another. A join or a leave takes effect by the first frame that begins after the call returns. A change takes effect in a frame that's a multiple of both its periods, by the first such frame that begins after the call returns, and needs no further call.

Until then the change is *waiting*. The old reservation runs, the stream holds the longer of its old and new turns in each frame, and another change or setting for that device is refused with `:change_waiting`. The first request or `reclaim` after it takes effect finds the old time free. A change from period 1 to period 1 never counts as waiting.

A refused request fails with a `Refusal`. `:too_full` gives the stream's endpoint, and lists every frame that lacks room, with the time it has left. For a change, the stream's own old time counts as free.

For real hardware, provide the `Controller` port. hardware.stet describes the controller, its memory and its timings. `stet build demo/main.stet -o tmp/demo` builds a demo that draws each frame as devices come and go.

### One `Timetable` for each run of each controller
**A `Timetable` doesn't outlive a restart.** If you stop and start the controller yourself, as for a suspend or a reset, it goes back to version 0. If you go on with the same `Timetable`, its devices keep their time but aren't visited, and no call gives an error. `has_taken_effect` can go back to false, and a later edit may wake some streams and leave others silent. To bring the devices back:
1. Replace it, with `bus = Timetable.new(bus.config)`. That keeps the latest budget, and itself stops and starts the controller, with an empty schedule.
2. Call `configure` for each device, with its latest setting. It's admitted as a new device, so it may get other phases, and on a crowded bus it may be refused.
3. Forget the old reservations and versions. The new `Timetable` numbers its own from 1.

**It's your duty to use each `Timetable` only with the controller that it was made with.** Nothing checks that, so with two buses, make every call inside its own bus's `with Controller`, even `reclaim` and `has_taken_effect`. A request under the other one can be granted, and then writes over that bus's schedule. Devices there can lose their turns, and its frames can go over their budget, with no error. The request's own bus never gets the edit.

### Choosing `Config.descriptors`
Allow one for each stream that can be on the bus at once, and then add spares. A request that finds too few free is refused with `:no_descriptor`.
- **Each added or replaced stream needs a free descriptor,** and those that the same request gives up don't count. So even shrinking a stream needs a spare, and a setting that replaces three streams needs three. The default of 256 leaves none once 128 devices have two streams each, and then waiting doesn't help.
- **Removed ones only come back as the controller moves on and `reclaim` is called.** The descriptor of a replaced, dropped or ended stream is out of use until that edit has taken effect, which can take as long as the frame list. It's back after two more calls of `reclaim`, in different frames. So allow for all the streams that can be removed in that time. A request that gets as far as looking for descriptors counts as such a call.

### Switching a setting
A stream that matches its endpoint's latest grant, in transfer and period, is *kept*, with its whole reservation and its descriptor. One that differs is *replaced*, one at an unused endpoint is *added*, and an old one that's left out is *dropped*.
- **Phases.** The old time of replaced and dropped streams counts as free. Replaced and added streams are placed one at a time, as a change or a join would place them: period 1 first, then the longer turn, then the lower endpoint. No other arrangement is tried.
- **Timing.** The whole setting takes effect in one frame, a multiple of the old and new periods of every replaced stream. It waits for that frame as a change does. The old setting runs, and in each frame the device holds the larger of its old and new totals. If it replaces nothing, or only period 1 with period 1, it never counts as waiting.
- **Refusals.** The first that applies is given: `:bad_setting` (no streams, more than one address, or an endpoint twice), `:bad_address`, `:bad_period`, `:bad_route`, `:change_waiting`, `:too_full` and `:no_descriptor`. A shortage is for the first stream that finds no room, with the free times as they stood when it was tried. Each replaced or added stream needs a free descriptor.

### Setting the budget
A new budget applies from the first frame that begins after `set_budget` returns. `config.budget` gives it at once, and every later request goes by it. The call makes no version, needs no descriptor, and moves or drops nobody. A higher budget, or the same one, is always granted.

`:over_budget` holds an `Overload`. Its `needed` is the busiest frame's total, which is the lowest budget that would have been granted. Its `frames` lists each `frame` that's over the budget that was asked for, in order, with its `total`.

A device whose change or setting is waiting counts for the larger of its old and new totals, since the old one still runs. So if you shrink a stream to make room, lower the budget once `has_taken_effect` is true. That needs no `reclaim`.

## How it works
- **The tree.** A frame's links lead from its longest period to its shortest, so a stream has one descriptor however many frames it's in, and there are no placeholders (tree.stet).
- **Live edits.** Each descriptor says at which versions of the schedule it begins and ends, and the controller only moves to a new version between frames. One register write publishes an edit, so no frame sees half of one (hardware.stet).
- **Waiting changes.** The controller keeps a running version for each power of two, which only moves on in the frames that are multiples of it. A change's two descriptors go by the one for its longer period, so it waits for its own frame while other edits pass it (versions.stet).
- **Settings.** All of a setting's new descriptors begin, and all its old ones stop, at the same running version, so no frame can have some of each (bookings.stet). A join and a change are switched by the same code. The extra time that a waiting device holds is kept as a short list of repeating turns, and not for each frame (turns.stet).
- **Reuse.** A removed descriptor is unlinked once its removal has taken effect, and is free once that frame has too (pool.stet).
- **Balance.** A second tree holds the loads, so finding the lightest phase takes one step for each doubling of the period (loads.stet).

In bench/main.stet, a rate change takes 0.4 to 0.8 us with anything from 4 to 65,536 devices, and a setting about as much for each stream that it replaces, apart from the hardware's own delays. Granting a budget takes about 10 ns, apart from any old time that it frees. Listing 1,024 full frames in a refusal takes 3 us. On a nearly empty bus, one edit may write every link of the frame list. Any request may allocate memory, and so may a `reclaim` that finds a change has taken effect.

## What's proved
These hold for every `Config` and any sequence of calls. The claims are in timetable.stet and rules.stet, and beside the code that they're about. proofs/ has the lemmas.

**Visits and the budget**
- After each call, a frame's links in the shared memory lead to an end. Whichever waiting changes and settings have taken effect, a frame that begins then visits each stream that's in force and due exactly once, and no other. Those visits fit the latest budget that was granted.
- What's in force for a device is the whole of its latest setting, unless its own change or setting is still waiting, and then it's the whole of the one before. No other device's edit comes into it.
- No call changes the turns of a frame that began before it, unless the controller has said that it has moved past that frame's versions.
- The old descriptors of a change or a setting all stop just where its new ones all begin. That goes by the longest old or new period of a replaced stream, and by no kept, added or dropped stream.
- If `has_taken_effect` says yes, the controller has reached that edit, or the leave that cancelled it. If it says no, it hadn't when the call began. Once a stream's latest grant has taken effect, no older one is in force.

**Descriptors**
- After each call, a descriptor is still linked, unless the controller has said that it has ended or been replaced. Once unlinked, it's neither freed nor changed until the controller's frame counter has moved on.
- No free descriptor is linked, and none is lost or given to two devices.

**Requests**
- A refused request publishes nothing, and leaves every reservation and its visits as they were. The only time that it frees is the old time of changes and settings that have taken effect.
- A join, a change or a setting that's granted records what was asked for, and publishes just one version. No request alters another device's reservations, and a change keeps its own device's other streams.
- From its admission until it leaves, all of a device's streams have the same speed and hubs, including the old ones of a waiting change or setting. A change gets `:bad_route` just when its endpoint has a stream, its period is allowed, and its speed or hubs differ from that stream's.
- After a setting, the device has just those streams, and their reservations come back in the order given. A kept one has the reservation and the descriptor that it had.
- Each request and each `reclaim` asks the controller about the waiting changes and settings. Only those that haven't taken effect go on holding their old time, or cause a `:change_waiting` refusal.
- A join or a change is only refused for a reason that's true. `:too_full` means that no phase has room, and it lists just the frames that are too full, in order, with the time that each has left.
- A setting is refused for the first reason that applies, though it's only tested that `:too_full` comes before `:no_descriptor`.
- A setting's `:too_full` names the first stream, in the order above, that has no room beside those already placed, and lists its frames as a join's does. Which phases the earlier streams were given is only tested.
- A join gets a phase with as much room as any. No device can join at an address that has a stream. A device is never refused when it leaves, and then has no streams.
- A budget is granted just when no frame holds more than it, and so always if it's no lower than the last. `:over_budget` gives the busiest frame's total, and lists just the frames that are over, in order, with their totals.
- A granted budget is in `config` at once. A refused one leaves `config` as it was, and so does every other call. Either way, `set_budget` writes nothing to the shared memory, publishes nothing, takes no descriptor and changes no reservation.
- `frame_times` gives the time that's held in each frame. A waiting device counts for the larger of its old and new totals, and still does after its change has taken effect, until the next request or `reclaim`.
- `period_for` gives the longest period that fits both the interval and the frame list.

**The order of writes**
- A descriptor's words are all written, with no provisional values, before any link to it. Linking or unlinking it writes only a link's final value. A version is published after the call's last write.
- No write makes a descriptor begin, end or hand over at a version that's already published, even for a moment.
- `Timetable.new` stops the controller, clears the whole frame list, and only then starts it. No other call stops it.

### Where the proofs stop
- They're about the memory between calls, and the order of the writes. They don't follow a controller that's partway through a frame while the driver writes. For example, they would let a call unlink a running stream's descriptor and link it again. So it's only tested that such a frame keeps the rules.
- They take the controller to work as hardware.stet says, and nothing else to write its memory, such as an earlier `Timetable` or another bus's. They also take every call to reach the same controller, and nothing else to restart it.
- They speak of the versions that the controller is running, and not of frame numbers. That it moves on in the frames that hardware.stet gives, and never goes back, is taken on trust.
- They count time by `Transfer.time`. It's proved that a transfer survives being packed into its descriptor, but its timings are only tested. The speed and hubs that a device is admitted with are taken on trust.
- They don't show that a call returns. Indexes and arithmetic that aren't proved safe are checked at run time, and so is running out of version numbers.

## What's only tested
- While edits overlap the controller's walk, each stream is visited exactly once in each period, no device runs part of a setting, no frame goes over its budget, and no descriptor is reused within reach.
- Each edit takes effect in the frame that's given above, whatever other devices do. `has_taken_effect` is true from that frame on, and the old transfers are never carried out again.
- A removed descriptor does come back, without waiting for another device's change. The proof of a `:no_descriptor` refusal only says that too few were free.
- Every write falls within `Config.memory_words()`.
- A replaced stream stays in step with its old phase if there's room, and takes the lightest such phase. A setting's added stream takes the lightest of all, and a granted setting's streams are placed in the order above. Ties go as NOTES.md says.
- A refusal's text is true. Those of `:too_full` and `:over_budget` are checked on examples, and the others on random requests between frames.
- A new `Timetable` brings a device back after a restart, and two buses that each use their own controller keep their own schedules.
- The simulator.

tests/live.tests checks random requests against a plain model, on every length of frame list from 1 to 32,768, with the controller running on by a random amount between any two of the driver's calls to it. Half of its runs keep setting the budget, and check each frame against the one that applied when it began. The model works out each edit's frame from that device's own calls. In each frame that an edit overlaps, it also follows every other way that the controller's reads could have fallen among that frame's writes. It has up to 8 devices, each with any of the 16 endpoints. Each is admitted at any of the three speeds, behind up to two hubs, and sometimes asks for others. Above 16 frames, it makes only twelve runs for each length. test/largest.stet checks the visits and the budget with 65,536 devices in 32,768 frames, editing between frames. test/largest_settings.stet does that with 16 streams for each device.
