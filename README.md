# timetable
Microphones, cameras and mice that share a bus each need a turn at regular intervals. This Stet package is the part of a host controller driver that reserves those turns. It admits a device if there's time for it, spreads the load, and edits the schedule while the controller is following it. The controller is an invented one, which hardware.stet describes, and a simulator of it is included.

## Reserving turns
The bus runs in *frames* of one millisecond, and the *budget* is how much of each frame may be reserved. A *transfer* is what a device does in one turn, at one of its *endpoints*, which are numbered from 0 to 15. A *stream* is a transfer that repeats once in each *period*. That's a number of frames, and is refused unless it's a power of two up to `Config.frames`, the length of the controller's repeating *frame list*. The package picks the stream's *phase*, which is the frame of each period in which the controller visits it. A device's *setting* is all its streams, with at most one at each endpoint.

Add the package with `stet add PATH_TO_THIS_FOLDER bus/timetable`. This program admits a camera and a mouse, and runs two frames on the simulator. For real hardware, provide the `Controller` port yourself.

```stet
import bus/timetable { Config, Stream, Timetable, Transfer }
import bus/timetable/hardware { Controller }
import bus/timetable/simulator { Simulator }

fn main() {
  config = Config {}  // 1,024 frames, with 900 us of each to give out, and 128 addresses
  var controller = Simulator.new(config.memory_words())
  mouse = Transfer { address: 1, speed: :low, bytes: 4, hubs: 1 }
  video = Transfer { address: 2, endpoint: 1, speed: :full, bytes: 1000 }
  sound = Transfer { address: 2, endpoint: 2, speed: :full, bytes: 96 }

  with Controller = edit controller {
    var bus = Timetable.new(config)
    _ = bus.configure([Stream { transfer: video, period: 2 }, Stream { transfer: sound, period: 1 }])
    Console.print("the mouse has phase {bus.join(mouse, period: 8).phase}")

    // This doesn't fit, so the mouse keeps its turn in every eighth frame.
    _ = bus.change(mouse, period: 1) catch refusal { Console.print("{refusal}") }
  }

  for _ in 0..2 { Console.print("{controller.run_frame().transfers.map(each => each.address)}") }
}
```
```text
the mouse has phase 1
a turn takes 109,000 ns, and these frames are too full: 0, 2, 4, 6, 8, 10, 12, 14 and 504 more
[2, 2]
[1, 2]
```

| Call | What it does |
|-|-|
| `Timetable.new(config)` | It restarts the controller with an empty schedule. |
| `join(transfer, period)` | It admits a device with one stream, in the phase whose busiest frame is lightest. |
| `change(transfer, period)` | It swaps the stream at the transfer's endpoint for this one, even if they're equal, and keeps the rest. |
| `configure(streams)` | It gives a new or joined device its whole setting, and returns the reservations in the order given. |
| `leave(address)` | It ends all a device's streams in one frame. The device's time and address are free at once. |
| `set_budget(budget)` | It sets the budget, from 0 to 1,000,000 ns, for the next frame on. |
| `reclaim()` | It takes back what old streams held, as the controller moves on. |
| `has_taken_effect(version)` | It says whether the edit that returned this version has taken effect. |
| `period_for(interval)` | It rounds the interval that a device asks for down to a period. |
| `reservation(address, endpoint = 0)`, `frame_times()`, `free_descriptors()` | They report a stream's latest grant, the time that's held in each frame, and the descriptors that are left. |

### Changing a device's streams
In a new setting, a stream is *kept* if its endpoint already has the same transfer and period, and *replaced* if it has others. A stream at an unused endpoint is *added*, and an old one that the setting leaves out is *dropped*. A `change` replaces one stream. The old time of replaced and dropped streams counts as free for the new ones.

No call waits for the controller, and no device waits for another. A join or a leave takes effect by the first frame that begins after the call returns. A change or a setting takes effect all at once, by the first such frame whose number is a multiple of the old and new periods of every replaced stream. It needs no further call.

Until then it's *waiting*. The old setting runs, and in each frame the device holds the larger of its old and new totals. So if you shrink a stream to make room or to lower the budget, wait until `has_taken_effect` is true. An edit that replaces nothing, or only period 1 with period 1, never counts as waiting. A leave cancels its device's waiting edit, for which `has_taken_effect` then goes by the leave.

### Refusals
A request that can't be granted fails with a `Refusal`, and the old reservations go on working. refusals.stet lists all the reasons, and NOTES.md says which comes first. These are the main ones:
- `:too_full` means that a stream has no room in any phase. It gives the endpoint, and each frame that lacks room, with the time that it has left.
- `:over_budget` means that some frames hold more than a new budget. It lists them, and its `needed` is the lowest budget that would be granted.
- `:change_waiting` means that the device's last change or setting is still waiting.
- `:bad_route` means that a device's streams would differ in speed or count of hubs, from each other or from those that it was admitted with.

## Your duties
- **Call `reclaim` about once a frame.**
- **Keep a device's old buffers** until `has_taken_effect` is true of its change, setting or leave.
- **Give the device's speed and hubs in every request.** A transfer that leaves out `hubs` or `endpoint` has 0 for it.
- **Drop any earlier `Timetable`** when you make a new one. Using it writes over the new schedule, and devices lose their turns with no error.
- **Use each `Timetable` only with the controller that it was made with.** With two buses, make every call inside its own bus's `with Controller`, even `reclaim` and `has_taken_effect`. Nothing checks that. A request under the wrong one writes over that bus's schedule, where devices can lose their turns and frames can go over their budget.
- **Make a new `Timetable` if you restart the controller,** as for a suspend or a reset. With the old one, devices keep their time but aren't visited, and no call gives an error. `bus = Timetable.new(bus.config)` keeps the latest budget. Then call `configure` for each device, and forget the old reservations and versions. Each device is admitted afresh, so it may get other phases, or be refused on a crowded bus.

## Choosing `Config.descriptors`
A *descriptor* is a stream's entry in the controller's memory. Allow one for each stream that can be on the bus at once, and then add spares. A request that finds too few free is refused with `:no_descriptor`.
- **Each added or replaced stream needs a free descriptor,** and those that the same request gives up don't count. So even shrinking a stream needs a spare, and a setting that replaces three streams needs three. The default of 256 leaves none once 128 devices have two streams each, and then waiting doesn't help.
- **Removed ones only come back as the controller moves on.** A replaced, dropped or ended stream's descriptor is out of use until that edit has taken effect, which can take as long as the frame list. It's back after two more calls of `reclaim`, in different frames, and a request that gets as far as looking for descriptors counts as such a call. Allow for all the streams that can be removed in that time.

## Limits
- A stream can't be dropped while its device's change or setting waits, except by a leave.
- A device that's alone on the bus can be refused its own earlier setting, since its new phases depend on its present ones. It can leave and then ask again.
- One edit may write every link of the frame list, whether the bus is nearly empty or busy. With 2,048 devices in 1,024 frames, one period-1 change made 1,031 stores.
- One `reclaim` after many leaves may write the whole frame list for each of them.
- Without `reclaim`, even an empty bus can refuse a device for lack of descriptors.
- Any request may allocate memory, and so may a `reclaim` that finds that a change or a setting has taken effect.

In bench/main.stet, a change takes 0.4 to 0.8 us with anything from 4 to 65,536 devices, and a setting about as much for each stream that it replaces. That leaves out the hardware's own delays.

## What's proved
These hold for every `Config` and any sequence of calls.
- **Visits.** A frame that begins between calls visits each stream that's in force and due exactly once, and no other. Those visits fit the latest budget that was granted.
- **Settings.** What's in force for a device is the whole of its latest setting or, while that waits, the whole of the one before. It waits only for the periods of its replaced streams.
- **Frames under way.** A call leaves the turns of a frame that began before it as they were, unless the controller has said that it has moved on.
- **Descriptors.** A descriptor is linked after each call, until the controller has said that it has ended or been replaced. Once unlinked, it's neither freed nor changed until the frame counter has moved on. None is lost or given to two devices.
- **Grants.** A granted join, change or setting records just what was asked for. Kept streams and other devices have the reservations that they had. A join gets a phase with as much room as any, a device keeps its speed and hubs, and a joined device is never refused when it leaves.
- **Refusals.** A refused request publishes nothing, and changes no reservation or visit. The reason for refusing a join, a change, a setting or a budget is true, and `:too_full` and `:over_budget` list exactly the frames at fault. A setting's `:too_full` goes by the phases that its earlier streams were given, and the choice of those is only tested.
- **The budget.** A budget is granted just when no frame holds more than it, and setting it disturbs nobody. `frame_times` gives the time that's held, and each request or `reclaim` frees the old time of the edits that the controller says have taken effect.
- **Answers.** If `has_taken_effect` says yes, the controller has reached that edit, or the leave that cancelled it. If it says no, it hadn't when the call began. `period_for` gives the longest period that fits.
- **The order of writes.** A descriptor is whole before any link leads to it, and an edit is published after the call's last write. Only `Timetable.new` stops the controller, and it clears the frame list before starting it.

The proofs are about the memory between calls, and the order of the writes. They don't follow a controller that's partway through a frame while the driver writes. They take it on trust that you keep to your duties, that nothing else writes the memory, and that the controller works as hardware.stet says. They don't show that a call returns, since some indexes and arithmetic are checked at run time, as is running out of version numbers.

## What's only tested
- While edits overlap a frame, each stream is still visited exactly once in each period, no device runs part of a setting, no frame goes over its budget, and no descriptor is reused within the controller's reach.
- Each edit takes effect in the frame that's given above. `has_taken_effect` is true from that frame on, and the old transfers are never carried out again.
- A removed descriptor does come back, without waiting for another device.
- The phases of a change or a setting are chosen as NOTES.md says, and so are ties. A lack of time is named before a lack of descriptors.
- `Transfer.time` gives the right times, and every write falls within `Config.memory_words()`.
- A refusal's text is true.
- A new `Timetable` brings devices back after a restart, and two buses keep their own schedules.
- The simulator behaves as hardware.stet says.

tests/live.tests checks random requests from up to 8 devices against a plain model, while the controller runs on between any two of the driver's steps. It covers every length of frame list, though with only twelve runs for each above 16. The scripts in test/ check 65,536 devices in 32,768 frames, editing between frames.

## Where things are
Each edit is written as part of a new version of the schedule, which one register write publishes. The controller only moves to a new version between frames, so no frame sees half an edit.
- timetable.stet has the public calls and their claims. rules.stet has the main guarantee and the claims' terms, and proofs/ has the lemmas.
- A request is planned in requests.stet, gets its time in placing.stet, and is carried out in switches.stet. bookings.stet records what each device has.
- tree.stet links the descriptors, and pool.stet takes removed ones back. loads.stet counts each frame's time, and versions.stet follows the edits that are waiting.
- `stet build demo/main.stet -o tmp/demo` builds a demo that draws each frame as devices come and go.
