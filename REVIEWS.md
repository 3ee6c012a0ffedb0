# Reviews

## 2027-01-08, at 2ed0b01
I found no bug in the schedule, the budget or the reuse of descriptors. Two refusals have a text that's false.

Below, "1: 900/2" is a full-speed stream of 900 bytes at period 2, on endpoint 1, with no hubs. "The camera" is device 1, configured with 1: 900/2 and 2: 100/1, after frame 0. The frame list has 8 frames unless I say otherwise.

### Bugs
Both are minor. The refusal's case is right, so they mislead only someone who reads its text.
1. **A device that has joined is told that it hasn't.** The camera asks for a `change` to 0: 50/1, which is what a driver sends if it forgets to name the endpoint. The text should say that there's no stream at that endpoint, since the camera has joined and is being visited. It reads "no device with that address has joined". A `join` of the same transfer then gives "a device with that address has already joined".
2. **A setting is told that no descriptor is free when one is.** On a bus with 3 descriptors, the camera asks for the setting 1: 500/2 and 2: 400/1. The text should say that too few are free, since it needs two and `free_descriptors()` gives 1. It reads "no descriptor is free, though removed ones come back as the controller moves on".

### For the owner to decide
README.md or NOTES.md names each of these, and the program does as they say.
- **A lower budget waits for turns that will never run.** With 1,024 frames, a device joins with 0: 900/1024, frame 0 runs, and it changes to 0: 100/1024. No later frame takes more than 87,000 ns, but that budget is refused with "the bus needs 711,000 ns" until frame 1,024 begins. So a disk waits a second for its time. This is the open question in NOTES.md.
- **With no spare descriptor, a stream can't shrink.** On a bus with 2 descriptors, the camera's change to 1: 300/2 is refused with `:no_descriptor`, and waiting doesn't help. The default `Config` has none to spare once its 128 devices have two streams each.
- **A busy bus can have every link rewritten too.** README.md warns of that only for a nearly empty one. With 32,768 frames and 65,535 devices at that period, each change of one period-1 microphone, a frame apart, makes 32,775 stores. After 1,000 period-1 devices leave that list, one `reclaim` makes 32,768,000. That takes under 0.1 s here, but real hardware adds a barrier to each store.
- **A request can be refused though it could be made to fit.** On an empty bus, a setting of five period-2 turns of 450, 450, 300, 300 and 300 us is too full. So is a join with 0: 600/2, after three devices have joined with 0: 600/4 and the second has left.
- **Visits can be uneven around an edit.** A period-2 stream whose change had to move it was visited in frames 0, 3 and 5. A period-8 stream that was dropped and added again between two frames was visited in frames 0 and 4.
- **An earlier `Timetable` still grants requests.** After a second `Timetable.new`, a join on the first was granted, and that device wasn't visited.

### What I tried
- README.md's example, from another package, and the demo and the benchmark. A caller can't write `config` or copy a `Timetable`.
- About 25,000 random runs against a model of my own, with 1 to 32,768 frames. The controller moved before and after each of the driver's steps, even its last. They had many ties, exact fits, budgets of 0, no addresses or descriptors, address 65,535, the longest transfers, and negative and huge periods. Every answer, and the transfers of 120 million frames, agreed with the model.
- 65,536 equal devices joining, changing and leaving, at periods of 128, 1,024 and 32,768. Each run took about 0.2 s and lost no descriptor.

### What's called proved
I planted two slips in a copy. Each made a sentence of README.md false and left the claims true, and the tests caught both.
- Checking descriptors before time gives a setting `:no_descriptor` where `:too_full` comes first.
- Having `reclaim` unlink a descriptor that's still running, and link it again at once, can change a frame that's under way.

## 2027-01-08, a second review, at 69aa2d4
I found no new bug. The code hasn't changed since the review above, so its two bugs are still open. Streams and "the camera" are written as they are there.

### For the owner to decide
None of these breaks a rule that's written down, but each could hurt a user.
- **A microphone can't be turned off while its device's change waits.** With 1,024 frames, a device is configured with 1: 8/1024 and 2: 100/1, and frame 0 runs. It changes endpoint 1, even to the same 8/1024. A setting that only drops endpoint 2 is then refused with `:change_waiting` until frame 1,024 begins, so the microphone runs for another second. Only a `leave` stops it sooner.
- **A device that's alone on the bus can't always go back to its last setting.** It's granted 1: 700/4, 2: 700/4 and 3: 700/2, and then 1: 700/4 and 2: 500/2. Once that has taken effect, the first setting is refused as too full at endpoint 3, however long it waits. After a `leave`, it's granted. That follows from the rules for phases, and happened with 28 of 239,065 random pairs of settings.
- **There's no call to resume after a suspend or a reset.** With the camera running, the driver calls `Controller.stop()` and `Controller.start(8)`. The camera keeps its time, but isn't visited until some device makes an edit, and `has_taken_effect(1)` goes back to false. With 1,024 frames, a period-1 stream that had once had period 1,024 stayed silent until frame 1,024, even after an edit. README.md says that the proofs trust the controller never to go back, but doesn't tell a driver that it needs a new `Timetable`.
- **With two buses, nothing ties a `Timetable` to its controller.** Bus A has device 1 with 0: 100/1, and bus B has device 7 with 0: 900/1 and device 8 with 0: 8/1. Device 2's join with 0: 900/1 is called on A by mistake inside B's `with Controller`. It's granted, device 8 loses its turn, and B's next frame takes 1,422,000 ns. README.md warns by name only of an earlier `Timetable`.
- **A device's streams can disagree about its speed and hubs.** One setting was granted with a low-speed stream behind five hubs and a high-speed one behind none. A `change` of the first that left out `hubs` was granted too, and reserved 100,000 ns less.
- **Without `reclaim`, an empty bus can refuse a device.** With the default `Config`, 128 devices with two streams each all leave, and 5,000 frames run. A new device is refused with `:no_descriptor`, and so is a retry in that frame. One in the next frame is granted.

### What I tried
All of it was from another package, mostly through a `Controller` provider of my own.
- Every sequence of seven steps from a choice of 14, which is 105 million, with 4 frames, 2 devices and 4 descriptors. The steps were settings, leaves, budgets, `reclaim`, running a frame and stopping inside one, and the frame counter wrapped at 11 bits. Each frame's visits and budget, `has_taken_effect` and `:change_waiting` were right, and every descriptor came back.
- 5,000 pairs of runs, where the second had a longer frame list, shuffled streams, and extra refused requests and calls of `reclaim`. The grants, refusals and visits were the same.
- 239,037 settings that only shrink or slow their streams, under a budget that fits exactly. All were granted.
- Each speed with 0 to 255 hubs, at an exact fit and a nanosecond short, and `period_for` at both ends of Int.
- A stalled controller, with 65,536 devices joining, changing and cancelling seven times, and leaving in order, in reverse or shuffled. Each run took 1 to 2 s, and all 917,504 descriptors came back.
- 20 million random requests on one bus. Memory didn't grow, and no time or descriptor was lost.
- Eight tasks that share one `Timetable` through a port, and `stet release` of the package and of a program that imports it.
