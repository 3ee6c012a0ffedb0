# Reviews

## 2027-01-08, at 2ed0b01
I found no bug in the schedule, the budget or the reuse of descriptors. Two refusals have a text that's false.

Below, "1: 900/2" is a full-speed stream of 900 bytes at period 2, on endpoint 1, with no hubs. "The camera" is device 1, configured with 1: 900/2 and 2: 100/1, after frame 0. The frame list has 8 frames unless I say otherwise.

### Bugs
Both are minor. The refusal's case is right, so they mislead only someone who reads its text.
1. **A device that has joined is told that it hasn't.** The camera asks for a `change` to 0: 50/1, which is what a driver sends if it forgets to name the endpoint. The text should say that there's no stream at that endpoint, since the camera has joined and is being visited. It reads "no device with that address has joined". A `join` of the same transfer then gives "a device with that address has already joined".
2. **A setting is told that no descriptor is free when one is.** On a bus with 3 descriptors, the camera asks for the setting 1: 500/2 and 2: 400/1. The text should say that too few are free, since it needs two and `free_descriptors()` gives 1. It reads "no descriptor is free, though removed ones come back as the controller moves on".

### For the owner to decide
README.md or NOTES.md names each of these, and the program does as they say.
- **A lower budget waits for turns that will never run.** With 1,024 frames, a device joins with 0: 900/1024, frame 0 runs, and it changes to 0: 100/1024. No later frame takes more than 87,000 ns, but that budget is refused with "the bus needs 711,000 ns" until frame 1,024 begins. So a disk waits a second for its time. This is the open question in NOTES.md.
- **With no spare descriptor, a stream can't shrink.** On a bus with 2 descriptors, the camera's change to 1: 300/2 is refused with `:no_descriptor`, and waiting doesn't help. The default `Config` has none to spare once its 128 devices have two streams each.
- **A busy bus can have every link rewritten too.** README.md warns of that only for a nearly empty one. With 32,768 frames and 65,535 devices at that period, each change of one period-1 microphone, a frame apart, makes 32,775 stores. After 1,000 period-1 devices leave that list, one `reclaim` makes 32,768,000. That takes under 0.1 s here, but real hardware adds a barrier to each store.
- **A request can be refused though it could be made to fit.** On an empty bus, a setting of five period-2 turns of 450, 450, 300, 300 and 300 us is too full. So is a join with 0: 600/2, after three devices have joined with 0: 600/4 and the second has left.
- **Visits can be uneven around an edit.** A period-2 stream whose change had to move it was visited in frames 0, 3 and 5. A period-8 stream that was dropped and added again between two frames was visited in frames 0 and 4.
- **An earlier `Timetable` still grants requests.** After a second `Timetable.new`, a join on the first was granted, and that device wasn't visited.

### What I tried
- README.md's example, from another package, and the demo and the benchmark. A caller can't write `config` or copy a `Timetable`.
- About 25,000 random runs against a model of my own, with 1 to 32,768 frames. The controller moved before and after each of the driver's steps, even its last. They had many ties, exact fits, budgets of 0, no addresses or descriptors, address 65,535, the longest transfers, and negative and huge periods. Every answer, and the transfers of 120 million frames, agreed with the model.
- 65,536 equal devices joining, changing and leaving, at periods of 128, 1,024 and 32,768. Each run took about 0.2 s and lost no descriptor.

### What's called proved
I planted two slips in a copy. Each made a sentence of README.md false and left the claims true, and the tests caught both.
- Checking descriptors before time gives a setting `:no_descriptor` where `:too_full` comes first.
- Having `reclaim` unlink a descriptor that's still running, and link it again at once, can change a frame that's under way.
