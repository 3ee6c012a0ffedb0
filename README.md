# timetable
The periodic schedule of a host controller driver, as a Stet package. It gives microphones, cameras and mice a repeating turn on one bus, picks phases that balance the load, and edits the schedule while the controller is following it.

## Using it
Add it with `stet add PATH_TO_THIS_FOLDER bus/timetable`. This program runs on the simulated controller that comes with it:

```stet
import bus/timetable { Config, Timetable, Transfer }
import bus/timetable/hardware { Controller }
import bus/timetable/simulator { Simulator }

fn main() {
  config = Config {}  // 1,024 frames, with 900 us of each to give out, and 128 addresses
  var controller = Simulator.new(config.memory_words())
  mouse = Transfer { address: 1, speed: :low, bytes: 4, hubs: 1 }

  with Controller = edit controller {
    var bus = Timetable.new(config)
    _ = bus.join(Transfer { address: 2, speed: :full, bytes: 1023 }, period: 2)
    Console.print("the mouse has phase {bus.join(mouse, period: 8).phase}")

    // This doesn't fit, so the mouse keeps its turn in every eighth frame.
    _ = bus.change(mouse, period: 1) catch refusal { Console.print("{refusal}") }
  }

  for _ in 0..2 { Console.print("{controller.run_frame().transfers.map(each => each.address)}") }
}
```
```text
the mouse has phase 1
a turn takes 109,000 ns, and these frames are too full: 0, 2, 4, 6, 8, 10, 12, 14 and 504 more
[2]
[1]
```

| Call | What it does |
|-|-|
| `join(transfer, period)` | Admits a device, in the phase whose busiest frame is lightest. The period is a power of two, in frames. |
| `change(transfer, period)` | Gives a device a new transfer or period. It takes effect where an old period ends and a new one begins, and later edits wait for it. |
| `leave(address)` | Removes a device. Its time can be given to another at once. |
| `reclaim()` | Takes back removed descriptors as the controller moves on. Call it about once a frame. |
| `has_taken_effect(version)` | Says whether the controller has reached the edit that returned this version. Keep a device's old buffers until it has. |
| `period_for(interval)` | Rounds the interval that a device asks for down to a period. |
| `reservation(address)`, `frame_times()`, `free_descriptors()` | Report what's reserved and what's left. |

No call waits for the controller. A refused request fails with a `Refusal`, and `:too_full` lists every frame that lacks room, with the time it has left.

For real hardware, provide the `Controller` port. hardware.stet describes the controller, its memory and its timings. `stet build demo/main.stet -o tmp/demo` builds a demo that draws each frame as devices come and go.

## How it works
- **The tree.** A frame's links lead from its longest period to its shortest, so a device has one descriptor however many frames it's in, and there are no placeholders (tree.stet).
- **Live edits.** Each descriptor says which versions of the schedule it belongs to, and the controller keeps to one version for a whole frame. One register write publishes an edit, so no frame sees half of one (versions.stet).
- **Reuse.** A removed descriptor is unlinked once its last version has ended, and is free once that frame has too (pool.stet).
- **Balance.** A second tree holds the loads, so finding the lightest phase takes one step for each doubling of the period (loads.stet).

In bench/main.stet, a rate change takes 0.3 to 0.6 us with anything from 4 to 65,536 devices, apart from the hardware's own delays. Listing 1,024 full frames in a refusal takes 3 us.

## What's proved
- A refused join, change or leave publishes no new version, and leaves every device's recorded reservation as it was.
- A join or a change that's granted records the transfer and the period that were asked for, and publishes just one version. No request alters another device's recorded reservation.
- A rate change is published with an alignment no shorter than the old period or the new one.
- A device that has joined is never refused when it leaves, and a second can't join at its address.
- `reclaim` never frees more descriptors than earlier calls had unlinked, and frees them only when the frame counter differs from what it read after that unlinking.
- A transfer is unchanged by being packed into its descriptor and read back.

## What's only tested
The proofs are about the driver's records and calls. These rules, about what the controller really does, are tested:
- Each device is visited exactly once in each period, including across rate changes and refused ones.
- No frame goes over its budget.
- No descriptor is reused while the controller can reach it, and none is lost.
- A request gets the lightest phase, and is refused for time only if no phase has room. The refusal names the right frames.

tests/live.tests checks them against a plain model, with the controller running on by a random amount between any two of the driver's calls to it. test/largest.stet checks the visits and the budget with 65,536 devices in 32,768 frames. Indexes and arithmetic that aren't proved safe are checked at run time.
