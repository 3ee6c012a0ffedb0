// What happens on a bus while a rate change is waiting. Every call here is made between frames.

import ../hardware { Controller }
import ../simulator { Frame, Simulator }
import ../timetable { Address, Config, Timetable, Transfer }

with Controller = Simulator.new(Config {}.memory_words())

// A turn takes 9,000 ns, and 780 more for each byte.
fn moving(address: Address, bytes: u16) -> Transfer { Transfer { address, speed: :full, bytes } }

// Runs the controller until it has finished the frame with this number.
fn run_through(last: u64) -> List<Frame> {
  var frames = List<Frame>()
  while Controller.frame() <= last { frames.push(Controller.run_frame()) }
  frames
}

// The frame and the bytes of each of a device's visits.
fn visits(frames: [Frame], address: Address) -> List<(Int, Int)> {
  frames.flat_map(frame => {
    own = frame.transfers.filter(each => each.address == address)
    own.map(each => (frame.number, Int(each.bytes)))
  })
}

fn in_each_frame(first: Int, last: Int, bytes: Int) -> List<(Int, Int)> {
  List.filled_by(last - first + 1, n => (first + n, bytes))
}

test "a join starts in the next frame, just before another device's change or just after" {
  var bus = Timetable.new()
  _ = bus.join(moving(1, 4), 1024)
  var frames = run_through(0)
  earlier = bus.join(moving(2, 192), 1).version
  changed = bus.change(moving(1, 8), 1024).version
  later = bus.join(moving(3, 192), 1).version
  for now in 1..=1025 {
    frames.push(Controller.run_frame())
    expect bus.has_taken_effect(earlier) and bus.has_taken_effect(later)
    expect bus.has_taken_effect(changed) == (now >= 1024)
  }

  expect visits(frames, 1) == [(0, 4), (1024, 8)]
  expect visits(frames, 2) == in_each_frame(1, 1025, 192)
  expect visits(frames, 3) == in_each_frame(1, 1025, 192)
}

test "a leave doesn't wait for another device's change" {
  var bus = Timetable.new()
  _ = bus.join(moving(1, 1), 256)
  _ = bus.join(moving(2, 600), 1)
  var frames = run_through(0)
  _ = bus.change(moving(1, 2), 256)
  _ = bus.leave(2)
  _ = bus.join(moving(3, 600), 1)
  frames += run_through(257)
  expect visits(frames, 2) == [(0, 600)]
  expect visits(frames, 3) == in_each_frame(1, 257, 600)
}

test "a change waits only for its own periods" {
  var bus = Timetable.new()
  _ = bus.join(moving(1, 4), 1024)
  expect bus.join(moving(2, 64), 4).phase == 2
  _ = run_through(0)
  _ = bus.change(moving(1, 8), 1024)
  expect bus.change(moving(2, 32), 2).phase == 0
  expect visits(run_through(10), 2) == [(2, 64), (4, 32), (6, 32), (8, 32), (10, 32)]
}

test "descriptors come back while another device's change waits" {
  var bus = Timetable.new()
  _ = bus.join(moving(1, 4), 1024)
  _ = bus.join(moving(2, 192), 1)
  _ = run_through(0)
  _ = bus.change(moving(1, 8), 1024)
  for now in 1..=1002 {
    if now <= 1000 { expect bus.change(moving(2, 192), 1) succeeds }
    _ = Controller.run_frame()
    bus.reclaim()
  }

  expect bus.free_descriptors() == 253
}
