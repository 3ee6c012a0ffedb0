// What happens on a bus while a rate change is waiting. Every call here is made between frames.

import ../hardware { Controller }
import ../simulator { Simulator }
import ../timetable { Config, Timetable }
import ./helpers { in_each_frame, moving, run_through, short, too_full, visits }

with Controller = Simulator.new(Config {}.memory_words())

test "a join starts in the next frame, just before another device's change or just after" {
  var bus = Timetable.new()
  _ = bus.join(moving(1, 0, 4), 1024)
  var frames = run_through(0)
  earlier = bus.join(moving(2, 0, 192), 1).version
  changed = bus.change(moving(1, 0, 8), 1024).version
  later = bus.join(moving(3, 0, 192), 1).version
  for now in 1..=1025 {
    frames.push(Controller.run_frame())
    expect bus.has_taken_effect(earlier) and bus.has_taken_effect(later)
    expect bus.has_taken_effect(changed) == (now >= 1024)
  }

  expect visits(frames, 1, 0) == [(0, 4), (1024, 8)]
  expect visits(frames, 2, 0) == in_each_frame(1, 1025, 192)
  expect visits(frames, 3, 0) == in_each_frame(1, 1025, 192)
}

test "a leave doesn't wait for another device's change" {
  var bus = Timetable.new()
  _ = bus.join(moving(1, 0, 1), 256)
  _ = bus.join(moving(2, 0, 600), 1)
  var frames = run_through(0)
  _ = bus.change(moving(1, 0, 2), 256)
  _ = bus.leave(2)
  _ = bus.join(moving(3, 0, 600), 1)
  frames += run_through(257)
  expect visits(frames, 2, 0) == [(0, 600)]
  expect visits(frames, 3, 0) == in_each_frame(1, 257, 600)
}

test "a change waits only for its own periods" {
  var bus = Timetable.new()
  _ = bus.join(moving(1, 0, 4), 1024)
  expect bus.join(moving(2, 0, 64), 4).phase == 2
  _ = run_through(0)
  _ = bus.change(moving(1, 0, 8), 1024)
  expect bus.change(moving(2, 0, 32), 2).phase == 0
  expect visits(run_through(10), 2, 0) == [(2, 64), (4, 32), (6, 32), (8, 32), (10, 32)]
}

test "descriptors come back while another device's change waits" {
  var bus = Timetable.new()
  _ = bus.join(moving(1, 0, 4), 1024)
  _ = bus.join(moving(2, 0, 192), 1)
  _ = run_through(0)
  _ = bus.change(moving(1, 0, 8), 1024)
  for now in 1..=1002 {
    if now <= 1000 { expect bus.change(moving(2, 0, 192), 1) succeeds }
    _ = Controller.run_frame()
    bus.reclaim()
  }

  expect bus.free_descriptors() == 253
}

test "a waiting change holds its old time until the first request after it takes effect" {
  var bus = Timetable.new(short)
  _ = bus.join(moving(1, 0, 1000), 4)
  _ = run_through(0)
  expect bus.change(moving(1, 0, 100), 4).phase == 0
  expect bus.frame_times() == [789_000, 0, 0, 0, 789_000, 0, 0, 0]

  refusal = too_full(0, 165_000, [([0, 4], 111_000)])
  for last in [u64(2), 4] {
    expect bus.join(moving(2, 0, 200), 1) fails refusal
    _ = run_through(last)
  }

  expect bus.join(moving(2, 0, 200), 1) succeeds
  expect bus.frame_times() == List.filled_by(8, n => if n % 4 == 0 { 252_000 } else { 165_000 })
  expect visits(run_through(12), 2, 0) == in_each_frame(5, 12, 200)
}

test "a second change is refused until the first has taken effect" {
  var bus = Timetable.new(short)
  _ = bus.join(moving(1, 0, 100), 4)
  var frames = run_through(0)
  granted = bus.change(moving(1, 0, 1000), 2)
  expect bus.frame_times() == [789_000, 0, 789_000, 0, 789_000, 0, 789_000, 0]
  expect bus.change(moving(1, 0, 50), 3) fails :bad_period
  expect bus.change(moving(1, 0, 50), 4) fails :change_waiting
  expect bus.reservation(1) == granted

  frames += run_through(4)
  expect bus.change(moving(1, 0, 50), 4) succeeds
  frames += run_through(16)
  expect visits(frames, 1, 0) == [(0, 100), (4, 1000), (6, 1000), (8, 50), (12, 50), (16, 50)]
}

test "a waiting change is named before a lack of time or of descriptors" {
  var bus = Timetable.new(Config { ..short, descriptors: 2 })
  _ = bus.join(moving(1, 0, 100), 2)
  _ = bus.change(moving(1, 0, 100), 1)
  expect bus.change(moving(1, 0, each(100, 2000)), 1) fails :change_waiting
}

test "a leave cancels a waiting change, and frees its time and its address at once" {
  var bus = Timetable.new(short)
  _ = bus.join(moving(1, 0, 1000), 2)
  _ = run_through(0)
  changed = bus.change(moving(1, 0, 1000), 8).version
  left = bus.leave(1)
  joined = bus.join(moving(1, 0, 1023), 1).version
  expect bus.frame_times() == List.filled(8, 806_940)
  expect not [changed, left, joined].any(version => bus.has_taken_effect(version))
  for now in 1..=17 {
    expect Controller.run_frame().transfers == [moving(1, 0, 1023)]
    expect [changed, left, joined].all(version => bus.has_taken_effect(version))
    bus.reclaim()
    if now == 3 { expect bus.free_descriptors() == 255 }
  }
}

test "a change from period 1 to period 1 never waits" {
  var bus = Timetable.new(short)
  _ = bus.join(moving(1, 0, 1000), 1)
  _ = run_through(0)
  _ = bus.change(moving(1, 0, 500), 1)
  _ = bus.change(moving(1, 0, 100), 1)
  _ = bus.join(moving(2, 0, 1000), 1)
  for frame in run_through(17) {
    expect frame.transfers == [moving(1, 0, 100), moving(2, 0, 1000)] and frame.time() == 876_000
  }
}

test "even a request that's refused at once frees the old time" {
  var bus = Timetable.new(short)
  _ = bus.join(moving(1, 0, 1000), 8)
  _ = bus.change(moving(1, 0, 100), 8)
  _ = run_through(0)
  expect bus.frame_times()[0] == 789_000
  match each(0..3) {
    0 => expect bus.join(moving(128, 0, 1), 1) fails :bad_address
    1 => expect bus.change(moving(128, 0, 1), 1) fails :bad_address
    else => expect bus.leave(128) fails :bad_address
  }

  expect bus.frame_times()[0] == 87_000
}

test "a change that has to move its phase makes one irregular gap" {
  var bus = Timetable.new(short)
  expect bus.join(moving(1, 0, 100), 2).phase == 0
  expect bus.join(moving(2, 0, 200), 2).phase == 1
  expect bus.join(moving(3, 0, 600), 2).phase == 0
  var frames = run_through(0)
  expect bus.change(moving(1, 0, 600), 2).phase == 1
  frames += run_through(6)
  expect visits(frames, 1, 0) == [(0, 100), (3, 600), (5, 600)]
}
