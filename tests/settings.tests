// Devices that have several streams, and switch them all at once. Every call here is made between
// frames.

import ../hardware { Controller }
import ../simulator { Simulator }
import ../timetable { Config, Endpoint, Stream, Timetable }
import ./helpers {
  all_frames, camera_bus, even_and_odd, even_frames, in_each_frame, moving, odd_frames, phases,
  run_through, setting, short, too_full, visits,
}

with Controller = Simulator.new(Config {}.memory_words())

test "a setting switches in one frame, and holds the larger total until then" {
  var bus = camera_bus()
  grant = bus.configure(setting(1, [(1, 500, 2), (2, 400, 1)]))
  expect phases(grant) == [0, 0]
  expect bus.frame_times() == even_and_odd(798_000, 321_000)

  refusal = too_full(0, 165_000, [(even_frames, 102_000)])
  expect bus.join(moving(2, 0, 200), 1) fails refusal

  expect Controller.run_frame().transfers == [moving(1, 2, 100)]
  expect not bus.has_taken_effect(grant.version)
  expect Controller.run_frame().transfers == [moving(1, 1, 500), moving(1, 2, 400)]
  expect bus.has_taken_effect(grant.version)
  expect Controller.run_frame().transfers == [moving(1, 2, 400)]
  expect bus.join(moving(2, 0, 200), 1) succeeds
  expect bus.frame_times() == even_and_odd(885_000, 486_000)
}

test "a setting that's too full names the first stream with no room, and takes nothing" {
  var bus = camera_bus()
  refusal = too_full(1, 633_000, [(all_frames, 579_000)])
  expect bus.configure(setting(1, [(1, 800, 2), (2, 400, 1)])) fails refusal
  expect "{refusal}"
    == "endpoint 1: a turn takes 633,000 ns, and these frames are too full: 0, 1, 2, 3, 4, 5, 6, 7"

  second = setting(2, [(1, 100, 1), (2, 1000, 2)])
  second_refusal = too_full(2, 789_000, [(even_frames, 15_000), (odd_frames, 726_000)])
  expect bus.configure(second) fails second_refusal
  expect bus.reservation(2, 1) is none and bus.reservation(2, 2) is none
  expect bus.free_descriptors() == 254 and bus.frame_times() == even_and_odd(798_000, 87_000)
  expect Controller.publish.calls.size == 1
  for _ in 0..8 {
    expect Controller.run_frame().transfers == [moving(1, 2, 100)]
    expect Controller.run_frame().transfers == [moving(1, 1, 900), moving(1, 2, 100)]
  }
}

test "added and dropped streams switch with a replaced one, and a kept one delays nothing" {
  var bus = Timetable.new()
  first = bus.configure(setting(1, [(1, 512, 2), (3, 8, 1024), (4, 32, 1)]))
  expect phases(first) == [0, 1, 0]
  var frames = run_through(0)
  second = bus.configure(setting(1, [(1, 768, 4), (2, 96, 1), (3, 8, 1024)]))
  expect phases(second) == [0, 0, 1]
  expect second.reservations[2] == first.reservations[1]
  expect bus.reservation(1, 3)?.version == first.version and bus.free_descriptors() == 251

  frames += run_through(1025)
  expect visits(frames[..12], 1, 1) == [(0, 512), (2, 512), (4, 768), (8, 768)]
  expect visits(frames, 1, 4) == in_each_frame(0, 3, 32)
  expect visits(frames, 1, 2) == in_each_frame(4, 1025, 96)
  expect visits(frames, 1, 3) == [(1, 8), (1025, 8)]
}

test "longer turns are placed first, then lower endpoints, and the same setting changes nothing" {
  var bus = Timetable.new(short)
  streams = setting(1, [(4, 300, 4), (15, 500, 2), (2, 300, 4), (3, 700, 4)])
  first = bus.configure(streams)
  expect phases(first) == [2, 1, 2, 0]
  expect phases(bus.configure(setting(2, [(7, 100, 4), (5, 100, 4)]))) == [3, 1]
  expect bus.frame_times() == List.filled_by(8, n => if n % 4 == 0 { 555_000 } else { 486_000 })

  _ = run_through(0)
  again = bus.configure(streams)
  expect again.reservations == first.reservations and bus.free_descriptors() == 250
  expect not bus.has_taken_effect(again.version)
  _ = run_through(1)
  expect bus.has_taken_effect(again.version)
}

test "a setting that only adds and drops never waits, and its old time is free at once" {
  var bus = Timetable.new(short)
  expect phases(bus.configure(setting(1, [(1, 1000, 4), (2, 8, 8)]))) == [0, 2]
  var frames = run_through(0)
  expect phases(bus.configure(setting(1, [(2, 8, 8), (3, 100, 2)]))) == [2, 1]
  _ = bus.join(moving(2, 0, 1000), 1)

  frames += run_through(16)
  expect visits(frames, 2, 0) == in_each_frame(1, 16, 1000)
  expect visits(frames, 1, 1) == [(0, 1000)]
  expect visits(frames, 1, 2) == [(2, 8), (10, 8)]
  expect visits(frames, 1, 3) == List.filled_by(8, n => (2 * n + 1, 100))
}

test "a change keeps the other streams, and a leave ends them all and cancels a setting" {
  var bus = camera_bus()
  streams = setting(1, [(1, 500, 2), (2, 400, 1)])
  _ = bus.change(moving(1, 1, 500), 8)
  expect bus.change(moving(1, 2, 50), 1) fails :change_waiting
  expect bus.configure(streams) fails :change_waiting
  expect bus.change(moving(1, 0, 50), 1) fails :not_joined
  expect bus.join(moving(1, 0, 50), 1) fails :already_joined

  frames = run_through(8)
  expect visits(frames, 1, 1) == [(2, 900), (4, 900), (6, 900), (8, 500)]
  expect visits(frames, 1, 2) == in_each_frame(1, 8, 100)

  cancelled = bus.configure(streams).version
  _ = bus.leave(1)
  _ = bus.join(moving(1, 0, 1023), 1)
  expect not bus.has_taken_effect(cancelled)
  for now in 9..=17 {
    expect Controller.run_frame().transfers == [moving(1, 0, 1023)]
    expect bus.has_taken_effect(cancelled)
    bus.reclaim()
    if now == 11 { expect bus.free_descriptors() == 255 }
  }
}

test "a setting needs a descriptor for each stream that it replaces or adds" {
  var bus = camera_bus(Config { ..short, descriptors: 3 })
  expect bus.configure(setting(1, [(1, 800, 2), (2, 400, 1)])) fails :too_full(_)
  expect bus.configure(setting(1, [(1, 500, 2), (2, 400, 1)])) fails :no_descriptor
  expect bus.free_descriptors() == 1 and bus.frame_times() == even_and_odd(798_000, 87_000)

  _ = bus.configure(setting(1, [(1, 500, 2), (2, 100, 1)]))
  frames = run_through(6)
  expect visits(frames, 1, 1) == [(2, 500), (4, 500), (6, 500)]
  expect visits(frames, 1, 2) == in_each_frame(1, 6, 100)
}

test "a setting is checked as a whole, then its address, and then all its periods" {
  var bus = Timetable.new(short)
  expect bus.configure([]) fails :bad_setting
  expect bus.configure(setting(1, [(1, 8, 8)]) + setting(2, [(2, 8, 8)])) fails :bad_setting
  expect bus.configure(setting(128, [(1, 8, 3), (1, 8, 3)])) fails :bad_setting
  expect bus.configure(setting(128, [(1, 8, 3)])) fails :bad_address
  expect bus.configure(setting(1, [(1, 2000, 1), (2, 8, 3)])) fails :bad_period
}

test "a device can use all 16 endpoints" {
  var bus = Timetable.new(short)
  streams = List.filled_by(16, n => Stream { transfer: moving(1, Endpoint(n), 8), period: 8 })
  expect phases(bus.configure(streams)) == [0, 4, 2, 6, 1, 5, 3, 7, 0, 4, 2, 6, 1, 5, 3, 7]
  expect bus.frame_times() == List.filled(8, 30_480)
  expect run_through(7).all(frame => frame.time() == 30_480)
}

test "while a setting waits, the other calls go by that setting" {
  var bus = camera_bus()
  streams = setting(1, [(1, 500, 8), (3, 100, 1)])
  grant = bus.configure(streams)
  expect bus.reservation(1, 2) is none and bus.reservation(1, 3) == grant.reservations[1]
  expect bus.change(moving(1, 2, 100), 1) fails :not_joined
  expect bus.change(moving(1, 3, 100), 1) fails :change_waiting
  expect bus.join(moving(1, 0, 100), 1) fails :already_joined
  expect bus.configure(streams) fails :change_waiting
  expect bus.configure(setting(1, [(1, 2000, 1)])) fails :change_waiting
  expect bus.configure(setting(1, [(1, 8, 3)])) fails :bad_period
}

test "a setting that replaces only period 1 with period 1 never waits" {
  var bus = camera_bus()
  _ = bus.configure(setting(1, [(2, 50, 1), (3, 8, 8)]))
  _ = bus.configure(setting(1, [(2, 60, 1)]))
  _ = bus.join(moving(2, 0, 1000), 1)
  expect run_through(8).all(frame => frame.transfers == [moving(1, 2, 60), moving(2, 0, 1000)])
}

test "dropping a stream needs no descriptor" {
  var bus = camera_bus(Config { ..short, descriptors: 2 })
  _ = bus.configure(setting(1, [(2, 100, 1)]))
  expect run_through(8).all(frame => frame.transfers == [moving(1, 2, 100)])
}

test "even a bad setting frees the old time of one that has taken effect" {
  var bus = camera_bus()
  _ = bus.configure(setting(1, [(1, 100, 2)]))
  _ = run_through(2)
  expect bus.frame_times() == even_and_odd(798_000, 87_000)
  expect bus.configure([]) fails :bad_setting
  expect bus.frame_times() == even_and_odd(87_000, 0)
}

test "a stream can't be dropped until its device's change has taken effect" {
  var bus = Timetable.new(short)
  _ = bus.configure(setting(1, [(1, 8, 8), (2, 100, 1)]))
  var frames = run_through(0)
  _ = bus.change(moving(1, 1, 16), 8)
  frames += run_through(7)
  expect bus.configure(setting(1, [(1, 16, 8)])) fails :change_waiting

  frames += run_through(8)
  grant = bus.configure(setting(1, [(1, 16, 8)]))
  expect grant.version == 3 and grant.reservations.map(each => each.version) == [2]
  frames += run_through(16)
  expect visits(frames, 1, 2) == in_each_frame(0, 8, 100)
}

test "a device that's alone can be refused its earlier setting, until it leaves" {
  var bus = Timetable.new(short)
  first = setting(1, [(1, 700, 4), (2, 700, 4), (3, 700, 2)])
  expect phases(bus.configure(first)) == [0, 2, 1]
  _ = run_through(0)
  expect phases(bus.configure(setting(1, [(1, 700, 4), (2, 500, 2)]))) == [0, 1]
  _ = run_through(4)
  expect bus.configure(first) fails too_full(3, 555_000, [([0, 1, 4, 5], 345_000)])

  _ = bus.leave(1)
  expect phases(bus.configure(first)) == [0, 2, 1]
}

test "a stream that's dropped and added again is a new one, even with no frame in between" {
  var bus = Timetable.new(short)
  _ = bus.configure(setting(1, [(1, 8, 8)]))
  var frames = run_through(0)
  expect phases(bus.configure(setting(1, [(2, 8, 8)]))) == [0]
  expect phases(bus.configure(setting(1, [(1, 8, 8), (2, 8, 8)]))) == [4, 0]

  frames += run_through(12)
  expect visits(frames, 1, 1) == [(0, 8), (4, 8), (12, 8)]
  expect visits(frames, 1, 2) == [(8, 8)]
}

test "with no spare descriptor, a stream can only shrink once a dropped one's is back" {
  var bus = camera_bus(Config { ..short, descriptors: 2 })
  for last in u64(1)..=4 {
    _ = run_through(last)
    expect bus.change(moving(1, 1, 300), 2) fails :no_descriptor
  }

  expect bus.configure(setting(1, [(1, 900, 2)])) succeeds
  _ = run_through(5)
  expect bus.change(moving(1, 1, 300), 2) fails :no_descriptor
  _ = run_through(6)
  granted = bus.change(moving(1, 1, 300), 2)
  expect granted.phase == 0 and granted.version == 3
}
