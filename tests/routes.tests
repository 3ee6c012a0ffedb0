// A device keeps its speed and its count of hubs until it leaves. Every call here is made between
// frames.

import ../hardware { Controller }
import ../simulator { Simulator }
import ../timetable { Config, Refusal, Speed, Stream, Timetable, Transfer }
import ./helpers {
  camera_bus, even_and_odd, even_frames, moving, run_through, setting, short, too_full, visits,
}

with Controller = Simulator.new(Config {}.memory_words())

fn routed(streams: [Stream], speed: Speed, hubs: u8) -> List<Stream> {
  streams.map(each => Stream { ..each, transfer: Transfer { ..each.transfer, speed, hubs } })
}

fn behind_hub(transfer: Transfer) -> Transfer { Transfer { ..transfer, hubs: 1 } }

expect "{Refusal.bad_route}" == "a device has one speed and one count of hubs until it leaves"

test "a change that leaves out the hubs is refused, and their time isn't given to another" {
  var bus = Timetable.new(short)
  mouse = Transfer { address: 1, speed: :low, bytes: 8, hubs: 5 }
  _ = bus.join(mouse, 2)
  _ = run_through(0)
  expect bus.change(Transfer { address: 1, speed: :low, bytes: 8 }, 1) fails :bad_route
  expect visits(run_through(2), 1, 0) == [(2, 8)]

  refusal = too_full(0, 781_200, [(even_frames, 686_000)])
  expect bus.join(moving(2, 0, 990), 1) fails refusal
  expect bus.change(mouse, 1).version == 2
}

test "a new device's streams have to agree with each other, even at high speed" {
  var bus = Timetable.new(short)
  (first, second) = (setting(1, [(1, 8, 1)]), setting(1, [(2, 8, 1)]))
  expect bus.configure(routed(first, :low, 5) + routed(second, :high, 0)) fails :bad_route
  expect bus.configure(routed(first, :high, 1) + routed(second, :high, 0)) fails :bad_route
  expect bus.free_descriptors() == 256
  expect bus.configure(routed(first + second, :full, 1)).version == 1
  expect bus.frame_times() == List.filled(8, 40_480)
}

test "a setting that keeps no stream still keeps the route, and a leave ends that at once" {
  var bus = camera_bus()
  faster = routed(setting(1, [(1, 900, 2), (2, 100, 1)]), :high, 0)
  expect bus.configure(faster) fails :bad_route
  expect bus.configure(routed(setting(1, [(3, 8, 1)]), :full, 1)) fails :bad_route
  expect bus.free_descriptors() == 254 and bus.frame_times() == even_and_odd(798_000, 87_000)
  expect Controller.run_frame().transfers == [moving(1, 2, 100)]
  expect Controller.run_frame().transfers == [moving(1, 1, 900), moving(1, 2, 100)]

  expect bus.leave(1) == 2
  expect bus.configure(faster).version == 3
  expect run_through(4)[1].transfers == faster.map(each => each.transfer)
}

test "a bad route comes after a bad period, and before a waiting change" {
  var bus = camera_bus()
  _ = bus.change(moving(1, 1, 300), 8)
  expect bus.change(behind_hub(moving(1, 0, 50)), 3) fails :not_joined
  expect bus.change(behind_hub(moving(1, 1, 50)), 3) fails :bad_period
  expect bus.change(behind_hub(moving(1, 1, 50)), 2) fails :bad_route
  expect bus.change(moving(1, 1, 50), 2) fails :change_waiting

  stray = routed(setting(1, [(1, 50, 2)]), :full, 1)
  expect bus.configure(stray + setting(1, [(2, 50, 3)])) fails :bad_period
  expect bus.configure(stray + setting(1, [(2, 50, 2)])) fails :bad_route
  expect bus.join(behind_hub(moving(1, 0, 50)), 2) fails :already_joined
}

test "a device keeps its route while all its streams are being replaced, unless it leaves" {
  var bus = camera_bus()
  streams = setting(1, [(1, 500, 8), (2, 50, 8)])
  _ = bus.configure(streams)
  expect bus.configure(routed(streams, :high, 0)) fails :bad_route
  _ = bus.leave(1)
  expect bus.join(behind_hub(moving(1, 1, 500)), 8) succeeds
  expect bus.configure(streams) fails :bad_route
}
