// What README.md tells a driver to do if it restarts its controller, or has more than one.

import ../hardware { Controller }
import ../simulator { Simulator }
import ../timetable { Config, Timetable }
import ./helpers { camera_bus, even_frames, moving, setting, short, too_full }

with Controller = Simulator.new(Config {}.memory_words())

test "after a restart, a new timetable brings the devices back" {
  var bus = camera_bus()
  Controller.stop()
  Controller.start(bus.config.frames)

  bus = Timetable.new(bus.config)
  _ = bus.configure(setting(1, [(1, 900, 2), (2, 100, 1)]))
  frames = [Controller.run_frame(), Controller.run_frame()]
  expect frames.map(frame => frame.number) == [0, 1]
  expect frames[0].transfers == [moving(1, 1, 900), moving(1, 2, 100)]
  expect frames[1].transfers == [moving(1, 2, 100)]
}

test "a new timetable that's made from the old one's config has the latest budget" {
  var bus = camera_bus()
  bus.set_budget(800_000)

  bus = Timetable.new(bus.config)
  expect bus.configure(setting(1, [(1, 900, 2), (2, 100, 1)])).version == 1
  expect bus.join(moving(2, 0, 8), 1) fails too_full(0, 15_240, [(even_frames, 2_000)])
}

test "two buses keep their own schedules, if each is used with its own controller" {
  var first = Simulator.new(short.memory_words()), second = Simulator.new(short.memory_words())
  var bus_a = with Controller = edit first { Timetable.new(short) }
  var bus_b = with Controller = edit second { Timetable.new(short) }
  with Controller = edit first { _ = bus_a.join(moving(1, 0, 100), 1) }
  with Controller = edit second {
    _ = bus_b.join(moving(7, 0, 900), 1)
    _ = bus_b.join(moving(8, 0, 8), 1)
  }

  with Controller = edit first { _ = bus_a.join(moving(2, 0, 900), 1) }

  (on_a, on_b) = (first.run_frame(), second.run_frame())
  expect on_a.transfers.map(each => each.address).sorted() == [1, 2] and on_a.time() == 798_000
  expect on_b.transfers.map(each => each.address).sorted() == [7, 8] and on_b.time() == 726_240
}
