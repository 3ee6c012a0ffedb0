// A refusal's text has to be true whenever it's given. Every call here is made between frames.

import ../hardware { Controller }
import ../simulator { Simulator }
import ../timetable { Config, Refusal }
import ./helpers { camera_bus, moving, setting, short }

with Controller = Simulator.new(Config {}.memory_words())

test "a joined device that names an unused endpoint isn't just told that it hasn't joined" {
  var bus = camera_bus()
  expect bus.change(moving(1, 0, 50), 1) fails :not_joined
  expect bus.change(moving(9, 0, 50), 1) fails :not_joined
  expect bus.leave(9) fails :not_joined
  expect "{Refusal.not_joined}" == "the device hasn't joined, or has no stream at that endpoint"
}

test "a setting that needs two descriptors isn't told that none is free" {
  var bus = camera_bus(Config { ..short, descriptors: 3 })
  expect bus.configure(setting(1, [(1, 500, 2), (2, 400, 1)])) fails :no_descriptor
  expect "{Refusal.no_descriptor}"
    == "too few descriptors are free: each added or replaced stream needs one"
  expect bus.free_descriptors() == 1
  expect bus.configure(setting(1, [(1, 500, 2), (2, 100, 1)])).version == 2
}
