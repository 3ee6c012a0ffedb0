// What README.md tells a driver to do if it restarts its controller, or has more than one.

import ../hardware { Controller }
import ../simulator { Simulator }
import ../timetable { Config, Timetable }
import ./helpers { camera_bus, moving, setting }

with Controller = Simulator.new(Config {}.memory_words())

test "after a restart, a new timetable brings the devices back" {
  var bus = camera_bus()
  Controller.stop()
  Controller.start(bus.config.frames)

  bus = Timetable.new(bus.config)
  _ = bus.configure(setting(1, [(1, 900, 2), (2, 100, 1)]))
  frames = [Controller.run_frame(), Controller.run_frame()]
  expect frames.map(frame => frame.number) == [0, 1]
  expect frames[0].transfers == [moving(1, 1, 900), moving(1, 2, 100)]
  expect frames[1].transfers == [moving(1, 2, 100)]
}
