// Setting the budget while the bus is running. Every call here is made between frames.

import ../hardware { Controller }
import ../simulator { Simulator }
import ../timetable { BusyFrame, Config, Overload, Refusal, Timetable }
import ./helpers {
  all_frames, camera_bus, even_and_odd, even_frames, moving, run_through, setting, short, too_full,
  visits,
}

with Controller = Simulator.new(Config {}.memory_words())

// The refusal of a budget that just these frames are over, each with the same total.
fn over_budget(numbers: [Size], total: Int) -> Refusal {
  :over_budget(Overload { needed: total, frames: numbers.map(frame => BusyFrame { frame, total }) })
}

test "a higher budget admits a device that was refused" {
  var bus = camera_bus()
  expect bus.join(moving(2, 0, 200), 1) fails :too_full(_)
  bus.set_budget(1_000_000)
  expect bus.join(moving(2, 0, 200), 1).version == 2
  expect visits(run_through(3), 2, 0) == [(1, 200), (2, 200), (3, 200)]
  expect bus.frame_times() == even_and_odd(963_000, 252_000)
}

test "a budget can be lowered to an exact fit, and not a nanosecond more" {
  var bus = camera_bus()
  refusal = over_budget(even_frames, 798_000)
  expect bus.set_budget(797_999) fails refusal
  expect "{refusal}" == "the bus needs 798,000 ns, and these frames are too full: 0, 2, 4, 6"
  expect bus.config.budget == 900_000

  bus.set_budget(798_000)
  expect bus.config == Config { ..short, budget: 798_000 }
  expect bus.join(moving(2, 0, 8), 1) fails too_full(0, 15_240, [(even_frames, 0)])
  expect bus.join(moving(2, 0, 8), 2).phase == 1
}

test "a refused budget lists each frame that's over it, and its text names the first eight" {
  var bus = camera_bus(Config {})
  frames = List.filled_by(1024, frame => {
    BusyFrame { frame, total: if frame % 2 == 0 { 798_000 } else { 87_000 } }
  })

  all_over = Refusal.over_budget(Overload { needed: 798_000, frames })
  expect bus.set_budget(50_000) fails all_over

  even_over = over_budget(List.filled_by(512, n => Size(2 * n)), 798_000)
  expect bus.set_budget(87_000) fails even_over
  expect "{even_over}"
    == "the bus needs 798,000 ns, and these frames are too full: "
      + "0, 2, 4, 6, 8, 10, 12, 14 and 504 more"
  expect bus.join(moving(2, 0, 100), 1) succeeds
}

test "a budget finds the old time of a setting free, with no reclaim" {
  var bus = camera_bus()
  _ = bus.configure(setting(1, [(1, 300, 2), (2, 100, 1)]))
  _ = run_through(2)
  bus.set_budget(330_000)

  first = setting(1, [(1, 900, 2), (2, 100, 1)])
  expect bus.configure(first) fails too_full(1, 711_000, [(all_frames, 243_000)])
  bus.set_budget(900_000)
  _ = bus.configure(first)
  expect visits(run_through(4), 1, 1) == [(4, 900)]
}

test "an empty bus can have a budget of 0" {
  var bus = camera_bus()
  _ = bus.leave(1)
  _ = run_through(1)
  bus.set_budget(0)
  expect bus.join(moving(2, 0, 0), 8) fails too_full(0, 9_000, [(all_frames, 0)])
  bus.set_budget(9_000)
  expect bus.join(moving(2, 0, 0), 8).phase == 0
}

test "a budget needs no descriptor, makes no version and changes no visit" {
  var bus = camera_bus(Config { ..short, descriptors: 2 })
  expect bus.free_descriptors() == 0
  frames = [900_000, 800_000, 1_000_000].map(budget => {
    bus.set_budget(budget)
    Controller.run_frame()
  })

  for endpoint in u8(1)..=2 {
    expect bus.reservation(1, endpoint) is some(kept) and kept.phase == 0 and kept.version == 1
  }

  expect visits(frames, 1, 1) == [(2, 900)]
  expect visits(frames, 1, 2) == [(1, 100), (2, 100), (3, 100)]
  expect bus.leave(1) == 2
}

test "a budget has to cover the old stream while a change waits" {
  var bus = camera_bus()
  _ = bus.change(moving(1, 1, 300), 8)
  expect bus.set_budget(330_000) fails over_budget(even_frames, 798_000)
  expect visits(run_through(7), 1, 1) == [(2, 900), (4, 900), (6, 900)]
  expect bus.set_budget(330_000) fails over_budget(even_frames, 798_000)

  _ = run_through(8)
  bus.set_budget(330_000)
  expect run_through(16).all(frame => frame.time() <= 330_000)
}

test "a waiting setting counts for the larger of its two totals, and not their sum" {
  var bus = camera_bus()
  _ = bus.configure(setting(1, [(1, 500, 2), (2, 400, 1)]))
  totals = even_and_odd(798_000, 321_000)
  frames = List.filled_by(8, frame => BusyFrame { frame, total: totals[frame] })
  refusal = Refusal.over_budget(Overload { needed: 798_000, frames })
  expect bus.set_budget(320_999) fails refusal
  expect bus.set_budget(798_000) succeeds
}

test "a leave frees all its time for a lower budget at once, even with a change waiting" {
  var bus = camera_bus()
  _ = bus.change(moving(1, 1, 1000), 8)
  expect bus.set_budget(798_000) fails over_budget([0], 876_000)
  _ = bus.leave(1)
  bus.set_budget(0)
  expect run_through(16).all(frame => frame.time() == 0)
}

test "any budget, even a refused one, frees the old time of a setting that has taken effect" {
  var bus = camera_bus()
  _ = bus.configure(setting(1, [(1, 100, 2)]))
  _ = run_through(2)
  budget = each(0, 900_000, 1_000_000)
  if budget == 0 {
    expect bus.set_budget(budget) fails over_budget(even_frames, 87_000)
  } else {
    bus.set_budget(budget)
  }

  expect bus.frame_times() == even_and_odd(87_000, 0)
}

test "a budget has to cover the old stream even if none of its turns is left to run" {
  var bus = Timetable.new(short)
  _ = bus.join(moving(1, 0, 900), 8)
  _ = run_through(0)
  _ = bus.change(moving(1, 0, 100), 8)
  expect visits(run_through(7), 1, 0) == []
  expect bus.set_budget(87_000) fails over_budget([0], 711_000)
  _ = run_through(8)
  expect bus.set_budget(87_000) succeeds
}
