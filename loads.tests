import ./slots { Level }

// The plain version keeps one total for each frame.
type PlainLoads { times: List<Int> }

fn PlainLoads.add(edit self, slot: Slot, time: Int) {
  for frame, _ in copy @times {
    if frame % slot.period == slot.phase { @times[frame] += time }
  }
}

fn PlainLoads.busiest(self, period: Int, phase: Int) -> Int {
  var most = 0
  for frame, time in @times {
    if frame % period == phase { most = max(most, time) }
  }

  most
}

fn slot_from(level: Int, pick: u8) -> Slot {
  Slot { period: 1 << level, phase: Int(pick) % (1 << level) }
}

type SmallLevel = Level where it <= 5
type Step = add(SmallLevel, u8, u8) | subtract(u8)

test "the tree agrees with a total for each frame" (top: SmallLevel, steps: List<Step>, pick: u8) {
  var loads = Loads.new(1 << top), plain = PlainLoads { times: List.filled(1 << top, 0) }
  var added = List<(Slot, Int)>()
  for step in steps {
    match step {
      :add(level, phase, time) => {
        slot = slot_from(min(level, top), phase)
        loads.add(slot, Int(time))
        plain.add(slot, Int(time))
        added.push((slot, Int(time)))
      }
      :subtract(which) => if not added.is_empty() {
        (slot, time) = added.swap_remove(Int(which) % added.size)
        loads.subtract(slot, time)
        plain.add(slot, -time)
      }
    }

    expect loads.by_frame().map(time => Int(time)) == plain.times
    expect loads.busiest() == plain.times.max()
    for level in 0..=top {
      for branch_level in 0..=level {
        expect_lightest(loads, plain, 1 << level, slot_from(branch_level, pick))
      }
    }
  }
}

fn expect_lightest(loads: Loads, plain: PlainLoads, period: Period, branch: Slot) {
  found = loads.lightest(period, branch)
  expect found.slot.period == period and found.slot.phase % branch.period == branch.phase
  expect found.busiest == plain.busiest(period, found.slot.phase)
  for phase in 0..period {
    if phase % branch.period == branch.phase {
      expect found.busiest <= plain.busiest(period, phase)
    }
  }
}

test "equal devices fill one branch before they start on the next" {
  var loads = Loads.new(16), phases = List<Int>()
  for _ in 0..8 {
    slot = loads.lightest(8).slot
    loads.add(slot, 100)
    phases.push(slot.phase)
  }

  expect phases == [0, 4, 2, 6, 1, 5, 3, 7]
}

test "the longest period uses the last lane" {
  var loads = Loads.new(32_768)
  loads.add(every_frame, 5)
  loads.add(Slot { period: 32_768, phase: 0 }, 7)
  expect loads.lightest(32_768)
    == Candidate { slot: Slot { period: 32_768, phase: 16_384 }, busiest: 5 }
  expect loads.lightest(1).busiest == 12
}
