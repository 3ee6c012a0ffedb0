import ./hardware { no_end, no_handover }

fn transfer_for(address: u16) -> Transfer { Transfer { address, speed: :high, bytes: 0 } }

// Device 1 has the even frames. It leads on to device 2, which has every frame of version 1.
fn hand_built() -> Simulator {
  frame_list = [u64(2), 7]
  first = [u64(7), transfer_for(1).pack(), 0, no_end, no_handover.pack()]
  second = [u64(0), transfer_for(2).pack(), Cue { version: 1 }.pack(), 2, no_handover.pack()]
  var simulator = Simulator.new(12)
  for at, word in frame_list[..] + first + second { simulator.store(at, word) }
  simulator.start(2)
  simulator
}

fn next_addresses(edit simulator: Simulator, frames: Int) -> List<List<Int>> {
  var all = List<List<Int>>()
  for _ in 0..frames {
    all.push(simulator.run_frame().transfers.map(each => Int(each.address)))
  }

  all
}

test "it serves the descriptors that belong to the running version" {
  var simulator = hand_built()
  expect next_addresses(edit simulator, 2) == [[1], []]
  simulator.publish(1)
  expect next_addresses(edit simulator, 2) == [[1, 2], [2]]
  simulator.publish(2)
  expect next_addresses(edit simulator, 2) == [[1], []]
  expect simulator.frame() == 6
}

test "one descriptor hands over to another in a frame of their cue's level" {
  var simulator = hand_built()
  _ = simulator.run_frame()
  cue = Cue { version: 1, level: 2 }
  simulator.store(2 + hardware.handover_word, cue.pack())
  simulator.store(7 + hardware.from_word, cue.pack())
  simulator.publish(1)
  expect next_addresses(edit simulator, 3) == [[], [1], []]
  expect [0, 1, 2, 3].map(level => simulator.running_version(level)) == [1, 1, 0, 0]
  expect next_addresses(edit simulator, 3) == [[2], [2], [2]]
  expect [0, 1, 2, 3].map(level => simulator.running_version(level)) == [1, 1, 1, 0]
}

test "a frame keeps the version that it began with" {
  var simulator = hand_built()
  expect simulator.step() is none and simulator.step() is none
  expect simulator.cursor() == 2
  simulator.publish(1)
  expect next_addresses(edit simulator, 2) == [[1], [2]]
}

test "a stopped controller reads nothing" {
  var simulator = hand_built()
  simulator.stop()
  for _ in 0..20 {
    expect simulator.step() is none and simulator.cursor() is none
  }
}
