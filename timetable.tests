import ./simulator { Simulator }

const small = Config { frames: 8, addresses: 8, descriptors: 8 }

with Controller = Simulator.new(small.memory_words())

// A transfer that takes this many microseconds.
fn taking(address: Address, microseconds: Int) -> Transfer {
  Transfer { address, speed: :high, bytes: u16((microseconds - 1) * 50) }
}

// The addresses that the controller visits in each of its next frames.
fn next_addresses(frames: Int) -> List<List<Int>> {
  var all = List<List<Int>>()
  for _ in 0..frames {
    all.push(Controller.run_frame().transfers.map(each => Int(each.address)))
  }

  all
}

fn full(needed_microseconds: Int, frames: [(Int, Int)]) -> Refusal {
  :too_full(Shortage {
    needed: needed_microseconds * 1000,
    frames: frames.map(((frame, free)) => FullFrame { frame, free: free * 1000 }),
  })
}

test "devices are spread over the frames, and visited once in each period" {
  var bus = Timetable.new(small)
  expect bus.join(taking(1, 100), 1).phase == 0
  expect bus.join(taking(2, 300), 2).phase == 0
  expect bus.join(taking(3, 200), 4).phase == 1
  last = bus.join(taking(4, 50), 4)
  expect last == Reservation { transfer: taking(4, 50), period: 4, phase: 3, version: 4 }
  expect bus.reservation(4) == last and bus.reservation(5) is none and bus.reservation(8) is none
  expect bus.frame_times().map(time => time / 1000) == [400, 300, 400, 150, 400, 300, 400, 150]

  expect not bus.has_taken_effect(last.version)
  for _ in 0..4 { expect next_addresses(4) == [[2, 1], [3, 1], [2, 1], [4, 1]] }
  expect bus.has_taken_effect(last.version)
}

test "a frame can be filled to its budget, and not a nanosecond more" {
  var bus = Timetable.new(Config { ..small, budget: 100_000 })
  expect bus.join(taking(1, 100), 1) succeeds

  bus = Timetable.new(Config { ..small, frames: 1, budget: 99_999 })
  shortage = Shortage { needed: 100_000, frames: [FullFrame { frame: 0, free: 99_999 }] }
  expect bus.join(taking(1, 100), 1) fails Refusal.too_full(shortage)
}

test "a refusal names the frames that are too full, and no others" {
  var bus = Timetable.new(small)
  _ = bus.join(taking(1, 800), 8)
  _ = bus.join(taking(2, 700), 2)
  _ = bus.join(taking(3, 600), 8)
  refusal = full(300, [(0, 100), (1, 200), (3, 200), (5, 200), (7, 200)])
  expect bus.join(taking(4, 300), 2) fails refusal
  expect bus.reservation(4) is none
  expect bus.join(taking(4, 300), 4).phase == 2
}

test "a slow device that fits on its own may not fit behind a hub" {
  var bus = Timetable.new(Config { ..small, budget: 100_000 })
  mouse = Transfer { address: 1, speed: :low, bytes: 4 }
  expect bus.join(Transfer { ..mouse, hubs: 1 }, 8) fails :too_full(Shortage {
    needed: 109_000,
    ..,
  })

  expect bus.join(mouse, 8) succeeds
}

test "a transfer that's longer than a frame is refused" {
  var bus = Timetable.new(small)
  huge = Transfer { address: 1, speed: :low, bytes: 65_535, hubs: 255 }
  expect bus.join(huge, 8) fails :too_full(Shortage { needed: 414_757_750, .. })
}

test "a period has to be a power of two that the frame list can hold" {
  var bus = Timetable.new(small)
  expect bus.join(
    taking(1, 1),
    each(Int.min_value(), -4, 0, 3, 6, 16, Int.max_value()),
  ) fails :bad_period
  expect [-1, 0].all(interval => bus.period_for(interval) is none)
  expect [1, 2, 3, 7, 8, 10, Int.max_value()].filter_map(n => bus.period_for(n))
    == [1, 2, 2, 4, 8, 8, 8]
}

test "a device needs an address of its own, and a descriptor" {
  var bus = Timetable.new(Config { ..small, descriptors: 1 })
  expect bus.join(taking(8, 1), 1) fails :bad_address
  _ = bus.join(taking(7, 1), 1)
  expect bus.join(taking(7, 1), 2) fails :already_joined
  expect bus.join(taking(0, 1), 1) fails :no_descriptor
  expect bus.frame_times() == List.filled(8, 1000) and next_addresses(2) == [[7], [7]]
}

test "a new timetable takes over a controller that's in the middle of a frame" {
  var bus = Timetable.new(small)
  _ = bus.join(taking(1, 1), 1)
  for _ in 0..each(0..8) { _ = Controller.step() }
  bus = Timetable.new(small)
  _ = bus.join(taking(2, 1), 2)
  expect next_addresses(2) == [[2], []]
}

test "a device that leaves is no longer visited, and the others go on" {
  var bus = Timetable.new(small)
  _ = bus.join(taking(1, 100), 1)
  _ = bus.join(taking(2, 100), 2)
  expect next_addresses(2) == [[2, 1], [1]]

  version = bus.leave(1)
  expect not bus.has_taken_effect(version) and bus.reservation(1) is none
  expect next_addresses(2) == [[2], []] and bus.has_taken_effect(version)
  expect bus.leave(1) fails :not_joined
  expect bus.leave(8) fails :bad_address
}

test "a tie goes in the usual order, even into a branch that a device has left empty" {
  var bus = Timetable.new(small)
  _ = bus.join(taking(1, 600), 2)
  expect bus.join(taking(2, 600), 8).phase == 1
  _ = bus.leave(1)

  // Phase 5 is as light, and would have left the even frames to device 1.
  expect bus.join(taking(3, 600), 8).phase == 0
  expect bus.join(taking(1, 600), 2) fails full(600, [(0, 300), (1, 300)])
}

test "a device can take over another's time in the middle of a frame, without sharing it" {
  var bus = Timetable.new(small)
  _ = bus.join(taking(1, 900), 1)
  for _ in 0..each(1..7) { _ = Controller.step() }
  _ = bus.leave(1)
  _ = bus.join(taking(2, 900), 1)
  expect next_addresses(3) == [[1], [2], [2]]
}

test "the last descriptor comes back two frames after its device leaves" {
  var bus = Timetable.new(Config { ..small, descriptors: 1 })
  _ = bus.join(taking(1, 1), 1)
  _ = bus.leave(1)
  for _ in 0..2 {
    expect bus.join(taking(2, 1), 1) fails :no_descriptor
    expect next_addresses(1) == [[]]
  }

  expect bus.join(taking(2, 1), 1) succeeds
  expect next_addresses(1) == [[2]]
}

test "a rate changes where an old period ends and a new one begins" {
  var bus = Timetable.new(small)
  _ = bus.join(taking(1, 100), 4)
  expect next_addresses(1) == [[1]]
  _ = bus.change(taking(1, 100), 1)
  expect next_addresses(6) == [[], [], [], [1], [1], [1]]
  _ = bus.change(taking(1, 100), 4)
  expect next_addresses(6) == [[1], [1], [], [], [], [1]]
}

test "a device's own time counts as free when it changes" {
  var bus = Timetable.new(small)
  _ = bus.join(taking(1, 800), 1)
  expect bus.change(taking(1, 900), 1) succeeds
  expect bus.frame_times() == List.filled(8, 900_000) and next_addresses(2) == [[1], [1]]
}

test "a change stays in step with the old phase while there's room, and moves when there isn't" {
  var bus = Timetable.new(small)
  _ = bus.join(taking(1, 100), 2)
  _ = bus.join(taking(2, 200), 2)
  _ = bus.join(taking(3, 500), 2)
  expect bus.change(taking(1, 400), 4).phase == 0
  _ = Controller.run_frame()
  expect bus.change(taking(1, 401), 4).phase == 1
}

test "a refused change leaves the old reservation working" {
  var bus = Timetable.new(Config { ..small, frames: 4, descriptors: 2 })
  _ = bus.join(taking(1, 700), 4)
  before = bus.join(taking(2, 300), 2)
  expect bus.change(taking(2, 300), 1) fails full(300, [(0, 200)])
  expect bus.change(taking(2, 300), 3) fails :bad_period
  expect bus.change(taking(2, 100), 1) fails :no_descriptor
  expect bus.change(taking(3, 100), 1) fails :not_joined
  expect bus.change(taking(8, 100), 1) fails :bad_address
  expect bus.reservation(2) == before and bus.frame_times() == [700_000, 300_000, 0, 300_000]
  for _ in 0..2 { expect next_addresses(4) == [[1], [2], [], [2]] }
}

test "an edit that follows a change overtakes it" {
  var bus = Timetable.new(small)
  _ = bus.join(taking(1, 100), 4)
  expect next_addresses(1) == [[1]]
  _ = bus.change(taking(1, 100), 2)
  _ = bus.join(taking(2, 100), 1)
  expect next_addresses(4) == [[2], [2], [2], [1, 2]]
  _ = bus.leave(2)
  expect next_addresses(2) == [[], [1]]
}

test "an edit isn't held up by a change that follows it" {
  var bus = Timetable.new(small)
  _ = bus.join(taking(1, 100), 4)
  expect next_addresses(1) == [[1]]
  joined = bus.join(taking(2, 100), 1)
  _ = bus.change(taking(1, 100), 2)
  expect next_addresses(3) == [[2], [2], [2]] and bus.has_taken_effect(joined.version)
  expect next_addresses(1) == [[1, 2]] and bus.has_taken_effect(joined.version)
}

test "a waiting change keeps just its own old descriptor out of use" {
  var bus = Timetable.new(Config { ..small, descriptors: 4 })
  _ = bus.join(taking(1, 100), 8)
  _ = bus.join(taking(2, 100), 1)
  expect next_addresses(1) == [[1, 2]]
  _ = bus.change(taking(1, 100), 4)
  _ = bus.change(taking(2, 200), 1)

  // Device 2's old descriptor is back after frame 2, and device 1's after frame 9.
  for (address, frames) in [(u16(3), 2), (4, 7)] {
    for _ in 0..frames {
      expect bus.join(taking(address, 100), 1) fails :no_descriptor
      expect next_addresses(1)[0].has(2)
    }

    expect bus.join(taking(address, 100), 1) succeeds
  }
}

test "a refusal's message names the first frames, and counts the rest" {
  expect "{full(300, [(1, 0), (5, 0)])}"
    == "a turn takes 300,000 ns, and these frames are too full: 1, 5"
  expect "{full(2, List.filled_by(10, n => (2 * n, 1)))}"
    == "a turn takes 2,000 ns, and these frames are too full: 0, 2, 4, 6, 8, 10, 12, 14 and 2 more"
}

test "a device can join at any endpoint, and only changes there" {
  var bus = Timetable.new(small)
  transfer = Transfer { ..taking(1, 100), endpoint: 15 }
  granted = bus.join(transfer, 1)
  expect bus.reservation(1, 15) == granted and bus.reservation(1) is none
  expect Controller.run_frame().transfers == [transfer]
  expect bus.join(taking(1, 100), 1) fails :already_joined
  expect bus.change(taking(1, 100), each(1, 3)) fails :not_joined
  expect bus.change(transfer, 2) succeeds
  expect bus.leave(1) succeeds
}

test "a shortage names its endpoint" {
  var bus = Timetable.new(Config { ..small, frames: 1 })
  frames: List<FullFrame> = [FullFrame { frame: 0, free: 900_000 }]
  refusal = Refusal.too_full(Shortage { endpoint: 2, needed: 901_000, frames })
  expect bus.join(Transfer { ..taking(1, 901), endpoint: 2 }, 1) fails refusal
  expect "{refusal}" == "endpoint 2: a turn takes 901,000 ns, and these frames are too full: 0"
}

test "a version that the controller skipped has taken effect too" {
  var bus = Timetable.new(small)
  first = bus.join(taking(1, 100), 1).version
  second = bus.join(taking(2, 100), 1).version
  expect not bus.has_taken_effect(first) and not bus.has_taken_effect(second)
  expect Controller.run_frame().version == second
  expect bus.has_taken_effect(first) and bus.has_taken_effect(second)
  expect not bus.has_taken_effect(second + 1)
}

test "a new timetable stops the controller" {
  _ = Timetable.new(small)
  expect Controller.stop.calls.size == 1
}

// The tests from here on try every length of frame list, up to the longest.
const longest = Config { ..small, frames: 32_768 }

// The numbers of those of the controller's next frames in which it visits this address.
fn frames_visiting(address: Address, frames: Int) -> List<Int> {
  var numbers = List<Int>()
  for _ in 0..frames {
    frame = Controller.run_frame()
    if frame.transfers.any(each => each.address == address) { numbers.push(frame.number) }
  }

  numbers
}

type Edit = join | change | leave

test "no edit that follows a change cuts the old period short"
    with Controller = Simulator.new(longest.memory_words()) {
  period = 1 << each(1..16)
  var bus = Timetable.new(Config { ..small, frames: period })
  _ = bus.join(taking(1, 100), period)
  _ = bus.join(taking(2, 100), 1)
  expect frames_visiting(1, 1) == [0]
  _ = bus.change(taking(1, 100), 1)
  match each(Edit.all) {
    :join => _ = bus.join(taking(3, 100), 1)
    :change => _ = bus.change(taking(2, 200), 1)
    :leave => _ = bus.leave(2)
  }

  expect frames_visiting(1, period + 1) == [period, period + 1]
}

test "a join starts in the next frame, however long another device's change waits"
    with Controller = Simulator.new(longest.memory_words()) {
  period = 1 << each(1..16)
  var bus = Timetable.new(Config { ..small, frames: period })
  _ = bus.join(taking(1, 100), period)
  expect frames_visiting(1, 1) == [0]
  expect bus.change(taking(1, 200), period).phase == 0
  _ = bus.join(taking(2, 100), 1)
  expect frames_visiting(2, period + 1) == List.filled_by(period + 1, n => n + 1)
}

test "an edit doesn't wait behind a change that has just taken effect"
    with Controller = Simulator.new(longest.memory_words()) {
  period = 1 << each(1..16)
  var bus = Timetable.new(Config { ..small, frames: period })
  _ = bus.join(taking(1, 100), 1)
  changed = bus.change(taking(1, 100), period)
  expect Controller.run_frame().version == changed.version
  _ = bus.join(taking(2, 100), 1)
  expect frames_visiting(2, 1) == [1]
}

test "a refused change keeps its old time from being given to another"
    with Controller = Simulator.new(longest.memory_words()) {
  period = 1 << each(0..16)
  var bus = Timetable.new(Config { ..small, frames: period, descriptors: 1 })
  _ = bus.join(taking(1, 600), period)
  before = bus.frame_times()
  expect bus.change(taking(1, 901), period) fails :too_full(_)
  expect bus.frame_times() == before
  expect bus.change(taking(1, 100), period) fails :no_descriptor
  expect bus.frame_times() == before
  expect bus.join(taking(2, 600), 1) fails full(600, [(0, 300)])
  expect frames_visiting(1, period + 1) == [0, period]
}

test "a refusal names every full frame, however many there are"
    with Controller = Simulator.new(longest.memory_words()) {
  frames = 1 << each(1..16)
  var bus = Timetable.new(Config { ..small, frames })
  _ = bus.join(taking(1, 100), 2)
  _ = bus.join(taking(2, 600), 2)
  odd_frames = List.filled_by(frames / 2, n => (2 * n + 1, 300))
  expect bus.join(taking(3, 600), 1) fails full(600, odd_frames)
}
