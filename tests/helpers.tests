// Helpers for tests that configure full-speed devices between frames.

import ../hardware { Controller }
import ../simulator { Frame, Simulator }
import ../timetable {
  Address, Config, Endpoint, FullFrame, Grant, Refusal, Shortage, Stream, Timetable, Transfer,
}

with Controller = Simulator.new(Config {}.memory_words())

pub const short = Config { frames: 8 }

// A turn takes 9,000 ns, and 780 more for each byte.
pub fn moving(address: Address, endpoint: Endpoint, bytes: u16) -> Transfer {
  Transfer { address, endpoint, speed: :full, bytes }
}

// Each stream is given as its endpoint, its bytes and its period.
pub fn setting(address: Address, streams: [(Endpoint, u16, Int)]) -> List<Stream> {
  streams.map(((endpoint, bytes, period)) => {
    Stream { transfer: moving(address, endpoint, bytes), period }
  })
}

pub fn phases(grant: Grant) -> List<Int> { grant.reservations.map(each => each.phase) }

// Runs the controller until it has finished the frame with this number.
pub fn run_through(last: u64) -> List<Frame> {
  var frames = List<Frame>()
  while Controller.frame() <= last { frames.push(Controller.run_frame()) }
  frames
}

// The frame and the bytes of each of a stream's visits.
pub fn visits(frames: [Frame], address: Address, endpoint: Endpoint) -> List<(Int, Int)> {
  frames.flat_map(frame => {
    own = frame.transfers.filter(each => each.address == address and each.endpoint == endpoint)
    own.map(each => (frame.number, Int(each.bytes)))
  })
}

// What `visits` gives for a stream that has every frame from `first` through `last`.
pub fn in_each_frame(first: Int, last: Int, bytes: Int) -> List<(Int, Int)> {
  List.filled_by(last - first + 1, n => (first + n, bytes))
}

pub fn even_and_odd(even: Int, odd: Int) -> List<Int> {
  List.filled_by(8, frame => if frame % 2 == 0 { even } else { odd })
}

pub const all_frames: List<Size> = [0, 1, 2, 3, 4, 5, 6, 7]
pub const even_frames: List<Size> = [0, 2, 4, 6]
pub const odd_frames: List<Size> = [1, 3, 5, 7]

// The refusal of a stream that lacks room in just these frames. They come in groups, each with the
// time that its frames have free.
pub fn too_full(endpoint: Endpoint, needed: Int, groups: [(List<Size>, Int)]) -> Refusal {
  frames = groups.flat_map(((numbers, free)) => numbers.map(frame => FullFrame { frame, free }))
  :too_full(Shortage { endpoint, needed, frames: frames.sorted_by(each => each.frame) })
}

// A bus that has run frame 0, with a camera as device 1.
pub fn camera_bus(config: Config = short) -> Timetable {
  var bus = Timetable.new(config)
  expect phases(bus.configure(setting(1, [(1, 900, 2), (2, 100, 1)]))) == [0, 0]
  expect Controller.run_frame().transfers == [moving(1, 1, 900), moving(1, 2, 100)]
  bus
}
